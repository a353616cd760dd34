import random
import tasks
import server/scenarios {
  Reply, TestClient, anonymous, day, move_clock, set_disk_fault, stored_rows, wait,
}
import ./main { with_server }
import ./plan { Action, Order }
import ./roster { Style }
import ./testing/fixtures { TeamForm, alike, attack, blue_team, mark, red_team, team }
import ./testing/scenes {
  RaceForm, StageForm, column, enter_team, give_orders, is_conflict, lay_out, logged_in,
  orders_json, send_orders, send_team, stage_form, trio, wait_until_evening,
}

const two_days = RaceForm {
  stages: [stage_form("Flat", [(20, 0)]), stage_form("Climb", [(10, 0), (10, 8)])],
}

fn enter_red_and_blue(race: Str) -> (TestClient, TestClient) {
  (enter_team(race, "ann", red_team), enter_team(race, "bo", blue_team))
}

// Each rider's time and energy, by bib.
fn times_and_energies(reply: Reply) -> List<(Int, Int, Int)> {
  (seconds, energies) = (column(reply, "seconds"), column(reply, "energy_left"))
  bibs = column(reply, "bib")
  List.filled_by(bibs.size, at => (bibs[at], seconds[at], energies[at])).sorted()
}

// A stage of 12 km.
fn drawn_stage(edit rng: random.Rng) -> StageForm {
  stage_form("Hills", List.filled_by(4, _ => (3, rng.below(41) - 20)))
}

fn drawn_team(edit rng: random.Rng, name: Str) -> TeamForm {
  riders: [Str] = ["Ada", "Bea", "Cal", "Dot", "Eve", "Fay"]
  team(name, riders.map(rider => (rider, Style.all[rng.below(4)])))
}

// Up to two orders for each of team 2's six riders, of any kind, on a stage of 12 km.
fn drawn_orders(edit rng: random.Rng) -> List<Order> {
  var orders = List<Order>()
  for at in 0..12 {
    if rng.below(4) == 0 { continue }
    (position, action) = (at % 6, Action.all[rng.below(Action.all.size)])
    orders.push(Order {
      rider: 21 + position,
      km: at / 6 * 6 + rng.below(6),
      action,
      leader: if action is :shelter { 21 + (position + 1 + rng.below(5)) % 6 } else { none },
      rivals: if action is :mark { [11 + rng.below(6)] } else { none },
    })
  }

  orders
}

test "with no orders, everyone follows in a trial, and it's the same every time" with scenarios {
  with_server(() => {
    race = lay_out(two_days)
    (red, blue) = enter_red_and_blue(race)
    path = "{race}/stages/1/trial"
    tried = red.get(path)
    expect column(tried, "bib") == [21, 11, 12, 22, 23, 24, 25, 26]
    expect column(tried, "seconds") == List.filled(8, 1_692)
    expect column(tried, "energy_left") == List.filled(8, 1_000)
    expect column(tried, "bonus") == [10, 6, 4, 0, 0, 0, 0, 0]
    expect tried.text_at("commentary.{tried.int_at("commentary.size") - 1}.text")
      == "Sam (Blue) wins a sprint of 8, ahead of Ada (Red)."

    for _ in 0..10 { expect red.get(path).body == tried.body }
    expect blue.get(path).body == tried.body
  })
}

test "a trial shows what the manager's saved orders would do" with scenarios {
  with_server(() => {
    race = lay_out(two_days)
    (red, _) = enter_red_and_blue(race)
    give_orders(red, race, 1, attack([11], km: 18))
    tried = red.get("{race}/stages/1/trial")
    expect column(tried, "bib")[..3] == [11, 21, 12]
    expect column(tried, "seconds") == [1_666] + List.filled(7, 1_692)
    expect (column(tried, "energy_left")[0], column(tried, "tiredness")[0]) == (927, 37)

    expect tried.int_at("time_checks.size") == 2
    expect tried.json_at("time_checks.0")
      == `{"km":10,"groups":[{"gap":0,"bibs":[11,12,21,22,23,24,25,26]}]}`
    expect tried.json_at("time_checks.1")
      == `{"km":20,"groups":[{"gap":0,"bibs":[11]},{"gap":26,"bibs":[12,21,22,23,24,25,26]}]}`

    expect List.filled_by(tried.int_at("commentary.size"), at => tried.json_at("commentary.{at}"))
      == [
        `{"km":0,"text":"The flag drops, with 20 km to ride."}`,
        `{"km":18,"text":"Ada (Red) attacks."}`,
        `{"km":20,"text":"Ada (Red) wins alone, 0:26 ahead of Sam (Blue)."}`,
      ]
  })
}

test "a manager changes their plan and tries again, and the evening goes as that trial did"
    with scenarios {
  with_server(() => {
    race = lay_out(two_days)
    (red, _) = enter_red_and_blue(race)
    stage = "{race}/stages/1"
    give_orders(red, race, 1, attack([11], km: 18))
    expect column(red.get("{stage}/trial"), "seconds")[0] == 1_666
    give_orders(red, race, 1, attack([11], km: 5))
    tried = red.get("{stage}/trial")
    expect column(tried, "bib")[0] == 11 and times_and_energies(tried)[0] == (11, 1_535, 607)
    expect tried.json_at("time_checks.0.groups.1") == `{"gap":57,"bibs":[12,21,22,23,24,25,26]}`
    expect tried.json_at("time_checks.1.groups.1") == `{"gap":157,"bibs":[12,21,22,23,24,25,26]}`

    unridden = red.get("{stage}/result")
    expect unridden.status() == 404 and unridden.text_at("error") == "not_ridden"
    expect red.get("{race}/standings").int_at("stages_ridden") == 0
    expect red.get("{stage}/orders").body == orders_json(attack([11], km: 5))

    wait(11h)
    result = red.get("{stage}/result")
    expect times_and_energies(result) == times_and_energies(tried)
    expect result.json_at("finishers.0") == tried.json_at("finishers.0")
    expect red.get("{stage}/gaps").json_at("time_checks") == tried.json_at("time_checks")
    expect red.get("{stage}/commentary").json_at("commentary") == tried.json_at("commentary")
  })
}

test "riders start a trial as tired as they'll start the stage" with scenarios {
  with_server(() => {
    race = lay_out(two_days)
    (red, blue) = enter_red_and_blue(race)
    did_attack = each(true, false)
    if did_attack { give_orders(blue, race, 1, attack([21], km: 0)) }

    wait(11h)
    first = red.get("{race}/stages/1/result")
    expect column(first, "bib")[0] == 21
    expect column(first, "energy_left")[0] == if did_attack { 471 } else { 1_000 }

    give_orders(red, race, 2, attack([11], km: 15))
    tried = red.get("{race}/stages/2/trial")
    (bibs, energies) = (column(tried, "bib"), column(tried, "energy_left"))
    expect column(tried, "seconds") == [3_256] + List.filled(7, 3_588)
    expect (bibs[0], energies[0]) == (11, 589)
    expect (bibs[7], energies[7]) == (21, if did_attack { 460 } else { 724 })
  })
}

test "a trial has the start list as it stands" with scenarios {
  with_server(() => {
    race = lay_out(two_days)
    (red, path) = (enter_team(race, "ann", red_team), "{race}/stages/1/trial")
    expect red.get(path).int_at("finishers.size") == 2
    blue = enter_team(race, "bo", blue_team)
    expect red.get(path).int_at("finishers.size") == 8
    expect blue.delete("{race}/my-team").status() == 204
    expect red.get(path).int_at("finishers.size") == 2
    expect blue.get(path).status() == 404
  })
}

test "only a manager in the race gets a trial, and only of the next stage" with scenarios {
  with_server(() => {
    race = lay_out(two_days)
    (red, _) = enter_red_and_blue(race)
    organizer = logged_in("workshop")
    (first, second) = ("{race}/stages/1/trial", "{race}/stages/2/trial")
    expect is_conflict(red.get(second), "not_next")
    for stage in [3, 0, Int.min_value(), Int.max_value()] {
      expect red.get("{race}/stages/{stage}/trial").status() == 404
    }

    expect red.get("/races/missing/stages/1/trial").status() == 404
    expect anonymous().get(first).status() == 401
    expect organizer.get(first).status() == 404 and organizer.get(second).status() == 404

    wait(11h)
    expect is_conflict(red.get(first), "started") and red.get(second).status() == 200
    expect organizer.get(first).status() == 404

    wait(day)
    expect is_conflict(red.get(first), "started") and is_conflict(red.get(second), "started")
  })
}

test "rivals follow in a trial, whatever they've been told, and even if they're marked"
    with scenarios {
  with_server(() => {
    race = lay_out(two_days)
    (red, blue) = enter_red_and_blue(race)
    stage = "{race}/stages/1"
    give_orders(blue, race, 1, mark([21], km: 0, rivals: [11]))
    before = blue.get("{stage}/trial")
    give_orders(red, race, 1, attack([11], km: 18))
    expect blue.get("{stage}/trial").body == before.body
    expect column(before, "seconds") == List.filled(8, 1_692)
    expect column(red.get("{stage}/trial"), "seconds") == [1_666] + List.filled(7, 1_692)

    // Neither trial showed that Sam would go with Ada.
    wait(11h)
    expect column(red.get("{stage}/result"), "seconds") == [1_666, 1_666] + List.filled(6, 1_692)
  })
}

test "a trial has no orders from the manager's other stages or races" with scenarios {
  with_server(() => {
    (race, other_race) = (lay_out(two_days), lay_out(two_days))
    red = enter_team(race, "ann", red_team)
    expect send_team(red, other_race, trio("Red")).status() == 201
    before = red.get("{race}/stages/1/trial")
    give_orders(red, race, 2, attack([11], km: 5))
    give_orders(red, other_race, 1, attack([11], km: 5))
    expect red.get("{race}/stages/1/trial").body == before.body
  })
}

test "a tie in a trial goes to the lower bib, whoever entered first" with scenarios {
  with_server(() => {
    race = lay_out(two_days)
    pair = alike(:rouleur, ["Ada", "Bea"])
    managers = List.filled_by(11, at => enter_team(race, "manager{at}", team("Team {at}", pair)))
    expect managers[0].delete("{race}/my-team").status() == 204
    _ = enter_team(race, "zoe", team("Late", pair))

    in_order = List.filled_by(22, at => (at / 2 + 1) * 10 + at % 2 + 1)
    expect column(managers[10].get("{race}/stages/1/trial"), "bib") == in_order
    wait(11h)
    expect column(managers[10].get("{race}/stages/2/trial"), "bib")[..2] == [11, 12]
  })
}

test "trials close as a stage starts, and the next stage's wait for its result" with scenarios {
  with_server(() => {
    race = lay_out(two_days)
    (red, first, second) = (enter_team(race, "ann", red_team), "{race}/stages/1", "{race}/stages/2")
    wait_until_evening(less: 1s)
    expect red.get("{first}/trial").status() == 200

    set_disk_fault(:full)  // so that the result can't be saved
    wait(1s)
    expect red.get("{first}/result").status() == 404
    expect is_conflict(red.get("{first}/trial"), "started")
    expect is_conflict(red.get("{second}/trial"), "not_next")

    set_disk_fault(:ok)
    wait(1h)
    move_clock(-2h)
    expect is_conflict(red.get("{first}/trial"), "started")
    expect red.get("{second}/trial").status() == 200
  })
}

test "a trial that's asked for as things change shows them before or after" with scenarios {
  with_server(() => {
    race = lay_out(two_days)
    (red, blue) = enter_red_and_blue(race)
    stage = "{race}/stages/1"
    before = red.get("{stage}/trial").body
    replies = simulate(only: [], () => tasks.map_index(4, at => match at {
      0 => red.get("{stage}/trial")
      1 => blue.get("{stage}/trial")
      2 => send_orders(red, race, 1, attack([11], km: 5))
      else => blue.delete("{race}/my-team")
    }))

    expect (replies[2].status(), replies[3].status()) == (200, 204)
    expect replies[1].status() == 404 or replies[1].body == before

    // Red may have got in before either change, both or neither.
    after_both = red.get("{stage}/trial").body
    give_orders(red, race, 1, [])
    after_withdrawal = red.get("{stage}/trial").body
    expect send_team(blue, race, blue_team).status() == 201
    give_orders(red, race, 1, attack([11], km: 5))
    after_orders = red.get("{stage}/trial").body
    expect [before, after_orders, after_withdrawal, after_both].has(replies[0].body)
  })
}

test "a trial changes nothing that's stored" with scenarios {
  with_server(() => {
    race = lay_out(two_days)
    (red, blue) = enter_red_and_blue(race)
    tables = ["races", "teams", "plans", "results"]
    for stage in 1..=2 {
      give_orders(red, race, stage, attack([11], km: 5))
      before = tables.map(name => stored_rows(name))
      for manager in [red, blue] {
        expect manager.get("{race}/stages/{stage}/trial").status() == 200
      }

      expect tables.map(name => stored_rows(name)) == before
      wait(day)
    }
  })
}

test "if no rival gives orders, the evening has the trial's times, energy and gaps" (seed: u32)
    with scenarios {
  run_as_written()
  with_server(() => {
    var rng = random.new(seed)
    race = lay_out(RaceForm { stages: List.filled_by(3, _ => drawn_stage(edit rng)) })
    _ = enter_team(race, "ann", drawn_team(edit rng, "Red"))
    bo = enter_team(race, "bo", drawn_team(edit rng, "Blue"))
    for number in 1..=3 {
      stage = "{race}/stages/{number}"
      give_orders(bo, race, number, drawn_orders(edit rng))
      tried = bo.get("{stage}/trial")
      move_clock(day)
      wait(3s)
      expect times_and_energies(bo.get("{stage}/result")) == times_and_energies(tried)
      expect bo.get("{stage}/gaps").json_at("time_checks") == tried.json_at("time_checks")
    }
  })
}
