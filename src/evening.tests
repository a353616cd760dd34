import server/scenarios { anonymous, checkpoint, day, kill, start, wait }
import ./effort { full_tank }
import ./main { with_server }
import ./plan { Order }
import ./road
import ./roster { Style }
import ./testing/fixtures { attack, fresh_riders, stage_of, work }
import ./testing/scenes {
  RaceForm, crash_and_restart, enter_team, give_orders, lay_out, line_for, logged_in, orders_json,
  send_orders, send_team, signed_up, stage_form, tour, trio, wait_until_evening,
}

fn hilly_road(stage: Int) -> List<(Int, Int)> { [(20 + stage, 0), (3, stage)] }

// These differ from day to day, and from team to team. Everyone rests on the fifth day.
fn orders_for(team: Int, stage: Int) -> List<Order> {
  if stage == 5 { return [] }
  attack([team * 10 + (stage + team) % 3 + 1], km: stage * team)
    + work([team * 10 + (stage + team + 1) % 3 + 1], km: 15)
}

test "a stage is ridden by its orders in the evening, and tiredness carries into the next"
    with scenarios {
  with_server(() => {
    race = lay_out(tour)
    (ann, _) = (enter_team(race, "ann", trio("Red")), enter_team(race, "bo", trio("Blue")))
    give_orders(ann, race, 1, attack([11], km: 35))
    wait(9h + 59m)
    expect ann.get("{race}/stages/1/result").contains("not_ridden")

    wait(2m)
    first = anonymous().get("{race}/stages/1/result")
    expect first.int_at("finishers.size") == 6
    expect first.text_at("finishers.0.rider") == "Red Goat"
      and first.int_at("finishers.0.bonus") == 10
    expect first.int_at("finishers.1.gap") > 0
    gaps = anonymous().get("{race}/stages/1/gaps")
    expect gaps.json_at("time_checks.2")
      == `{"km":30,"groups":[{"gap":0,"bibs":[11,12,13,21,22,23]}]}`
    expect gaps.int_at("time_checks.5.groups.1.gap") == first.int_at("finishers.1.gap")
    told = anonymous().get("{race}/stages/1/commentary")
    expect told.json_at("commentary.1") == `{"km":35,"text":"Red Goat (Red) attacks."}`
    tiredness = first.int_at("finishers.0.tiredness")
    expect tiredness > 200 and ann.get("{race}/stages/2/result").status() == 404

    // With no orders the two climbers spend nothing, so the fresher one wins.
    wait(day)
    second = anonymous().get("{race}/stages/2/result")
    expect second.text_at("finishers.0.rider") == "Blue Goat"
    expect second.int_at("finishers.size") == 6
    expect second.int_at("{line_for(second, "finishers", 11)}.energy_left") == 1_000 - tiredness
  })
}

// The test rides each stage too, and carries the riders' tiredness by itself.
test "each stage of a week is ridden on its own road, by its own orders, on yesterday's legs"
    with scenarios {
  with_server(() => {
    stages = List.filled_by(7, at => stage_form("Day {at + 1}", hilly_road(at + 1)))
    (race, idle_race) = (lay_out(RaceForm { stages }), lay_out(RaceForm { stages }))
    for at, name in ["ann", "bo"] {
      manager = enter_team(race, name, trio(name))
      expect send_team(manager, idle_race, trio(name)).status() == 201
      for stage in 1..=7 { give_orders(manager, race, stage, orders_for(at + 1, stage)) }
    }

    styles: List<Style> = [:climber, :rouleur, :sprinter]
    var riders = fresh_riders([styles, styles]), totals = Map<Int, Int>()
    for stage in 1..=7 {
      if stage == 4 { crash_and_restart() }
      wait(day)
      result = anonymous().get("{race}/stages/{stage}/result")
      orders = orders_for(1, stage) + orders_for(2, stage)
      marks = road.ride_stage(stage_of(hilly_road(stage)), riders, orders)
      for group in marks[marks.size - 1] {
        for finisher in group.riders {
          (bib, seconds) = (finisher.bib, group.clock / 1_000)
          line = line_for(result, "finishers", bib)
          rested = finisher.energy + (full_tank - finisher.energy) / 2
          expect result.int_at("{line}.seconds") == seconds
          expect result.int_at("{line}.energy_left") == finisher.energy / 1_000
          expect result.int_at("{line}.tiredness") == 1_000 - rested / 1_000

          bonus = [10, 6, 4, 0, 0, 0][result.int_at("{line}.place") - 1]
          totals.get_or_insert(bib, 0) += seconds - bonus
          riders[(bib / 10 - 1) * 3 + bib % 10 - 1].energy = rested
        }
      }

      overall = anonymous().get("{race}/standings")
      for bib, total in totals {
        expect overall.int_at("{line_for(overall, "standings", bib)}.seconds") == total
      }

      // The same managers gave no orders in the other race.
      idle = anonymous().get("{idle_race}/stages/{stage}/result")
      expect idle.int_at("{line_for(idle, "finishers", 11)}.tiredness") == 0
    }

    expect riders.all(rider => rider.energy < full_tank)
    wait(day * 2)
    shown = anonymous().get(race)
    expect shown.int_at("stages_ridden") == 7
    expect shown.text_at("stages.6.starts_at") == "2027-03-07T19:00:00.000Z"
  })
}

// A fair draw would fail this less than once in a million runs.
test "a tie is settled by a new draw for each stage of each race" with scenarios {
  with_server(() => {
    (organizer, managers) = (logged_in("workshop"), [signed_up("ann"), signed_up("bo")])
    sprints = RaceForm { stages: List.filled(7, stage_form("Sprint", [(1, 0)])) }
    weeks = List.filled_by(4, _ => lay_out(sprints, organizer))
    for race in weeks {
      for at, manager in managers {
        expect send_team(manager, race, trio("Team {at}")).status() == 201
      }
    }

    wait(day * 7)
    winners = weeks.map(race => List.filled_by(7, at => {
      anonymous().get("{race}/stages/{at + 1}/result").int_at("finishers.0.bib")
    }))

    expect winners.all(week => week.all(bib => bib is 13 | 23))  // the two sprinters
    expect winners.any(week => week.has(13) and week.has(23))
    expect winners.any(week => week != winners[0])
  })
}

test "the standings that are sent add up from the results that were sent" with scenarios {
  with_server(() => {
    (race, other_race) = (lay_out(tour), lay_out(tour))
    (ann, _) = (enter_team(race, "ann", trio("Red")), enter_team(race, "bo", trio("Blue")))
    _ = enter_team(other_race, "cy", trio("Green"))
    give_orders(ann, race, 1, attack([11], km: 35))
    expect ann.get("{race}/standings").body == `{"stages_ridden":0,"standings":[]}`

    var totals = Map<Int, Int>()
    for stage in 1..=2 {
      wait(day)
      (result, overall) = (ann.get("{race}/stages/{stage}/result"), ann.get("{race}/standings"))
      for at in 0..6 {
        line = "finishers.{at}"
        totals.get_or_insert(result.int_at("{line}.bib"), 0) += result.int_at("{line}.seconds")
          - result.int_at("{line}.bonus")
      }

      expect overall.int_at("stages_ridden") == stage and overall.int_at("standings.size") == 6
      for at in 0..6 {
        seconds = overall.int_at("standings.{at}.seconds")
        expect totals.get(overall.int_at("standings.{at}.bib")) == seconds
        expect totals.values().min() == seconds - overall.int_at("standings.{at}.gap")
      }
    }
  })
}

test "stages that were missed while the server was down are ridden when it's back" with scenarios {
  with_server(() => {
    (race, empty) = (lay_out(tour), lay_out(tour))
    _ = enter_team(race, "ann", trio("Red"))
    kill()
    wait(day * 3)
    start([])
    wait(1m)
    for stage in 1..=2 {
      expect anonymous().get("{race}/stages/{stage}/result").int_at("finishers.size") == 3
      expect anonymous().get("{empty}/stages/{stage}/result").int_at("finishers.size") == 0
    }
  })
}

test "a start that falls between two milliseconds is ridden on time" with scenarios {
  with_server(() => {
    race = lay_out(RaceForm { ..tour, starts_at: "2027-03-01T09:01:00.0005Z" })
    since = checkpoint()
    wait(61s)
    expect anonymous().get(race).int_at("stages_ridden") == 1
    expect not since.was_logged("panic")
  })
}

test "whatever fails as a stage starts, accepted orders are ridden and the result stays"
    with scenarios {
  with_server(() => {
    (race, orders) = (lay_out(tour), attack([11], km: 35))
    (ann, _) = (enter_team(race, "ann", trio("Red")), enter_team(race, "bo", trio("Blue")))
    wait_until_evening(less: 20ms)
    (given, seen) = simulate(() => {
      reply = send_orders(ann, race, 1, orders)
      wait(2s)
      (reply, ann.get("{race}/stages/1/result"))
    })

    wait(2m)
    result = ann.get("{race}/stages/1/result")
    was_saved = ann.get("{race}/stages/1/orders").body == orders_json(orders)
    expect was_saved == (result.int_at("finishers.0.bib") == 11)
    if given.end is :status(200) { expect was_saved }
    if seen.end is :status(200) { expect seen.body == result.body }
  })
}
