// These tests run the real server on a simulated network, disk and clock. Each begins just after
// 09:00 UTC on 2027-03-01.
import json
import random
import sim
import tasks
import server/scenarios {
  Reply, TestClient, anonymous, as_user, checkpoint, day, kill, move_clock, set_disk_fault, start,
  stored_rows, wait,
}
import server/verbs { Verbs }
import ./course { Section, Stage }
import ./plan { Action, Order }
import ./roster { Entrant, Style, Team }
import ./state { Race }
import ./testing/scenes { restart_as, try_organizing }

const organizer_settings: [Str] = [
  "ORGANIZER_NAME=workshop",
  "ORGANIZER_PASSWORD=workshop password",
]

pub fn with_server(scenario: fn()) { scenarios.run(main, settings: organizer_settings, scenario) }

fn sign_up(name: Str) -> TestClient {
  as_user(name).with_login(anonymous().post("/join", "name={name}&password={name}+password", :form))
}

fn log_in(name: Str) -> TestClient {
  as_user(name)
    .with_login(anonymous().post("/login", "name={name}&password={name}+password", :form))
}

const tour = """
  \{"name": "Spring Tour", "starts_at": "2027-03-01T19:00:00Z", "stages": [
    \{"name": "The Levels", "sections": [\{"km": 60, "gradient": 0}]},
    \{"name": "Beacon Hill", "sections": [\{"km": 30, "gradient": 0}, \{"km": 10, "gradient": 7}]}
  ]}
  """

// Returns the race's path.
fn lay_out_tour() -> Text {
  "/races/{log_in("workshop").post("/races", tour).text_at("id")}"
}

// A climber, a rouleur and a sprinter, in that order.
fn team_called(name: Str) -> Text {
  """
    \{"name": "{name}", "riders": [
      \{"name": "{name} Goat", "style": "climber"},
      \{"name": "{name} Diesel", "style": "rouleur"},
      \{"name": "{name} Rocket", "style": "sprinter"}
    ]}
    """
}

// Signs up a manager, whose team has the same name.
fn enter(race: Str, name: Str) -> TestClient {
  manager = sign_up(name)
  expect manager.post("{race}/teams", team_called(name)).status() == 201
  manager
}

fn team_of(name: Str, riders: [Str]) -> Text {
  entrants = riders.map(rider => Entrant { name: rider, style: :rouleur })
  json.object().put("name", name).put("riders", entrants).finish()
}

// These two routes save names that used to be accepted.
fn save_old_race(caller: http.Staff<Text>, request: http.Request) -> http.Response {
  database.write(request, caller, (state, tx) => {
    stage = Stage { name: "\u{3164}", sections: [Section { km: 5, gradient: 0 }] }
    state.races.insert("old", Race { name: "\u{2800}", starts_at: tx.now + 1h, stages: [stage] })
    http.empty(204)
  })
}

fn save_old_team(caller: http.SignedIn<Text>, request: http.Request) -> http.Response {
  database.write(request, caller, (state, tx) => {
    riders = List.filled(2, Entrant { name: "Ada", style: :rouleur })
    state.teams.insert(("old", tx.user_id), Team { number: 1, name: "\u{200b}", riders })
    http.empty(204)
  })
}

// Stands in for an earlier release.
fn old_main() {
  with saved_state.Store = database.open() {
    members.add_admin_from_env("ORGANIZER_NAME", "ORGANIZER_PASSWORD", database, organizer_role)
    http_config = http.Config { staff_role: organizer_role }
    http.serve(
      "127.0.0.1",
      8090,
      http_config,
      sign_in,
      http.coded_errors,
      add_old_routes,
      store: database.upkeep(),
    )
  }
}

fn old_or_new_main() -> u8 {
  if Env.get("BUILD") == "new" { return main() }
  old_main() catch _ { return 1 }
  0
}

fn add_old_routes(edit router: http.Router<Text>) {
  accounts.add_routes(edit router)
  router.write("POST /old-race", save_old_race)
  router.write("POST /old-team", save_old_team)
}

test "a race that was saved with names that are now refused still opens, and is ridden"
    with scenarios {
  scenarios.run(old_or_new_main, settings: organizer_settings, () => {
    expect log_in("workshop").post("/old-race", "").status() == 204
    expect sign_up("bo").post("/old-team", "").status() == 204
    kill()
    start(["BUILD=new"])

    race = "/races/old"
    expect anonymous().get(race).text_at("stages.0.name") == "\u{3164}"
    _ = enter(race, "ann")

    wait(2h)
    result = anonymous().get("{race}/stages/1/result")
    for bib in [11, 12] {
      line = line_for(result, "finishers", bib)
      expect (result.text_at("{line}.rider"), result.text_at("{line}.team")) == ("Ada", "\u{200b}")
    }
  })
}

fn with_order(fields: Str) -> Text { "\{\"orders\":[\{\"rider\":21,\"km\":0,{fields}}]}" }

fn enter_with(race: Str, manager: TestClient, name: Str, styles: [Style]) {
  riders = List.filled_by(styles.size, at => Entrant { name: "{name} {at + 1}", style: styles[at] })
  team = json.object().put("name", name).put("riders", riders).finish()
  expect manager.post("{race}/teams", team).status() == 201
}

// Returns the race's path. Its first stage is this evening.
fn lay_out(organizer: TestClient, stages: [Stage]) -> Text {
  race = json.object().put("name", "Week").put("starts_at", "2027-03-01T19:00:00Z")
  "/races/{organizer.post("/races", race.put("stages", stages).finish()).text_at("id")}"
}

// The path to a rider's line in one of a reply's lists.
fn line_for(reply: Reply, list: Str, bib: Int) -> Text {
  lines = List.filled_by(reply.int_at("{list}.size"), at => "{list}.{at}")
  lines.first_where(line => reply.int_at("{line}.bib") == bib) else panic("a rider has no line")
}

test "of two organizers that an earlier release saved, only the one who is named stays"
    with scenarios {
  scenarios.run(old_or_new_main, settings: organizer_settings, () => {
    restart_as("workshop2")
    second = log_in("workshop2")
    expect second.post("/old-race", "").status() == 204
    expect second.post("/old-team", "").status() == 204

    start(["BUILD=new", "ORGANIZER_NAME=workshop", "ORGANIZER_PASSWORD=workshop password"])
    expect try_organizing(second, "/races/old") == [403, 403, 403]
    expect second.get("/races/old/my-team").status() == 200
    expect try_organizing(log_in("workshop"), "/races/old") == [201, 204, 204]
  })
}

test "the server still starts on a full disk" with scenarios {
  with_server(() => {
    race = lay_out_tour()
    kill()
    set_disk_fault(:full)
    restart_as("workshop")
    expect anonymous().get(race).status() == 200
  })
}

// 20 flat km, and then 10 flat km followed by 10 km at 8%.
fn lay_out_two_days() -> Text {
  climb: List<Section> = [Section { km: 10, gradient: 0 }, Section { km: 10, gradient: 8 }]
  stages = [
    Stage { name: "Flat", sections: [Section { km: 20, gradient: 0 }] },
    Stage { name: "Climb", sections: climb },
  ]

  lay_out(log_in("workshop"), stages)
}

fn enter_red(race: Str) -> TestClient {
  manager = sign_up("ann")
  expect manager.post("{race}/teams", team_of("Red", ["Ada", "Bea"])).status() == 201
  manager
}

// A sprinter, Sam, and five rouleurs.
fn blue_team() -> Text {
  team_of("Blue", ["Sam", "Tom", "Uma", "Val", "Wes", "Xan"])
    .replace(`"Sam","style":"rouleur"`, `"Sam","style":"sprinter"`)
}

fn enter_blue(race: Str) -> TestClient {
  manager = sign_up("bo")
  expect manager.post("{race}/teams", blue_team()).status() == 201
  manager
}

fn attack_by(rider: Int, km: Int) -> Text {
  json.object().put("orders", [Order { rider, km, action: :attack }]).finish()
}

// One field of each finisher, from first to last.
fn column(reply: Reply, field: Str) -> List<Int> {
  List.filled_by(reply.int_at("finishers.size"), at => reply.int_at("finishers.{at}.{field}"))
}

fn is_conflict(reply: Reply, code: Str) -> Bool {
  reply.status() == 409 and reply.text_at("error") == code
}

test "with no orders, everyone follows in a trial, and it's the same every time" with scenarios {
  with_server(() => {
    race = lay_out_two_days()
    (red, blue, path) = (enter_red(race), enter_blue(race), "{race}/stages/1/trial")
    tried = red.get(path)
    expect column(tried, "bib") == [21, 11, 12, 22, 23, 24, 25, 26]
    expect column(tried, "seconds") == List.filled(8, 1_692)
    expect column(tried, "energy_left") == List.filled(8, 1_000)
    expect column(tried, "bonus") == [10, 6, 4, 0, 0, 0, 0, 0]
    expect tried.text_at("commentary.{tried.int_at("commentary.size") - 1}.text")
      == "Sam (Blue) wins a sprint of 8, ahead of Ada (Red)."

    for _ in 0..10 { expect red.get(path).body == tried.body }
    expect blue.get(path).body == tried.body
  })
}

test "a trial shows what the manager's saved orders would do" with scenarios {
  with_server(() => {
    race = lay_out_two_days()
    (red, _) = (enter_red(race), enter_blue(race))
    expect red.put("{race}/stages/1/orders", attack_by(11, 18)).status() == 200
    tried = red.get("{race}/stages/1/trial")
    expect column(tried, "bib")[..3] == [11, 21, 12]
    expect column(tried, "seconds") == [1_666] + List.filled(7, 1_692)
    expect (column(tried, "energy_left")[0], column(tried, "tiredness")[0]) == (927, 37)

    expect tried.int_at("time_checks.size") == 2
    expect tried.json_at("time_checks.0")
      == `{"km":10,"groups":[{"gap":0,"bibs":[11,12,21,22,23,24,25,26]}]}`
    expect tried.json_at("time_checks.1")
      == `{"km":20,"groups":[{"gap":0,"bibs":[11]},{"gap":26,"bibs":[12,21,22,23,24,25,26]}]}`

    expect List.filled_by(tried.int_at("commentary.size"), at => tried.json_at("commentary.{at}"))
      == [
        `{"km":0,"text":"The flag drops, with 20 km to ride."}`,
        `{"km":18,"text":"Ada (Red) attacks."}`,
        `{"km":20,"text":"Ada (Red) wins alone, 0:26 ahead of Sam (Blue)."}`,
      ]
  })
}

// Each rider's time and energy, by bib.
fn times_and_energies(reply: Reply) -> List<(Int, Int, Int)> {
  (seconds, energies) = (column(reply, "seconds"), column(reply, "energy_left"))
  bibs = column(reply, "bib")
  List.filled_by(bibs.size, at => (bibs[at], seconds[at], energies[at])).sorted()
}

test "a manager changes their plan and tries again, and the evening goes as that trial did"
    with scenarios {
  with_server(() => {
    race = lay_out_two_days()
    (red, _, stage) = (enter_red(race), enter_blue(race), "{race}/stages/1")
    expect red.put("{stage}/orders", attack_by(11, 18)).status() == 200
    expect column(red.get("{stage}/trial"), "seconds")[0] == 1_666
    expect red.put("{stage}/orders", attack_by(11, 5)).status() == 200
    tried = red.get("{stage}/trial")
    expect column(tried, "bib")[0] == 11 and times_and_energies(tried)[0] == (11, 1_535, 607)
    expect tried.json_at("time_checks.0.groups.1") == `{"gap":57,"bibs":[12,21,22,23,24,25,26]}`
    expect tried.json_at("time_checks.1.groups.1") == `{"gap":157,"bibs":[12,21,22,23,24,25,26]}`

    unridden = red.get("{stage}/result")
    expect unridden.status() == 404 and unridden.text_at("error") == "not_ridden"
    expect red.get("{race}/standings").int_at("stages_ridden") == 0
    expect red.get("{stage}/orders").body == attack_by(11, 5)

    wait(11h)
    result = red.get("{stage}/result")
    expect times_and_energies(result) == times_and_energies(tried)
    expect result.json_at("finishers.0") == tried.json_at("finishers.0")
    expect red.get("{stage}/gaps").json_at("time_checks") == tried.json_at("time_checks")
    expect red.get("{stage}/commentary").json_at("commentary") == tried.json_at("commentary")
  })
}

test "riders start a trial as tired as they'll start the stage" with scenarios {
  with_server(() => {
    race = lay_out_two_days()
    (red, blue, did_attack) = (enter_red(race), enter_blue(race), each(true, false))
    if did_attack {
      expect blue.put("{race}/stages/1/orders", attack_by(21, 0)).status() == 200
    }

    wait(11h)
    first = red.get("{race}/stages/1/result")
    expect column(first, "bib")[0] == 21
    expect column(first, "energy_left")[0] == if did_attack { 471 } else { 1_000 }

    expect red.put("{race}/stages/2/orders", attack_by(11, 15)).status() == 200
    tried = red.get("{race}/stages/2/trial")
    (bibs, energies) = (column(tried, "bib"), column(tried, "energy_left"))
    expect column(tried, "seconds") == [3_256] + List.filled(7, 3_588)
    expect (bibs[0], energies[0]) == (11, 589)
    expect (bibs[7], energies[7]) == (21, if did_attack { 460 } else { 724 })
  })
}

test "a trial has the start list as it stands" with scenarios {
  with_server(() => {
    race = lay_out_two_days()
    (red, path) = (enter_red(race), "{race}/stages/1/trial")
    expect red.get(path).int_at("finishers.size") == 2
    blue = enter_blue(race)
    expect red.get(path).int_at("finishers.size") == 8
    expect blue.delete("{race}/my-team").status() == 204
    expect red.get(path).int_at("finishers.size") == 2
    expect blue.get(path).status() == 404
  })
}

test "only a manager in the race gets a trial, and only of the next stage" with scenarios {
  with_server(() => {
    race = lay_out_two_days()
    (red, _, organizer) = (enter_red(race), enter_blue(race), log_in("workshop"))
    (first, second) = ("{race}/stages/1/trial", "{race}/stages/2/trial")
    expect is_conflict(red.get(second), "not_next")
    for stage in [3, 0, Int.min_value(), Int.max_value()] {
      expect red.get("{race}/stages/{stage}/trial").status() == 404
    }

    expect red.get("/races/missing/stages/1/trial").status() == 404
    expect anonymous().get(first).status() == 401
    expect organizer.get(first).status() == 404 and organizer.get(second).status() == 404

    wait(11h)
    expect is_conflict(red.get(first), "started") and red.get(second).status() == 200
    expect organizer.get(first).status() == 404

    wait(day)
    expect is_conflict(red.get(first), "started") and is_conflict(red.get(second), "started")
  })
}

test "rivals follow in a trial, whatever they've been told, and even if they're marked"
    with scenarios {
  with_server(() => {
    race = lay_out_two_days()
    (red, blue, stage) = (enter_red(race), enter_blue(race), "{race}/stages/1")
    expect blue.put("{stage}/orders", with_order(`"action":"mark","rivals":[11]`)).status() == 200
    before = blue.get("{stage}/trial")
    expect red.put("{stage}/orders", attack_by(11, 18)).status() == 200
    expect blue.get("{stage}/trial").body == before.body
    expect column(before, "seconds") == List.filled(8, 1_692)
    expect column(red.get("{stage}/trial"), "seconds") == [1_666] + List.filled(7, 1_692)

    // Neither trial showed that Sam would go with Ada.
    wait(11h)
    expect column(red.get("{stage}/result"), "seconds") == [1_666, 1_666] + List.filled(6, 1_692)
  })
}

test "a trial has no orders from the manager's other stages or races" with scenarios {
  with_server(() => {
    (race, other_race) = (lay_out_two_days(), lay_out_two_days())
    red = enter_red(race)
    expect red.post("{other_race}/teams", team_called("Red")).status() == 201
    before = red.get("{race}/stages/1/trial")
    expect red.put("{race}/stages/2/orders", attack_by(11, 5)).status() == 200
    expect red.put("{other_race}/stages/1/orders", attack_by(11, 5)).status() == 200
    expect red.get("{race}/stages/1/trial").body == before.body
  })
}

test "a tie in a trial goes to the lower bib, whoever entered first" with scenarios {
  with_server(() => {
    race = lay_out_two_days()
    managers = List.filled_by(11, at => sign_up("manager{at}"))
    for at, manager in managers { enter_with(race, manager, "Team {at}", [:rouleur, :rouleur]) }
    expect managers[0].delete("{race}/my-team").status() == 204
    enter_with(race, sign_up("zoe"), "Late", [:rouleur, :rouleur])

    in_order = List.filled_by(22, at => (at / 2 + 1) * 10 + at % 2 + 1)
    expect column(managers[10].get("{race}/stages/1/trial"), "bib") == in_order
    wait(11h)
    expect column(managers[10].get("{race}/stages/2/trial"), "bib")[..2] == [11, 12]
  })
}

test "trials close as a stage starts, and the next stage's wait for its result" with scenarios {
  with_server(() => {
    race = lay_out_two_days()
    (red, first, second) = (enter_red(race), "{race}/stages/1", "{race}/stages/2")
    wait(Moment.from_seconds(1_803_927_600) - Clock.now() - 1s)  // just before 19:00
    expect red.get("{first}/trial").status() == 200

    set_disk_fault(:full)  // so that the result can't be saved
    wait(1s)
    expect red.get("{first}/result").status() == 404
    expect is_conflict(red.get("{first}/trial"), "started")
    expect is_conflict(red.get("{second}/trial"), "not_next")

    set_disk_fault(:ok)
    wait(1h)
    move_clock(-2h)
    expect is_conflict(red.get("{first}/trial"), "started")
    expect red.get("{second}/trial").status() == 200
  })
}

test "a trial that's asked for as things change shows them before or after" with scenarios {
  with_server(() => {
    race = lay_out_two_days()
    (red, blue, stage) = (enter_red(race), enter_blue(race), "{race}/stages/1")
    before = red.get("{stage}/trial").body
    replies = simulate(only: [], () => tasks.map_index(4, at => match at {
      0 => red.get("{stage}/trial")
      1 => blue.get("{stage}/trial")
      2 => red.put("{stage}/orders", attack_by(11, 5))
      else => blue.delete("{race}/my-team")
    }))

    expect (replies[2].status(), replies[3].status()) == (200, 204)
    expect replies[1].status() == 404 or replies[1].body == before

    // Red may have got in before either change, both or neither.
    after_both = red.get("{stage}/trial").body
    expect red.put("{stage}/orders", `{"orders":[]}`).status() == 200
    after_withdrawal = red.get("{stage}/trial").body
    expect blue.post("{race}/teams", blue_team()).status() == 201
    expect red.put("{stage}/orders", attack_by(11, 5)).status() == 200
    after_orders = red.get("{stage}/trial").body
    expect [before, after_orders, after_withdrawal, after_both].has(replies[0].body)
  })
}

test "a trial changes nothing that's stored" with scenarios {
  with_server(() => {
    race = lay_out_two_days()
    (red, blue) = (enter_red(race), enter_blue(race))
    tables = ["races", "teams", "plans", "results"]
    for stage in 1..=2 {
      expect red.put("{race}/stages/{stage}/orders", attack_by(11, 5)).status() == 200
      before = tables.map(name => stored_rows(name))
      for manager in [red, blue] {
        expect manager.get("{race}/stages/{stage}/trial").status() == 200
      }

      expect tables.map(name => stored_rows(name)) == before
      wait(day)
    }
  })
}

// Up to two orders for each of team 2's six riders, of any kind, on a stage of 12 km.
fn drawn_orders(edit rng: random.Rng) -> List<Order> {
  var orders = List<Order>()
  for at in 0..12 {
    if rng.below(4) == 0 { continue }
    (position, action) = (at % 6, Action.all[rng.below(Action.all.size)])
    orders.push(Order {
      rider: 21 + position,
      km: at / 6 * 6 + rng.below(6),
      action,
      leader: if action is :shelter { 21 + (position + 1 + rng.below(5)) % 6 } else { none },
      rivals: if action is :mark { [11 + rng.below(6)] } else { none },
    })
  }

  orders
}

fn drawn_stage(edit rng: random.Rng) -> Stage {
  sections = List.filled_by(4, _ => Section { km: 3, gradient: rng.below(41) - 20 })
  Stage { name: "Hills", sections }
}

test "if no rival gives orders, the evening has the trial's times, energy and gaps" (seed: u32)
    with scenarios {
  run_as_written()
  with_server(() => {
    var rng = random.new(seed)
    race = lay_out(log_in("workshop"), List.filled_by(3, _ => drawn_stage(edit rng)))
    managers = [sign_up("ann"), sign_up("bo")]
    for at, manager in managers {
      enter_with(race, manager, "Team {at}", List.filled_by(6, _ => Style.all[rng.below(4)]))
    }

    for number in 1..=3 {
      (bo, stage) = (managers[1], "{race}/stages/{number}")
      orders = json.object().put("orders", drawn_orders(edit rng)).finish()
      expect bo.put("{stage}/orders", orders).status() == 200
      tried = bo.get("{stage}/trial")
      move_clock(day)
      wait(3s)
      expect times_and_energies(bo.get("{stage}/result")) == times_and_energies(tried)
      expect bo.get("{stage}/gaps").json_at("time_checks") == tried.json_at("time_checks")
    }
  })
}
