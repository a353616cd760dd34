// How the server starts, on its own data or on an earlier release's. The tests of each route are
// beside its module, and what they share is in testing/scenes.tests.
import server/scenarios { anonymous, kill, set_disk_fault, start, wait }
import server/verbs { Verbs }
import ./course { Section, Stage }
import ./roster { Entrant, Team }
import ./state { Race }
import ./testing/scenes {
  enter_team, lay_out, line_for, logged_in, restart_as, signed_up, tour, trio, try_organizing,
}

const organizer_settings: [Str] = [
  "ORGANIZER_NAME=workshop",
  "ORGANIZER_PASSWORD=workshop password",
]

pub fn with_server(scenario: fn()) { scenarios.run(main, settings: organizer_settings, scenario) }

// These two routes save names that used to be accepted.
fn save_old_race(caller: http.Staff<Text>, request: http.Request) -> http.Response {
  database.write(request, caller, (state, tx) => {
    stage = Stage { name: "\u{3164}", sections: [Section { km: 5, gradient: 0 }] }
    state.races.insert("old", Race { name: "\u{2800}", starts_at: tx.now + 1h, stages: [stage] })
    http.empty(204)
  })
}

fn save_old_team(caller: http.SignedIn<Text>, request: http.Request) -> http.Response {
  database.write(request, caller, (state, tx) => {
    riders = List.filled(2, Entrant { name: "Ada", style: :rouleur })
    state.teams.insert(("old", tx.user_id), Team { number: 1, name: "\u{200b}", riders })
    http.empty(204)
  })
}

fn add_old_routes(edit router: http.Router<Text>) {
  accounts.add_routes(edit router)
  router.write("POST /old-race", save_old_race)
  router.write("POST /old-team", save_old_team)
}

// Stands in for an earlier release.
fn old_main() {
  with saved_state.Store = database.open() {
    members.add_admin_from_env("ORGANIZER_NAME", "ORGANIZER_PASSWORD", database, organizer_role)
    http_config = http.Config { staff_role: organizer_role }
    http.serve(
      "127.0.0.1",
      8090,
      http_config,
      sign_in,
      http.coded_errors,
      add_old_routes,
      store: database.upkeep(),
    )
  }
}

fn old_or_new_main() -> u8 {
  if Env.get("BUILD") == "new" { return main() }
  old_main() catch _ { return 1 }
  0
}

// Begins on the earlier release. Starting with BUILD=new upgrades it.
fn with_old_server(scenario: fn()) {
  scenarios.run(old_or_new_main, settings: organizer_settings, scenario)
}

test "the server still starts on a full disk" with scenarios {
  with_server(() => {
    race = lay_out(tour)
    kill()
    set_disk_fault(:full)
    restart_as("workshop")
    expect anonymous().get(race).status() == 200
  })
}

test "a race that was saved with names that are now refused still opens, and is ridden"
    with scenarios {
  with_old_server(() => {
    expect logged_in("workshop").post("/old-race", "").status() == 204
    expect signed_up("bo").post("/old-team", "").status() == 204
    kill()
    start(["BUILD=new"])

    race = "/races/old"
    expect anonymous().get(race).text_at("stages.0.name") == "\u{3164}"
    _ = enter_team(race, "ann", trio("Red"))

    wait(2h)
    result = anonymous().get("{race}/stages/1/result")
    for bib in [11, 12] {
      line = line_for(result, "finishers", bib)
      expect (result.text_at("{line}.rider"), result.text_at("{line}.team")) == ("Ada", "\u{200b}")
    }
  })
}

test "of two organizers that an earlier release saved, only the one who is named stays"
    with scenarios {
  with_old_server(() => {
    restart_as("workshop2")
    second = logged_in("workshop2")
    expect second.post("/old-race", "").status() == 204
    expect second.post("/old-team", "").status() == 204

    start(["BUILD=new", "ORGANIZER_NAME=workshop", "ORGANIZER_PASSWORD=workshop password"])
    expect try_organizing(second, "/races/old") == [403, 403, 403]
    expect second.get("/races/old/my-team").status() == 200
    expect try_organizing(logged_in("workshop"), "/races/old") == [201, 204, 204]
  })
}
