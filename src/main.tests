// These tests run the real server on a simulated network, disk and clock. Each begins just after
// 09:00 UTC on 2027-03-01.
import server/access_test { Customer }
import server/request_search
import server/scenarios { Reply, TestClient, anonymous, as_user, day, kill, start, wait }

fn with_server(scenario: fn()) {
  settings: [Str] = ["ORGANIZER_NAME=workshop", "ORGANIZER_PASSWORD=workshop password"]
  scenarios.run(main, settings: settings, scenario)
}

fn sign_up(name: Str) -> TestClient {
  as_user(name).with_login(anonymous().post("/join", "name={name}&password={name}+password", :form))
}

fn log_in(name: Str) -> TestClient {
  as_user(name)
    .with_login(anonymous().post("/login", "name={name}&password={name}+password", :form))
}

const tour = """
  \{"name": "Spring Tour", "starts_at": "2027-03-01T19:00:00Z", "stages": [
    \{"name": "The Levels", "sections": [\{"km": 60, "gradient": 0}]},
    \{"name": "Beacon Hill", "sections": [\{"km": 30, "gradient": 0}, \{"km": 10, "gradient": 7}]}
  ]}
  """

// Returns the race's path.
fn lay_out_tour() -> Text {
  "/races/{log_in("workshop").post("/races", tour).text_at("id")}"
}

test "the organizer lays out a race, which anyone can see after a crash" with scenarios {
  with_server(() => {
    race = lay_out_tour()
    kill()
    start([])

    shown = anonymous().get(race)
    expect shown.text_at("stages.1.starts_at") == "2027-03-02T19:00:00.000Z"
    expect shown.int_at("stages.1.km") == 40
    expect shown.int_at("stages.1.meters_climbed") == 700
    expect anonymous().get("/races/missing").status() == 404
  })
}

test "a race needs an organizer, a start that's ahead and roads that can be ridden" with scenarios {
  with_server(() => {
    expect anonymous().post("/races", tour).status() == 401
    expect sign_up("ann").post("/races", tour).status() == 403

    organizer = log_in("workshop")
    mistakes: List<(Str, Str)> = [
      ("2027-03-01T19", "2027-03-01T08"),
      ("2027-03-01T19", "9999-12-31T19"),
      (`"km": 60`, `"km": 0`),
      (`"km": 30`, `"km": 291`),
      (`"gradient": 7`, `"gradient": 21`),
      (`[{"km": 60, "gradient": 0}]`, "[]"),
      ("Spring Tour", " "),
      ("Spring Tour", `Spring\nTour`),
    ]

    for (right, wrong) in mistakes {
      expect organizer.post("/races", tour.replace(right, wrong)).status() == 400
    }
  })
}

test "an old session needs the password to delete the account" with scenarios {
  with_server(() => {
    ann = sign_up("ann")
    wait(day)
    expect ann.delete("/me").status() == 403
    expect ann.call("DELETE", "/me", `{"password":"ann password"}`).status() == 204
  })
}

// The next tests find each route by themselves.
fn set_up_customer(name: Str) -> Customer {
  (manager, spare, organizer) = (sign_up(name), log_in(name), log_in("workshop"))
  _ = organizer.post("/races", tour)
  Customer {
    people: [manager],
    staff: [organizer],
    staff_only: ["POST /races"],
    leavers: [(spare, spare.new_request("POST", "/logout", ""))],
  }
}

test "no sequence of requests breaks a rule" (seed: request_search.Seed) with scenarios {
  request_search.run(with_server, seed, set_up_customer)
}
