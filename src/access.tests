// Who can learn or do what, across all of the routes.
import server/access_test { Customer }
import server/request_search
import server/scenarios { TestClient, anonymous, wait }
import server/two_worlds
import ./main { with_server }
import ./testing/fixtures { attack, chase, shelter }
import ./testing/scenes {
  enter_team, give_orders, lay_out, logged_in, send_orders, send_team, signed_up, tour, trio,
}

// These are refused by the time that a race has started, so two_worlds wouldn't find them itself.
fn try_removals(race: Str, outsiders: [TestClient]) {
  for outsider in outsiders {
    for path in ["", "/my-team", "/teams/1"] {
      expect outsider.delete("{race}{path}").status() != 204
    }

    expect outsider.delete("/me").status() != 204
  }
}

// For the last two tests, which find each route by themselves.
fn set_up_customer(name: Str) -> Customer {
  (manager, spare, organizer) = (signed_up(name), logged_in(name), logged_in("workshop"))
  race = lay_out(tour, organizer)
  expect send_team(manager, race, trio(name)).status() == 201
  expect send_team(organizer, race, trio("House")).status() == 201
  give_orders(manager, race, 1, attack([11], km: 35))
  give_orders(manager, race, 2, chase([13], km: 0, rivals: [21, 22], gap: 60))
  give_orders(manager, race, 2, shelter([12], km: 0, leader: 11))
  Customer {
    people: [manager],
    staff: [organizer],
    staff_only: ["POST /races", "DELETE /races/:race", "DELETE /races/:race/teams/:number"],
    leavers: [(spare, spare.new_request("POST", "/logout", ""))],
  }
}

test "nobody else, even the organizer, can tell that Ann has given orders" with scenarios {
  set_time_limit(120s)
  two_worlds.run(with_server, worlds => {
    race = lay_out(tour)
    (ann, bo) = (enter_team(race, "ann", trio("Red")), enter_team(race, "bo", trio("Blue")))
    _ = worlds.secretly(
      owner: ann,
      outsiders: [bo, logged_in("workshop"), anonymous()],
      () => send_orders(ann, race, 1, attack([11], km: 35)),
    )

    worlds.also_get(["{race}/stages/1/trial"])
  })
}

test "once a race is under way, nobody can tell what Ann has planned for tomorrow" with scenarios {
  set_time_limit(120s)
  two_worlds.run(with_server, worlds => {
    race = lay_out(tour)
    (ann, bo) = (enter_team(race, "ann", trio("Red")), enter_team(race, "bo", trio("Blue")))
    outsiders = [bo, logged_in("workshop"), anonymous()]
    wait(11h)
    give_orders(bo, race, 2, attack([21], km: 35))
    _ = worlds.secretly_either(
      owner: ann,
      outsiders: outsiders,
      () => send_orders(ann, race, 2, attack([11], km: 35)),
      () => send_orders(ann, race, 2, attack([12], km: 36)),
    )

    try_removals(race, outsiders)
    worlds.also_get(["orders", "commentary", "trial"].map(page => "{race}/stages/2/{page}"))
  })
}

test "an order that came to nothing stays secret after the stage" with scenarios {
  set_time_limit(120s)
  two_worlds.run(with_server, worlds => {
    race = lay_out(tour)
    (ann, bo) = (enter_team(race, "ann", trio("Red")), enter_team(race, "bo", trio("Blue")))
    outsiders = [bo, logged_in("workshop"), anonymous()]
    _ = worlds.secretly(
      owner: ann,
      outsiders: outsiders,
      () => send_orders(ann, race, 1, chase([11], km: 35)),
    )

    wait(11h)
    expect bo.get("{race}/stages/1/commentary").status() == 200
    try_removals(race, outsiders)
    worlds.also_get(["orders", "result", "gaps"].map(page => "{race}/stages/1/{page}"))
  })
}

test "no page shows a manager's account name" with scenarios {
  with_server(() => {
    race = lay_out(tour)
    manager = enter_team(race, "annabel", trio("Red"))
    give_orders(manager, race, 1, attack([11], km: 35))
    wait(11h)
    reports = ["result", "gaps", "commentary"].map(page => "{race}/stages/1/{page}")
    for path in reports + ["/races", race, "{race}/teams", "{race}/standings"] {
      page = anonymous().get(path)
      expect page.status() == 200 and not page.contains("annabel")
    }
  })
}

test "each route keeps customers apart" with scenarios {
  set_time_limit(5m)
  access_test.run(with_server, set_up_customer, [
    :shared_input("/races/:race/*", "race"),
    :shared("GET /races"),
    :shared("GET /races/:race"),
    :shared("GET /races/:race/teams"),
    :shared("GET /races/:race/standings"),
    :shared("GET /races/:race/stages/:stage/result"),
    :shared("GET /races/:race/stages/:stage/commentary"),
    :shared("GET /races/:race/stages/:stage/gaps"),

    // Spectators need no account, so these still answer someone who has logged out.
    :outlives_removal("GET /races/:race"),
    :outlives_removal("GET /races/:race/teams"),
    :outlives_removal("GET /races/:race/standings"),
  ])
}

test "no sequence of requests breaks a rule" (seed: request_search.Seed) with scenarios {
  set_time_limit(120s)
  request_search.run(with_server, seed, set_up_customer)
}
