import server/scenarios { anonymous, day, stored_rows, wait }
import ./main { with_server }
import ./testing/fixtures { attack }
import ./testing/scenes {
  RaceForm, crash_and_restart, enter_team, give_orders, lay_out, logged_in, send_race, signed_up,
  stage_form, tour, trio,
}

test "the organizer lays out a race, which anyone can see after a crash" with scenarios {
  with_server(() => {
    race = lay_out(tour)
    crash_and_restart()

    shown = anonymous().get(race)
    expect shown.text_at("stages.1.starts_at") == "2027-03-02T19:00:00.000Z"
    expect shown.int_at("stages.1.km") == 40
    expect shown.int_at("stages.1.meters_climbed") == 700
    expect anonymous().get("/races/missing").status() == 404
  })
}

test "a race needs an organizer, a start that's ahead and roads that can be ridden" with scenarios {
  with_server(() => {
    expect send_race(anonymous(), tour).status() == 401
    expect send_race(signed_up("ann"), tour).status() == 403

    organizer = logged_in("workshop")
    (levels, hill) = (tour.stages[0], tour.stages[1])
    mistakes: List<RaceForm> = [
      RaceForm { ..tour, starts_at: "2027-03-01T08:00:00Z" },
      RaceForm { ..tour, starts_at: "9999-12-31T19:00:00Z" },
      RaceForm { ..tour, name: " " },
      RaceForm { ..tour, name: "Spring\nTour" },
      RaceForm { stages: [stage_form("No sections", []), hill] },
      RaceForm { stages: [stage_form("No length", [(0, 0)]), hill] },
      RaceForm { stages: [levels, stage_form("Too long", [(291, 0), (10, 7)])] },
      RaceForm { stages: [levels, stage_form("Too steep", [(30, 0), (10, 21)])] },
    ]

    for form in mistakes { expect send_race(organizer, form).status() == 400 }
  })
}

test "a race has one to seven stages" with scenarios {
  with_server(() => {
    organizer = logged_in("workshop")
    for (count, status) in [(0, 400), (1, 201), (7, 201), (8, 400)] {
      form = RaceForm { stages: List.filled(count, tour.stages[0]) }
      expect send_race(organizer, form).status() == status
    }
  })
}

test "the most detailed course that's allowed is accepted, even as indented JSON" with scenarios {
  run_as_written()
  with_server(() => {
    week = RaceForm { stages: List.filled(7, stage_form("Rough", List.filled(300, (1, -10)))) }
    expect logged_in("workshop").post("/races", json.pretty(json.encode(week))).status() == 201
  })
}

test "races are listed in pages, newest first" with scenarios {
  with_server(() => {
    (older, newer) = (lay_out(tour), lay_out(tour))
    wait(day)
    first = anonymous().get("/races?limit=1")
    expect "/races/{first.text_at("races.0.id")}" == newer
    expect (first.int_at("races.0.stages_ridden"), first.int_at("races.0.stages")) == (1, 2)
    second = anonymous().get("/races?limit=1&from={first.text_at("next")}")
    expect "/races/{second.text_at("races.0.id")}" == older
  })
}

test "a page has 1 to 200 races" with scenarios {
  with_server(() => {
    expect [0, 1, 200, 201].map(limit => anonymous().get("/races?limit={limit}").status())
      == [400, 200, 200, 400]
  })
}

test "a canceled race leaves nothing behind" with scenarios {
  with_server(() => {
    race = lay_out(tour)
    ann = enter_team(race, "ann", trio("Red"))
    give_orders(ann, race, 1, attack([11], km: 35))
    expect ann.delete(race).status() == 403
    expect logged_in("workshop").delete(race).status() == 204
    wait(day)
    expect ["races", "teams", "plans", "results"].all(name => stored_rows(name).is_empty())
  })
}
