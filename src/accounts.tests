import server/scenarios { TestClient, anonymous, as_user, day, start, stored_rows, wait }
import ./main { with_server }
import ./testing/fixtures { attack }
import ./testing/scenes {
  RaceForm, crash_and_restart, enter_team, give_orders, is_conflict, lay_out, logged_in, restart_as,
  send_race, send_team, signed_up, tour, trio, try_organizing,
}

const next_months_tour = RaceForm { ..tour, starts_at: "2027-04-01T19:00:00Z" }

// A model of who the organizer is, for the last test.
type Person = workshop | ann | bo | cy

type Turn =
  | start_as(Person)
  | start_in_capitals(Person)
  | start_unnamed
  | join(Person)
  | leave(Person)

// Who has an account, by the first token that they got, and which of them is the organizer.
type Club { sessions: Map<Person, TestClient>, organizer: Person, names_used: Set<Person> }

fn Club.take_turn(edit self, turn: Turn) {
  match turn {
    :start_as(person) => @start_with(person, person.name)
    :start_in_capitals(person) => @start_with(person, person.name.upper_ascii())
    :start_unnamed => restart_as("")
    :join(person) => if not @sessions.has(person) { @sessions[person] = signed_up(person.name) }
    :leave(person) => if @sessions.has(person) {
      expect logged_in(person.name).delete("/me").status()
        == if person == @organizer { 409 } else { 204 }
      if person != @organizer { _ = @sessions.swap_remove(person) }
    }
  }
}

// A name makes a new organizer if it's free, and the server has never started with it before.
fn Club.start_with(edit self, person: Person, typed: Str) {
  start(["ORGANIZER_NAME={typed}", "ORGANIZER_PASSWORD={person.name} password"])
  is_new = not @sessions.has(person) and not @names_used.has(person)
  @names_used.add(person)
  if not is_new { return }
  @sessions[person] = logged_in(person.name)
  @organizer = person
}

test "a member who leaves is taken out of coming races, and their team finishes a current one"
    with scenarios {
  with_server(() => {
    (current, coming) = (lay_out(tour), lay_out(next_months_tour))
    ann = enter_team(current, "ann", trio("Red"))
    expect send_team(ann, coming, trio("Red")).status() == 201
    for stage in 1..=2 { give_orders(ann, current, stage, attack([11], km: 35)) }

    wait(11h)
    expect stored_rows("plans").size == 2
    expect ann.call("DELETE", "/me", `{"password":"ann password"}`).status() == 204
    wait(day)
    expect stored_rows("plans").is_empty()
    expect anonymous().get("{coming}/teams").int_at("teams.size") == 0
    expect anonymous().get("{current}/stages/2/result").int_at("finishers.size") == 3
  })
}

test "an old session needs the password to delete the account" with scenarios {
  with_server(() => {
    ann = signed_up("ann")
    wait(day)
    expect ann.delete("/me").status() == 403
    expect ann.call("DELETE", "/me", `{"password":"ann password"}`).status() == 204
  })
}

test "the organizer can't delete the workshop's account" with scenarios {
  with_server(() => {
    organizer = logged_in("workshop")
    for pause in [0s, day] {  // A new session needs no password, and an old one does.
      wait(pause)
      for body in ["", `{"password":"workshop password"}`, `{"password":"a wrong one"}`] {
        expect is_conflict(organizer.call("DELETE", "/me", body), "is_organizer")
      }
    }

    expect send_race(organizer, next_months_tour).status() == 201
    expect anonymous().post("/join", "name=workshop&password=a+new+password", :form).status() == 409

    crash_and_restart()
    expect send_race(logged_in("workshop"), next_months_tour).status() == 201
  })
}

test "a former organizer is an ordinary member, whatever token they hold" with scenarios {
  with_server(() => {
    old_session = logged_in("workshop")
    race = lay_out(next_months_tour, old_session)
    _ = enter_team(race, "ann", trio("Red"))
    restart_as("workshop2")

    new_session = logged_in("workshop")
    for former in [old_session, new_session] {
      expect try_organizing(former, race) == [403, 403, 403]
    }

    expect anonymous().get("{race}/teams").text_at("teams.0.name") == "Red"
    expect send_team(old_session, race, trio("House")).status() == 201
    expect new_session.delete("/me").status() == 204

    organizer = logged_in("workshop2")
    expect try_organizing(organizer, race) == [201, 204, 204]
    expect is_conflict(organizer.delete("/me"), "is_organizer")
  })
}

test "starting with no name, a member's or a former organizer's changes nobody's powers"
    with scenarios {
  with_server(() => {
    _ = signed_up("ann")
    for name in ["workshop2", "", "ann", "workshop"] {
      restart_as(name)
      expect ["workshop2", "ann", "workshop"].map(who => send_race(logged_in(who), tour).status())
        == [201, 403, 403]
    }
  })
}

test "a new organizer whose password is refused replaces nobody, and can try again" with scenarios {
  with_server(() => {
    former = logged_in("workshop")
    start(["ORGANIZER_NAME=workshop2", "ORGANIZER_PASSWORD=short"])
    expect anonymous().post("/login", "name=workshop2&password=short", :form).status() == 401
    expect send_race(former, tour).status() == 201

    start(["ORGANIZER_NAME=workshop2", "ORGANIZER_PASSWORD=a long password"])
    login = anonymous().post("/login", "name=workshop2&password=a+long+password", :form)
    expect send_race(as_user("workshop2").with_login(login), tour).status() == 201
    expect send_race(former, tour).status() == 403
  })
}

test "a name that the server has started with makes no organizer once it's free" with scenarios {
  with_server(() => {
    ann = signed_up("ann")
    restart_as("ann")
    restart_as("workshop2")
    for (name, member) in [("ann", ann), ("workshop", logged_in("workshop"))] {
      expect member.delete("/me").status() == 204
      restart_as(name)
      expect send_race(signed_up(name), tour).status() == 403
      expect send_race(logged_in("workshop2"), tour).status() == 201
    }
  })
}

test "however the server is restarted and members come and go, it has just one organizer" (
  turns: [Turn; 8],
) with scenarios {
  run_as_written()
  with_server(() => {
    var club = Club {
      sessions: Map.of_pairs([(Person.workshop, logged_in("workshop"))]),
      organizer: :workshop,
      names_used: Set.of([Person.workshop]),
    }

    for turn in turns {
      club.take_turn(turn)
      organizer = club.sessions[club.organizer]
      race = lay_out(tour, organizer)
      expect send_team(organizer, race, trio("House")).status() == 201
      for person, member in club.sessions {
        if person != club.organizer { expect try_organizing(member, race) == [403, 403, 403] }
      }

      expect try_organizing(organizer, race) == [201, 204, 204]
    }
  })
}
