import tasks
import server/scenarios { anonymous, wait }
import ./main { with_server }
import ./testing/fixtures { alike, attack, team }
import ./testing/scenes {
  enter_team, give_orders, is_conflict, lay_out, logged_in, send_team, signed_up, tour, trio,
}

test "a manager enters one team, with a name of its own, before the start" with scenarios {
  with_server(() => {
    (race, cy) = (lay_out(tour), signed_up("cy"))
    (ann, bo) = (enter_team(race, "ann", trio("Red")), enter_team(race, "bo", trio("Blue")))
    expect bo.get("{race}/my-team").int_at("riders.2.bib") == 23
    expect cy.get("{race}/my-team").status() == 404
    expect is_conflict(send_team(ann, race, trio("Green")), "already_entered")
    expect is_conflict(send_team(cy, race, trio("RED")), "name_taken")
    expect send_team(cy, race, team("Green", [])).status() == 400

    wait(10h)
    expect is_conflict(send_team(cy, race, trio("Green")), "started")
    expect anonymous().get("{race}/teams").int_at("teams.size") == 2
  })
}

test "a team has up to six riders" with scenarios {
  with_server(() => {
    (race, ann) = (lay_out(tour), signed_up("ann"))
    seven = alike(:rouleur, ["Ada", "Bea", "Cal", "Dot", "Eve", "Fay", "Gus"])
    expect send_team(ann, race, team("Red", seven)).status() == 400
    expect send_team(ann, race, team("Red", seven[..6])).status() == 201
  })
}

test "teams that enter at the same time get different numbers" with scenarios {
  with_server(() => {
    race = lay_out(tour)
    managers = [signed_up("ann"), signed_up("bo"), signed_up("cy")]
    numbers = simulate(only: [], () => tasks.map_index(3, i => {
      send_team(managers[i], race, trio("Team {i}")).int_at("number")
    }))

    expect numbers.sorted() == [1, 2, 3]
  })
}

test "a team that withdraws frees its number, and leaves no orders behind" with scenarios {
  with_server(() => {
    (race, organizer) = (lay_out(tour), logged_in("workshop"))
    (ann, bo) = (enter_team(race, "ann", trio("Red")), enter_team(race, "bo", trio("Blue")))
    give_orders(ann, race, 1, attack([11], km: 35))
    expect bo.delete("{race}/teams/1").status() == 403
    expect organizer.delete("{race}/teams/1").status() == 204
    expect bo.delete("{race}/my-team").status() == 204
    expect send_team(bo, race, trio("Blue")).int_at("number") == 1
    expect send_team(ann, race, trio("Red")).int_at("number") == 2
    expect ann.get("{race}/stages/1/orders").body == `{"orders":[]}`

    wait(10h)
    expect ann.delete("{race}/my-team").status() == 409
    expect organizer.delete("{race}/teams/1").status() == 409
    expect organizer.delete(race).status() == 409
  })
}
