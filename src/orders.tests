import server/scenarios { TestClient, anonymous, wait }
import ./main { with_server }
import ./testing/fixtures { alike, attack, blue_team, chase, mark, red_team, team, work }
import ./testing/scenes {
  RaceForm, column, crash_and_restart, enter_team, give_orders, lay_out, orders_json, send_orders,
  signed_up, stage_form, tour, trio,
}

// For orders that are written out, because they're malformed or their exact JSON matters.
fn written_out(orders: Str) -> Text { "\{\"orders\":[{orders}]}" }

// Returns the manager of the second, whose bibs are 21 to 23.
fn enter_five_teams(race: Str) -> TestClient {
  managers = ["ann", "bo", "cy", "di", "ed"].map(name => enter_team(race, name, trio(name)))
  managers[1]
}

test "a manager can change their orders until the stage starts" with scenarios {
  with_server(() => {
    race = lay_out(tour)
    (ann, bo) = (enter_team(race, "ann", trio("Red")), enter_team(race, "bo", trio("Blue")))
    give_orders(ann, race, 1, work([11], km: 35))
    give_orders(ann, race, 1, attack([11], km: 35))
    expect bo.get("{race}/stages/1/orders").body == `{"orders":[]}`

    wait(10h)
    expect send_orders(ann, race, 1, []).status() == 409
    expect ann.get("{race}/stages/1/orders").body
      == `{"orders":[{"rider":11,"km":35,"action":"attack"}]}`
    give_orders(ann, race, 2, attack([11], km: 35))
  })
}

test "orders that can't be carried out are refused" with scenarios {
  with_server(() => {
    race = lay_out(tour)
    (ann, _) = (enter_team(race, "ann", trio("Red")), enter_team(race, "bo", trio("Blue")))
    shelter = written_out(`{"rider":11,"km":0,"action":"shelter","leader":12}`)
    expect ann.put("{race}/stages/1/orders", shelter).body == shelter

    mistakes: List<Str> = [
      `{"rider":21,"km":0,"action":"work"}`,
      `{"rider":14,"km":0,"action":"work"}`,
      `{"rider":11,"km":60,"action":"work"}`,
      `{"rider":11,"km":0,"action":"work","leader":12}`,
      `{"rider":11,"km":0,"action":"shelter"}`,
      `{"rider":11,"km":0,"action":"shelter","leader":11}`,
      `{"rider":11,"km":0,"action":"shelter","leader":21}`,
      `{"rider":11,"km":5,"action":"work"},{"rider":11,"km":5,"action":"chase"}`,
    ]

    for orders in mistakes {
      expect ann.put("{race}/stages/1/orders", written_out(orders)).status() == 400
    }

    for stage in [0, 3, Int.min_value()] {
      expect send_orders(ann, race, stage, attack([11], km: 35)).status() == 404
    }

    expect send_orders(signed_up("cy"), race, 1, attack([11], km: 35)).status() == 404
  })
}

test "a bad list of rivals or a bad gap is refused, and the earlier orders stay" with scenarios {
  with_server(() => {
    race = lay_out(tour)
    (bo, path) = (enter_five_teams(race), "{race}/stages/1/orders")
    allowed: List<Str> = [
      `"action":"chase"`,
      `"action":"mark","rivals":[11]`,
      `"action":"mark","rivals":[32,11,53]`,
      `"action":"chase","gap":0`,
      `"action":"chase","rivals":[53]`,
      `"action":"chase","rivals":[52,11,12,13,31,32,33,41,42,43],"gap":3600`,
    ]

    for fields in allowed {
      orders = written_out("\{\"rider\":21,\"km\":0,{fields}}")
      expect bo.put(path, orders).body == orders
      expect bo.get(path).body == orders
    }

    mistakes: List<Str> = [
      `"action":"mark"`,
      `"action":"mark","rivals":[]`,
      `"action":"mark","rivals":[11,12,13,31]`,
      `"action":"mark","rivals":[11,11]`,
      `"action":"mark","rivals":[22]`,
      `"action":"mark","rivals":[14]`,
      `"action":"mark","rivals":[11],"gap":0`,
      `"action":"chase","rivals":[]`,
      `"action":"chase","rivals":[11,12,13,31,32,33,41,42,43,51,52]`,
      `"action":"chase","rivals":[11,31,11]`,
      `"action":"chase","rivals":[11,22]`,
      `"action":"chase","rivals":[11,14]`,
      `"action":"chase","rivals":[61]`,
      `"action":"chase","rivals":[-9223372036854775808]`,
      `"action":"chase","gap":-1`,
      `"action":"chase","gap":1.5`,
      `"action":"chase","gap":3601`,
      `"action":"attack","rivals":[11]`,
      `"action":"work","gap":0`,
    ]

    earlier = bo.get(path).body
    for fields in mistakes {
      expect bo.put(path, written_out("\{\"rider\":21,\"km\":0,{fields}}")).status() == 400
      expect bo.get(path).body == earlier
    }
  })
}

test "a null field is the same as a missing one, and isn't shown back" with scenarios {
  with_server(() => {
    race = lay_out(tour)
    (ann, path) = (enter_team(race, "ann", trio("Red")), "{race}/stages/1/orders")
    nulls = `{"rider":11,"km":0,"action":"chase","leader":null,"rivals":null,"gap":null}`
    shown = `{"orders":[{"rider":11,"km":0,"action":"chase"}]}`
    reply = ann.put(path, written_out(nulls))
    expect reply.status() == 200 and reply.body == shown
    expect ann.get(path).body == shown

    marks_nobody = `{"rider":11,"km":0,"action":"mark","rivals":null}`
    expect ann.put(path, written_out(marks_nobody)).status() == 400
  })
}

test "121 orders are refused, and the 120 that were saved stay" with scenarios {
  with_server(() => {
    race = lay_out(tour)
    ann = enter_team(race, "ann", trio("Red"))
    most = List.filled_by(40, km => work([11, 12, 13], km)).join([])
    give_orders(ann, race, 1, most)
    expect send_orders(ann, race, 1, most + work([11], km: 40)).status() == 400
    expect ann.get("{race}/stages/1/orders").body == orders_json(most)
  })
}

test "120 chases, each with ten rivals and a gap, are accepted and shown back" with scenarios {
  with_server(() => {
    race = lay_out(tour)
    (bo, path) = (enter_five_teams(race), "{race}/stages/1/orders")
    rivals: List<Int> = [53, 11, 12, 13, 31, 32, 33, 41, 42, 43]
    chases =
      List.filled_by(120, at => chase([21 + at % 3], km: at / 3, rivals: rivals, gap: at * 30))
    orders = orders_json(chases.join([]))
    expect bo.put(path, json.pretty(orders)).status() == 200
    crash_and_restart()
    expect bo.get(path).body == orders
  })
}

test "on the day, a rival's bib means whoever wears it, if anyone does" with scenarios {
  with_server(() => {
    race = lay_out(RaceForm { stages: [stage_form("Flat", [(20, 0)])] })
    (ann, bo) = (enter_team(race, "ann", red_team), enter_team(race, "bo", blue_team))
    _ = enter_team(race, "cy", team("Green", [("Gil", :all_rounder)]))
    marking = mark([21], km: 18, rivals: [11])
    give_orders(ann, race, 1, attack([11], km: 18))
    expect send_orders(bo, race, 1, mark([21], km: 18, rivals: [13])).status() == 400
    give_orders(bo, race, 1, marking)

    expect ann.delete("{race}/my-team").status() == 204
    expect send_orders(bo, race, 1, marking).status() == 400
    is_replaced = each(false, true)
    if is_replaced {
      di = enter_team(race, "di", team("Pink", alike(:rouleur, ["Pam", "Pia"])))
      give_orders(di, race, 1, attack([11], km: 18))
    }

    wait(11h)
    expect bo.get("{race}/stages/1/orders").body == orders_json(marking)
    result = anonymous().get("{race}/stages/1/result")
    (seconds, energies) = (column(result, "seconds"), column(result, "energy_left"))
    if is_replaced {
      expect column(result, "bib")[..2] == [21, 11] and energies[..2] == [974, 927]
      expect seconds == [1_666, 1_666] + List.filled(7, 1_692)
    } else {
      expect seconds == List.filled(7, seconds[0]) and energies == List.filled(7, 1_000)
    }
  })
}
