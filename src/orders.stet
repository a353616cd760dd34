// The routes for a manager's orders.
import json { Json }
import server/http { Request, Response, SignedIn }
import server/private_rows { Private }
import server/verbs { Verbs }
import ./access
import ./plan { Plan }
import ./state { database, State }
import ./team_stage

pub fn add_routes(edit router: http.Router<Text>) {
  // allow(mass-assignment): every field of an order is the manager's to set
  router.write("PUT /races/:race/stages/:stage/orders", give)
  router.read("GET /races/:race/stages/:stage/orders", show)
}

pub data Orders is Json { orders: Plan }

// Replaces all of the team's orders for the stage.
fn give(caller: SignedIn<Text>, request: Request, race: Str, stage: Int, new: Orders) -> Response {
  database.write(request, caller, (state, tx) => {
    found = team_stage.find(state, tx.user_id, race, stage)
    found.check_not_started(tx.now)
    plan.check_orders(new.orders, found.team, state.teams_in(race), found.course.km())
    state.plans.put((tx.user_id, race, stage), Private(tx.user_id, new.orders))
    http.json_of(200, new)
  })
}

fn show(caller: SignedIn<Text>, request: Request, race: Str, stage: Int) -> Orders {
  database.read(request, state => shown_to(caller, state, race, stage))
}

// secrecy_proof.stet proves that this gives away no rival's orders.
pub fn shown_to(caller: SignedIn<Text>, state: State, race: Str, stage: Int) -> Orders {
  _ = team_stage.find(state, caller.id, race, stage)
  Orders { orders: access.own_plan(state, caller, race, stage) }
}
