// Who may read a team's orders. Everything else about a race is public.
import server/http
import server/private_rows
import server/saved_state { Tx }
import ./plan { Order, Plan }
import ./state { State }

// The caller's own orders for a stage, which are empty until they give some.
pub fn own_plan(state: State, caller: http.SignedIn<Text>, race: Str, stage: Int) -> Plan {
  claim before private_rows.read_as(owner) { owner == caller.id }

  stored = state.plans.get((caller.id, race, stage)) else return []
  stored.read(private_rows.read_as(caller.id)) else panic("orders are stored under their owner")
}

// Every team's orders for a stage that has started, so that it can be ridden.
pub fn closed_orders(state: State, tx: Tx, race: Str, stage: Int) -> List<Order> {
  found = state.races.get(race) else panic("a race that's being ridden is there")
  if found.takes_orders(stage, tx.now) { panic("a stage isn't ridden while it takes orders") }

  var orders = List<Order>()
  for (_, manager) in state.teams.all().under(race).keys() {
    stored = state.plans.get((manager, race, stage)) else continue
    reader = private_rows.read_as(manager)
    orders.extend(stored.read(reader) else panic("orders are stored under their owner"))
  }

  orders
}
