// Who may read a team's orders. Everything else about a race is public.
import server/http
import server/private_rows
import ./plan { Plan }
import ./state { State }

// The caller's own orders for a stage, which are empty until they give some.
pub fn own_plan(state: State, caller: http.SignedIn<Text>, race: Str, stage: Int) -> Plan {
  claim before private_rows.read_as(owner) { owner == caller.id }

  stored = state.plans.get((caller.id, race, stage)) else return []
  stored.read(private_rows.read_as(caller.id)) else panic("orders are stored under their owner")
}
