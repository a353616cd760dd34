// Proves that a rival's saved orders make no difference to what a manager is sent. Nothing here
// ever runs. Each proof calls the same functions as its route, before and after a rival changes
// their orders, and claims that the two outcomes are the same.
import error
import server/http { SignedIn }
import server/private_rows { Private }
import ./orders { Orders }
import ./plan { Plan }
import ./state { State }
import ./trial { TrialView }

// A manager gives these orders for any stage of any race, or with none takes them back.
pub data Change { manager: Text, race: Text, stage: Int, orders: Plan? }

fn apply(edit state: State, change: Change) {
  key = (change.manager, change.race, change.stage)
  match change.orders {
    some(given) => state.plans.put(key, Private(change.manager, given))
    none => state.plans.remove(key)
  }
}

type Outcome<T> = shown(T) | refused(error.Error)

fn own_orders(caller: SignedIn<Text>, state: State, race: Str, stage: Int) -> Outcome<Orders> {
  :shown(orders.shown_to(caller, state, race, stage) catch failure { return :refused(failure) })
}

// A manager who asks for their own orders gets the same reply, or the same refusal.
pub fn own_orders_hide_a_rivals(
  edit state: State,
  caller: SignedIn<Text>,
  race: Str,
  stage: Int,
  change: Change,
) -> ProofOnly<Bool> fails nothing {
  claim result

  if change.manager == caller.id { return proof_only(true) }

  before = own_orders(caller, state, race, stage)
  apply(edit state, change)
  after = own_orders(caller, state, race, stage)
  proof_only(identical(before, after))
}

fn own_trial(
  caller: SignedIn<Text>,
  state: State,
  race: Str,
  stage: Int,
  now: Moment,
) -> Outcome<TrialView> {
  ready = trial.set_up(caller, state, race, stage, now) catch failure { return :refused(failure) }
  :shown(ready.ride())
}

// A manager gets the same trial, or the same refusal.
pub fn a_trial_hides_a_rivals_orders(
  edit state: State,
  caller: SignedIn<Text>,
  race: Str,
  stage: Int,
  now: Moment,
  change: Change,
) -> ProofOnly<Bool> fails nothing {
  claim result

  if change.manager == caller.id { return proof_only(true) }

  before = own_trial(caller, state, race, stage, now)
  apply(edit state, change)
  after = own_trial(caller, state, race, stage, now)
  proof_only(identical(before, after))
}
