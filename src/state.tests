// These tests break each rule in `State.rules` on purpose. The routes never do, so nothing else
// would notice if a rule were weakened or removed.
import ./course { Section, Stage }
import ./plan { Order }
import ./results { Finisher }
import ./roster { Entrant }

const first_evening = Moment.from_ms(1_800_000_000_000)

fn two_day_race() -> Race {
  stage = Stage { name: "Flat", sections: [Section { km: 10, gradient: 0 }] }
  Race { name: "Tour", starts_at: first_evening, stages: [stage, stage] }
}

// Returns the rule that this edit breaks, if `user_id` makes it at the time `now`.
fn broken_rule(before: State, user_id: Str, now: Moment, make_edit: fn(edit State)) -> Text? {
  var after = copy before
  var tx = saved_state.fake_tx(user_id, now, if user_id == "workshop" { organizer_role } else { 0 })
  make_edit(edit after)
  saved_state.run_rules(before, after, edit tx)
  (tx.broken_rule.map(broken => broken.text())).map(line => copy Str(line))
}

test "a customer can't lay out a race" {
  broken =
    broken_rule(State {}, "ann", Moment.epoch(), state => state.races.put("r", two_day_race()))
  expect broken == "only an organizer lays out or cancels a race"
}

fn team(number: Int) -> Team {
  Team { number, name: "Team {number}", riders: [Entrant { name: "Ada", style: :climber }] }
}

// Ann has a team in the race "r".
fn entered() -> State {
  var state = State {}
  state.races.put("r", two_day_race())
  state.teams.put(("r", "ann"), team(1))
  state
}

test "a team is entered by its manager, before the start" {
  early = first_evening - 1ms
  expect broken_rule(entered(), "bo", early, state => state.teams.put(("r", "bo"), team(2))) is none
  expect broken_rule(entered(), "bo", early, state => state.teams.put(("r", "ann"), team(2)))
    == "only its manager enters a team"
  expect broken_rule(entered(), "bo", first_evening, state => state.teams.put(("r", "bo"), team(2)))
    == "the start list is fixed once a race starts"
}

fn give_orders(edit state: State, manager: Str, stage: Int) {
  state.plans.put((manager, "r", stage), Private(manager, List<Order>()))
}

test "orders are given by the team's manager, before the stage starts" {
  expect broken_rule(entered(), "ann", first_evening, state => give_orders(edit state, "ann", 2))
    is none
  expect broken_rule(entered(), "bo", first_evening, state => give_orders(edit state, "ann", 2))
    == "only its manager gives a team orders"
  expect broken_rule(entered(), "ann", first_evening, state => give_orders(edit state, "ann", 1))
    == "no orders are given once a stage starts"
}

fn ride(edit state: State, stage: Size, bibs: [Int] = [11]) {
  finishers = bibs.map(bib => Finisher { bib, seconds: 900, bonus: 0, energy_left: 0 })
  state.results.put(("r", stage), StageResult { finishers })
  _ = state.races.update("r", race => { race.stages_ridden += 1 })
}

test "a stage is ridden in its turn, and everyone gets a time" {
  expect broken_rule(entered(), "", first_evening, state => ride(edit state, 1)) is none
  expect broken_rule(entered(), "", first_evening - 1ms, state => ride(edit state, 1))
    == "stages are ridden in order, and never early"
  expect broken_rule(entered(), "", first_evening + 48h, state => ride(edit state, 2))
    == "a race changes only by having its next stage ridden"
  expect broken_rule(entered(), "", first_evening, state => ride(edit state, 1, [11, 11]))
    == "every rider gets one time"
  expect broken_rule(entered(), "", first_evening, state => ride(edit state, 1, []))
    == "every rider gets one time"
}

test "what has been ridden is final, even if the clock is set back" {
  var ridden = entered()
  ride(edit ridden, 1)
  early = first_evening - 1h
  expect broken_rule(ridden, "", early, state => state.results.remove(("r", 1)))
    == "a result never changes"
  expect broken_rule(ridden, "ann", early, state => give_orders(edit state, "ann", 1))
    == "no orders are given once a stage starts"
  expect broken_rule(ridden, "bo", early, state => state.teams.put(("r", "bo"), team(2)))
    == "the start list is fixed once a race starts"
}

fn cancel(edit state: State) {
  state.withdraw("r", "ann")
  state.races.remove("r")
}

test "only the organizer removes another's team or a race, and only before the start" {
  var ordered = entered()
  give_orders(edit ordered, "ann", 1)
  early = first_evening - 1ms
  expect broken_rule(ordered, "workshop", early, state => cancel(edit state)) is none
  expect broken_rule(ordered, "workshop", first_evening, state => cancel(edit state))
    == "a race is canceled before its start, along with its teams"
  expect broken_rule(ordered, "workshop", early, state => state.races.remove("r"))
    == "a race is canceled before its start, along with its teams"
  expect broken_rule(ordered, "bo", early, state => state.withdraw("r", "ann"))
    == "only its manager enters a team"
  expect broken_rule(ordered, "workshop", early, state => state.plans.remove(("ann", "r", 1)))
    == "only its manager gives a team orders"
}

test "orders don't outlive their team, or come before it" {
  var ordered = entered()
  give_orders(edit ordered, "ann", 2)
  (early, rule) = (first_evening - 1ms, "orders are kept only for the team that they were given to")
  expect broken_rule(ordered, "ann", early, state => state.withdraw("r", "ann")) is none
  expect broken_rule(ordered, "ann", early, state => state.teams.remove(("r", "ann"))) == rule
  expect broken_rule(ordered, "ann", early, state => state.teams.put(("r", "ann"), team(2))) == rule
  expect broken_rule(ordered, "bo", early, state => give_orders(edit state, "bo", 1)) == rule
}

test "a result closes a stage's orders, even if the race didn't count it" {
  var odd = entered()
  odd.results.put(("r", 1), StageResult { finishers: [] })
  expect broken_rule(odd, "ann", first_evening - 1h, state => give_orders(edit state, "ann", 1))
    == "no orders are given for a stage that has a result"
}
