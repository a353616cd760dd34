// These tests break each rule in `State.rules` on purpose. The routes never do, so nothing else
// would notice if a rule were weakened or removed.
import ./course { Section, Stage }

const first_evening = Moment.from_ms(1_800_000_000_000)

fn two_day_race() -> Race {
  stage = Stage { name: "Flat", sections: [Section { km: 10, gradient: 0 }] }
  Race { name: "Tour", starts_at: first_evening, stages: [stage, stage] }
}

// Returns the rule that this edit breaks, if `user_id` makes it at the time `now`.
fn broken_rule(before: State, user_id: Str, now: Moment, make_edit: fn(edit State)) -> Text? {
  var after = copy before, tx = saved_state.fake_tx(user_id, now)
  make_edit(edit after)
  saved_state.run_rules(before, after, edit tx)
  (tx.broken_rule.map(broken => broken.text())).map(line => copy Str(line))
}

test "a customer can't lay out a race" {
  broken =
    broken_rule(State {}, "ann", Moment.epoch(), state => state.races.put("r", two_day_race()))
  expect broken == "only an organizer lays out a race"
}
