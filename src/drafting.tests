import ./effort { full_tank }

const fast = Tempo { gradient: 0, pace: 75_000 }

fn leader_with(energy: Energy) -> Rider { Rider { bib: 11, team: 1, style: :climber, energy } }

fn helper_with(energy: Energy) -> Rider {
  Rider { bib: 12, team: 1, style: :rouleur, energy, task: :shelter(11) }
}

test "a rider holds on with exactly enough energy, and is dropped with a joule less" {
  price = fast.cost(leader_with(0), :following)
  expect hold_pace(leader_with(price), [leader_with(price)], fast)?.energy == 0
  expect hold_pace(leader_with(price - 1), [leader_with(price - 1)], fast) is none
}

test "shelter keeps an empty leader in the group, at the helper's expense" {
  (leader, helper) = (leader_with(0), helper_with(full_tank))
  expect hold_pace(leader, [leader, helper], fast)?.place == :sheltered
  expect hold_pace(helper, [leader, helper], fast)?.place == :sheltering
  expect fast.cost(helper, :sheltering) > fast.cost(helper, :following)
}

test "apart from their leader, a helper gives nothing and pays nothing extra" {
  (leader, helper) = (leader_with(0), helper_with(full_tank))
  expect hold_pace(leader, [leader], fast) is none
  expect hold_pace(helper, [helper], fast)?.place == :following
}

test "a helper who can't pay for shelter follows instead" {
  leader = leader_with(full_tank)
  helper = helper_with(fast.cost(helper_with(0), :sheltering) - 1)
  expect hold_pace(helper, [leader, helper], fast)?.place == :following
  expect hold_pace(leader, [leader, helper], fast)?.place == :following
}

test "two riders can't shelter each other" {
  pair = [Rider { ..leader_with(full_tank), task: :shelter(12) }, helper_with(full_tank)]
  for rider in pair { expect hold_pace(rider, pair, fast)?.place == :following }
}

test "a leader who takes turns isn't sheltered" {
  pair = [leader_with(full_tank), helper_with(full_tank)]
  tempo = Tempo { ..fast, crew: [11] }
  expect hold_pace(pair[0], pair, tempo)?.place == :pulling
  expect hold_pace(pair[1], pair, tempo)?.place == :following
}

test "a fresher helper who can't pay for shelter leaves the job to one who can" {
  weak = Rider { ..helper_with(0), bib: 13, style: :climber }
  group = [
    leader_with(0),
    helper_with(fast.cost(helper_with(0), :sheltering)),
    Rider { ..weak, energy: fast.cost(weak, :sheltering) - 1 },
  ]

  expect group[2].energy > group[1].energy
  expect group.filter_map(rider => hold_pace(rider, group, fast)?.place)
    == [:sheltered, :sheltering, :following]
}
