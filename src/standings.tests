import ./results { Finisher }

// Takes each rider's bib, time and bonus, in the order that they finished.
fn stage_with(lines: [(Bib, Int, Int)]) -> StageResult {
  finishers = lines.map(((bib, seconds, bonus)) => Finisher { bib, seconds, bonus, energy_left: 0 })
  StageResult { finishers }
}

fn times(stages: [StageResult]) -> List<(Bib, Int)> {
  overall(stages).map(standing => (standing.bib, standing.seconds))
}

expect times([]) == []

test "bonuses can put a rider ahead of one who was faster on the road" {
  first = stage_with([(11, 1_000, 10), (21, 1_000, 6)])
  second = stage_with([(21, 2_000, 10), (11, 2_003, 6)])
  third = stage_with([(11, 500, 10), (21, 500, 6)])
  expect times([first, second]) == [(21, 2_984), (11, 2_987)]
  expect times([first, second, third]) == [(11, 3_477), (21, 3_478)]
}

test "a tie goes by places, and then by the last stage" {
  first = stage_with([(11, 100, 0), (21, 100, 0), (31, 100, 0)])
  expect times([first, stage_with([(21, 100, 0), (31, 100, 0), (11, 100, 0)])]).map(it => it.0)
    == [21, 11, 31]
  expect times([first, stage_with([(31, 100, 0), (21, 100, 0), (11, 100, 0)])]).map(it => it.0)
    == [31, 21, 11]
}
