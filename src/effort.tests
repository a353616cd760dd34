fn kilometers_an_hour(pace: Pace) -> Int { 3_600_000 / pace }

test "speeds are those of a bicycle" {
  expect kilometers_an_hour(easy_pace(:rouleur, 0)) == 39
  expect kilometers_an_hour(easy_pace(:climber, 8)) == 15
  expect kilometers_an_hour(easy_pace(:sprinter, -15)) == 80
}

test "climbers are best uphill, and rouleurs on the flat" {
  expect Style.all.min_by(style => easy_pace(style, 8)) == :climber
  expect Style.all.min_by(style => easy_pace(style, 0)) == :rouleur
}

test "following saves much on the flat, and little on a steep climb" {
  // These were worked out on their own, from the formula.
  expect (cost(:rouleur, 0, 100, 75_000), cost(:rouleur, 0, 65, 75_000)) == (23_350, 3_727)
  expect (cost(:rouleur, 10, 100, 250_000), cost(:rouleur, 10, 65, 250_000)) == (115_577, 109_861)
}

test "the pace that's found is the fastest within the budget" (
  style: Style,
  gradient: Gradient,
  wind: Wind,
  watts: u16,
  energy: Energy,
) {
  budget = Budget { watts, energy }
  pace = fastest_pace(style, gradient, wind, budget)
  expect budget.covers(cost(style, gradient, wind, pace), pace)
  expect pace == top_speed or not budget.covers(cost(style, gradient, wind, pace - 1), pace - 1)
}
