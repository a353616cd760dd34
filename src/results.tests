import random
import ./roster { Entrant, Style }
import ./testing/fixtures { stage_of, team }
import ./testing/rides { after_draw, start_list_of }

fn rider(bib: Bib, style: Style, energy: Energy = full_tank) -> Rider {
  Rider { bib, team: 1, style, energy }
}

fn sprint_winner(riders: [Rider], gradient: Gradient, draw: [Bib] = [11, 12, 13]) -> Bib {
  finishers([Group { clock: 60_000, riders: copy riders }], gradient, draw)[0].bib
}

test "a group shares its time in whole seconds, and the first three get bonuses" {
  finish: Field = [
    Group { clock: 100_999, riders: [rider(11, :climber)] },
    Group {
      clock: 130_000,
      riders: [rider(12, :climber), rider(13, :sprinter), rider(14, :rouleur)],
    },
  ]

  expect finishers(finish, 0, [11, 12, 13, 14]).map(each => (each.bib, each.seconds, each.bonus))
    == [(11, 100, 10), (13, 130, 6), (14, 130, 4), (12, 130, 0)]
}

test "a sprint goes by the road, by freshness, and then by the draw" {
  fresh = [rider(11, :climber), rider(12, :all_rounder), rider(13, :sprinter)]
  expect (sprint_winner(fresh, -15), sprint_winner(fresh, 0)) == (13, 13)
  expect (sprint_winner(fresh, 4), sprint_winner(fresh, 7)) == (12, 11)
  expect sprint_winner([rider(11, :sprinter, full_tank / 2), rider(12, :rouleur)], 0) == 12
  expect sprint_winner([rider(11, :sprinter), rider(12, :sprinter)], 0, [12, 11]) == 12
}

// Four teams of six ride 10 flat km with no orders. All are climbers but 44, 45 and 46.
fn bunch_sprint(seed: Int) -> List<Finisher> {
  climbers = List.filled(6, ("A", Style.climber))
  fourth = climbers[..3] + [("B", Style.rouleur), ("C", Style.all_rounder), ("D", Style.sprinter)]
  start_list = start_list_of(List.filled(3, team("Climbers", climbers)) + [team("Mixed", fourth)])
  riders = after_draw(starters(start_list.teams, none), seed)
  StageResult.of(stage_of([(10, 0)]), start_list, riders, []).finishers
}

test "whatever the draw, only the three best sprinters in a bunch of 24 get bonuses" (seed: u32) {
  placed = bunch_sprint(seed)
  expect placed.map(each => each.seconds) == List.filled(24, 876)
  expect placed[..3].map(each => each.bib) == [46, 45, 44]
  expect placed.map(each => each.bonus) == [10, 6, 4] + List.filled(21, 0)
}

type GroupSize = Int where 1 <= it <= 100

// This doesn't use `sprint_pace`, which the claims share with the code.
test "in a field of up to 300, places go by group, then by sprint, and then by the draw" (
  sizes: [GroupSize; 3],
  seed: u32,
) {
  fastest_first: [Style] = [:sprinter, :all_rounder, :rouleur, :climber]
  var rng = random.new(seed)
  var finish = List<Group>()
  for at, size in sizes {
    riders = List.filled_by(size, i => rider(at * 100 + i, fastest_first[rng.below(4)]))
    finish.push(Group { clock: 60_000 + at * 300, riders })
  }

  var draw = finish.flat_map(group => group.bibs())
  rng.shuffle(edit draw)
  expected = finish.flat_map(group => fastest_first.flat_map(style => {
    alike = Set.of(group.riders.filter(each => each.style == style).map(each => each.bib))
    draw.filter(bib => alike.has(bib))
  }))

  expect finishers(finish, 0, draw).map(each => each.bib) == expected
}

test "each rider starts with half of their own tiredness from the day before" {
  riders: List<Entrant> = [
    Entrant { name: "A", style: :climber },
    Entrant { name: "B", style: :rouleur },
  ]
  teams = [Team { number: 2, name: "Two", riders }]
  yesterday: List<Finisher> = [
    Finisher { bib: 22, seconds: 100, bonus: 10, energy_left: 0 },
    Finisher { bib: 21, seconds: 100, bonus: 6, energy_left: 600_000 },
  ]

  expect starters(teams, none).map(each => each.energy) == [full_tank, full_tank]
  expect starters(teams, StageResult { finishers: yesterday }).map(each => (each.bib, each.energy))
    == [(21, 800_000), (22, 500_000)]
}

test "time checks come every 10 km, and at the finish" {
  field: Field = [
    Group { clock: 100_999, riders: [rider(12, :climber)] },
    Group { clock: 130_000, riders: [rider(13, :climber), rider(11, :climber)] },
  ]

  checks = time_checks(List.filled(26, field))
  expect checks.map(each => each.km) == [10, 20, 25]
  expect checks[0].groups == [Split { gap: 0, bibs: [12] }, Split { gap: 30, bibs: [11, 13] }]
}
