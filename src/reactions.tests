import ./course { Section, Stage }
import ./drafting { Task }
import ./effort { full_tank }
import ./plan { Order }
import ./results { StageResult }
import ./roster { Entrant, StartList, Style, Team }

fn rouleur(bib: Bib, task: Task = :follow) -> Rider {
  Rider { bib, team: bib / 10, style: :rouleur, energy: full_tank, task }
}

// Whether 21 chases from the last of these groups.
fn is_chasing(field: Field, quarry: Quarry = Quarry {}) -> Bool {
  var with_chaser = copy field
  with_chaser[field.size - 1].riders.push(rouleur(21, :chase(quarry, :off)))
  react(with_chaser)[field.size - 1].riders.any(rider => rider.task is :chase(_, :on))
}

fn group_at(clock: Int, bibs: [Bib]) -> Group {
  Group { clock, riders: bibs.map(bib => rouleur(bib)) }
}

test "a chase needs a rival ahead, and stops for a team-mate" {
  expect is_chasing([group_at(0, [11]), group_at(5_000, [])])
  expect not is_chasing([group_at(0, [11])])
  expect not is_chasing([group_at(0, [11, 22]), group_at(5_000, [])])
}

test "those who attack from a chaser's group are already ahead" {
  expect is_chasing([Group { clock: 0, riders: [rouleur(11, :jump)] }])
  expect not is_chasing([Group { clock: 0, riders: [rouleur(11, :jump), rouleur(22, :jump)] }])
}

test "a gap is judged in whole seconds, as the time checks give it" {
  quarry = Quarry { rivals: each(none, [11]), gap: 60 }
  expect is_chasing([group_at(999, [11]), group_at(60_000, [])], quarry)
  expect not is_chasing([group_at(0, [11]), group_at(59_999, [])], quarry)
}

test "a rival who is just leaving is up the road by 0, and one who stays isn't up the road" {
  attack = [Group { clock: 0, riders: [rouleur(11, :jump), rouleur(12)] }]
  expect is_chasing(attack, Quarry { rivals: [11] })
  expect not is_chasing(attack, Quarry { rivals: [11], gap: 1 })
  expect not is_chasing(attack, Quarry { gap: 1 })
  expect not is_chasing(attack, Quarry { rivals: [12] })
}

test "a chase of rivals goes by them alone, whoever else is up the road" {
  field = [group_at(0, [11, 22]), group_at(100_000, [31]), group_at(130_000, [])]
  expect is_chasing(field, Quarry { rivals: [41, 31], gap: 30 })
  expect not is_chasing(field, Quarry { rivals: [41, 31], gap: 31 })
  expect not is_chasing(field, Quarry { rivals: [41] })
}

// The rest are whole stages, each its race's first.
fn team(number: Int, name: Str, riders: [(Str, Style)]) -> Team {
  Team { number, name, riders: riders.map(((rider, style)) => Entrant { name: rider, style }) }
}

fn three_teams() -> List<Team> {
  rouleurs = List.filled_by(5, at => (["Tom", "Uma", "Val", "Wes", "Xan"][at], Style.rouleur))
  [
    team(1, "Red", [("Ada", :rouleur), ("Bea", :rouleur)]),
    team(2, "Blue", [("Sam", Style.sprinter)] + rouleurs),
    team(3, "Green", [("Gil", :all_rounder)]),
  ]
}

fn ride(km: Int, orders: [Order], gradient: Int = 0, teams: [Team] = three_teams()) -> StageResult {
  stage = Stage { name: "Test", sections: [Section { km, gradient }] }
  StageResult.of(stage, StartList { teams: copy teams }, results.starters(teams, none), orders)
}

fn attack(rider: Bib, km: Int) -> Order { Order { rider, km, action: :attack } }

const chasers: [Bib] = [22, 23, 24, 25, 26]

fn chase(km: Int, rivals: List<Bib>? = none, gap: Int? = none) -> List<Order> {
  chasers.map(rider => Order { rider, km, action: :chase, rivals, gap })
}

fn seconds(result: StageResult) -> List<Int> { result.finishers.map(finisher => finisher.seconds) }

fn kilojoules(result: StageResult, bibs: [Bib]) -> List<Int> {
  bibs.map(bib => result.finishers[result.position_of(bib)].energy_left / 1_000)
}

fn first_bibs(result: StageResult, count: Size) -> List<Bib> {
  result.finishers[..count].map(finisher => finisher.bib)
}

fn story(result: StageResult) -> List<Text> {
  result.commentary.map(remark => "{remark.km}: {remark.text}")
}

test "a chase with a gap holds a break on a leash, until it's told to bring it back" {
  orders = [attack(11, 0)] + chase(0, gap: 120)
  held = ride(60, orders)
  expect held.time_checks.map(each => each.groups[1].gap) == [65, 122, 125, 119, 118, 120]
  expect story(held).filter(line => line.contains("chase"))
    == ["20: The chase is taken up by Blue."]
  expect first_bibs(held, 1) == [11] and seconds(held)[0] == 4_681
  expect kilojoules(held, chasers) == List.filled(5, 674)

  caught = ride(60, orders + chase(40))
  expect seconds(caught) == List.filled(9, 4_690)
  expect kilojoules(caught, chasers) == List.filled(5, 544)
  expect story(caught).count(line => line.contains("chase")) == 1
}

test "a team lets a harmless break go, and chases only a dangerous one" {
  result = ride(60, [attack(11, 0), attack(31, 20)] + chase(0, [31], 60))
  expect result.time_checks[2].groups.map(group => group.gap) == [0, 97, 153]
  expect first_bibs(result, 2) == [11, 31]
  expect seconds(result) == [4_681, 4_736] + List.filled(7, 4_801)
}
