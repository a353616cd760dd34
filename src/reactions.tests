import ./drafting { Task }
import ./effort { full_tank }
import ./testing/fixtures {
  TeamForm, alike, attack, blue_team, chase, follow, mark, red_team, shelter, team, work,
}
import ./testing/rides { first_bibs, kilojoules, ride, said_at, seconds, story }

fn rouleur(bib: Bib, task: Task = :follow) -> Rider {
  Rider { bib, team: bib / 10, style: :rouleur, energy: full_tank, task }
}

const flat = Outlook { gradient: 0, seconds_to_go: 3_600 }

// Whether 21 chases from the last of these groups.
fn is_chasing(field: Field, quarry: Quarry = Quarry {}) -> Bool {
  var with_chaser = copy field
  with_chaser[field.size - 1].riders.push(rouleur(21, :chase(quarry, :off)))
  react(with_chaser, flat)[field.size - 1].riders.any(rider => rider.task is :chase(_, :on))
}

fn group_at(clock: Int, bibs: [Bib]) -> Group {
  Group { clock, riders: bibs.map(bib => rouleur(bib)) }
}

test "a chase needs a rival ahead, and stops for a team-mate" {
  expect is_chasing([group_at(0, [11]), group_at(5_000, [])])
  expect not is_chasing([group_at(0, [11])])
  expect not is_chasing([group_at(0, [11, 22]), group_at(5_000, [])])
}

test "those who attack from a chaser's group are already ahead" {
  expect is_chasing([Group { clock: 0, riders: [rouleur(11, :jump)] }])
  expect not is_chasing([Group { clock: 0, riders: [rouleur(11, :jump), rouleur(22, :jump)] }])
}

test "a gap is judged in whole seconds, as the time checks give it" {
  quarry = Quarry { rivals: each(none, [11]), gap: 60 }
  expect is_chasing([group_at(999, [11]), group_at(60_000, [])], quarry)
  expect not is_chasing([group_at(0, [11]), group_at(59_999, [])], quarry)
}

test "a rival who is just leaving is up the road by 0, and one who stays isn't up the road" {
  field = [Group { clock: 0, riders: [rouleur(11, :jump), rouleur(12)] }]
  expect is_chasing(field, Quarry { rivals: [11] })
  expect not is_chasing(field, Quarry { rivals: [11], gap: 1 })
  expect not is_chasing(field, Quarry { gap: 1 })
  expect not is_chasing(field, Quarry { rivals: [12] })
}

test "a chase of rivals goes by them alone, whoever else is up the road" {
  field = [group_at(0, [11, 22]), group_at(100_000, [31]), group_at(130_000, [])]
  expect is_chasing(field, Quarry { rivals: [41, 31], gap: 30 })
  expect not is_chasing(field, Quarry { rivals: [41, 31], gap: 31 })
  expect not is_chasing(field, Quarry { rivals: [41] })
}

fn marker(bib: Bib, rivals: List<Bib>) -> Rider { rouleur(bib, :mark(rivals, :stays)) }

// What the markers among these riders do, if they're all in one group.
fn responses(riders: List<Rider>) -> List<Response> {
  react([Group { clock: 0, riders }], flat)[0].riders.filter_map(rider => {
    if rider.task is :mark(_, response) { response } else { none }
  })
}

test "a marker goes with exactly enough energy, and with a joule less draws nobody" {
  attacker = rouleur(11, :jump)
  price = effort.cost(:rouleur, 0, 65, pace.set_tempo([attacker], flat).pace)
  others: List<Rider> = [attacker, marker(31, [21]), rouleur(22, :shelter(21))]
  expect responses(others + [Rider { ..marker(21, [11]), energy: price }]) == [:goes, :goes]
  expect responses(others + [Rider { ..marker(21, [11]), energy: price - 1 }])
    == [:stays, :cant_pay]
}

// 11 attacks with just the energy for a kilometer of `ms`.
fn attacker_at(ms: Int) -> Rider {
  Rider { ..rouleur(11, :jump), energy: effort.cost(:rouleur, 0, 100, ms) }
}

test "an attack has to gain over two seconds to draw a marker" {
  easy_km = effort.easy_pace(:rouleur, 0)
  expect responses([attacker_at(easy_km - 2_000), marker(21, [11])]) == [:stays]
  expect responses([attacker_at(easy_km - 2_001), marker(21, [11])]) == [:goes]
}

test "the pace to beat is that of the chase that there would be if every marker stayed" {
  chaser = rouleur(22, :chase(Quarry {}, :on))
  attacker = attacker_at(pace.set_tempo([chaser], flat).pace - 2_000)
  expect responses([attacker, marker(21, [11]), chaser]) == [:stays]

  after_marker = rouleur(32, :chase(Quarry { rivals: [21] }, :on))
  expect responses([attacker, marker(21, [11]), after_marker]) == [:goes]
}

test "a marker who goes can start a chase, or stop their own team's" {
  expect is_chasing([Group { clock: 0, riders: [rouleur(11, :jump), marker(31, [11])] }], Quarry {
    rivals: [31],
  })

  expect not is_chasing([Group { clock: 0, riders: [rouleur(11, :jump), marker(22, [11])] }])
}

test "a marker isn't drawn by an attack from another group, or by one that's under way" {
  field = [
    Group { clock: 0, riders: [marker(21, [11])] },
    Group { clock: 1, riders: [rouleur(11, :jump)] },
  ]
  expect react(field, flat) == field
  expect responses([rouleur(11, :press_on), marker(21, [11])]) == [:stays]
}

// The rest are whole stages, each its race's first.
const three_teams: List<TeamForm> = [red_team, blue_team, team("Green", [("Gil", :all_rounder)])]
const chasers: [Bib] = [22, 23, 24, 25, 26]

test "a chase with a gap holds a break on a leash, until it's told to bring it back" {
  orders = attack([11], km: 0) + chase(chasers, km: 0, gap: 120)
  held = ride(three_teams, [(60, 0)], orders)
  expect held.time_checks.map(each => each.groups[1].gap) == [65, 122, 125, 119, 118, 120]
  expect story(held).lines().filter(line => line.contains("chase"))
    == ["20: The chase is taken up by Blue."]
  expect first_bibs(held, 1) == [11] and seconds(held)[0] == 4_681
  expect kilojoules(held, chasers) == List.filled(5, 674)

  caught = ride(three_teams, [(60, 0)], orders + chase(chasers, km: 40))
  expect seconds(caught) == List.filled(9, 4_690)
  expect kilojoules(caught, chasers) == List.filled(5, 544)
  expect story(caught).count("chase") == 1
}

test "a team lets a harmless break go, and chases only a dangerous one" {
  attacks = attack([11], km: 0) + attack([31], km: 20)
  result = ride(three_teams, [(60, 0)], attacks + chase(chasers, km: 0, rivals: [31], gap: 60))
  expect result.time_checks[2].groups.map(group => group.gap) == [0, 97, 153]
  expect first_bibs(result, 2) == [11, 31]
  expect seconds(result) == [4_681, 4_736] + List.filled(7, 4_801)
}

test "a marker goes with their rival's late attack, and lets anyone else's go" {
  late_attack = attack([11], km: 18)
  marked = ride(three_teams, [(20, 0)], late_attack + mark([21], km: 18, rivals: [11]))
  expect first_bibs(marked, 2) == [21, 11] and kilojoules(marked, [21, 11]) == [974, 927]
  expect seconds(marked) == [1_666, 1_666] + List.filled(7, 1_692)
  expect story(marked).lines()[1..] == [
    "18: Ada (Red) attacks.",
    "18: Sam (Blue) goes with the attack.",
    "20: Sam (Blue) wins a sprint of 2, ahead of Ada (Red).",
  ]

  unmarked = ride(three_teams, [(20, 0)], late_attack + mark([21], km: 18, rivals: [12]))
  expect first_bibs(unmarked, 1) == [11] and kilojoules(unmarked, [21]) == [1_000]
  expect seconds(unmarked) == [1_666] + List.filled(8, 1_692)
}

test "a marker who goes draws their own markers, but two who only watch each other stay" {
  late_attack = attack([11], km: 18)
  orders = late_attack + mark([21], km: 0, rivals: [31])
  chain = ride(three_teams, [(20, 0)], orders + mark([31], km: 0, rivals: [12, 11]))
  expect first_bibs(chain, 3) == [21, 31, 11] and kilojoules(chain, [21, 31, 11]) == [974, 979, 927]
  expect seconds(chain)[..3] == [1_666, 1_666, 1_666]
  expect said_at(chain, 18).has("Sam (Blue) and Gil (Green) go with the attack.")

  expect ride(three_teams, [(20, 0)], orders + mark([31], km: 0, rivals: [21]))
    == ride(three_teams, [(20, 0)], late_attack)
}

test "a marker's order still stands after a catch" {
  two_attacks = attack([11], km: 5) + follow([11], km: 6) + attack([11], km: 38)
  result = ride(three_teams, [(40, 0)], two_attacks + mark([21], km: 0, rivals: [11]))
  expect first_bibs(result, 2) == [21, 11] and kilojoules(result, [21, 11]) == [957, 879]
  expect seconds(result) == [3_358, 3_358] + List.filled(7, 3_385)
  expect story(result).lines().filter(line => line.contains(" with the "))
    == ["5: Sam (Blue) goes with the attack.", "38: Sam (Blue) goes with the attack."]
}

test "a marker who can't pay stays, and loses nothing by trying" {
  teams = [
    team("Red", alike(:climber, ["Ada", "Bea", "Cal"])),
    team("Blue", [("Sam", :sprinter), ("Tom", :climber), ("Uma", :climber)]),
  ]

  orders = mark([22], km: 0, rivals: [11]) + attack([11], km: 12)
  result = ride(teams, [(13, 8)], mark([21], km: 0, rivals: [11]) + orders)
  expect first_bibs(result, 2) == [22, 11] and kilojoules(result, [22, 11, 21]) == [907, 891, 31]
  expect seconds(result) == [2_951, 2_951] + List.filled(4, 3_029)
  expect said_at(result, 12) == [
    "Ada (Red) attacks.",
    "Tom (Blue) goes with the attack.",
    "Sam (Blue) can't go with the attack.",
  ]

  expect result.finishers == ride(teams, [(13, 8)], orders).finishers
}

test "a feeble attack can't draw a leader from their helper, and a strong one does" {
  lead_out = work([23, 24, 25, 26], km: 0) + shelter([22], km: 0, leader: 21)
  marking = mark([21], km: 0, rivals: [11])
  descent = ride(three_teams, [(10, -6)], lead_out + marking + attack([11], km: 9))
  expect seconds(descent) == List.filled(9, 456) and kilojoules(descent, [22]) == [910]
  expect descent == ride(three_teams, [(10, -6)], lead_out + attack([11], km: 9))

  level = ride(three_teams, [(20, 0)], lead_out + marking + attack([11], km: 18))
  expect first_bibs(level, 2) == [21, 11] and kilojoules(level, [21, 11, 22]) == [974, 880, 832]
  expect seconds(level) == [1_512, 1_512] + List.filled(7, 1_521)
  expect kilojoules(ride(three_teams, [(20, 0)], lead_out + attack([11], km: 18)), [22]) == [819]
}

test "a marker up the road stops their team's plain chase, but not a chase of rivals" {
  orders = attack([11], km: 0) + mark([21], km: 0, rivals: [11])
  plain = ride(three_teams, [(60, 0)], orders + chase(chasers, km: 0))
  expect first_bibs(plain, 2) == [21, 11] and kilojoules(plain, [21]) == [787]
  expect seconds(plain) == [4_681, 4_681] + List.filled(7, 5_077)
  expect plain == ride(three_teams, [(60, 0)], orders)

  named = ride(three_teams, [(60, 0)], orders + chase(chasers, km: 0, rivals: [11]))
  expect seconds(named) == List.filled(9, 5_050)
  expect kilojoules(named, chasers) == List.filled(5, 967)
}

test "a rival who never gets clear draws no marker, even if someone else attacks too" {
  teams = [
    team("Red", [("Ada", :rouleur)]),
    team("Blue", [("Sam", :all_rounder), ("Tom", :rouleur)]),
    team("Green", [("Gus", :rouleur)]),
  ]

  // Ada works all day, and has an empty tank when she and Gus attack. Tom shelters Sam.
  orders = work([11], km: 0) + shelter([22], km: 0, leader: 21) + attack([11, 31], km: 150)
  stayed = ride(teams, [(160, 0)], orders + mark([21], km: 0, rivals: [11]))
  expect first_bibs(stayed, 1) == [31] and seconds(stayed) == [13_197] + List.filled(3, 13_321)
  expect kilojoules(stayed, [31, 21, 22, 11]) == [730, 1_000, 816, 0]
  expect said_at(stayed, 150)
    == ["Gus (Green) attacks.", "Ada (Red) tries to attack, but can't get clear."]

  went = ride(teams, [(160, 0)], orders + mark([21], km: 0, rivals: [11, 31]))
  expect first_bibs(went, 2) == [21, 31] and seconds(went)[..2] == [13_197, 13_197]
  expect kilojoules(went, [21]) == [935]
}

test "a rival who gets clear draws a marker, even if they can't stay with another attacker" {
  teams = [
    team("Red", [("Ada", :rouleur)]),
    team("Blue", [("Sam", :climber), ("Tom", :rouleur), ("Uma", :rouleur), ("Val", :rouleur)]),
    team("Green", [("Gus", :climber)]),
  ]

  result = ride(teams, [(16, 10)], mark([21], km: 0, rivals: [11]) + attack([11, 31], km: 15))
  expect first_bibs(result, 3) == [21, 31, 11] and kilojoules(result, [21, 31, 11]) == [879, 867, 0]
  expect seconds(result) == [4_431, 4_431, 4_491] + List.filled(3, 4_577)
}
