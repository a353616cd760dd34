// Worked examples of the road, and the pinned races. road_generated.tests has the rest.
import random
import ./effort { Energy, full_tank }
import ./plan { Action }
import ./results
import ./roster { Style }
import ./testing/fixtures { attack, chase, follow, fresh_riders, shelter, stage_of, work }
import ./testing/rides { after_draw, as_result, bibs, group_of, kilojoules, rider_in, seconds }
import ./testing/road_checks { check_kilometer }

pub fn an_hour_from_home(gradient: Gradient) -> Outlook {
  Outlook { gradient, seconds_to_go: 3_600 }
}

// One kilometer, in which everyone keeps the task that they have.
pub fn ride_km(field: Field, gradient: Gradient = 0) -> Field {
  ride_kilometer(field, an_hour_from_home(gradient))
}

// Three teams, with bibs 11 to 16, 21 to 26 and 31 to 36.
const team_styles: List<Style> = [:climber, :rouleur, :rouleur, :rouleur, :all_rounder, :sprinter]
const peloton = fresh_riders(List.filled(3, team_styles))

test "with no orders, a flat stage ends in one bunch and costs nothing" {
  finish = ride_stage(stage_of([(150, 0)]), peloton, [])[150]
  expect finish.size == 1
  expect finish[0].riders.all(rider => rider.energy == full_tank)
}

test "a break stays away if nobody chases, and gives up once it's caught" {
  (stage, breakaway) = (stage_of([(120, 0)]), attack([12, 22], km: 10))
  expect bibs(ride_stage(stage, peloton, breakaway)[120][0]) == [12, 22]

  chased = ride_stage(stage, peloton, breakaway + chase([32, 33, 34], km: 40))
  expect chased[40].size == 2 and chased[120].size == 1
  expect rider_in(chased[120], 12).task == :follow
}

test "a rider who sits on in a break arrives fresher than one who drives it" {
  orders = attack([12, 22, 32], km: 0) + follow([32], km: 1)
  finish = ride_stage(stage_of([(80, 0)]), peloton, orders)[80]
  expect bibs(finish[0]) == [12, 22, 32]
  expect rider_in(finish, 32).energy > rider_in(finish, 12).energy + full_tank / 4
}

test "a hard climb drops the heavy riders first" {
  finish = ride_stage(stage_of([(12, 8)]), peloton, work([11], km: 0))[12]
  expect group_of(finish, 11).clock < group_of(finish, 16).clock
  expect group_of(finish, 21).clock == finish[0].clock
}

test "a leader who was sheltered wins the last climb" {
  orders = work([32, 33, 34], km: 0) + attack([11, 21], km: 120) + shelter([22], km: 0, leader: 21)
  finish = ride_stage(stage_of([(120, 0), (12, 8)]), peloton, orders)[132]
  expect bibs(finish[0]) == [21]
}

test "a helper gives no shelter to a leader who is up the road" {
  orders = attack([11], km: 5) + shelter([12], km: 0, leader: 11)
  marks = ride_stage(stage_of([(10, 0)]), peloton, orders)
  expect rider_in(marks[5], 11).place == :sheltered
  for field in marks[6..] {
    expect rider_in(field, 11).place == :pulling and rider_in(field, 12).place == :following
  }
}

// Blue's six rouleurs work all day, and `helpers` shelter Red's sprinter, who is 11. The riders
// line up with the highest bib first, so that a tie can't go to the lower bib by luck.
fn sheltered_finish(km: Int, helpers: [Bib]) -> Field {
  red = [Style.sprinter] + List.filled(3, Style.rouleur)
  riders = fresh_riders([red, List.filled(6, Style.rouleur)]).reversed()
  orders = work([21, 22, 23, 24, 25, 26], km: 0) + shelter(helpers, km: 0, leader: 11)
  ride_stage(stage_of([(km, 0)]), riders, orders)[km]
}

test "two helpers share the job, and both last the day" {
  finish = sheltered_finish(150, [12, 13])
  expect finish.map(group => (group.seconds(), group.riders.size)) == [(11_447, 10)]
  expect kilojoules(as_result(finish), [11, 12, 13, 14]) == [1_000, 109, 108, 568]
}

test "the helper with more energy shelters, and a tie goes to the lower bib" {
  expect kilojoules(as_result(sheltered_finish(1, [12, 13])), [12, 13]) == [989, 996]
  expect kilojoules(as_result(sheltered_finish(3, [12, 13])), [12, 13]) == [976, 983]
}

test "a lone helper does the whole job" {
  expect kilojoules(as_result(sheltered_finish(100, [12])), [11, 12, 13]) == [993, 4, 673]
}

// On a hard climb, 11 is dropped along with one helper, 13. The other, 12, stays with the pace.
fn split_helpers(energy_ahead: Energy, energy_behind: Energy) -> Field {
  riders: List<Rider> = [
    Rider { bib: 11, team: 1, style: :sprinter, energy: 1_000 },
    Rider { bib: 12, team: 1, style: :climber, energy: energy_ahead, task: :shelter(11) },
    Rider { bib: 13, team: 1, style: :sprinter, energy: energy_behind, task: :shelter(11) },
    Rider { bib: 21, team: 2, style: :climber, energy: full_tank, task: :work },
  ]

  before: Field = [Group { clock: 0, riders }]
  after = ride_km(before, 8)
  expect after.map(bibs) == [[12, 21], [11, 13]]
  check_kilometer(before, after, 8)
  after
}

test "only the fresher helper pays, even if the group splits between them" {
  fresher_ahead = split_helpers(40_000, 39_999)
  expect [11, 12, 13].map(bib => rider_in(fresher_ahead, bib).place)
    == [:following, :sheltering, :following]

  fresher_behind = split_helpers(40_000, 40_001)
  expect [11, 12, 13].map(bib => rider_in(fresher_behind, bib).place)
    == [:sheltered, :following, :sheltering]
}

test "seven equal workers take it in turns to rest, whatever the draw" {
  riders = after_draw(fresh_riders([List.filled(6, Style.rouleur), [:rouleur]]), each(0..7))
  everyone: [Bib] = [11, 12, 13, 14, 15, 16, 21]
  marks = ride_stage(stage_of([(150, 0), (8, 8)]), riders, work(everyone, km: 0))
  expect seconds(as_result(marks[1]), everyone) == List.filled(7, 75)
  expect kilojoules(as_result(marks[1]), everyone) == List.filled(6, 992) + [996]
  expect seconds(as_result(marks[7]), everyone) == List.filled(7, 528)
  expect kilojoules(as_result(marks[7]), everyone) == List.filled(7, 951)
  expect seconds(as_result(marks[158]), everyone) == List.filled(3, 13_567) + List.filled(4, 13_554)
  expect kilojoules(as_result(marks[158]), everyone) == List.filled(7, 0)
}

const climbers: [Bib] = [21, 22, 23, 24, 25, 26]

// Red's sprinter attacks from the start, and is far ahead of six climbers at the foot of a climb.
fn sprinters_break(orders: List<Order>) -> List<Field> {
  riders = fresh_riders([[:sprinter], List.filled(6, Style.climber)])
  ride_stage(stage_of([(80, 0), (6, 10), (5, 0)]), riders, attack([11], km: 0) + orders)
}

test "an attacker who is passed by the bunch follows from the next mark" {
  marks = sprinters_break(chase(climbers, km: 80))
  expect marks[82].map(bibs) == [[11], climbers] and marks[83].map(bibs) == [climbers, [11]]
  expect rider_in(marks[83], 11).place == :pulling
  finish = as_result(marks[91])
  expect seconds(finish, [11, 21]) == [9_421, 8_995] and kilojoules(finish, [11]) == [152]
  expect 1_000 - results.energy_next_day(rider_in(marks[91], 11).energy) / 1_000 == 424
}

test "an attacker who is passed can be told to attack again at once" {
  finish = as_result(sprinters_break(chase(climbers, km: 80) + attack([11], km: 83))[91])
  expect seconds(finish, [11]) == [9_304] and kilojoules(finish, [11]) == [0]
}

test "an attacker who is passed by another goes on, until the bunch passes too" {
  marks = sprinters_break(attack([21], km: 80))
  expect marks[84].map(bibs) == [[21], [11], climbers[1..]]
  expect marks[85].map(bibs) == [[21], climbers[1..], [11]]
  expect seconds(as_result(marks[91]), [21, 22, 11]) == [8_691, 9_147, 9_329]
  expect kilojoules(as_result(marks[91]), [21, 11]) == [376, 54]
}

test "a stage with no starters is empty" {
  expect ride_stage(stage_of([(2, 0)]), [], []).all(field => field.is_empty())
}

// A rouleur with no orders, alone at the last mark. On the flat they take `easy_km` to the next.
fn alone(bib: Bib, clock: Int, energy: Energy = full_tank, task: Task = :follow) -> Group {
  Group { clock, riders: [Rider { bib, team: bib / 10, style: :rouleur, energy, task }] }
}

const easy_km = effort.easy_pace(:rouleur, 0)

fn after_flat_km(field: Field) -> List<(Int, List<Bib>)> {
  ride_km(field).map(group => (group.clock, bibs(group)))
}

const work_km = ride_km([alone(11, 0, task: :work)])[0].clock

// A rouleur who is working, and would reach the next mark at `arrival`.
fn worker_due_at(bib: Bib, arrival: Int, energy: Energy = full_tank) -> Group {
  alone(bib, arrival - work_km, energy, :work)
}

test "a gap of two seconds is closed, and one of a millisecond more isn't" {
  expect after_flat_km([alone(11, 0), worker_due_at(21, easy_km + 2_000)]) == [(easy_km, [11, 21])]
  expect after_flat_km([alone(11, 0), worker_due_at(21, easy_km + 2_001)])
    == [(easy_km, [11]), (easy_km + 2_001, [21])]
}

test "closing a gap has to be paid for" {
  price = effort.cost(:rouleur, 0, 100, work_km - 2_000)
  closed = ride_km([alone(11, 0), worker_due_at(21, easy_km + 2_000, price)])
  expect closed.size == 1 and rider_in(closed, 21).energy == 0

  left = ride_km([alone(11, 0), worker_due_at(21, easy_km + 2_000, price - 1)])
  expect left.size == 2
  expect rider_in(left, 21).energy == price - 1 - effort.cost(:rouleur, 0, 100, work_km)
}

test "a group in which nobody works closes no gap, except to its own attacker" {
  expect after_flat_km([alone(11, 0), alone(21, 1)]) == [(easy_km, [11]), (easy_km + 1, [21])]

  weak_attack = alone(11, 0, effort.cost(:rouleur, 0, 100, easy_km - 1_000), :jump)
  together = Group { clock: 0, riders: weak_attack.riders + alone(21, 0).riders }
  expect after_flat_km([together]) == [(easy_km - 1_000, [11, 21])]
}

test "a worker who is caught on the line has paid for the wind" {
  caught = alone(11, 0, task: :work)
  jump_km = ride_km([alone(21, 0, task: :jump)])[0].clock
  after = ride_km([caught, alone(21, work_km - jump_km - 1, task: :jump)])
  expect after.size == 1
  expect full_tank - rider_in(after, 11).energy == effort.cost(:rouleur, 0, 100, work_km - 1)
}

test "a rider who bridges a gap alone pays for all of the wind" {
  orders = attack([12], km: 0) + work([12], km: 1) + attack([22], km: 1)
  marks = ride_stage(stage_of([(2, 0)]), peloton, orders)
  expect marks[1][1].clock - marks[1][0].clock > 15_000
  expect bibs(marks[2][0]) == [12, 22]

  ms = marks[2][0].clock - marks[1][1].clock
  expect full_tank - rider_in(marks[2], 22).energy == effort.cost(:rouleur, 0, 100, ms)
}

test "a lone rider with an empty tank can't speed up to close a gap" {
  expect after_flat_km([alone(11, 0), alone(21, 2_000, 0, :work)])
    == [(easy_km, [11]), (easy_km + 2_000, [21])]
}

test "a rider who is passed by a group that closes a gap can follow it, and isn't dropped" {
  field = [alone(11, 0), alone(21, 3_000), worker_due_at(31, easy_km + 1_000)]
  expect field[2].clock > 3_000
  expect after_flat_km(field) == [(easy_km, [11, 21, 31])]
}

test "a failed attacker stays with their group as it closes a gap" {
  chasers = worker_due_at(31, easy_km + 1_000)
  spent = alone(21, chasers.clock, 0, :jump)
  field = [alone(11, 0), Group { ..chasers, riders: spent.riders + chasers.riders }]
  expect after_flat_km(field) == [(easy_km, [11, 21, 31])]
}

// Sixty riders over 60 km of rolling road, with 300 orders of the first five kinds.
fn busy_race(seed: Int) -> List<Field> {
  var rng = random.new(seed)
  stage = stage_of(List.filled_by(20, _ => (3, rng.below(13) - 5)))
  riders = fresh_riders(List.filled_by(10, _ => List.filled_by(6, _ => Style.all[rng.below(4)])))
  actions: [Action] = [:follow, :work, :chase, :chase, :chase, :attack, :shelter]
  orders = List.filled_by(300, i => {
    (rider, action) = (riders[i % 60], actions[rng.below(actions.size)])
    leader = if action is :shelter { rider.team * 10 + rider.bib % 10 % 6 + 1 } else { none }
    Order { rider: rider.bib, km: i / 60 * 12 + rng.below(12), action, leader }
  })

  ride_stage(stage, riders, orders)
}

// Every rider's time and energy at every mark, as one number.
fn checksum(marks: [Field]) -> Int {
  var sum = 0
  for group in marks.join([]) {
    for rider in group.riders {
      for part in [rider.bib, group.clock, rider.energy] { sum = (sum * 31 + part) % 1_000_000_007 }
    }
  }

  sum
}

// These numbers come from the last release that had no `mark`, `rivals` or `gap`, with two later
// fixes: which of equally fast riders take the turns, and that an attacker who can't stay with
// their catchers stops attacking.
test "orders that name no rivals and no gap give the race that they always did" {
  expect [1, 2, 3, 4].map(seed => checksum(busy_race(seed)))
    == [579_883_755, 558_661_073, 224_208_421, 845_176_179]
}
