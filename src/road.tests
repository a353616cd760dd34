import random
import ./course { Section }
import ./drafting { Place, Quarry, Task }
import ./effort { Energy, full_tank }
import ./plan { Action }
import ./results
import ./roster { Style }

fn stage_of(sections: [(Int, Int)]) -> Stage {
  Stage { name: "Test", sections: sections.map(((km, gradient)) => Section { km, gradient }) }
}

// Three teams, each of a climber, three rouleurs, an all-rounder and a sprinter.
fn peloton() -> List<Rider> {
  styles: [Style] = [:climber, :rouleur, :rouleur, :rouleur, :all_rounder, :sprinter]
  List.filled_by(18, i => {
    team = i / 6 + 1
    Rider { bib: team * 10 + i % 6 + 1, team, style: styles[i % 6], energy: full_tank }
  })
}

fn tell(riders: [Bib], km: Int, action: Action) -> List<Order> {
  riders.map(rider => Order { rider, km, action })
}

fn group_of(field: Field, bib: Bib) -> Group {
  field.first_where(group => group.riders.any(rider => rider.bib == bib)) else panic("a lost rider")
}

fn rider_in(field: Field, bib: Bib) -> Rider {
  group_of(field, bib).riders.first_where(rider => rider.bib == bib) else panic("a lost rider")
}

fn bibs(group: Group) -> List<Bib> { group.riders.map(rider => rider.bib).sorted() }

test "with no orders, a flat stage ends in one bunch and costs nothing" {
  finish = ride_stage(stage_of([(150, 0)]), peloton(), [])[150]
  expect finish.size == 1
  expect finish[0].riders.all(rider => rider.energy == full_tank)
}

test "a break stays away if nobody chases, and gives up once it's caught" {
  (stage, attack) = (stage_of([(120, 0)]), tell([12, 22], 10, :attack))
  expect bibs(ride_stage(stage, peloton(), attack)[120][0]) == [12, 22]

  chased = ride_stage(stage, peloton(), attack + tell([32, 33, 34], 40, :chase))
  expect chased[40].size == 2 and chased[120].size == 1
  expect rider_in(chased[120], 12).task == :follow
}

test "a rider who sits on in a break arrives fresher than one who drives it" {
  orders = tell([12, 22, 32], 0, :attack) + tell([32], 1, :follow)
  finish = ride_stage(stage_of([(80, 0)]), peloton(), orders)[80]
  expect bibs(finish[0]) == [12, 22, 32]
  expect rider_in(finish, 32).energy > rider_in(finish, 12).energy + full_tank / 4
}

test "a hard climb drops the heavy riders first" {
  finish = ride_stage(stage_of([(12, 8)]), peloton(), tell([11], 0, :work))[12]
  expect group_of(finish, 11).clock < group_of(finish, 16).clock
  expect group_of(finish, 21).clock == finish[0].clock
}

test "a leader who was sheltered wins the last climb" {
  shelter = Order { rider: 22, km: 0, action: :shelter, leader: 21 }
  orders = tell([32, 33, 34], 0, :work) + tell([11, 21], 120, :attack) + [shelter]
  finish = ride_stage(stage_of([(120, 0), (12, 8)]), peloton(), orders)[132]
  expect bibs(finish[0]) == [21]
}

test "a helper gives no shelter to a leader who is up the road" {
  orders = tell([11], 5, :attack) + [Order { rider: 12, km: 0, action: :shelter, leader: 11 }]
  marks = ride_stage(stage_of([(10, 0)]), peloton(), orders)
  expect rider_in(marks[5], 11).place == :sheltered
  for field in marks[6..] {
    expect rider_in(field, 11).place == :pulling and rider_in(field, 12).place == :following
  }
}

// Blue's six rouleurs work all day, and `helpers` shelter Red's sprinter, who is 11. The riders
// line up with the highest bib first, so that a tie can't go to the lower bib by luck.
fn sheltered_finish(km: Int, helpers: [Bib]) -> Field {
  riders = [26, 25, 24, 23, 22, 21, 14, 13, 12, 11].map(bib => {
    style: Style = if bib == 11 { :sprinter } else { :rouleur }
    Rider { bib, team: bib / 10, style, energy: full_tank }
  })

  shelter = helpers.map(rider => Order { rider, km: 0, action: :shelter, leader: 11 })
  ride_stage(stage_of([(km, 0)]), riders, tell([21, 22, 23, 24, 25, 26], 0, :work) + shelter)[km]
}

fn kilojoules(field: Field, riders: [Bib]) -> List<Int> {
  riders.map(bib => rider_in(field, bib).energy / 1_000)
}

test "two helpers share the job, and both last the day" {
  finish = sheltered_finish(150, [12, 13])
  expect finish.map(group => (group.seconds(), group.riders.size)) == [(11_447, 10)]
  expect kilojoules(finish, [11, 12, 13, 14]) == [1_000, 109, 108, 568]
}

test "the helper with more energy shelters, and a tie goes to the lower bib" {
  expect kilojoules(sheltered_finish(1, [12, 13]), [12, 13]) == [989, 996]
  expect kilojoules(sheltered_finish(3, [12, 13]), [12, 13]) == [976, 983]
}

test "a lone helper does the whole job" {
  expect kilojoules(sheltered_finish(100, [12]), [11, 12, 13]) == [993, 4, 673]
}

// On a hard climb, 11 is dropped along with one helper, 13. The other, 12, stays with the pace.
fn split_helpers(energy_ahead: Energy, energy_behind: Energy) -> Field {
  riders: List<Rider> = [
    Rider { bib: 11, team: 1, style: :sprinter, energy: 1_000 },
    Rider { bib: 12, team: 1, style: :climber, energy: energy_ahead, task: :shelter(11) },
    Rider { bib: 13, team: 1, style: :sprinter, energy: energy_behind, task: :shelter(11) },
    Rider { bib: 21, team: 2, style: :climber, energy: full_tank, task: :work },
  ]

  before: Field = [Group { clock: 0, riders }]
  after = ride_kilometer(before, 8, 3_600)
  expect after.map(bibs) == [[12, 21], [11, 13]]
  check_kilometer(before, after, 8)
  after
}

test "only the fresher helper pays, even if the group splits between them" {
  fresher_ahead = split_helpers(40_000, 39_999)
  expect [11, 12, 13].map(bib => rider_in(fresher_ahead, bib).place)
    == [:following, :sheltering, :following]

  fresher_behind = split_helpers(40_000, 40_001)
  expect [11, 12, 13].map(bib => rider_in(fresher_behind, bib).place)
    == [:sheltered, :following, :sheltering]
}

// Fresh riders of teams 1, 2 and so on.
fn teams_of(teams: [List<Style>]) -> List<Rider> {
  var riders = List<Rider>()
  for at, styles in teams {
    for position, style in styles {
      riders.push(Rider { bib: at * 10 + position + 11, team: at + 1, style, energy: full_tank })
    }
  }

  riders
}

fn after_draw(riders: [Rider], seed: Int) -> List<Rider> {
  var drawn = copy riders, draw = random.new(seed)
  draw.shuffle(edit drawn)
  drawn
}

fn seconds(field: Field, riders: [Bib]) -> List<Int> {
  riders.map(bib => group_of(field, bib).seconds())
}

test "seven equal workers take it in turns to rest, whatever the draw" {
  riders = after_draw(teams_of([List.filled(6, Style.rouleur), [:rouleur]]), each(0..7))
  everyone: [Bib] = [11, 12, 13, 14, 15, 16, 21]
  marks = ride_stage(stage_of([(150, 0), (8, 8)]), riders, tell(everyone, 0, :work))
  expect seconds(marks[1], everyone) == List.filled(7, 75)
  expect kilojoules(marks[1], everyone) == List.filled(6, 992) + [996]
  expect seconds(marks[7], everyone) == List.filled(7, 528)
  expect kilojoules(marks[7], everyone) == List.filled(7, 951)
  expect seconds(marks[158], everyone) == List.filled(3, 13_567) + List.filled(4, 13_554)
  expect kilojoules(marks[158], everyone) == List.filled(7, 0)
}

const climbers: [Bib] = [21, 22, 23, 24, 25, 26]

// Red's sprinter attacks from the start, and is far ahead of six climbers at the foot of a climb.
fn sprinters_break(orders: List<Order>) -> List<Field> {
  riders = teams_of([[:sprinter], List.filled(6, Style.climber)])
  ride_stage(stage_of([(80, 0), (6, 10), (5, 0)]), riders, tell([11], 0, :attack) + orders)
}

test "an attacker who is passed by the bunch follows from the next mark" {
  marks = sprinters_break(tell(climbers, 80, :chase))
  expect marks[82].map(bibs) == [[11], climbers] and marks[83].map(bibs) == [climbers, [11]]
  expect rider_in(marks[83], 11).place == :pulling
  expect seconds(marks[91], [11, 21]) == [9_421, 8_995] and kilojoules(marks[91], [11]) == [152]
  expect 1_000 - results.energy_next_day(rider_in(marks[91], 11).energy) / 1_000 == 424
}

test "an attacker who is passed can be told to attack again at once" {
  finish = sprinters_break(tell(climbers, 80, :chase) + tell([11], 83, :attack))[91]
  expect seconds(finish, [11]) == [9_304] and kilojoules(finish, [11]) == [0]
}

test "an attacker who is passed by another goes on, until the bunch passes too" {
  marks = sprinters_break(tell([21], 80, :attack))
  expect marks[84].map(bibs) == [[21], [11], climbers[1..]]
  expect marks[85].map(bibs) == [[21], climbers[1..], [11]]
  expect seconds(marks[91], [21, 22, 11]) == [8_691, 9_147, 9_329]
  expect kilojoules(marks[91], [21, 11]) == [376, 54]
}

test "a stage with no starters is empty" {
  expect ride_stage(stage_of([(2, 0)]), [], []).all(field => field.is_empty())
}

// A rouleur with no orders, alone at the last mark. On the flat they take `easy_km` to the next.
fn alone(bib: Bib, clock: Int, energy: Energy = full_tank, task: Task = :follow) -> Group {
  Group { clock, riders: [Rider { bib, team: bib / 10, style: :rouleur, energy, task }] }
}

const easy_km = effort.easy_pace(:rouleur, 0)

fn after_flat_km(field: Field) -> List<(Int, List<Bib>)> {
  ride_kilometer(field, 0, 3_600).map(group => (group.clock, bibs(group)))
}

const work_km = ride_kilometer([alone(11, 0, task: :work)], 0, 3_600)[0].clock

// A rouleur who is working, and would reach the next mark at `arrival`.
fn worker_due_at(bib: Bib, arrival: Int, energy: Energy = full_tank) -> Group {
  alone(bib, arrival - work_km, energy, :work)
}

test "a gap of two seconds is closed, and one of a millisecond more isn't" {
  expect after_flat_km([alone(11, 0), worker_due_at(21, easy_km + 2_000)]) == [(easy_km, [11, 21])]
  expect after_flat_km([alone(11, 0), worker_due_at(21, easy_km + 2_001)])
    == [(easy_km, [11]), (easy_km + 2_001, [21])]
}

test "closing a gap has to be paid for" {
  price = effort.cost(:rouleur, 0, 100, work_km - 2_000)
  closed = ride_kilometer([alone(11, 0), worker_due_at(21, easy_km + 2_000, price)], 0, 3_600)
  expect closed.size == 1 and rider_in(closed, 21).energy == 0

  left = ride_kilometer([alone(11, 0), worker_due_at(21, easy_km + 2_000, price - 1)], 0, 3_600)
  expect left.size == 2
  expect rider_in(left, 21).energy == price - 1 - effort.cost(:rouleur, 0, 100, work_km)
}

test "a group in which nobody works closes no gap, except to its own attacker" {
  expect after_flat_km([alone(11, 0), alone(21, 1)]) == [(easy_km, [11]), (easy_km + 1, [21])]

  weak_attack = alone(11, 0, effort.cost(:rouleur, 0, 100, easy_km - 1_000), :jump)
  together = Group { clock: 0, riders: weak_attack.riders + alone(21, 0).riders }
  expect after_flat_km([together]) == [(easy_km - 1_000, [11, 21])]
}

test "a worker who is caught on the line has paid for the wind" {
  caught = alone(11, 0, task: :work)
  jump_km = ride_kilometer([alone(21, 0, task: :jump)], 0, 3_600)[0].clock
  after = ride_kilometer([caught, alone(21, work_km - jump_km - 1, task: :jump)], 0, 3_600)
  expect after.size == 1
  expect full_tank - rider_in(after, 11).energy == effort.cost(:rouleur, 0, 100, work_km - 1)
}

test "a rider who bridges a gap alone pays for all of the wind" {
  orders = tell([12], 0, :attack) + tell([12], 1, :work) + tell([22], 1, :attack)
  marks = ride_stage(stage_of([(2, 0)]), peloton(), orders)
  expect marks[1][1].clock - marks[1][0].clock > 15_000
  expect bibs(marks[2][0]) == [12, 22]

  ms = marks[2][0].clock - marks[1][1].clock
  expect full_tank - rider_in(marks[2], 22).energy == effort.cost(:rouleur, 0, 100, ms)
}

test "a lone rider with an empty tank can't speed up to close a gap" {
  expect after_flat_km([alone(11, 0), alone(21, 2_000, 0, :work)])
    == [(easy_km, [11]), (easy_km + 2_000, [21])]
}

test "a rider who is passed by a group that closes a gap can follow it, and isn't dropped" {
  field = [alone(11, 0), alone(21, 3_000), worker_due_at(31, easy_km + 1_000)]
  expect field[2].clock > 3_000
  expect after_flat_km(field) == [(easy_km, [11, 21, 31])]
}

test "a failed attacker stays with their group as it closes a gap" {
  chasers = worker_due_at(31, easy_km + 1_000)
  spent = alone(21, chasers.clock, 0, :jump)
  field = [alone(11, 0), Group { ..chasers, riders: spent.riders + chasers.riders }]
  expect after_flat_km(field) == [(easy_km, [11, 21, 31])]
}

// Sixty riders over 60 km of rolling road, with 300 orders of the first five kinds.
fn busy_race(seed: Int) -> List<Field> {
  var rng = random.new(seed)
  stage = stage_of(List.filled_by(20, _ => (3, rng.below(13) - 5)))
  riders = List.filled_by(60, i => {
    team = i / 6 + 1
    Rider { bib: team * 10 + i % 6 + 1, team, style: Style.all[rng.below(4)], energy: full_tank }
  })

  actions: [Action] = [:follow, :work, :chase, :chase, :chase, :attack, :shelter]
  orders = List.filled_by(300, i => {
    (rider, action) = (riders[i % 60], actions[rng.below(actions.size)])
    leader = if action is :shelter { rider.team * 10 + rider.bib % 10 % 6 + 1 } else { none }
    Order { rider: rider.bib, km: i / 60 * 12 + rng.below(12), action, leader }
  })

  ride_stage(stage, riders, orders)
}

// Every rider's time and energy at every mark, as one number.
fn checksum(marks: [Field]) -> Int {
  var sum = 0
  for group in marks.join([]) {
    for rider in group.riders {
      for part in [rider.bib, group.clock, rider.energy] { sum = (sum * 31 + part) % 1_000_000_007 }
    }
  }

  sum
}

// These numbers come from the last release that had no `mark`, `rivals` or `gap`, with only the
// changes that NOTES.md's rule 11 allows.
test "orders that name no rivals and no gap give the race that they always did" {
  expect [1, 2, 3, 4].map(seed => checksum(busy_race(seed)))
    == [579_883_755, 558_661_073, 224_208_421, 845_176_179]
}

type Small = Int where 0 <= it < 12
type Few = List<Small> where 1 <= it.size <= 3
type ShortGap = Int where 0 <= it <= 30

data DrawnOrder {
  rider: Small,
  km: Small,
  action: Action,
  leader: Small,
  rivals: Few?,
  gap: ShortGap?,
}

fn different(bibs: Few) -> List<Bib> { Set.of(bibs.map(bib => Int(bib))).keys() }

// Each rider has a style, and an energy that's halved so many times.
fn drawn_starters(drawn: [(Style, Energy, Small)]) -> List<Rider> {
  List.filled_by(drawn.size, i => {
    (style, energy, halvings) = drawn[i]
    Rider { bib: i, team: i / 4, style, energy: energy >> halvings }
  })
}

fn drawn_orders(told: [DrawnOrder]) -> List<Order> {
  told.map(order => Order {
    rider: order.rider,
    km: order.km,
    action: order.action,
    leader: if order.action is :shelter { order.leader } else { none },
    rivals: match order.action {
      :chase => order.rivals.map(different)
      :mark => different(order.rivals else [order.leader])
      else => none
    },
    gap: if order.action is :chase { order.gap.map(gap => Int(gap)) } else { none },
  })
}

test "in any race, nobody is lost, mischarged, sheltered from afar or dropped unfairly" (
  drawn: [(Style, Energy, Small); 12],
  gradients: [Gradient; 12],
  told: List<DrawnOrder>,
) {
  (starters, orders) = (drawn_starters(drawn), drawn_orders(told))
  marks = ride_stage(stage_of(gradients.map(gradient => (1, gradient))), starters, orders)
  expect marks[0] == [Group { clock: 0, riders: starters }]
  for km, gradient in gradients {
    seconds_to_go = gradients[km..].sum(ahead => effort.easy_pace(:all_rounder, ahead)) / 1_000
    before = plain_reactions(as_told(marks[km], orders, km), Outlook { gradient, seconds_to_go })
    check_kilometer(before, marks[km + 1], gradient)
    expect marks[km + 1] == plain_kilometer(before, gradient, seconds_to_go)
  }
}

// Each rider's bib, time and energy, by bib.
fn times_and_energies(field: Field) -> List<(Bib, Int, Int)> {
  field
    .flat_map(group => group.riders.map(rider => (rider.bib, group.clock, Int(rider.energy))))
    .sorted()
}

// The draw could only matter where riders tie. So these have just two styles and start nearly
// level, and all are given the same order before their own.
test "in any race, the draw changes nobody's time or energy" (
  styles: [Style; 2],
  gradients: [Gradient; 12],
  told: List<DrawnOrder>,
  seed: u32,
) {
  var rng = random.new(seed)
  starters = drawn_starters(List.filled_by(12, _ => {
    (styles[rng.below(2)], Energy(full_tank), Small(rng.below(2)))
  }))

  opening: [Action] = [:work, :attack]
  orders = tell(starters.map(rider => rider.bib), 0, opening[rng.below(2)]) + drawn_orders(told)
  stage = stage_of(gradients.map(gradient => (1, gradient)))
  expect ride_stage(stage, after_draw(starters, seed), orders).map(times_and_energies)
    == ride_stage(stage, starters, orders).map(times_and_energies)
}

// The field with the tasks that it has as it leaves the mark at `km`.
fn as_told(field: Field, orders: [Order], km: Int) -> Field {
  field.map(group => Group {
    ..group,
    riders: group.riders.map(rider => {
      standing: Task = if rider.task is :jump { :press_on } else { rider.task }
      order = orders.last_where(order => order.rider == rider.bib and order.km == km)
      Rider { ..rider, task: order?.task() else standing }
    }),
  })
}

type Doing = follow | work | chase(Few?, ShortGap) | jump | press_on | shelter(Small) | mark(Few)
type Tenths = Int where 0 <= it <= 60

// A rider, and the tenths of a second since the one before, if they aren't in the same group.
data DrawnRider { style: Style, energy: Energy, halvings: Small, doing: Doing, gap: Tenths? }

fn drawn_field(drawn: [DrawnRider]) -> Field {
  var field = List<Group>(), clock = 0
  for bib, each in drawn {
    clock += (each.gap else 0) * 100
    if field.last()?.clock != clock { field.push(Group { clock, riders: [] }) }
    task: Task = match each.doing {
      :follow => :follow
      :work => :work
      :chase(rivals, gap) => :chase(Quarry { rivals: rivals.map(different), gap }, :off)
      :jump => :jump
      :press_on => :press_on
      :shelter(leader) => :shelter(leader)
      :mark(rivals) => :mark(different(rivals), :stays)
    }

    energy = each.energy >> each.halvings
    field[field.size - 1].riders.push(Rider { bib, team: bib % 3, style: each.style, energy, task })
  }

  field
}

// A generated race seldom has three groups within a few seconds, which is where they merge.
test "the same holds when groups are only seconds apart" (
  drawn: [DrawnRider; 12],
  gradient: Gradient,
) {
  check_against_model(drawn_field(drawn), gradient)
}

fn check_against_model(field: Field, gradient: Gradient) {
  outlook = Outlook { gradient, seconds_to_go: 3_600 }
  before = reactions.react(field, outlook)
  expect before == plain_reactions(field, outlook)
  after = ride_kilometer(before, gradient, 3_600)
  check_kilometer(before, after, gradient)
  expect after == plain_kilometer(before, gradient, 3_600)
}

// Nor does it often have a crowd of markers round an attack. Here a few groups are full of them,
// along with helpers, workers and chasers, and some riders are nearly spent.
test "the same holds when most riders are watching each other" (seed: u32) {
  var rng = random.new(seed)
  for _ in 0..10 {
    drawn = List.filled_by(12, _ => {
      rivals = List.filled_by(1 + rng.below(3), _ => Small(rng.below(12)))
      doing: Doing = match rng.below(12) {
        0 | 1 => :jump
        2 => :work
        3 => :shelter(rivals[0])
        4 => :chase(none, rng.below(3))
        5 => :chase(rivals, rng.below(3))
        else => :mark(rivals)
      }

      gap = if rng.below(8) == 0 { rng.below(60) } else { 0 }
      DrawnRider {
        style: Style.all[rng.below(4)],
        energy: full_tank,
        halvings: rng.below(10),
        doing,
        gap,
      }
    })

    check_against_model(drawn_field(drawn), rng.below(15) - 6)
  }
}

// Riders 0 to 3 attack, and some are nearly spent. Each has a marker, 4 to 7, and two more riders
// may work. The attack is judged by what comes of it when it's ridden with no markers.
test "a marker answers a rival who would get well clear, and never one who wouldn't get clear" (
  seed: u32,
) {
  var rng = random.new(seed)
  for _ in 0..10 {
    starters = drawn_starters(List.filled_by(10, _ => {
      (Style.all[rng.below(4)], Energy(full_tank), Small(rng.below(12)))
    }))

    stage = stage_of([(1, rng.below(21) - 8)])
    orders = tell([0, 1, 2, 3], 0, :attack) + tell([8, 9][..rng.below(3)], 0, :work)
    marks = List.filled_by(4, at => Order { rider: at + 4, km: 0, action: :mark, rivals: [at] })
    unmarked = ride_stage(stage, starters, orders)[1]
    marked = ride_stage(stage, starters, orders + marks)[1]
    rest = unmarked.first_where(group => bibs(group).any(bib => bib >= 4)) else panic("lost riders")
    for rival in 0..4 {
      lead = rest.clock - group_of(unmarked, rival).clock
      is_drawn = rider_in(marked, rival + 4).task is :mark(_, :goes | :cant_pay)
      if lead <= 0 { expect not is_drawn }
      if lead > 2_000 { expect is_drawn }
    }
  }
}

type Climb = Int where 0 <= it <= 8
type Reserve = Int where 0 <= it <= 15
type Leader = Int where 0 <= it <= 1

// Nor does it often have several tired helpers for one leader. Here riders 0 and 1 are the leaders,
// and a fresh rider sets a pace that splits them from some of their helpers.
test "the same holds when tired helpers share two leaders" (
  leaders: [(Style, Reserve); 2],
  helpers: [(Style, Reserve, Leader); 8],
  gradient: Climb,
) {
  tired = leaders.map(((style, reserve)) => (style, reserve * 500, Task.follow))
    + helpers.map(((style, reserve, leader)) => (style, reserve * 5_000, Task.shelter(leader)))

  var riders: List<Rider> = [
    Rider { bib: 10, team: 1, style: :climber, energy: full_tank, task: :work },
  ]
  for bib, (style, energy, task) in reverse tired {
    riders.push(Rider { bib, team: 0, style, energy, task })
  }

  before: Field = [Group { clock: 0, riders }]
  after = ride_kilometer(before, gradient, 3_600)
  check_kilometer(before, after, gradient)
  expect after == plain_kilometer(before, gradient, 3_600)
}

// This judges a kilometer from outside, by the times and the energy at its two ends.
fn check_kilometer(before: Field, after: Field, gradient: Gradient) {
  everyone = before.flat_map(group => bibs(group)).sorted()
  expect after.flat_map(group => bibs(group)).sorted() == everyone
  for at in 1..after.size { expect after[at - 1].clock < after[at].clock }
  for group in after { check_wind(before, group, gradient) }
  for bib in everyone {
    check_price(before, after, gradient, bib)
    check_shelter(before, after, bib)
    check_drop(before, after, gradient, bib)
    check_marker(before, after, bib)
    check_attack(before, after, bib)
  }
}

// Those of a group who left the last mark last had nobody else to follow. So one of them paid for
// being on the front, unless they went no faster than up to three of them can for nothing.
fn check_wind(before: Field, group: Group, gradient: Gradient) {
  left_at = group.riders.map(rider => group_of(before, rider.bib).clock).max() else panic("empty")
  last_away = group.riders.filter(rider => group_of(before, rider.bib).clock == left_at)
  is_easy = [(1, 100), (2, 85), (3, 80)].any(((crew, wind)) => {
    crew <= last_away.count(rider => {
      effort.cost(rider.style, gradient, wind, group.clock - left_at) == 0
    })
  })

  expect is_easy or last_away.any(rider => rider.place is :pulling)
}

// A rider pays for their place and their time, to the joule.
fn check_price(before: Field, after: Field, gradient: Gradient, bib: Bib) {
  (from, to) = (group_of(before, bib), group_of(after, bib))
  (was, now) = (rider_in(before, bib), rider_in(after, bib))

  // Turns are shared only with those who left the mark together.
  crew = from.riders.count(mate => {
    is_away(mate) == is_away(was)
      and to.riders.any(rider => rider.bib == mate.bib and rider.place is :pulling)
  })

  wind = match now.place {
    :pulling => [100, 85, 80, 77, 76, 75][crew - 1]
    :sheltering => 80
    :following => 65
    :sheltered => 40
  }

  expect was.energy - now.energy == effort.cost(was.style, gradient, wind, to.clock - from.clock)
  expect (now.team, now.style) == (was.team, was.style)

  // Nobody is put in a dearer place than their orders call for.
  if now.place is :pulling {
    expect was.task is :work | :chase(_, :on) | :jump | :press_on
  }

  if now.place is :sheltering {
    expect was.task is :shelter(leader) and bibs(from).has(leader)
  }
}

fn check_shelter(before: Field, after: Field, bib: Bib) {
  has_helper = group_of(after, bib).riders
    .any(helper => { helper.task == :shelter(bib) and helper.place is :sheltering })

  expect (rider_in(after, bib).place is :sheltered) == has_helper

  // Wherever they end the kilometer, at most one rider has paid.
  helpers = after.flat_map(group => group.riders).filter(rider => rider.task == :shelter(bib))
  expect helpers.count(helper => helper.place is :sheltering) <= 1
}

// A marker goes only with an attack from their own group that has a rival of theirs in it, and gets
// no shelter. Whatever happens, they go on marking the same riders.
fn check_marker(before: Field, after: Field, bib: Bib) {
  (from, was, now) = (group_of(before, bib), rider_in(before, bib), rider_in(after, bib))
  :mark(rivals, response) = was.task else return
  expect now.task == was.task
  if response is not :goes { return }

  expect from.riders.any(rider => rider.task is :jump)
  expect from.riders.any(rider => rivals.has(rider.bib) and rider.bib != bib and is_away(rider))
  expect now.place == :following
}

// An attack ends exactly when riders with no attacker among them come from behind, and reach the
// mark with the attacker or sooner. In a group, those who came from furthest back made the catch.
fn check_attack(before: Field, after: Field, bib: Bib) {
  was = rider_in(before, bib)
  if was.task is not :jump | :press_on { return }

  is_caught = after.any(group => {
    last = bibs(group).map(other => leaving_order(before, other)).max() else panic("empty")
    catchers = bibs(group).filter(other => leaving_order(before, other) == last)
    group.clock <= group_of(after, bib).clock
      and last > leaving_order(before, bib)
      and catchers.all(other => rider_in(before, other).task is not :jump | :press_on)
  })

  expect rider_in(after, bib).task == if is_caught { :follow } else { was.task }
}

// The lowest leaves the mark first.
fn leaving_order(before: Field, bib: Bib) -> (Int, Bool) {
  (group_of(before, bib).clock, not is_away(rider_in(before, bib)))
}

// Anyone who started level or behind and arrived first went at a pace that this rider couldn't
// afford, even with any shelter that they gave. Only an attack from the same group is let off.
fn check_drop(before: Field, after: Field, gradient: Gradient, bib: Bib) {
  (from, was) = (group_of(before, bib), rider_in(before, bib))
  for group in after {
    if bibs(group).has(bib) { return }
    for other in group.riders {
      lead = from.clock - group_of(before, other.bib).clock
      has_attacked = is_away(rider_in(before, other.bib)) and not is_away(was)
      if lead > 0 or (lead == 0 and has_attacked) { continue }

      wind = if other.task == :shelter(bib) and other.place is :sheltering { 40 } else { 65 }
      expect effort.cost(was.style, gradient, wind, group.clock - from.clock) > was.energy
    }
  }
}

fn is_away(rider: Rider) -> Bool { rider.task is :jump | :mark(_, :goes) }

// A slow model of what riders do about their rivals, from README.md and NOTES.md.
fn plain_reactions(field: Field, outlook: Outlook) -> Field {
  var staying = copy field
  for edit group in staying {
    for edit rider in group.riders {
      if rider.task is :mark(rivals, _) { rider.task = :mark(rivals, :stays) }
    }
  }

  plain_chases(plain_chases(staying)
    .map(group => Group { ..group, riders: plain_marking(group.riders, outlook) }))
}

// Every marker looks round again and again, until nobody else can have gone.
fn plain_marking(group: [Rider], outlook: Outlook) -> List<Rider> {
  var riders = copy group
  (attackers, rest) = (group.filter(is_away), group.filter(rider => not is_away(rider)))
  if attackers.is_empty() or rest.is_empty() { return riders }
  ms = pace.set_tempo(attackers, outlook).pace
  rest_ms = pace.set_tempo(rest, outlook).pace
  feeble = attackers.filter(rider => plain_own_pace(rider, attackers, outlook) + 2_000 >= rest_ms)
  for _ in group {
    riders = riders.map(rider => {
      :mark(rivals, _) = rider.task else return rider
      gone = riders.filter(other => is_away(other) and not feeble.has(other))
      if not gone.any(other => rivals.has(other.bib)) { return rider }
      is_too_dear = effort.cost(rider.style, outlook.gradient, 65, ms) > rider.energy
      Rider { ..rider, task: :mark(rivals, if is_too_dear { :cant_pay } else { :goes }) }
    })
  }

  riders
}

// The attackers' pace if this one can pay to follow it, or else that of those who can't, and so on.
fn plain_own_pace(attacker: Rider, attackers: [Rider], outlook: Outlook) -> Int {
  ms = pace.set_tempo(attackers, outlook).pace
  left = attackers.filter(each => effort.cost(each.style, outlook.gradient, 65, ms) > each.energy)
  if left.has(attacker) { plain_own_pace(attacker, left, outlook) } else { ms }
}

fn plain_chases(field: Field) -> Field {
  field.map(group => Group {
    ..group,
    riders: group.riders.map(rider => {
      :chase(quarry, _) = rider.task else return rider
      ahead = field.flat_map(other => other.riders.filter(each => {
        other.clock < group.clock or (other.clock == group.clock and is_away(each))
      }))

      far_ahead = ahead.filter(each => {
        group.clock / 1_000 - group_of(field, each.bib).clock / 1_000 >= quarry.gap
      })

      is_on = match quarry.rivals {
        some(rivals) => far_ahead.any(each => rivals.has(each.bib))
        none => not far_ahead.is_empty() and ahead.all(each => each.team != rider.team)
      }

      Rider { ..rider, task: :chase(quarry, if is_on { :on } else { :off }) }
    }),
  })
}

// A rider as they leave a mark. Those with the same `order` leave together, and the lowest leads.
data Leaver { rider: Rider, order: (Int, Bool) }

// The riders of one group who have yet to reach the next mark, and the tempo that they'd set.
data Pack { riders: List<Rider>, clock: Int, tempo: Tempo }

fn packs_of(waiting: [Leaver], gradient: Gradient, seconds_to_go: Int) -> List<Pack> {
  var packs = List<Pack>()
  for order in Set.of(waiting.map(each => each.order)).keys().sorted() {
    riders = waiting.filter(each => each.order == order).map(each => each.rider)
    tempo = pace.set_tempo(riders, Outlook { gradient, seconds_to_go })
    packs.push(Pack { riders, clock: order.0, tempo })
  }

  packs
}

// A slow model of a kilometer, from README.md and NOTES.md. It first lets every helper shelter who
// can. Wherever several do, only the one with the most energy is left with the job.
fn plain_kilometer(before: Field, gradient: Gradient, seconds_to_go: Int) -> Field {
  riders = before.flat_map(group => group.riders)
  var idle = Set<Bib>()
  loop {
    after = plain_arrivals(before, gradient, seconds_to_go, idle)
    able = riders.filter(rider => rider_in(after, rider.bib).place is :sheltering)
    best = able.filter(helper => able.all(other => {
      other.task != helper.task
        or other.energy < helper.energy
        or (other.energy == helper.energy and other.bib >= helper.bib)
    }))

    if best.size == able.size { return after }
    for rider in riders {
      if best.any(helper => helper.task == rider.task and helper != rider) { idle.add(rider.bib) }
    }
  }
}

// Whom a rider's place depends on, if no helper gives way to another.
fn company_of(rider: Rider, pack: Pack, idle: Set<Bib>) -> List<Rider> {
  if idle.has(rider.bib) { return [rider] }
  pack.riders.filter(mate => mate == rider or (mate.task != rider.task and not idle.has(mate.bib)))
}

// Who arrives when. It keeps nothing between arrivals but who is still on the road, and who has
// been caught by a group with no attackers.
fn plain_arrivals(before: Field, gradient: Gradient, seconds_to_go: Int, idle: Set<Bib>) -> Field {
  var waiting = before.flat_map(group => group.riders.map(rider => {
    Leaver { rider, order: (group.clock, not is_away(rider)) }
  }))

  var after = List<Group>(), caught = Set<Bib>()
  loop {
    packs = packs_of(waiting, gradient, seconds_to_go)
    first = packs.find_min_by(pack => pack.clock + pack.tempo.pace) else return after
    clock = packs[first].clock + packs[first].tempo.pace

    // From the back: a pack comes along if one behind it is coming. Or else it has to be close
    // enough, and be on time, work its way there or follow its own attackers.
    var riders = List<Rider>(), catchers = List<Rider>()
    for pack in reverse packs {
      (late, ms) = (pack.clock + pack.tempo.pace - clock, clock - pack.clock)
      crew = pack.riders.filter(rider => pack.tempo.crew.has(rider.bib))
      is_working = late <= 2_000 and not crew.is_empty() and crew.all(rider => {
        wind = [100, 85, 80, 77, 76, 75][crew.size - 1]
        effort.cost(rider.style, gradient, wind, ms) <= rider.energy
      })

      follows_attack = late <= 2_000 and pack.clock == packs[first].clock
      if riders.is_empty() and not (late == 0 or is_working or follows_attack) { continue }
      tempo = Tempo { gradient, pace: ms, crew: if is_working { copy pack.tempo.crew } else { [] } }
      held = pack.riders.filter_map(rider => {
        drafting.hold_pace(rider, company_of(rider, pack, idle), tempo)
      })

      if riders.is_empty() { catchers = held }
      riders = held + riders
    }

    if catchers.all(rider => rider.task is not :jump | :press_on) {
      ahead = waiting.filter(each => each.order < leaving_order(before, catchers[0].bib))
      caught.extend(ahead.map(each => each.rider.bib))
    }

    for edit rider in riders {
      if caught.has(rider.bib) and rider.task is :jump | :press_on { rider.task = :follow }
    }

    waiting.retain(each => not riders.any(rider => rider.bib == each.rider.bib))
    after.push(Group { clock, riders })
  }
}
