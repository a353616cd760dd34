import ./course { Section }
import ./drafting { Place, Task }
import ./effort { Energy, full_tank }
import ./plan { Action }
import ./roster { Style }

fn stage_of(sections: [(Int, Int)]) -> Stage {
  Stage { name: "Test", sections: sections.map(((km, gradient)) => Section { km, gradient }) }
}

// Three teams, each of a climber, three rouleurs, an all-rounder and a sprinter.
fn peloton() -> List<Rider> {
  styles: [Style] = [:climber, :rouleur, :rouleur, :rouleur, :all_rounder, :sprinter]
  List.filled_by(18, i => {
    team = i / 6 + 1
    Rider { bib: team * 10 + i % 6 + 1, team, style: styles[i % 6], energy: full_tank }
  })
}

fn tell(riders: [Bib], km: Int, action: Action) -> List<Order> {
  riders.map(rider => Order { rider, km, action })
}

fn group_of(field: Field, bib: Bib) -> Group {
  field.first_where(group => group.riders.any(rider => rider.bib == bib)) else panic("a lost rider")
}

fn rider_in(field: Field, bib: Bib) -> Rider {
  group_of(field, bib).riders.first_where(rider => rider.bib == bib) else panic("a lost rider")
}

fn bibs(group: Group) -> List<Bib> { group.riders.map(rider => rider.bib).sorted() }

test "with no orders, a flat stage ends in one bunch and costs nothing" {
  finish = ride_stage(stage_of([(150, 0)]), peloton(), [])[150]
  expect finish.size == 1
  expect finish[0].riders.all(rider => rider.energy == full_tank)
}

test "a break stays away if nobody chases, and gives up once it's caught" {
  (stage, attack) = (stage_of([(120, 0)]), tell([12, 22], 10, :attack))
  expect bibs(ride_stage(stage, peloton(), attack)[120][0]) == [12, 22]

  chased = ride_stage(stage, peloton(), attack + tell([32, 33, 34], 40, :chase))
  expect chased[40].size == 2 and chased[120].size == 1
  expect rider_in(chased[120], 12).task == :follow
}

test "a rider who sits on in a break arrives fresher than one who drives it" {
  orders = tell([12, 22, 32], 0, :attack) + tell([32], 1, :follow)
  finish = ride_stage(stage_of([(80, 0)]), peloton(), orders)[80]
  expect bibs(finish[0]) == [12, 22, 32]
  expect rider_in(finish, 32).energy > rider_in(finish, 12).energy + full_tank / 4
}

test "a hard climb drops the heavy riders first" {
  finish = ride_stage(stage_of([(12, 8)]), peloton(), tell([11], 0, :work))[12]
  expect group_of(finish, 11).clock < group_of(finish, 16).clock
  expect group_of(finish, 21).clock == finish[0].clock
}

test "a leader who was sheltered wins the last climb" {
  shelter = Order { rider: 22, km: 0, action: :shelter, leader: 21 }
  orders = tell([32, 33, 34], 0, :work) + tell([11, 21], 120, :attack) + [shelter]
  finish = ride_stage(stage_of([(120, 0), (12, 8)]), peloton(), orders)[132]
  expect bibs(finish[0]) == [21]
}

test "a helper gives no shelter to a leader who is up the road" {
  orders = tell([11], 5, :attack) + [Order { rider: 12, km: 0, action: :shelter, leader: 11 }]
  marks = ride_stage(stage_of([(10, 0)]), peloton(), orders)
  expect rider_in(marks[5], 11).place == :sheltered
  for field in marks[6..] {
    expect rider_in(field, 11).place == :pulling and rider_in(field, 12).place == :following
  }
}

test "a stage with no starters is empty" {
  expect ride_stage(stage_of([(2, 0)]), [], []).all(field => field.is_empty())
}

// A rouleur with no orders, alone at the last mark. On the flat they take `easy_km` to the next.
fn alone(bib: Bib, clock: Int, energy: Energy = full_tank, task: Task = :follow) -> Group {
  Group { clock, riders: [Rider { bib, team: bib / 10, style: :rouleur, energy, task }] }
}

const easy_km = effort.easy_pace(:rouleur, 0)

fn after_flat_km(field: Field) -> List<(Int, List<Bib>)> {
  ride_kilometer(field, 0, 3_600).map(group => (group.clock, bibs(group)))
}

test "a gap of two seconds is closed, and one of a millisecond more isn't" {
  expect after_flat_km([alone(11, 0), alone(21, 2_000)]) == [(easy_km, [11, 21])]
  expect after_flat_km([alone(11, 0), alone(21, 2_001)])
    == [(easy_km, [11]), (easy_km + 2_001, [21])]
}

test "closing a gap has to be paid for" {
  // On a climb, following saves less than the two seconds cost.
  price = effort.cost(:rouleur, 10, 65, effort.easy_pace(:rouleur, 10) - 2_000)
  expect price > 0

  closed = ride_kilometer([alone(11, 0), alone(21, 2_000, price)], 10, 3_600)
  expect closed.size == 1 and rider_in(closed, 21).energy == 0
  left = ride_kilometer([alone(11, 0), alone(21, 2_000, price - 1)], 10, 3_600)
  expect left.size == 2 and rider_in(left, 21).energy == price - 1
}

// A fresh rouleur who is working, and would reach the next mark at `arrival`.
fn worker_due_at(bib: Bib, arrival: Int) -> Group {
  alone(bib, arrival - ride_kilometer([alone(bib, 0, task: :work)], 0, 3_600)[0].clock, task: :work)
}

test "a rider who is passed by a group that closes a gap can follow it, and isn't dropped" {
  field = [alone(11, 0), alone(21, 3_000), worker_due_at(31, easy_km + 1_000)]
  expect field[2].clock > 3_000
  expect after_flat_km(field) == [(easy_km, [11, 21, 31])]
}

test "a failed attacker stays with their group as it closes a gap" {
  chasers = worker_due_at(31, easy_km + 1_000)
  spent = alone(21, chasers.clock, 0, :jump)
  field = [alone(11, 0), Group { ..chasers, riders: spent.riders + chasers.riders }]
  expect after_flat_km(field) == [(easy_km, [11, 21, 31])]
}

type Small = Int where 0 <= it < 12
data DrawnOrder { rider: Small, km: Small, action: Action, leader: Small }

// This judges each kilometer from outside, by the times and the energy at its two ends.
test "in any race, nobody is lost, rides for nothing, is sheltered from afar or is dropped unfairly" (
  drawn: [(Style, Energy, Small); 12],
  gradients: [Gradient; 12],
  told: List<DrawnOrder>,
) {
  starters = List.filled_by(12, i => {
    (style, energy, halvings) = drawn[i]
    Rider { bib: i, team: i / 4, style, energy: energy >> halvings }
  })

  orders = told.map(order => Order {
    rider: order.rider,
    km: order.km,
    action: order.action,
    leader: if order.action is :shelter { order.leader } else { none },
  })

  marks = ride_stage(stage_of(gradients.map(gradient => (1, gradient))), starters, orders)
  for km, gradient in gradients {
    (before, after) = (marks[km], marks[km + 1])
    expect after.flat_map(group => bibs(group)).sorted() == starters.map(rider => rider.bib)
    for at in 1..after.size { expect after[at - 1].clock < after[at].clock }
    for bib in 0..12 {
      jumpers = orders.filter(order => order.km == km and order.action is :attack)
      check_kilometer(before, after, gradient, bib, jumpers.map(order => order.rider))
    }
  }
}

fn check_kilometer(before: Field, after: Field, gradient: Gradient, bib: Bib, jumpers: [Bib]) {
  (from, to) = (group_of(before, bib), group_of(after, bib))
  (was, now) = (rider_in(before, bib), rider_in(after, bib))
  least_wind = if now.place is :sheltered { 40 } else { 65 }
  expect was.energy - now.energy
    >= effort.cost(was.style, gradient, least_wind, to.clock - from.clock)

  if now.place is :sheltered {
    expect to.riders.any(helper => {
      helper.task == :shelter(bib) and helper.place is :sheltering and bibs(from).has(helper.bib)
    })
  }

  // Anyone who gained on this rider without attacking went at a pace that they couldn't afford.
  for other in from.riders {
    arrival = group_of(after, other.bib).clock
    if arrival < to.clock and not jumpers.has(other.bib) and not jumpers.has(bib) {
      expect effort.cost(was.style, gradient, 65, arrival - from.clock) > was.energy
    }
  }
}
