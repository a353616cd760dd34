// The road on generated races. Each kilometer is judged from outside, and compared with a slow
// model. The worked examples are in road.tests.
import random
import ./course { Gradient }
import ./drafting { Rider, Task }
import ./effort { Energy, full_tank }
import ./pace { Outlook }
import ./reactions
import ./road { Field, Group, an_hour_from_home, ride_km, ride_stage }
import ./roster { Bib, Style }
import ./testing/fixtures { attack, mark, stage_of, work }
import ./testing/rides { after_draw, bibs, group_of, rider_in }
import ./testing/road_checks { check_kilometer }
import ./testing/road_generators {
  Doing, DrawnOrder, DrawnRider, Small, drawn_field, drawn_orders, drawn_starters,
}
import ./testing/road_model { as_told, plain_kilometer, plain_reactions }

fn check_against_model(field: Field, gradient: Gradient) {
  outlook = an_hour_from_home(gradient)
  before = reactions.react(field, outlook)
  expect before == plain_reactions(field, outlook)
  after = ride_km(before, gradient)
  check_kilometer(before, after, gradient)
  expect after == plain_kilometer(before, outlook)
}

// Each rider's bib, time and energy, by bib.
fn times_and_energies(field: Field) -> List<(Bib, Int, Int)> {
  field
    .flat_map(group => group.riders.map(rider => (rider.bib, group.clock, Int(rider.energy))))
    .sorted()
}

test "in any race, nobody is lost, mischarged, sheltered from afar or dropped unfairly" (
  drawn: [(Style, Energy, Small); 12],
  gradients: [Gradient; 12],
  told: List<DrawnOrder>,
) {
  (starters, orders) = (drawn_starters(drawn), drawn_orders(told))
  marks = ride_stage(stage_of(gradients.map(gradient => (1, gradient))), starters, orders)
  expect marks[0] == [Group { clock: 0, riders: starters }]
  for km, gradient in gradients {
    seconds_to_go = gradients[km..].sum(ahead => effort.easy_pace(:all_rounder, ahead)) / 1_000
    outlook = Outlook { gradient, seconds_to_go }
    before = plain_reactions(as_told(marks[km], orders, km), outlook)
    check_kilometer(before, marks[km + 1], gradient)
    expect marks[km + 1] == plain_kilometer(before, outlook)
  }
}

// A generated race seldom has three groups within a few seconds, which is where they merge.
test "a kilometer is fair, and matches the model, when groups are only seconds apart" (
  drawn: [DrawnRider; 12],
  gradient: Gradient,
) {
  check_against_model(drawn_field(drawn), gradient)
}

// A generated race seldom has a crowd of markers round an attack. Here a few groups are full of
// them, along with helpers, workers and chasers, and some riders are nearly spent.
test "a kilometer is fair, and matches the model, when most riders are watching each other" (
  seed: u32,
) {
  var rng = random.new(seed)
  for _ in 0..10 {
    drawn = List.filled_by(12, _ => {
      rivals = List.filled_by(1 + rng.below(3), _ => Small(rng.below(12)))
      doing: Doing = match rng.below(12) {
        0 | 1 => :jump
        2 => :work
        3 => :shelter(rivals[0])
        4 => :chase(none, rng.below(3))
        5 => :chase(rivals, rng.below(3))
        else => :mark(rivals)
      }

      gap = if rng.below(8) == 0 { rng.below(60) } else { 0 }
      DrawnRider {
        style: Style.all[rng.below(4)],
        energy: full_tank,
        halvings: rng.below(10),
        doing,
        gap,
      }
    })

    check_against_model(drawn_field(drawn), rng.below(15) - 6)
  }
}

type Climb = Int where 0 <= it <= 8
type Reserve = Int where 0 <= it <= 15
type Leader = Int where 0 <= it <= 1

// A generated race seldom has several tired helpers for one leader. Here riders 0 and 1 are the
// leaders, and a fresh rider sets a pace that splits them from some of their helpers.
test "a kilometer is fair, and matches the model, when tired helpers share two leaders" (
  leaders: [(Style, Reserve); 2],
  helpers: [(Style, Reserve, Leader); 8],
  gradient: Climb,
) {
  tired = leaders.map(((style, reserve)) => (style, reserve * 500, Task.follow))
    + helpers.map(((style, reserve, leader)) => (style, reserve * 5_000, Task.shelter(leader)))

  var riders: List<Rider> = [
    Rider { bib: 10, team: 1, style: :climber, energy: full_tank, task: :work },
  ]
  for bib, (style, energy, task) in reverse tired {
    riders.push(Rider { bib, team: 0, style, energy, task })
  }

  check_against_model([Group { clock: 0, riders }], gradient)
}

// Riders 0 to 3 attack, and some are nearly spent. Each has a marker, 4 to 7, and two more riders
// may work. The attack is judged by what comes of it when it's ridden with no markers.
test "a marker answers a rival who would get well clear, and never one who wouldn't get clear" (
  seed: u32,
) {
  var rng = random.new(seed)
  for _ in 0..10 {
    starters = drawn_starters(List.filled_by(10, _ => {
      (Style.all[rng.below(4)], Energy(full_tank), Small(rng.below(12)))
    }))

    stage = stage_of([(1, rng.below(21) - 8)])
    orders = attack([0, 1, 2, 3], km: 0) + work([8, 9][..rng.below(3)], km: 0)
    marking = List.filled_by(4, at => mark([at + 4], km: 0, rivals: [at])).join([])
    unmarked = ride_stage(stage, starters, orders)[1]
    marked = ride_stage(stage, starters, orders + marking)[1]
    rest = unmarked.first_where(group => bibs(group).any(bib => bib >= 4)) else panic("lost riders")
    for rival in 0..4 {
      lead = rest.clock - group_of(unmarked, rival).clock
      is_drawn = rider_in(marked, rival + 4).task is :mark(_, :goes | :cant_pay)
      if lead <= 0 { expect not is_drawn }
      if lead > 2_000 { expect is_drawn }
    }
  }
}

// The draw could only matter where riders tie. So these have just two styles and start nearly
// level, and all are given the same order before their own.
test "in any race, the draw changes nobody's time or energy" (
  styles: [Style; 2],
  gradients: [Gradient; 12],
  told: List<DrawnOrder>,
  seed: u32,
) {
  var rng = random.new(seed)
  starters = drawn_starters(List.filled_by(12, _ => {
    (styles[rng.below(2)], Energy(full_tank), Small(rng.below(2)))
  }))

  everyone = starters.map(rider => rider.bib)
  opening = if rng.below(2) == 0 { work(everyone, km: 0) } else { attack(everyone, km: 0) }
  orders = opening + drawn_orders(told)
  stage = stage_of(gradients.map(gradient => (1, gradient)))
  expect ride_stage(stage, after_draw(starters, seed), orders).map(times_and_energies)
    == ride_stage(stage, starters, orders).map(times_and_energies)
}
