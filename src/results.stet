// A stage's result: places, times and bonuses, and the tiredness that riders take away from it.
import ./commentary { Remark }
import ./course { Gradient, Stage }
import ./drafting { Rider }
import ./effort { Budget, Energy, full_tank, Pace }
import ./plan { Order }
import ./road { Field, Group }
import ./roster { Bib, StartList, Team }

pub data Finisher { bib: Bib, seconds: Size, bonus: Size, energy_left: Energy }

// A group on the road, `gap` seconds behind the front of the race.
pub data Split { gap: Size, bibs: List<Bib> }

pub data TimeCheck { km: Int, groups: List<Split> }

pub data StageResult {
  finishers: List<Finisher>,
  time_checks: List<TimeCheck> = [],
  commentary: List<Remark> = [],
}

pub fn StageResult.of(
  stage: Stage,
  start_list: StartList,
  riders: [Rider],
  orders: [Order],
) -> StageResult {
  claim has_right_bonuses(result.finishers)

  marks = road.ride_stage(stage, riders, orders)
  gradients = stage.gradients()
  placed = finishers(marks[stage.km()], gradients[stage.km() - 1], riders.map(rider => rider.bib))
  placings = placed.map(finisher => finisher.bib)
  StageResult {
    finishers: placed,
    time_checks: time_checks(marks),
    commentary: commentary.tell(marks, gradients, orders, placings, start_list),
  }
}

// There's one every 10 km, and one at the finish.
fn time_checks(marks: [Field]) -> List<TimeCheck> {
  var checks = List<TimeCheck>()
  for km, field in marks {
    if km == 0 or (km % 10 != 0 and km != marks.size - 1) { continue }
    groups = field.map(group => Split {
      gap: group.seconds() - field[0].seconds(),
      bibs: group.bibs().sorted(),
    })

    checks.push(TimeCheck { km, groups })
  }

  checks
}

// In seconds.
pub table bonus_for(place: Int) -> Size {
  1    => 10
  2    => 6
  3    => 4
  else => 0
}

// A night's sleep gives back half of what's missing from the tank.
pub fn energy_next_day(energy_left: Energy) -> Energy {
  // Sleep always helps, and never quite makes up for an effort.
  claim energy_left <= result
  claim (result == full_tank) == (energy_left == full_tank)

  // It gives back half of what's missing, to the joule.
  claim result == energy_left + (full_tank - energy_left) / 2

  (energy_left + full_tank) / 2
}

pub proof fn a_harder_day_never_leaves_a_rider_fresher(less: Energy, more: Energy) {
  require less <= more

  claim energy_next_day(less) <= energy_next_day(more)
}

// The rider has a full tank on the first day, and after that their own from last night, rested.
pub spec fn wakes_up_from(rider: Rider, yesterday: StageResult?) -> Bool {
  match yesterday {
    some(stage) => any finisher in stage.finishers {
      finisher.bib == rider.bib and rider.energy == energy_next_day(finisher.energy_left)
    }
    none => rider.energy == full_tank
  }
}

// `yesterday` is the last stage's result, or none for the first stage.
pub fn starters(teams: [Team], yesterday: StageResult?) -> List<Rider> {
  claim every rider in result { wakes_up_from(rider, yesterday) }

  var riders = List<Rider>()
  for team in teams {
    for position, entrant in team.riders {
      bib = team.bib(position)
      energy = match yesterday {
        some(result) => energy_next_day(result.finishers[result.position_of(bib)].energy_left)
        none => full_tank
      }

      riders.push(Rider { bib, team: team.number, style: entrant.style, energy })
    }
  }

  riders
}

// The winner's is 0.
pub fn StageResult.position_of(self, bib: Bib) -> Size {
  @finishers.find_where(finisher => finisher.bib == bib) else panic("every rider finishes a stage")
}

// A sprint only orders a group, and changes nobody's time or energy. Downhill it's judged as on the
// flat, since everyone would be at top speed.
fn sprint_pace(rider: Rider, gradient: Gradient) -> Pace {
  watts = rider.style.sprint_watts * rider.energy / full_tank
  effort.fastest_pace(rider.style, max(gradient, 0), 100, Budget { watts, energy: rider.energy })
}

spec fn is_timed_with(finisher: Finisher, group: Group) -> Bool {
  finisher.seconds == group.clock / 1_000 and any rider in group.riders {
    rider.bib == finisher.bib and rider.energy == finisher.energy_left
  }
}

// The first three get 10, 6 and 4 seconds, and nobody else gets anything.
spec fn has_right_bonuses(placed: [Finisher]) -> Bool {
  every at, finisher in placed {
    finisher.bonus == if at < 3 { [10, 6, 4][at] } else { 0 }
  }
}

// `first` has the faster sprint, or one that's as fast and the better draw.
spec fn outsprints(first: Rider, second: Rider, gradient: Gradient, draw: [Bib]) -> Bool {
  opaque
  (ms, other_ms) = (sprint_pace(first, gradient), sprint_pace(second, gradient))
  draw.find(first.bib) is some(drawn)
    and draw.find(second.bib) is some(other_drawn)
    and (ms < other_ms or (ms == other_ms and drawn <= other_drawn))
}

fn sprint_order(riders: [Rider], gradient: Gradient, draw: [Bib]) -> List<Rider> {
  claim every bib: Bib {
    road.times_among(result, bib) == road.times_among(riders, bib)
  }

  claim every rider in result { riders.has(rider) }
  claim result.size == riders.size
  claim every at in 1..result.size { outsprints(result[at - 1], result[at], gradient, draw) }

  riders.sorted_by(rider => {
    (sprint_pace(rider, gradient), draw.find(rider.bib) else panic("everyone is in the draw"))
  })
}

// `first` is in an earlier group than `second`, or in the same one and outsprints them.
spec fn beats(first: Bib, second: Bib, finish: Field, gradient: Gradient, draw: [Bib]) -> Bool {
  any at, group in finish {
    any rider in group.riders {
      rider.bib == second
        and (road.has_arrived(finish[..at], first) or any mate in group.riders {
          mate.bib == first and outsprints(mate, rider, gradient, draw)
        })
    }
  }
}

spec fn is_in_finishing_order(
  placed: [Finisher],
  finish: Field,
  gradient: Gradient,
  draw: [Bib],
) -> Bool {
  every at in 1..placed.size {
    beats(placed[at - 1].bib, placed[at].bib, finish, gradient, draw)
  }
}

// Returns the riders in the order that they cross the line. A group shares one time, without its
// fraction of a second. Of two equal sprinters, the one who is earlier in `draw` wins.
fn finishers(finish: Field, last_gradient: Gradient, draw: [Bib]) -> List<Finisher> {
  // Everyone gets one place, with their own group's time and the energy that they have left.
  claim every bib: Bib {
    result.count(finisher => finisher.bib == bib) == road.times_in(finish, bib)
  }

  claim every finisher in result {
    any group in finish { is_timed_with(finisher, group) }
  }

  claim has_right_bonuses(result)
  claim is_in_finishing_order(result, finish, last_gradient, draw)

  var placed = List<Finisher>()
  for at, group in finish {
    invariant every bib: Bib {
      placed.count(finisher => finisher.bib == bib) == road.times_in(finish[..at], bib)
    }

    invariant is_in_finishing_order(placed, finish, last_gradient, draw)

    sprinters = sprint_order(group.riders, last_gradient, draw)
    for done, rider in sprinters {
      invariant every bib: Bib {
        placed.count(finisher => finisher.bib == bib)
          == road.times_in(finish[..at], bib) + road.times_among(sprinters[..done], bib)
      }

      invariant if done == 0 {
        placed.is_empty() or road.has_arrived(finish[..at], placed[placed.size - 1].bib)
      } else {
        not placed.is_empty() and placed[placed.size - 1].bib == sprinters[done - 1].bib
      }

      placed.push(Finisher {
        bib: rider.bib,
        seconds: group.seconds(),
        bonus: bonus_for(placed.size + 1),
        energy_left: rider.energy,
      })
    }
  }

  placed
}
