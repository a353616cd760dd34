// Where each rider sits in a group, what that costs them, and who is dropped.
import ./course { Gradient }
import ./effort { Energy, Pace, Wind }
import ./roster { Bib, Style }

// An attack is one kilometer of `jump`, and then `press_on`.
pub type Task =
  | follow
  | work
  | chase(Quarry, Pursuit)
  | jump
  | press_on
  | shelter(Bib)
  | mark(List<Bib>, Response)

// Whom to chase, once they're `gap` seconds ahead. With no `rivals`, it's the front of the race.
pub data Quarry { rivals: List<Bib>? = none, gap: Int = 0 }

// Whether a chaser has anyone to chase in this kilometer.
pub type Pursuit = on | off

// What a marker does in this kilometer. One who `cant_pay` would otherwise have gone with an
// attack.
pub type Response = stays | goes | cant_pay

pub type Place = pulling | sheltering | following | sheltered

pub data Rider {
  bib: Bib,
  team: Int,
  style: Style,
  energy: Energy,
  task: Task = :follow,
  place: Place = :following,  // in the last kilometer
}

// Whether the rider starts an attack at this mark.
pub fn is_jumping(rider: Rider) -> Bool { rider.task is :jump }

// Whether the rider has an attack of their own, which starts at this mark or is under way.
pub fn is_attacking(rider: Rider) -> Bool { rider.task is :jump | :press_on }

// Whether the rider leaves their group in an attack at this mark, by jumping or as a marker.
pub fn is_leaving(rider: Rider) -> Bool { rider.task is :jump | :mark(_, :goes) }

pub const max_crew = 6
pub type CrewSize = Int where 1 <= it <= max_crew

// Those who share turns each take all of the wind for one turn, and 70% of it for the others.
pub fn wind_in_turns(crew: CrewSize) -> Wind { 70 + 30 / crew }

pub type Crew = List<Bib> where it.size <= max_crew

// How a group rides one kilometer. `crew` is those who set the pace, if anyone agreed to.
// `relieved` is helpers whose job has gone to someone else for this kilometer.
pub data Tempo { gradient: Gradient, pace: Pace, crew: Crew = [], relieved: List<Bib> = [] }

pub fn Tempo.cost(self, rider: Rider, place: Place) -> Int {
  wind: Wind = match place {
    :pulling => if @crew.is_empty() { 100 } else { wind_in_turns(@crew.size) }
    :sheltering => 80
    :following => 65
    :sheltered => 40
  }

  effort.cost(rider.style, @gradient, wind, @pace)
}

// A leader who is taking turns, or has been told to shelter someone else, can't be sheltered.
fn can_shelter(helper: Rider, leader: Rider, tempo: Tempo) -> Bool {
  helper.task is :shelter(named)
    and named == leader.bib
    and leader.task is not :shelter(_)
    and not tempo.crew.has(leader.bib)
    and not tempo.crew.has(helper.bib)
    and not tempo.relieved.has(helper.bib)
    and tempo.cost(helper, :sheltering) <= helper.energy
}

// Helpers share the job. It goes to the one with the most energy left, and then to the lower bib.
pub fn helper_rank(helper: Rider) -> (Int, Bib) { (-helper.energy, helper.bib) }

fn shelters(helper: Rider, leader: Rider, group: [Rider], tempo: Tempo) -> Bool {
  can_shelter(helper, leader, tempo) and not group.any(other => {
    can_shelter(other, leader, tempo) and helper_rank(other) < helper_rank(helper)
  })
}

// What a kilometer at this pace takes from a rider who feels this much of the wind.
pub spec fn price(rider: Rider, gradient: Gradient, wind: Wind, pace: Pace) -> Int {
  effort.cost(rider.style, gradient, wind, pace)
}

// The rider can afford to sit in on a kilometer that takes `ms` milliseconds.
pub spec fn can_follow(rider: Rider, gradient: Gradient, ms: Int) -> Bool {
  30_000 <= ms <= 1_000_000 and price(rider, gradient, 65, ms) <= rider.energy
}

// Only these riders offer to take turns. A marker never does, and nor does a chaser whose chase is
// off.
pub spec fn is_willing(bib: Bib, group: [Rider]) -> Bool {
  any rider in group {
    rider.bib == bib and rider.task is :work | :chase(_, :on) | :jump | :press_on
  }
}

pub spec fn has_willing_crew(tempo: Tempo, group: [Rider]) -> Bool {
  every bib in tempo.crew { is_willing(bib, group) }
}

// The wind in each place, as README.md gives it. `crew` is how many share the turns.
pub spec fn wind_at(place: Place, crew: Int) -> Wind {
  match place {
    :pulling => if 2 <= crew <= 6 { [85, 80, 77, 76, 75][crew - 2] } else { 100 }
    :sheltering => 80
    :following => 65
    :sheltered => 40
  }
}

// The helper has been told to shelter this leader and can pay for it, and both are free for it.
pub spec fn can_help(helper: Rider, leader: Rider, tempo: Tempo) -> Bool {
  is_leader_free = leader.task is not :shelter(_) and every bib in tempo.crew { bib != leader.bib }
  is_helper_free = not tempo.relieved.has(helper.bib)
    and every bib in tempo.crew { bib != helper.bib }
  helper.task is :shelter(named)
    and named == leader.bib
    and is_leader_free
    and is_helper_free
    and price(helper, tempo.gradient, 80, tempo.pace) <= helper.energy
}

// Of those in the group who can help, nobody has more energy, or as much and a lower bib.
pub spec fn is_helping(helper: Rider, leader: Rider, group: [Rider], tempo: Tempo) -> Bool {
  can_help(helper, leader, tempo) and every other in group {
    if can_help(other, leader, tempo) {
      other.energy < helper.energy or (other.energy == helper.energy and other.bib >= helper.bib)
    }
  }
}

// Returns the rider as they are at the end of the kilometer, or none if they're dropped.
pub fn hold_pace(rider: Rider, group: [Rider], tempo: Tempo) -> Rider? {
  // They're dropped exactly when the cheapest place that's open to them costs more than they have.
  spec has_help = any helper in group { can_help(helper, rider, tempo) }
  claim (result is none)
    == (price(rider, tempo.gradient, if has_help { 40 } else { 65 }, tempo.pace) > rider.energy)

  // Otherwise they pay for their place in full, and nothing else about them changes.
  claim if result is some(after) {
    rider.energy - after.energy
        == price(rider, tempo.gradient, wind_at(after.place, tempo.crew.size), tempo.pace)
      and after == Rider { ..rider, energy: after.energy, place: after.place }
  }

  // They're in a dearer place only if they were told to be, and they get any shelter that's given.
  spec takes_turns = tempo.crew.has(rider.bib)
    and price(rider, tempo.gradient, wind_at(:pulling, tempo.crew.size), tempo.pace) <= rider.energy
  claim if result is some(after) {
    (after.place is :pulling) == takes_turns
      and (after.place is :sheltering)
        == (any leader in group { is_helping(rider, leader, group, tempo) })
      and (after.place is :sheltered) == has_help
  }

  // The job always goes to someone else in this group, who was told to do it and can pay for it.
  claim if result is some(after) and after.place is :sheltered {
    any helper in group { is_helping(helper, rider, group, tempo) }
  }

  proof someone_takes_the_job(rider, group, tempo)
  is_sheltered = group.any(helper => can_shelter(helper, rider, tempo))
  cheapest: Place = if is_sheltered { :sheltered } else { :following }
  if tempo.cost(rider, cheapest) > rider.energy { return none }

  place: Place = if tempo.crew.has(rider.bib) and tempo.cost(rider, :pulling) <= rider.energy {
    :pulling
  } else if rider.task is :shelter(_)
      and group.any(leader => shelters(rider, leader, group, tempo)) {
    :sheltering
  } else {
    cheapest
  }

  Rider { ..rider, energy: rider.energy - tempo.cost(rider, place), place }
}

proof fn someone_takes_the_job(leader: Rider, group: [Rider], tempo: Tempo) {
  claim if any helper in group { can_help(helper, leader, tempo) } {
    any helper in group { is_helping(helper, leader, group, tempo) }
  }

  if not group.is_empty() {
    someone_takes_the_job(leader, group[..group.size - 1], tempo)
  }
}

// A rider who could hold the pace with no team around them is never dropped, whatever their orders
// and whoever else is in the group.
pub proof fn no_order_gets_a_rider_dropped(rider: Rider, group: [Rider], tempo: Tempo) {
  require price(rider, tempo.gradient, 65, tempo.pace) <= rider.energy

  claim hold_pace(rider, group, tempo) is not none

  effort.less_wind_never_costs_more(rider.style, tempo.gradient, 40, 65, tempo.pace)
}
