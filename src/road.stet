// Rides a stage, a kilometer at a time, as groups split and merge.
import ./course { Gradient, Stage }
import ./drafting { Rider, Tempo }
import ./effort
import ./pace { Outlook }
import ./plan { Order }
import ./roster { Bib }

// Riders who pass a kilometer mark together, `clock` milliseconds after the start.
pub data Group { clock: Int, riders: List<Rider> }

// Times are given in whole seconds, without the fraction.
pub fn Group.seconds(self) -> Int { @clock / 1_000 }

pub fn Group.bibs(self) -> List<Bib> { @riders.map(rider => rider.bib) }

// Every group at one kilometer mark, from the front of the race to the back.
pub type Field = List<Group>

// A group that would reach the next mark within this many milliseconds of another may close the
// gap.
const within_reach = 2_000

// Returns the field at each kilometer mark, from the start line to the finish.
pub fn ride_stage(stage: Stage, starters: [Rider], orders: [Order]) -> List<Field> {
  gradients = stage.gradients()
  var ms_to_go = gradients.sum(gradient => usual_pace(gradient))
  var marks: List<Field> = [regrouped([Group { clock: 0, riders: copy starters }])]
  for km, gradient in gradients {
    var field = copy marks[km]
    give_orders(edit field, orders.filter(order => order.km == km))
    marks.push(ride_kilometer(field, gradient, ms_to_go / 1_000))
    ms_to_go -= usual_pace(gradient)
  }

  marks
}

fn usual_pace(gradient: Gradient) -> Int { effort.easy_pace(:all_rounder, gradient) }

fn give_orders(edit field: Field, orders: [Order]) {
  new_tasks = Map.of(orders, order => (order.rider, order.task()))
  for edit group in field {
    for edit rider in group.riders {
      if rider.task is :jump { rider.task = :press_on }
      if new_tasks.get(rider.bib) is some(task) { rider.task = task }
    }
  }
}

// A group that's on its way to the next mark, which it would reach at `arrival` if left to itself.
data Moving { group: Group, outlook: Outlook, tempo: Tempo }

fn Moving.new(take group: Group, take outlook: Outlook) -> Moving {
  tempo = pace.set_tempo(group.riders, outlook)
  Moving { group, outlook, tempo }
}

fn Moving.arrival(self) -> Int { @group.clock + @tempo.pace }

// The tempo of a group that's carried along by another, and so takes no turns.
fn Moving.tempo_to_arrive_at(self, clock: Int) -> Tempo {
  Tempo { gradient: @tempo.gradient, pace: clock - @group.clock }
}

fn Moving.can_close_gap(self, clock: Int) -> Bool {
  if @arrival() > clock + within_reach { return false }

  tempo = @tempo_to_arrive_at(clock)
  @group.riders.any(rider => drafting.hold_pace(rider, @group.riders, tempo) is not none)
}

// Those who attack from a group leave it together, and count as being ahead of it.
fn set_off(field: Field, gradient: Gradient, seconds_to_go: Int) -> List<Moving> {
  var moving = List<Moving>(), teams_ahead = Set<Int>()
  for group in field {
    for is_jumping in [true, false] {
      riders = group.riders.filter(rider => (rider.task is :jump) == is_jumping)
      if riders.is_empty() { continue }

      outlook = Outlook { gradient, seconds_to_go, teams_ahead }
      moving.push(Moving(Group { clock: group.clock, riders }, outlook))
      for rider in riders { teams_ahead.add(rider.team) }
    }
  }

  moving
}

fn ride_kilometer(field: Field, gradient: Gradient, seconds_to_go: Int) -> Field {
  var moving = set_off(field, gradient, seconds_to_go), arrived = List<Group>()
  while not moving.is_empty() { arrived.push(bring_in_next(edit moving)) }
  regrouped(arrived)
}

// Brings the next group to the mark, with those who close a small gap to it, and everyone that any
// of them catches. Each has to pay for reaching the mark at that time. Those who can't stay in
// `moving`, and set a pace among themselves.
fn bring_in_next(edit moving: List<Moving>) -> Group {
  next = moving.find_min_by(each => each.arrival()) else panic("someone is still moving")
  clock = moving[next].arrival()
  rearmost = moving.find_last_where(each => each.can_close_gap(clock))
    else panic("someone can hold their own group's pace")

  var riders = List<Rider>(), is_attack_over = false
  for at in 0..rearmost + 1 {
    tempo = if at == next { copy moving[at].tempo } else { moving[at].tempo_to_arrive_at(clock) }
    held = moving[at].take_those_who_hold(tempo)
    if held.is_empty() { continue }

    // The last of these to join came from furthest back, so they made the catch.
    is_attack_over = not riders.is_empty() and not held.any(is_attacking)
    riders.append(held)
  }

  moving.retain(each => not each.group.riders.is_empty())
  if is_attack_over {
    for edit rider in riders {
      if is_attacking(rider) { rider.task = :follow }
    }
  }

  Group { clock, riders }
}

pub fn is_attacking(rider: Rider) -> Bool { rider.task is :jump | :press_on }

// Removes the riders who hold this tempo, and returns them as they are at the mark.
fn Moving.take_those_who_hold(edit self, tempo: Tempo) -> List<Rider> {
  var held = List<Rider>(), dropped = List<Rider>()
  for rider in @group.riders {
    match drafting.hold_pace(rider, @group.riders, tempo) {
      some(after) => held.push(after)
      none => dropped.push(rider)
    }
  }

  if not held.is_empty() and not dropped.is_empty() { @tempo = pace.set_tempo(dropped, @outlook) }
  @group.riders = dropped
  held
}

// Puts groups in order, and joins those that have the same time.
fn regrouped(groups: [Group]) -> Field {
  var field = List<Group>()
  for group in groups.sorted_by(each => each.clock) {
    if edit field.last() is some(ahead) and ahead.clock == group.clock {
      ahead.riders.extend(group.riders)
    } else if not group.riders.is_empty() {
      field.push(group)
    }
  }

  field
}
