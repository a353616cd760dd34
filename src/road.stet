// Rides a stage, a kilometer at a time, as groups split and merge.
part fair_road, road_proof

import ./course { Gradient, Stage }
import ./drafting { can_follow, is_attacking, is_leaving, price, Rider, Task, Tempo, wind_at }
import ./effort
import ./pace { Outlook }
import ./plan { Order }
import ./reactions
import ./roster { Bib }

// Riders who pass a kilometer mark together, `clock` milliseconds after the start.
pub data Group { clock: Int, riders: List<Rider> }

// Times are given in whole seconds, without the fraction.
pub fn Group.seconds(self) -> Int { @clock / 1_000 }

pub fn Group.bibs(self) -> List<Bib> { @riders.map(rider => rider.bib) }

// Every group at one kilometer mark, from the front of the race to the back.
pub type Field = List<Group>

// A group that would reach the next mark within this many milliseconds of another may close the
// gap. It also decides who draws markers, in reactions.stet: an attacker has to gain more than this
// in a kilometer, since the rest would close anything less.
pub const within_reach = 2_000

// Returns the field at each kilometer mark, from the start line to the finish.
pub fn ride_stage(stage: Stage, starters: [Rider], orders: [Order]) -> List<Field> {
  claim result.size == stage.gradients().size + 1
  claim result[0] == if starters.is_empty() { [] } else { [Group { clock: 0, riders: starters }] }
  claim every km, outlook in outlooks(stage.gradients()) {
    leaving = reactions.react(with_orders(result[km], orders, km), outlook)
    is_fair_kilometer(leaving, result[km + 1], outlook.gradient)
  }

  claim every km in 1..result.size { has_no_second_helper(result[km]) }

  start: Field = if starters.is_empty() { [] } else { [Group { clock: 0, riders: copy starters }] }
  spec start_line = start
  var marks: List<Field> = [start]
  for km, outlook in outlooks(stage.gradients()) {
    invariant marks.size == km + 1 and marks[0] == start_line and is_in_order(marks[km])

    leaving = reactions.react(with_orders(marks[km], orders, km), outlook)
    marks.push(ride_kilometer(leaving, outlook))
  }

  marks
}

// One for the start of each kilometer.
fn outlooks(gradients: [Gradient]) -> List<Outlook> {
  claim result.size == gradients.size
  claim every km, outlook in result { outlook.gradient == gradients[km] }

  var ms_to_go = gradients.sum(gradient => usual_pace(gradient)), found = List<Outlook>()
  for gradient in gradients {
    found.push(Outlook { gradient, seconds_to_go: ms_to_go / 1_000 })
    ms_to_go -= usual_pace(gradient)
  }

  found
}

fn usual_pace(gradient: Gradient) -> Int { effort.easy_pace(:all_rounder, gradient) }

// The field with the orders that stand at `km`.
fn with_orders(field: Field, orders: [Order], km: Int) -> Field {
  // Nothing changes but the riders' tasks.
  claim result.size == field.size
  claim every at, group in field {
    result[at].clock == group.clock
      and result[at].riders.size == group.riders.size
      and every i, rider in group.riders {
        result[at].riders[i] == Rider { ..rider, task: result[at].riders[i].task }
      }
  }

  due = orders.filter(order => order.km == km)
  new_tasks = Map.of(due, order => (order.rider, order.task()))
  field.map(group => Group {
    clock: group.clock,
    riders: group.riders.map(rider => {
      standing: Task = if rider.task is :jump { :press_on } else { rider.task }
      Rider { ..rider, task: new_tasks.get(rider.bib) else standing }
    }),
  })
}

// A group leaves a mark in up to two parties. The attack is those who jump, and markers who go with
// them, and it counts as being ahead of the rest.
type Party = attack | rest

fn party_of(rider: Rider) -> Party {
  if is_leaving(rider) { :attack } else { :rest }
}

// A group that's on its way to the next mark, which it would reach at `arrival` if left to itself.
// Once it `is_caught`, its attackers ride on to the mark, and follow from there.
data Moving {
  group: Group,
  outlook: Outlook,
  tempo: Tempo,
  party: ProofOnly<Party>,
  is_caught: Bool = false,
}

fn Moving.arrival(self) -> Int { @group.clock + @tempo.pace }

// A crew goes on taking turns if `clock` is within its reach, and they can all pay for that pace.
// Otherwise the group has no crew, and needs someone else's wheel to follow.
fn Moving.tempo_to_arrive_at(self, clock: Int, relieved: [Bib] = []) -> Tempo {
  hurried = Tempo { ..@tempo, pace: clock - @group.clock, relieved: copy relieved }
  keeps_crew = @arrival() <= clock + within_reach and @group.riders.all(rider => {
    not hurried.crew.has(rider.bib) or hurried.cost(rider, :pulling) <= rider.energy
  })

  if keeps_crew { hurried } else { Tempo { ..hurried, crew: [] } }
}

// Whether any of this group can reach the mark with `first`, without being caught from behind.
fn Moving.can_close_gap(self, first: Moving) -> Bool {
  claim if @is_sound(@tempo.gradient) and not @group.riders.is_empty() and @due() == first.due() {
    result
  }

  gap = @arrival() - first.arrival()
  if gap > within_reach { return false }

  // To speed up, it needs a crew in the wind, or the wheel of an attack that left the mark with it.
  tempo = @tempo_to_arrive_at(first.arrival())
  if gap > 0 and tempo.crew.is_empty() and @group.clock != first.group.clock { return false }

  prove every rider in @group.riders {
    if can_follow(rider, tempo.gradient, tempo.pace) {
      drafting.hold_pace(rider, @group.riders, tempo) is not none
    }
  } by {
    drafting.no_order_gets_a_rider_dropped(rider, @group.riders, tempo)
  }

  @group.riders.any(rider => drafting.hold_pace(rider, @group.riders, tempo) is not none)
}

// Returns every party as it leaves the mark, from the front of the race to the back.
fn set_off(field: Field, outlook: Outlook) -> List<Moving> {
  proved require is_in_order(field)
  claim has_set_off(result, field, outlook.gradient)

  var moving = List<Moving>()
  for at, group in field {
    invariant comes_out_of(moving, field)
    invariant every i in 0..at {
      every rider in field[i].riders { is_waiting(moving, field[i].clock, rider) }
    }

    add_movers(edit moving, group, :attack, outlook)
    add_movers(edit moving, group, :rest, outlook)
  }

  moving
}

// Sets off one of the group's parties, behind those who are already moving.
fn add_movers(edit moving: List<Moving>, group: Group, party: Party, outlook: Outlook) {
  spec gradient = outlook.gradient
  spec rank = 2 * group.clock + if party is :attack { 0 } else { 1 }
  proved require is_under_way(moving, gradient) and every each in moving { each.rank() < rank }
  claim is_under_way(moving, gradient) and every each in moving { each.rank() <= rank }
  claim every each in moving { (old moving).has(each) or is_part_of(each.group, group) }
  claim every each in old moving { moving.has(each) }
  claim every rider in group.riders {
    if party_of(rider) == party { is_waiting(moving, group.clock, rider) }
  }

  claim every bib: Bib {
    times_moving(moving, bib)
      == times_moving(old moving, bib)
        + group.riders.count(rider => rider.bib == bib and party_of(rider) == party)
  }

  riders = group.riders.filter(rider => party_of(rider) == party)
  if riders.is_empty() { return }

  tempo = pace.set_tempo(riders, outlook)
  moving.push(Moving {
    group: Group { clock: group.clock, riders },
    outlook,
    tempo,
    party: proof_only(party),
  })
}

fn ride_kilometer(field: Field, outlook: Outlook) -> Field {
  proved require is_in_order(field)
  claim is_fair_kilometer(field, result, outlook.gradient) and is_in_order(result)
  claim has_no_second_helper(result)

  // A group picks one helper for each leader, but a leader who is dropped may find another among
  // those who are dropped with them. Which of the two has the job is only known afterwards, so the
  // kilometer is then ridden again.
  //
  // Each retry relieves at least one helper who paid, and a relieved helper never pays again. So
  // the loop ends, at the latest when it has relieved all but one of each leader's helpers.
  var relieved = List<Bib>()
  loop {
    arrived = bring_in_all(field, outlook, relieved)
    helpers = arrived.flat_map(group => group.riders.filter(rider => rider.place is :sheltering))
    by_task = Map.of(helpers, helper => (helper.task, helper.bib))
    if helpers.all(helper => by_task.get(helper.task) == helper.bib) { return arrived }

    relieved.extend(spare_helpers(field, Set.of(helpers.map(helper => helper.bib))))
  }
}

// Of those who `paid` to shelter a leader, one keeps the job. Returns that leader's other helpers.
fn spare_helpers(field: Field, paid: Set<Bib>) -> List<Bib> {
  riders = field.flat_map(group => group.riders)
  payers = riders.filter(rider => paid.has(rider.bib)).sorted_by(drafting.helper_rank)
  riders.filter_map(rider => {
    chosen = try payers.first_where(payer => payer.task == rider.task)
    if chosen.bib == rider.bib { none } else { rider.bib }
  })
}

fn bring_in_all(field: Field, outlook: Outlook, relieved: [Bib]) -> Field {
  proved require is_in_order(field)
  claim is_fair_kilometer(field, result, outlook.gradient) and is_in_order(result)

  gradient = outlook.gradient
  var moving = set_off(field, outlook), arrived = List<Group>()
  while not moving.is_empty() {
    // Each rider is still moving or has arrived, and every arrival so far was fair.
    invariant is_accounted_for(field, moving, arrived) and every at, group in arrived {
      has_paid_its_way(group, field, gradient)
        and has_its_helpers(group.riders)
        and leaves_nobody_unfairly(group, arrived[..at], field, gradient)
    }

    invariant every group in arrived {
      every each in moving { group.clock < each.due() }
    }

    invariant every bib: Bib {
      times_moving(moving, bib) + times_in(arrived, bib) == times_in(field, bib)
    }

    spec were_moving = moving
    group = bring_in_next(edit moving, gradient, relieved)
    proof arrival_is_fair(field, were_moving, moving, arrived, group, gradient)
    arrived.push(group)
  }

  arrived
}

// Brings the next group to the mark, with those who close a small gap to it, and everyone that any
// of them catches.
fn bring_in_next(edit moving: List<Moving>, gradient: Gradient, relieved: [Bib]) -> Group {
  proved require is_under_way(moving, gradient)
  claim any each in old moving { each.due() == result.clock }
  claim has_brought_in(old moving, moving, result, gradient)

  next = next_merge(moving, gradient)
  mark_those_caught(edit moving, next, relieved)
  gather(edit moving, next, gradient, relieved)
}

// The next time that anyone reaches the mark. `rearmost` is the position of the last group that can
// be there then, and it catches or passes all of those ahead of it.
data Merge { clock: Int, rearmost: Size }

fn next_merge(moving: [Moving], gradient: Gradient) -> Merge {
  proved require is_under_way(moving, gradient)
  claim any each in moving { each.due() == result.clock }
  claim leaves_out_only_later_groups(result, moving)

  first = moving.find_min_by(each => each.arrival()) else panic("someone is still moving")
  rearmost = moving.find_last_where(each => each.can_close_gap(moving[first]))
    else panic("someone can hold their own group's pace")
  Merge { clock: moving[first].arrival(), rearmost }
}

// Those who come from furthest back make the catch, unless an attacker comes with them.
fn mark_those_caught(edit moving: List<Moving>, merge: Merge, relieved: [Bib]) {
  claim differ_by_catches(old moving, moving)

  catchers = moving[merge.rearmost].group.riders
  tempo = moving[merge.rearmost].tempo_to_arrive_at(merge.clock, relieved)
  has_attacker = catchers.any(rider => {
    is_attacking(rider) and drafting.hold_pace(rider, catchers, tempo) is not none
  })

  if has_attacker { return }
  for at in 0..merge.rearmost { moving[at].is_caught = true }
}

// Takes everyone in the merge who can pay for reaching the mark at its time. Those who can't stay
// in `moving`, and set a pace among themselves.
fn gather(edit moving: List<Moving>, merge: Merge, gradient: Gradient, relieved: [Bib]) -> Group {
  proved require is_under_way(moving, gradient) and leaves_out_only_later_groups(merge, moving)
  claim result.clock == merge.clock and has_brought_in(old moving, moving, result, gradient)

  spec were = moving
  Merge { clock, rearmost } = merge
  var riders = List<Rider>()
  for at in 0..rearmost + 1 {
    // Each group so far has only those left who couldn't follow.
    invariant moving.size == were.size
    invariant every i in 0..at { is_left_of(moving[i], were[i], clock, gradient) }

    tempo = moving[at].tempo_to_arrive_at(clock, relieved)
    riders.append(moving[at].take_those_who_hold(tempo))
  }

  spec left = moving
  moving.retain(each => not each.group.riders.is_empty())
  group = Group { clock, riders }
  proof rest_are_under_way(were, left, moving, rearmost, clock, gradient)
  proof gathering_is_an_arrival(were, left, moving, rearmost, group, gradient)
  group
}

fn without_attack(rider: Rider) -> Rider {
  if is_attacking(rider) { Rider { ..rider, task: :follow } } else { rider }
}

// Removes the riders who hold this tempo, and returns them as they are at the mark.
fn Moving.take_those_who_hold(edit self, tempo: Tempo) -> List<Rider> {
  spec clock = old @group.clock + tempo.pace
  proved require @is_sound(tempo.gradient) and drafting.has_willing_crew(tempo, @group.riders)
  claim is_left_of(self, old self, clock, tempo.gradient)
  claim has_handed_over(old @group, @group, result)
  claim every rider in result { came_from(rider, old @group, clock, tempo.gradient) }
  claim has_its_helpers(result)
  claim every bib: Bib {
    times_among(@group.riders, bib) + times_among(result, bib)
      == times_among(old @group.riders, bib)
  }

  var held = List<Rider>(), dropped = List<Rider>()
  for at, rider in @group.riders {
    invariant every each in dropped {
      @group.riders.has(each) and not can_follow(each, tempo.gradient, tempo.pace)
    }

    invariant every i in 0..at {
      dropped.has(@group.riders[i]) or has_bib(held, @group.riders[i].bib)
    }

    invariant every each in held {
      if each.place is :sheltered {
        any i in 0..@group.riders.size {
          gives_shelter(@group.riders[i], each.bib, @group.riders, tempo)
        }
      }
    }

    invariant every i in 0..at {
      every bib: Bib {
        if gives_shelter(@group.riders[i], bib, @group.riders, tempo) { has_helper(held, bib) }
      }
    }

    proof if can_follow(rider, tempo.gradient, tempo.pace) {
      drafting.no_order_gets_a_rider_dropped(rider, @group.riders, tempo)
    }

    proof effort.less_wind_never_costs_more(rider.style, tempo.gradient, 65, 80, tempo.pace)
    match drafting.hold_pace(rider, @group.riders, tempo) {
      some(after) => held.push(if @is_caught { without_attack(after) } else { after })
      none => dropped.push(rider)
    }
  }

  if not held.is_empty() and not dropped.is_empty() { @tempo = pace.set_tempo(dropped, @outlook) }
  proof dropped_riders_go_slower(dropped, tempo.gradient, tempo.pace, @tempo.pace)
  @group.riders = dropped
  held
}
