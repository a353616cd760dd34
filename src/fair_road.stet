// What's proved of every kilometer. It compares the field at one mark with the field at the next,
// and says nothing of how groups are worked out in between.
part of road

pub spec fn is_fair_kilometer(before: Field, after: Field, gradient: Gradient) -> Bool {
  opaque
  is_in_order(after)
    and (every bib: Bib { times_in(after, bib) == times_in(before, bib) })
    and every at, group in after {
      has_paid_its_way(group, before, gradient)
        and has_its_helpers(group.riders)
        and leaves_nobody_unfairly(group, after[..at], before, gradient)
    }
}

// No two groups have the same time, and the first comes first.
pub spec fn is_in_order(field: [Group]) -> Bool {
  every j in 0..field.size {
    every i in 0..j { field[i].clock < field[j].clock }
  }
}

pub spec fn times_among(riders: [Rider], bib: Bib) -> Int {
  riders.count(rider => rider.bib == bib)
}

pub spec fn times_in(field: [Group], bib: Bib) -> Int {
  field.sum(group => times_among(group.riders, bib))
}

pub spec fn has_bib(riders: [Rider], bib: Bib) -> Bool {
  any rider in riders { rider.bib == bib }
}

spec fn has_paid_its_way(group: Group, before: Field, gradient: Gradient) -> Bool {
  opaque
  every rider in group.riders {
    any from in before { came_from(rider, from, group.clock, gradient) }
  }
}

// The rider left the last mark in `from`, and paid exactly what their place costs for reaching this
// one at `clock`. If that place is a helper's, their leader left in `from` too. They took turns
// only if they'd offered to.
spec fn came_from(now: Rider, from: Group, clock: Int, gradient: Gradient) -> Bool {
  (any was in from.riders { has_paid(was, now, gradient, clock - from.clock) })
    and (if now.place is :pulling { drafting.is_willing(now.bib, from.riders) })
    and if now.place is :sheltering {
      now.task is :shelter(leader) and has_bib(from.riders, leader)
    }
}

// A marker who goes with an attack has no shelter to make it cheaper.
spec fn has_paid(was: Rider, now: Rider, gradient: Gradient, ms: Int) -> Bool {
  now.bib == was.bib
    and now.team == was.team
    and now.style == was.style
    and (if was.task is :mark(_, :goes) { now.place is not :sheltered | :sheltering })
    and 30_000 <= ms <= 1_000_000
    and any crew in 0..7 {
      was.energy - now.energy == price(was, gradient, wind_at(now.place, crew), ms)
    }
}

// Everyone who was sheltered arrives with a helper who paid for it.
spec fn has_its_helpers(riders: [Rider]) -> Bool {
  every rider in riders {
    if rider.place is :sheltered { has_helper(riders, rider.bib) }
  }
}

spec fn has_helper(riders: [Rider], leader: Bib) -> Bool {
  any helper in riders {
    helper.task == :shelter(leader) and helper.place is :sheltering
  }
}

// In the whole field, no two riders paid to shelter the same leader.
pub spec fn has_no_second_helper(field: Field) -> Bool {
  opaque
  every group in field {
    every helper in group.riders {
      if helper.place is :sheltering { is_only_helper(helper, field) }
    }
  }
}

spec fn is_only_helper(helper: Rider, field: Field) -> Bool {
  every group in field {
    every other in group.riders {
      if other.place is :sheltering and other.task == helper.task { other.bib == helper.bib }
    }
  }
}

// Where a rider leaves a mark, with the lowest in front. An attacker, or a marker who goes with
// one, leaves just before their group.
spec fn rank_of(rider: Rider, clock: Int) -> Int {
  2 * clock + if rider.task is :jump | :mark(_, :goes) { 0 } else { 1 }
}

// Take any rider in this group. Whoever left the last mark level with them or ahead of them, and
// could afford to follow to this one at the group's time, is in the group or `ahead` of it.
spec fn leaves_nobody_unfairly(
  group: Group,
  ahead: [Group],
  before: Field,
  gradient: Gradient,
) -> Bool {
  opaque
  every rider in group.riders {
    any from in before {
      any was in from.riders {
        was.bib == rider.bib
          and all_kept_up(rank_of(was, from.clock), group, ahead, before, gradient)
      }
    }
  }
}

spec fn all_kept_up(
  rank: Int,
  group: Group,
  ahead: [Group],
  before: Field,
  gradient: Gradient,
) -> Bool {
  every from in before {
    every rider in from.riders {
      if rank_of(rider, from.clock) <= rank
          and can_follow(rider, gradient, group.clock - from.clock) {
        has_bib(group.riders, rider.bib) or has_arrived(ahead, rider.bib)
      }
    }
  }
}

pub spec fn has_arrived(field: [Group], bib: Bib) -> Bool {
  any group in field { has_bib(group.riders, bib) }
}
