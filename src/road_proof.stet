// Why each kilometer is fair: what's true of the groups that are between two marks.
part of road

spec fn Moving.due(self) -> Int { @group.clock + @tempo.pace }

spec fn Moving.rank(self) -> Int {
  2 * @group.clock + if @party is :attack { 0 } else { 1 }
}

spec fn Moving.is_sound(self, gradient: Gradient) -> Bool {
  @tempo.gradient == gradient
    and @outlook.gradient == gradient
    and (every rider in @group.riders { rank_of(rider, @group.clock) == @rank() })
    and (@group.riders.is_empty() or drafting.has_willing_crew(@tempo, @group.riders))
    and (@group.riders.is_empty()
      or any rider in @group.riders { can_follow(rider, gradient, @tempo.pace) })
}

spec fn is_under_way(moving: [Moving], gradient: Gradient) -> Bool {
  (every each in moving { each.is_sound(gradient) and not each.group.riders.is_empty() })
    and every j in 0..moving.size {
      every i in 0..j { moving[i].rank() < moving[j].rank() }
    }
}

spec fn times_moving(moving: [Moving], bib: Bib) -> Int {
  moving.sum(each => times_among(each.group.riders, bib))
}

spec fn is_part_of(some_riders: Group, whole: Group) -> Bool {
  some_riders.clock == whole.clock and every rider in some_riders.riders { whole.riders.has(rider) }
}

spec fn comes_out_of(moving: [Moving], field: Field) -> Bool {
  every each in moving {
    any from in field { is_part_of(each.group, from) }
  }
}

spec fn is_waiting(moving: [Moving], clock: Int, rider: Rider) -> Bool {
  any each in moving { each.group.clock == clock and each.group.riders.has(rider) }
}

spec fn is_accounted_for(field: Field, moving: [Moving], arrived: [Group]) -> Bool {
  every from in field {
    every rider in from.riders {
      is_waiting(moving, from.clock, rider) or has_arrived(arrived, rider.bib)
    }
  }
}

spec fn has_set_off(moving: [Moving], field: Field, gradient: Gradient) -> Bool {
  is_under_way(moving, gradient)
    and comes_out_of(moving, field)
    and is_accounted_for(field, moving, [])
    and every bib: Bib { times_moving(moving, bib) == times_in(field, bib) }
}

spec fn gives_shelter(helper: Rider, bib: Bib, riders: [Rider], tempo: Tempo) -> Bool {
  any leader in riders {
    leader.bib == bib and drafting.is_helping(helper, leader, riders, tempo)
  }
}

spec fn none_can_follow(group: Group, clock: Int, gradient: Gradient) -> Bool {
  every rider in group.riders { not can_follow(rider, gradient, clock - group.clock) }
}

// `rest` is what remains of `was`, once those who can reach the mark at `clock` have gone.
spec fn is_left_of(rest: Moving, was: Moving, clock: Int, gradient: Gradient) -> Bool {
  rest.is_sound(gradient)
    and rest.rank() == was.rank()
    and is_part_of(rest.group, was.group)
    and none_can_follow(rest.group, clock, gradient)
    and (rest.group.riders.is_empty() or clock < rest.due())
}

spec fn has_handed_over(was: Group, rest: Group, gone: [Rider]) -> Bool {
  every rider in was.riders { rest.riders.has(rider) or has_bib(gone, rider.bib) }
}

// Nobody who is still moving, from this rank or further ahead, could have arrived at `clock`.
spec fn is_cleared(moving: [Moving], rank: Int, clock: Int, gradient: Gradient) -> Bool {
  every each in moving {
    if each.rank() <= rank { none_can_follow(each.group, clock, gradient) }
  }
}

// `group` has come out of `were`, and left `moving`.
spec fn is_arrival(were: [Moving], moving: [Moving], group: Group, gradient: Gradient) -> Bool {
  opaque
  (every each in moving {
    any was in were { is_part_of(each.group, was.group) }
  })
    and (every was in were {
      every rider in was.group.riders {
        is_waiting(moving, was.group.clock, rider) or has_bib(group.riders, rider.bib)
      }
    })
    and every rider in group.riders {
      any was in were {
        came_from(rider, was.group, group.clock, gradient)
          and is_cleared(moving, was.rank(), group.clock, gradient)
      }
    }
}

// `group` has arrived with its helpers, the rest are due later, and nobody is lost or doubled.
spec fn has_brought_in(were: [Moving], moving: [Moving], group: Group, gradient: Gradient) -> Bool {
  is_arrival(were, moving, group, gradient)
    and has_its_helpers(group.riders)
    and is_under_way(moving, gradient)
    and (every each in moving { group.clock < each.due() })
    and every bib: Bib {
      times_moving(moving, bib) + times_among(group.riders, bib) == times_moving(were, bib)
    }
}

spec fn leaves_out_only_later_groups(merge: Merge, moving: [Moving]) -> Bool {
  merge.rearmost < moving.size
    and every i in merge.rearmost + 1..moving.size { merge.clock < moving[i].due() }
}

spec fn differ_by_catches(were: [Moving], marked: [Moving]) -> Bool {
  marked.size == were.size and every i in 0..were.size {
    identical(marked[i], Moving { ..were[i], is_caught: marked[i].is_caught })
  }
}

proof fn dropped_riders_go_slower(
  dropped: [Rider],
  gradient: Gradient,
  pace: effort.Pace,
  own: effort.Pace,
) {
  require every rider in dropped { not can_follow(rider, gradient, pace) }

  claim if any rider in dropped { can_follow(rider, gradient, own) } { pace < own }

  prove every rider in dropped {
    if own <= pace { not can_follow(rider, gradient, own) }
  } by {
    effort.going_slower_never_costs_more(rider.style, gradient, 65, own, pace)
  }
}

// Those up to `rearmost` have been offered `clock`, and the rest are as they were, and due later.
spec fn is_gathered(
  were: [Moving],
  left: [Moving],
  rearmost: Int,
  clock: Int,
  gradient: Gradient,
) -> Bool {
  left.size == were.size
    and 0 <= rearmost < were.size
    and is_under_way(were, gradient)
    and (every i in 0..rearmost + 1 { is_left_of(left[i], were[i], clock, gradient) })
    and every i in rearmost + 1..were.size { identical(left[i], were[i]) and clock < were[i].due() }
}

proof fn rest_are_under_way(
  were: [Moving],
  left: [Moving],
  moving: [Moving],
  rearmost: Int,
  clock: Int,
  gradient: Gradient,
) {
  require is_gathered(were, left, rearmost, clock, gradient)
  require identical(moving, left.filter(each => not each.group.riders.is_empty()))

  claim is_under_way(moving, gradient) and every each in moving { clock < each.due() }
  claim every bib: Bib { times_moving(moving, bib) == times_moving(left, bib) }

  prove every i, each in left { each.rank() == were[i].rank() and each.is_sound(gradient) }
}

proof fn gathering_is_an_arrival(
  were: [Moving],
  left: [Moving],
  moving: [Moving],
  rearmost: Int,
  group: Group,
  gradient: Gradient,
) {
  require is_gathered(were, left, rearmost, group.clock, gradient)
  require identical(moving, left.filter(each => not each.group.riders.is_empty()))
  require every i in 0..rearmost + 1 { has_handed_over(were[i].group, left[i].group, group.riders) }
  require every rider in group.riders {
    any i in 0..rearmost + 1 { came_from(rider, were[i].group, group.clock, gradient) }
  }

  claim is_arrival(were, moving, group, gradient)

  prove every i in 0..rearmost + 1 { is_cleared(moving, were[i].rank(), group.clock, gradient) }
}

proof fn arrival_is_fair(
  field: Field,
  were: [Moving],
  moving: [Moving],
  arrived: [Group],
  group: Group,
  gradient: Gradient,
) {
  require is_under_way(were, gradient) and is_under_way(moving, gradient)
  require comes_out_of(were, field) and is_accounted_for(field, were, arrived)
  require is_arrival(were, moving, group, gradient)

  claim comes_out_of(moving, field) and is_accounted_for(field, moving, arrived + [group])
  claim has_paid_its_way(group, field, gradient)
  claim leaves_nobody_unfairly(group, arrived, field, gradient)

  prove every was in were {
    if is_cleared(moving, was.rank(), group.clock, gradient) {
      all_kept_up(was.rank(), group, arrived, field, gradient)
    }
  }
}
