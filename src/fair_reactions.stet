// What's proved of the field as it leaves a mark.
part of reactions

// Nothing changes but each marker's response, and whether each chase is on.
spec fn differ_by_reactions(before: [Rider], after: [Rider]) -> Bool {
  after.size == before.size and every i, was in before { differs_by_reaction(was, after[i]) }
}

spec fn differs_by_reaction(was: Rider, now: Rider) -> Bool {
  now == Rider { ..was, task: now.task } and match was.task {
    :chase(quarry, _) => now.task is :chase(kept, _) and kept == quarry
    :mark(rivals, _) => now.task is :mark(kept, _) and kept == rivals
    else => now.task == was.task
  }
}

spec fn leaves_in_attack(bib: Bib, group: [Rider]) -> Bool {
  any rider in group { rider.bib == bib and rider.task is :jump | :mark(_, :goes) }
}

spec fn has_attacker(group: [Rider]) -> Bool {
  any rider in group { rider.task is :jump }
}

// A marker goes only if someone attacks from their group, and a rider whom they mark leaves in it.
spec fn has_no_stray_marker(group: [Rider]) -> Bool {
  every rider in group {
    if rider.task is :mark(rivals, :goes) {
      has_attacker(group) and any rival in rivals { leaves_in_attack(rival, group) }
    }
  }
}

// A chase is on only if someone whom it's after is at least its gap ahead.
spec fn has_no_idle_chase(group: Group, ahead: [Group]) -> Bool {
  every rider in group.riders {
    if rider.task is :chase(quarry, :on) { is_far_enough_ahead(quarry, group, ahead) }
  }
}

// Gaps are in whole seconds, and those who are just leaving the group are up the road by 0.
spec fn is_far_enough_ahead(quarry: Quarry, group: Group, ahead: [Group]) -> Bool {
  seconds = group.clock / 1_000
  match quarry.rivals {
    some(rivals) => any rival in rivals {
      (quarry.gap <= 0 and leaves_in_attack(rival, group.riders)) or any other in ahead {
        road.has_bib(other.riders, rival) and seconds - other.clock / 1_000 >= quarry.gap
      }
    }
    none => if ahead.is_empty() {
      quarry.gap <= 0 and has_attacker(group.riders)
    } else {
      seconds - ahead[0].clock / 1_000 >= quarry.gap
    }
  }
}

spec fn passed_at(bib: Bib, seconds: Int, groups: [Group]) -> Bool {
  any group in groups {
    group.clock / 1_000 == seconds and road.has_bib(group.riders, bib)
  }
}
