// A slow model of the road, written from README.md and NOTES.md. Keep it apart from the road's own
// code, so that one slip can't change both.
import ../drafting { Rider, Task, Tempo }
import ../effort
import ../pace { Outlook }
import ../plan { Order }
import ../road { Field, Group }
import ../roster { Bib }
import ./rides { group_of, rider_in }
import ./road_checks { is_away, leaving_order }

// The field with the tasks that it has as it leaves the mark at `km`.
pub fn as_told(field: Field, orders: [Order], km: Int) -> Field {
  field.map(group => Group {
    ..group,
    riders: group.riders.map(rider => {
      standing: Task = if rider.task is :jump { :press_on } else { rider.task }
      order = orders.last_where(order => order.rider == rider.bib and order.km == km)
      Rider { ..rider, task: order?.task() else standing }
    }),
  })
}

// What riders do about their rivals.
pub fn plain_reactions(field: Field, outlook: Outlook) -> Field {
  var staying = copy field
  for edit group in staying {
    for edit rider in group.riders {
      if rider.task is :mark(rivals, _) { rider.task = :mark(rivals, :stays) }
    }
  }

  plain_chases(plain_chases(staying)
    .map(group => Group { ..group, riders: plain_marking(group.riders, outlook) }))
}

// Every marker looks round again and again, until nobody else can have gone.
fn plain_marking(group: [Rider], outlook: Outlook) -> List<Rider> {
  var riders = copy group
  (attackers, rest) = (group.filter(is_away), group.filter(rider => not is_away(rider)))
  if attackers.is_empty() or rest.is_empty() { return riders }
  ms = pace.set_tempo(attackers, outlook).pace
  rest_ms = pace.set_tempo(rest, outlook).pace
  feeble = attackers.filter(rider => plain_own_pace(rider, attackers, outlook) + 2_000 >= rest_ms)
  for _ in group {
    riders = riders.map(rider => {
      :mark(rivals, _) = rider.task else return rider
      gone = riders.filter(other => is_away(other) and not feeble.has(other))
      if not gone.any(other => rivals.has(other.bib)) { return rider }
      is_too_dear = effort.cost(rider.style, outlook.gradient, 65, ms) > rider.energy
      Rider { ..rider, task: :mark(rivals, if is_too_dear { :cant_pay } else { :goes }) }
    })
  }

  riders
}

// The attackers' pace if this one can pay to follow it, or else that of those who can't, and so on.
fn plain_own_pace(attacker: Rider, attackers: [Rider], outlook: Outlook) -> Int {
  ms = pace.set_tempo(attackers, outlook).pace
  left = attackers.filter(each => effort.cost(each.style, outlook.gradient, 65, ms) > each.energy)
  if left.has(attacker) { plain_own_pace(attacker, left, outlook) } else { ms }
}

fn plain_chases(field: Field) -> Field {
  field.map(group => Group {
    ..group,
    riders: group.riders.map(rider => {
      :chase(quarry, _) = rider.task else return rider
      ahead = field.flat_map(other => other.riders.filter(each => {
        other.clock < group.clock or (other.clock == group.clock and is_away(each))
      }))

      far_ahead = ahead.filter(each => {
        group.clock / 1_000 - group_of(field, each.bib).clock / 1_000 >= quarry.gap
      })

      is_on = match quarry.rivals {
        some(rivals) => far_ahead.any(each => rivals.has(each.bib))
        none => not far_ahead.is_empty() and ahead.all(each => each.team != rider.team)
      }

      Rider { ..rider, task: :chase(quarry, if is_on { :on } else { :off }) }
    }),
  })
}

// A rider as they leave a mark. Those with the same `order` leave together, and the lowest leads.
data Leaver { rider: Rider, order: (Int, Bool) }

// The riders of one group who have yet to reach the next mark, and the tempo that they'd set.
data Pack { riders: List<Rider>, clock: Int, tempo: Tempo }

fn packs_of(waiting: [Leaver], outlook: Outlook) -> List<Pack> {
  var packs = List<Pack>()
  for order in Set.of(waiting.map(each => each.order)).keys().sorted() {
    riders = waiting.filter(each => each.order == order).map(each => each.rider)
    tempo = pace.set_tempo(riders, outlook)
    packs.push(Pack { riders, clock: order.0, tempo })
  }

  packs
}

// A kilometer. It first lets every helper shelter who can. Wherever several do, only the one with
// the most energy is left with the job.
pub fn plain_kilometer(before: Field, outlook: Outlook) -> Field {
  riders = before.flat_map(group => group.riders)
  var idle = Set<Bib>()
  loop {
    after = plain_arrivals(before, outlook, idle)
    able = riders.filter(rider => rider_in(after, rider.bib).place is :sheltering)
    best = able.filter(helper => able.all(other => {
      other.task != helper.task
        or other.energy < helper.energy
        or (other.energy == helper.energy and other.bib >= helper.bib)
    }))

    if best.size == able.size { return after }
    for rider in riders {
      if best.any(helper => helper.task == rider.task and helper != rider) { idle.add(rider.bib) }
    }
  }
}

// Whom a rider's place depends on, if no helper gives way to another.
fn company_of(rider: Rider, pack: Pack, idle: Set<Bib>) -> List<Rider> {
  if idle.has(rider.bib) { return [rider] }
  pack.riders.filter(mate => mate == rider or (mate.task != rider.task and not idle.has(mate.bib)))
}

// Who arrives when. It keeps nothing between arrivals but who is still on the road, and who has
// been caught by a group with no attackers.
fn plain_arrivals(before: Field, outlook: Outlook, idle: Set<Bib>) -> Field {
  var waiting = before.flat_map(group => group.riders.map(rider => {
    Leaver { rider, order: (group.clock, not is_away(rider)) }
  }))

  gradient = outlook.gradient
  var after = List<Group>(), caught = Set<Bib>()
  loop {
    packs = packs_of(waiting, outlook)
    first = packs.find_min_by(pack => pack.clock + pack.tempo.pace) else return after
    clock = packs[first].clock + packs[first].tempo.pace

    // From the back: a pack comes along if one behind it is coming. Or else it has to be close
    // enough, and be on time, work its way there or follow its own attackers.
    var riders = List<Rider>(), catchers = List<Rider>()
    for pack in reverse packs {
      (late, ms) = (pack.clock + pack.tempo.pace - clock, clock - pack.clock)
      crew = pack.riders.filter(rider => pack.tempo.crew.has(rider.bib))
      is_working = late <= 2_000 and not crew.is_empty() and crew.all(rider => {
        wind = [100, 85, 80, 77, 76, 75][crew.size - 1]
        effort.cost(rider.style, gradient, wind, ms) <= rider.energy
      })

      follows_attack = late <= 2_000 and pack.clock == packs[first].clock
      if riders.is_empty() and not (late == 0 or is_working or follows_attack) { continue }
      tempo = Tempo { gradient, pace: ms, crew: if is_working { copy pack.tempo.crew } else { [] } }
      held = pack.riders.filter_map(rider => {
        drafting.hold_pace(rider, company_of(rider, pack, idle), tempo)
      })

      if riders.is_empty() { catchers = held }
      riders = held + riders
    }

    if catchers.all(rider => rider.task is not :jump | :press_on) {
      ahead = waiting.filter(each => each.order < leaving_order(before, catchers[0].bib))
      caught.extend(ahead.map(each => each.rider.bib))
    }

    for edit rider in riders {
      if caught.has(rider.bib) and rider.task is :jump | :press_on { rider.task = :follow }
    }

    waiting.retain(each => not riders.any(rider => rider.bib == each.rider.bib))
    after.push(Group { clock, riders })
  }
}
