// What riders do about their rivals, which is judged afresh at the start of each kilometer.
part fair_reactions

import ./drafting { is_jumping, Pursuit, Quarry, Response, Rider, Tempo }
import ./pace { Outlook }
import ./road { Field, Group }
import ./roster { Bib }

// Returns the field as it leaves a mark, with each marker's response, and each chase on or off.
pub fn react(field: Field, outlook: Outlook) -> Field {
  claim result.size == field.size
  claim every at, group in result {
    group.clock == field[at].clock
      and differ_by_reactions(field[at].riders, group.riders)
      and has_no_stray_marker(group.riders)
      and has_no_idle_chase(group, result[..at])
  }

  front = field.first() else return []
  var ahead = UpTheRoad { front: front.seconds() }, leaving = List<Group>()
  for at, group in field {
    invariant leaving.size == at and ahead.front == field[0].clock / 1_000
    invariant if at == 0 { ahead.teams.is_empty() }
    invariant every bib, time in ahead.times { passed_at(bib, time, leaving) }
    invariant every i, each in leaving {
      each.clock == field[i].clock
        and differ_by_reactions(field[i].riders, each.riders)
        and has_no_stray_marker(each.riders)
        and has_no_idle_chase(each, leaving[..i])
    }

    // Markers weigh up an attack against the chase that there would be if they all stayed.
    seconds = group.seconds()
    ahead.add(group.riders.filter(is_jumping), seconds)
    riders = with_responses(with_chases(group.riders, seconds, ahead), outlook)

    // Those who go are up the road too, which can start a chase or stop one.
    ahead.add(riders.filter(drafting.is_leaving), seconds)
    judged = Group { ..group, riders: with_chases(riders, seconds, ahead) }
    prove differ_by_reactions(group.riders, judged.riders)
    prove has_no_stray_marker(judged.riders)
    prove every bib, time in ahead.times {
      passed_at(bib, time, leaving) or (time == seconds and leaves_in_attack(bib, riders))
    }

    prove every bib, time in ahead.times {
      passed_at(bib, time, leaving) or (time == seconds and leaves_in_attack(bib, judged.riders))
    }

    prove has_no_idle_chase(judged, leaving)
    leaving.push(judged)
    ahead.add(riders, seconds)
  }

  leaving
}

fn is_watching(rider: Rider, rival: Bib) -> Bool {
  rider.task is :mark(rivals, :stays) and rivals.has(rival)
}

// A marker with this response. Any other rider is returned as they are.
fn responding(take rider: Rider, response: Response) -> Rider {
  :mark(rivals, _) = rider.task else return rider
  Rider { ..rider, task: :mark(rivals, response) }
}

fn with_responses(group: [Rider], outlook: Outlook) -> List<Rider> {
  claim differ_by_reactions(group, result) and has_no_stray_marker(result)

  var riders = group.map(rider => responding(rider, :stays))
  attackers = riders.filter(is_jumping)
  is_watched = attackers.any(attacker => riders.any(rider => is_watching(rider, attacker.bib)))
  if not is_watched { return riders }

  attack = pace.set_tempo(attackers, outlook)
  rest = pace.set_tempo(riders.filter(rider => not is_jumping(rider)), outlook)
  var gone = gaining_on(rest, attackers, outlook)

  // Each rider who goes draws their own markers in turn.
  while gone.pop() is some(rival) {
    invariant differ_by_reactions(group, riders) and has_no_stray_marker(riders)
    invariant has_attacker(riders) and every bib in gone { leaves_in_attack(bib, riders) }

    for edit rider in riders {
      invariant differ_by_reactions(group, riders) and has_no_stray_marker(riders)
      invariant has_attacker(riders) and every bib in gone { leaves_in_attack(bib, riders) }

      if not is_watching(rider, rival) { continue }
      can_pay = can_pay_to_follow(rider, attack)
      rider = responding(rider, if can_pay { :goes } else { :cant_pay })
      if can_pay { gone.push(rider.bib) }
    }
  }

  riders
}

fn can_pay_to_follow(rider: Rider, tempo: Tempo) -> Bool {
  tempo.cost(rider, :following) <= rider.energy
}

// The attackers whose own pace gains over two seconds on the rest. That's the attackers' pace if
// they can pay to follow it, or else the pace of those who can't, and so on.
fn gaining_on(rest: Tempo, attackers: [Rider], outlook: Outlook) -> List<Bib> {
  claim every bib in result { road.has_bib(attackers, bib) }

  var left = copy attackers, gaining = List<Bib>()
  while not left.is_empty() {
    tempo = pace.set_tempo(left, outlook)
    if rest.pace - tempo.pace <= road.within_reach { break }

    gaining.extend(left.filter(rider => can_pay_to_follow(rider, tempo)).map(rider => rider.bib))
    left.retain(rider => not can_pay_to_follow(rider, tempo))
  }

  gaining
}

// Those who are ahead of a group, or are just leaving it, and when they passed the mark. Times are
// in whole seconds, as the time checks give them.
data UpTheRoad { front: Int, times: Map<Bib, Int> = Map(), teams: Set<Int> = Set() }

fn UpTheRoad.add(edit self, riders: [Rider], seconds: Int) {
  claim @front == old @front and if riders.is_empty() { identical(@teams, old @teams) }
  claim every bib, time in @times {
    (old @times).get(bib) == time or (time == seconds and road.has_bib(riders, bib))
  }

  for rider in riders {
    @times[rider.bib] = seconds
    @teams.add(rider.team)
  }
}

// Whether this team's chaser, who passed the mark at `seconds`, has anyone to chase.
fn UpTheRoad.has_quarry(self, quarry: Quarry, team: Int, seconds: Int) -> Bool {
  match quarry.rivals {
    some(rivals) =>
      rivals.any(bib => @times.get(bib) is some(time) and seconds - time >= quarry.gap)
    none => not @teams.is_empty() and not @teams.has(team) and seconds - @front >= quarry.gap
  }
}

fn with_chases(riders: [Rider], seconds: Int, ahead: UpTheRoad) -> List<Rider> {
  riders.map(rider => {
    :chase(quarry, _) = rider.task else return rider
    pursuit: Pursuit = if ahead.has_quarry(quarry, rider.team, seconds) { :on } else { :off }
    Rider { ..rider, task: :chase(quarry, pursuit) }
  })
}
