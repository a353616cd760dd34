// What riders do about their rivals, which is judged afresh at the start of each kilometer.
import ./drafting { Pursuit, Quarry, Rider }
import ./road { Field, Group }
import ./roster { Bib }

// Returns the field as it leaves a mark, with each chase on or off.
pub fn react(field: Field) -> Field {
  front = field.first() else return []
  var ahead = UpTheRoad { front: front.seconds() }, leaving = List<Group>()
  for group in field {
    ahead.add(group.riders.filter(drafting.is_leaving), group.seconds())
    leaving.push(Group { ..group, riders: with_chases(group.riders, group.seconds(), ahead) })
    ahead.add(group.riders, group.seconds())
  }

  leaving
}

// Those who are ahead of a group, or are just leaving it, and when they passed the mark. Times are
// in whole seconds, as the time checks give them.
data UpTheRoad { front: Int, times: Map<Bib, Int> = Map(), teams: Set<Int> = Set() }

fn UpTheRoad.add(edit self, riders: [Rider], seconds: Int) {
  for rider in riders {
    @times[rider.bib] = seconds
    @teams.add(rider.team)
  }
}

// Whether this team's chaser, who passed the mark at `seconds`, has anyone to chase.
fn UpTheRoad.has_quarry(self, quarry: Quarry, team: Int, seconds: Int) -> Bool {
  match quarry.rivals {
    some(rivals) =>
      rivals.any(bib => @times.get(bib) is some(time) and seconds - time >= quarry.gap)
    none => not @teams.is_empty() and not @teams.has(team) and seconds - @front >= quarry.gap
  }
}

fn with_chases(riders: [Rider], seconds: Int, ahead: UpTheRoad) -> List<Rider> {
  riders.map(rider => {
    :chase(quarry, _) = rider.task else return rider
    pursuit: Pursuit = if ahead.has_quarry(quarry, rider.team, seconds) { :on } else { :off }
    Rider { ..rider, task: :chase(quarry, pursuit) }
  })
}
