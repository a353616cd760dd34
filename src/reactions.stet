// What riders do about their rivals, which is judged afresh at the start of each kilometer.
import ./drafting { Rider }
import ./road { Field, Group }

// Returns the field as it leaves a mark, with each chase on or off.
pub fn react(field: Field) -> Field {
  var ahead = UpTheRoad {}, leaving = List<Group>()
  for group in field {
    ahead.add(group.riders.filter(drafting.is_leaving))
    leaving.push(Group { ..group, riders: group.riders.map(rider => ahead.judge_chase(rider)) })
    ahead.add(group.riders)
  }

  leaving
}

// Those who are ahead of a group, or are just leaving it.
data UpTheRoad { teams: Set<Int> = Set() }

fn UpTheRoad.add(edit self, riders: [Rider]) {
  for rider in riders { @teams.add(rider.team) }
}

fn UpTheRoad.judge_chase(self, rider: Rider) -> Rider {
  if rider.task is not :chase(_) { return rider }
  is_on = not @teams.is_empty() and not @teams.has(rider.team)
  Rider { ..rider, task: :chase(if is_on { :on } else { :off }) }
}
