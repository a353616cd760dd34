import ./drafting { Task }
import ./effort { Energy, full_tank }
import ./roster { Style }

fn flat_with(teams_ahead: [Int]) -> Outlook {
  Outlook { gradient: 0, seconds_to_go: 3_600, teams_ahead: Set.of(teams_ahead) }
}

// Ten fresh rouleurs of team 1, of whom the first `count` have this task.
fn group_with(count: Int, task: Task) -> List<Rider> {
  List.filled_by(10, i => Rider {
    bib: i,
    team: 1,
    style: :rouleur,
    energy: full_tank,
    task: if i < count { task } else { :follow },
  })
}

fn pace_with(count: Int, task: Task) -> Pace {
  set_tempo(group_with(count, task), flat_with([2])).pace
}

test "each rider who shares the turns makes the group faster, up to six" {
  for count in 1..=6 { expect pace_with(count, :work) < pace_with(count - 1, :work) }
  expect pace_with(7, :work) == pace_with(6, :work)
  expect pace_with(3, :chase) < pace_with(3, :work)
}

test "a chase needs a rival ahead, and stops for a team-mate" {
  chasers = group_with(2, :chase)
  expect set_tempo(chasers, flat_with([2])).crew == [0, 1]
  expect set_tempo(chasers, flat_with([])).crew.is_empty()
  expect set_tempo(chasers, flat_with([1, 2])).crew.is_empty()
}

test "an attacker who has saved more energy goes faster" {
  fresh = group_with(1, :press_on)[0]
  tired = Rider { ..fresh, energy: full_tank / 4 }
  expect set_tempo([fresh], flat_with([])).pace < set_tempo([tired], flat_with([])).pace
}

data Drawn { style: Style, energy: Energy, task: Task }

fn Drawn.rider(self, bib: Int) -> Rider {
  Rider { bib, team: 1, style: @style, energy: @energy, task: @task }
}

test "a crew can pay for its turns, and one more rider never slows a group" (
  first: Drawn,
  others: List<Drawn>,
  last: Drawn,
  gradient: Gradient,
) {
  var group: List<Rider> = [first.rider(0)]
  for at, other in others { group.push(other.rider(at + 1)) }
  outlook = Outlook { ..flat_with([2]), gradient }
  tempo = set_tempo(group, outlook)
  expect group.any(rider => drafting.hold_pace(rider, group, tempo) is not none)
  for bib in tempo.crew {
    expect drafting.hold_pace(group[bib], group, tempo)?.place == :pulling
  }

  group.push(last.rider(group.size))
  expect set_tempo(group, outlook).pace <= tempo.pace
}
