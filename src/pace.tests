import random
import ./drafting { Quarry, Task }
import ./effort { Energy, full_tank }
import ./roster { Style }

const flat = Outlook { gradient: 0, seconds_to_go: 3_600 }

// Ten fresh rouleurs of team 1, of whom the first `count` have this task.
fn group_with(count: Int, task: Task) -> List<Rider> {
  List.filled_by(10, i => Rider {
    bib: i,
    team: 1,
    style: :rouleur,
    energy: full_tank,
    task: if i < count { task } else { :follow },
  })
}

fn pace_with(count: Int, task: Task) -> Pace { set_tempo(group_with(count, task), flat).pace }

test "each rider who shares the turns makes the group faster, up to six" {
  for count in 1..=6 { expect pace_with(count, :work) < pace_with(count - 1, :work) }
  expect pace_with(7, :work) == pace_with(6, :work)
  expect pace_with(3, :chase(Quarry {}, :on)) < pace_with(3, :work)
}

test "chasers take turns only while their chase is on" {
  expect set_tempo(group_with(2, :chase(Quarry {}, :on)), flat).crew == [0, 1]
  expect set_tempo(group_with(2, :chase(Quarry {}, :off)), flat).crew.is_empty()
}

test "an attacker who has saved more energy goes faster" {
  fresh = group_with(1, :press_on)[0]
  tired = Rider { ..fresh, energy: full_tank / 4 }
  expect set_tempo([fresh], flat).pace < set_tempo([tired], flat).pace
}

data Drawn { style: Style, energy: Energy, task: Task }

fn Drawn.rider(self, bib: Int) -> Rider {
  Rider { bib, team: 1, style: @style, energy: @energy, task: @task }
}

test "a crew can pay for its turns, and one more rider never slows a group" (
  first: Drawn,
  others: List<Drawn>,
  last: Drawn,
  gradient: Gradient,
) {
  var group: List<Rider> = [first.rider(0)]
  for at, other in others { group.push(other.rider(at + 1)) }
  outlook = Outlook { ..flat, gradient }
  tempo = set_tempo(group, outlook)
  expect group.any(rider => drafting.hold_pace(rider, group, tempo) is not none)
  for bib in tempo.crew {
    expect drafting.hold_pace(group[bib], group, tempo)?.place == :pulling
  }

  group.push(last.rider(group.size))
  expect set_tempo(group, outlook).pace <= tempo.pace
}

// These riders are alike but for their bibs and tanks, and any of the tanks pays for a turn.
test "of riders who could go equally fast, the freshest take the turns, and then the lower bibs" (
  style: Style,
  gradient: Gradient,
  seed: u32,
) {
  var rng = random.new(seed)
  tasks: List<Task> = [:work, :chase(Quarry {}, :on), :jump]
  task = tasks[rng.below(3)]
  var group = List.filled_by(7 + rng.below(6), bib => {
    Rider { bib, team: 1, style, energy: full_tank - rng.below(4), task }
  })

  rng.shuffle(edit group)
  crew = set_tempo(group, Outlook { ..flat, gradient }).crew
  for working in group.filter(rider => crew.has(rider.bib)) {
    for resting in group.filter(rider => not crew.has(rider.bib)) {
      expect working.energy > resting.energy
        or (working.energy == resting.energy and working.bib < resting.bib)
    }
  }
}
