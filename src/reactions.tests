import ./drafting { Task }
import ./effort { full_tank }
import ./roster { Bib }

fn rouleur(bib: Bib, task: Task = :follow) -> Rider {
  Rider { bib, team: bib / 10, style: :rouleur, energy: full_tank, task }
}

// Whether 21 chases from the last of these groups.
fn is_chasing(field: Field) -> Bool {
  var with_chaser = copy field
  with_chaser[field.size - 1].riders.push(rouleur(21, :chase(:off)))
  react(with_chaser)[field.size - 1].riders.any(rider => rider.task is :chase(:on))
}

fn group_at(clock: Int, bibs: [Bib]) -> Group {
  Group { clock, riders: bibs.map(bib => rouleur(bib)) }
}

test "a chase needs a rival ahead, and stops for a team-mate" {
  expect is_chasing([group_at(0, [11]), group_at(5_000, [])])
  expect not is_chasing([group_at(0, [11])])
  expect not is_chasing([group_at(0, [11, 22]), group_at(5_000, [])])
}

test "those who attack from a chaser's group are already ahead" {
  expect is_chasing([Group { clock: 0, riders: [rouleur(11, :jump)] }])
  expect not is_chasing([Group { clock: 0, riders: [rouleur(11, :jump), rouleur(22, :jump)] }])
}
