// Judges a kilometer from outside, by the times and the energy at its two ends. Some of this looks
// like the road's own code. Keep the two apart, so that one slip can't change both.
import ../course { Gradient }
import ../drafting { Rider }
import ../effort
import ../road { Field, Group }
import ../roster { Bib }
import ./rides { bibs, group_of, rider_in }

pub fn check_kilometer(before: Field, after: Field, gradient: Gradient) {
  everyone = before.flat_map(group => bibs(group)).sorted()
  expect after.flat_map(group => bibs(group)).sorted() == everyone
  for at in 1..after.size { expect after[at - 1].clock < after[at].clock }
  for group in after { check_wind(before, group, gradient) }
  for bib in everyone {
    check_price(before, after, gradient, bib)
    check_shelter(before, after, bib)
    check_drop(before, after, gradient, bib)
    check_marker(before, after, bib)
    check_attack(before, after, bib)
  }
}

// Those of a group who left the last mark last had nobody else to follow. So one of them paid for
// being on the front, unless they went no faster than up to three of them can for nothing.
fn check_wind(before: Field, group: Group, gradient: Gradient) {
  left_at = group.riders.map(rider => group_of(before, rider.bib).clock).max() else panic("empty")
  last_away = group.riders.filter(rider => group_of(before, rider.bib).clock == left_at)
  is_easy = [(1, 100), (2, 85), (3, 80)].any(((crew, wind)) => {
    crew <= last_away.count(rider => {
      effort.cost(rider.style, gradient, wind, group.clock - left_at) == 0
    })
  })

  expect is_easy or last_away.any(rider => rider.place is :pulling)
}

// A rider pays for their place and their time, to the joule.
fn check_price(before: Field, after: Field, gradient: Gradient, bib: Bib) {
  (from, to) = (group_of(before, bib), group_of(after, bib))
  (was, now) = (rider_in(before, bib), rider_in(after, bib))

  // Turns are shared only with those who left the mark together.
  crew = from.riders.count(mate => {
    is_away(mate) == is_away(was)
      and to.riders.any(rider => rider.bib == mate.bib and rider.place is :pulling)
  })

  wind = match now.place {
    :pulling => [100, 85, 80, 77, 76, 75][crew - 1]
    :sheltering => 80
    :following => 65
    :sheltered => 40
  }

  expect was.energy - now.energy == effort.cost(was.style, gradient, wind, to.clock - from.clock)
  expect (now.team, now.style) == (was.team, was.style)

  // Nobody is put in a dearer place than their orders call for.
  if now.place is :pulling {
    expect was.task is :work | :chase(_, :on) | :jump | :press_on
  }

  if now.place is :sheltering {
    expect was.task is :shelter(leader) and bibs(from).has(leader)
  }
}

fn check_shelter(before: Field, after: Field, bib: Bib) {
  has_helper = group_of(after, bib).riders
    .any(helper => { helper.task == :shelter(bib) and helper.place is :sheltering })

  expect (rider_in(after, bib).place is :sheltered) == has_helper

  // Wherever they end the kilometer, at most one rider has paid.
  helpers = after.flat_map(group => group.riders).filter(rider => rider.task == :shelter(bib))
  expect helpers.count(helper => helper.place is :sheltering) <= 1
}

// A marker goes only with an attack from their own group that has a rival of theirs in it, and gets
// no shelter. Whatever happens, they go on marking the same riders.
fn check_marker(before: Field, after: Field, bib: Bib) {
  (from, was, now) = (group_of(before, bib), rider_in(before, bib), rider_in(after, bib))
  :mark(rivals, response) = was.task else return
  expect now.task == was.task
  if response is not :goes { return }

  expect from.riders.any(rider => rider.task is :jump)
  expect from.riders.any(rider => rivals.has(rider.bib) and rider.bib != bib and is_away(rider))
  expect now.place == :following
}

// An attack ends exactly when riders with no attacker among them come from behind, and reach the
// mark with the attacker or sooner. In a group, those who came from furthest back made the catch.
fn check_attack(before: Field, after: Field, bib: Bib) {
  was = rider_in(before, bib)
  if was.task is not :jump | :press_on { return }

  is_caught = after.any(group => {
    last = bibs(group).map(other => leaving_order(before, other)).max() else panic("empty")
    catchers = bibs(group).filter(other => leaving_order(before, other) == last)
    group.clock <= group_of(after, bib).clock
      and last > leaving_order(before, bib)
      and catchers.all(other => rider_in(before, other).task is not :jump | :press_on)
  })

  expect rider_in(after, bib).task == if is_caught { :follow } else { was.task }
}

// The lowest leaves the mark first.
pub fn leaving_order(before: Field, bib: Bib) -> (Int, Bool) {
  (group_of(before, bib).clock, not is_away(rider_in(before, bib)))
}

// Anyone who started level or behind and arrived first went at a pace that this rider couldn't
// afford, even with any shelter that they gave. Only an attack from the same group is let off.
fn check_drop(before: Field, after: Field, gradient: Gradient, bib: Bib) {
  (from, was) = (group_of(before, bib), rider_in(before, bib))
  for group in after {
    if bibs(group).has(bib) { return }
    for other in group.riders {
      lead = from.clock - group_of(before, other.bib).clock
      has_attacked = is_away(rider_in(before, other.bib)) and not is_away(was)
      if lead > 0 or (lead == 0 and has_attacked) { continue }

      wind = if other.task == :shelter(bib) and other.place is :sheltering { 40 } else { 65 }
      expect effort.cost(was.style, gradient, wind, group.clock - from.clock) > was.energy
    }
  }
}

pub fn is_away(rider: Rider) -> Bool { rider.task is :jump | :mark(_, :goes) }
