import random
import ./drafting { Task }
import ./effort { full_tank }
import ./roster { Style }
import ./testing/fixtures { TeamForm, alike, attack, chase, shelter, team, work }
import ./testing/rides { first_bibs, kilojoules, ride, said_at, seconds, start_list_of, story }

const red_names: [Str] = ["Ada", "Bea", "Cal", "Dot", "Eve", "Fay"]
const blue_names: [Str] = ["Sam", "Tom", "Uma", "Val", "Wes", "Xan"]
const all_of_blue: [Bib] = [21, 22, 23, 24, 25, 26]

const two_teams: List<TeamForm> = [
  team("Red", [("Ada", :climber), ("Bea", :rouleur), ("Cal", :rouleur), ("Dot", :sprinter)]),
  team("Blue", [("Eve", :climber), ("Fay", :rouleur), ("Gus", :all_rounder)]),
]

// The sprinter can't stay with the climbers for long.
const climbers_and_sprinter: List<TeamForm> = [
  team("Red", alike(:climber, red_names)),
  team("Blue", [("Gus", :sprinter)]),
]

const mixed_bunch: List<TeamForm> = [
  team("Red", [("Ada", :climber)]),
  team("Blue", alike(:rouleur, blue_names)),
  team("Green", [("Gus", :sprinter)]),
]

test "a break, a chase and a summit finish" {
  orders = attack([22], km: 2)
    + chase([12, 13], km: 25)
    + shelter([14], km: 25, leader: 11)
    + attack([11], km: 74)

  expect story(ride(two_teams, [(40, 0), (5, 6), (5, -6), (20, 0), (8, 8)], orders)) == """
    0: The flag drops, with 78 km to ride.
    2: Fay (Blue) attacks.
    20: Fay (Blue) leads the bunch by 1:26.
    25: The chase is taken up by Red.
    25: Ada (Red) is being kept out of the wind.
    38: Fay (Blue) is caught by the bunch.
    40: The road climbs for 5 km at 6.0%.
    45: The bunch leads over the top.
    70: The road climbs for 8 km at 8.0%.
    74: Ada (Red) attacks.
    77: Dot (Red) is dropped from the bunch.
    78: Ada (Red) wins alone, 4:04 ahead of Eve (Blue).
    """
}

test "an attack on a steep descent goes nowhere" {
  expect said_at(ride(two_teams, [(2, -15)], attack([11], km: 0)), 0)
    .has("Ada (Red) tries to attack, but can't get clear.")
}

test "a spent rider who is told to attack is said to be dropped" {
  orders = work([11], km: 0) + attack([21], km: 9)
  expect story(ride(climbers_and_sprinter, [(12, 8)], orders)).contains("""
    9: Gus (Blue) tries to attack, but can't get clear.
    10: Gus (Blue) is dropped from the bunch.
    """)
}

test "a leader who can't stay with those who catch them is said to be passed" {
  attacks = List.filled_by(20, at => attack([21], km: 20 + at)).join([])
  told = story(ride(climbers_and_sprinter, [(40, 0), (12, 8)], attacks + work([11], km: 40)))
  expect told.contains("40: Gus (Blue) leads the bunch by 5:55.")
  expect told.contains("Gus (Blue) is passed by the bunch.")
}

test "a worker who has been dropped isn't said to set the pace" {
  told = story(ride(climbers_and_sprinter, [(25, 8)], work([21], km: 0)))
  expect told.contains("Gus (Blue) is dropped from the bunch.")
  expect not told.contains("The pace is being set")
}

test "one rider's lead over another is given every 20 km" {
  teams = [team("Red", [("Ada", :rouleur)]), team("Blue", [("Fay", :rouleur)])]
  expect story(ride(teams, [(50, 0)], attack([11], km: 0))).contains("""
    20: Ada (Red) leads by 4:31.
    40: Ada (Red) leads by 9:10.
    """)
  expect not story(ride(teams, [(50, 0)], [])).contains("lead")
}

test "the bunch's lead is given when it's in front" {
  teams = [team("Red", [("Ada", :rouleur)]), team("Blue", alike(:rouleur, blue_names))]
  expect story(ride(teams, [(50, 0)], attack(all_of_blue, km: 0))).contains("""
    20: The bunch leads Ada (Red) by 6:49.
    40: The bunch leads Ada (Red) by 13:54.
    """)
}

test "a rider who leaves the bunch behind rides clear, and the bunch isn't dropped" {
  result = ride(mixed_bunch, [(25, 10)], [])
  expect said_at(result, 10) == ["Gus (Green) is dropped from the bunch."]
  expect said_at(result, 18) == ["Ada (Red) rides clear of the bunch."]
  expect said_at(result, 20) == ["Ada (Red) leads the bunch by 2:34."]
  expect seconds(result) == [7_102] + List.filled(6, 7_514) + [8_619]
}

test "one rider can ride clear of the bunch as another is dropped from it" {
  result = ride(mixed_bunch, [(90, 0), (16, 12)], work(all_of_blue, km: 0))
  expect said_at(result, 94)
    == ["Ada (Red) rides clear of the bunch.", "Gus (Green) is dropped from the bunch."]
  expect seconds(result) == [12_141] + List.filled(6, 12_896) + [13_635]
}

test "a lone leader who is told to attack at every kilometer is said to attack once" {
  teams = [team("Red", alike(:rouleur, ["Ada", "Bea"]))]
  result = ride(teams, [(20, 0)], List.filled_by(20, km => attack([11], km)).join([]))
  expect story(result) == """
    0: The flag drops, with 20 km to ride.
    0: Ada (Red) attacks.
    20: Ada (Red) wins alone, 7:29 ahead of Bea (Red).
    """

  expect first_bibs(result, 1) == [11]
  expect seconds(result, [11]) == [1_366] and kilojoules(result, [11]) == [43]
}

test "nothing is said of an attack by a rider who is alone behind the bunch" {
  teams = [team("Red", [("Ada", :sprinter)]), team("Blue", alike(:climber, blue_names))]
  orders = chase(all_of_blue, km: 80) + attack([11], km: 0) + attack([11], km: 83)
  expect said_at(ride(teams, [(80, 0), (6, 10), (5, 0)], orders), 83)
    == ["Ada (Red) is passed by the bunch."]
}

// Red is the first `count` of its riders, all of one style, and Blue is six rouleurs.
fn red_against_rouleurs(count: Size, style: Style) -> List<TeamForm> {
  [team("Red", alike(style, red_names[..count])), team("Blue", alike(:rouleur, blue_names))]
}

test "a climb begins at 3%, and those who are first over the top are named" {
  teams = red_against_rouleurs(2, :climber)
  sections = [(4, 0), (2, 2), (2, 3), (1, 8), (3, 0)]
  alone = ride(teams, sections, attack([11], km: 4))
  expect story(alone).lines().filter(line => line.contains("climbs"))
    == ["6: The road climbs for 3 km at 4.7%."]
  expect said_at(alone, 9).has("Ada (Red) is first over the top.")
  expect first_bibs(alone, 1) == [11] and kilojoules(alone, [11]) == [706]
  expect seconds(alone) == [1_132] + List.filled(7, 1_322)

  together = ride(teams, sections, attack([11, 12], km: 4))
  expect said_at(together, 9).has("Ada (Red) and Bea (Red) are first over the top.")
  expect seconds(together, [11, 12]) == [1_103, 1_103]
  expect kilojoules(together, [11, 12]) == [717, 717]
}

test "the bunch's gap is given too, when there's a group between it and the leader" {
  orders = attack([11], km: 0) + attack([12], km: 10)
  result = ride(red_against_rouleurs(2, :rouleur), [(25, 0)], orders)
  expect said_at(result, 20) == ["Ada (Red) leads by 1:41, with the bunch at 3:28."]
  expect first_bibs(result, 2) == [11, 12]
  expect seconds(result) == [1_857, 1_958] + List.filled(6, 2_115)
}

test "four riders are all named, and of five only three are" {
  teams = red_against_rouleurs(6, :rouleur)
  four = ride(teams, [(5, 0)], attack([11, 12, 13, 14], km: 2))
  expect said_at(four, 2) == ["Ada (Red), Bea (Red), Cal (Red) and Dot (Red) attack."]
  expect first_bibs(four, 4).sorted() == [11, 12, 13, 14]
  expect seconds(four) == List.filled(4, 369) + List.filled(8, 423)

  five = ride(teams, [(5, 0)], attack([11, 12, 13, 14, 15], km: 2))
  expect said_at(five, 2) == ["Ada (Red), Bea (Red), Cal (Red) and 2 others attack."]
  expect first_bibs(five, 5).sorted() == [11, 12, 13, 14, 15]
  expect seconds(five) == List.filled(5, 368) + List.filled(7, 423)
}

test "a rider who bridges to the leader on the line makes it across, and then sprints" {
  orders = attack([11], km: 0) + work([11], km: 1) + attack([12], km: 1)
  result = ride(red_against_rouleurs(2, :rouleur), [(2, 0)], orders)
  expect said_at(result, 2) == [
    "Bea (Red) makes it across to the front of the race.",
    "Ada (Red) wins a sprint of 2, ahead of Bea (Red).",
  ]

  expect seconds(result, [11, 12]) == [151, 151] and kilojoules(result, [11, 12]) == [943, 941]
}

expect story(ride([], [(5, 0)], [])) == "0: Nobody takes the start."

expect story(ride([team("Red", [("Ada", :climber)])], [(5, 0)], []))
  .ends_with("5: Ada (Red) wins unopposed.")

// The rest of the tests make up the groups, and ride nothing.

// A rider's group at each end of a kilometer, where 0 is the front, and what they did in it.
type Position = Int where 0 <= it <= 3
type Doing = follow | work | attack | go_with | cant_go
data Move { from: Position, to: Position, doing: Doing }

// Each rider is alone in a team, and rider 2 is "R2 (T2)".
fn bib_of(number: Int) -> Bib { number * 10 + 11 }

fn start_list_for(moves: [Move]) -> StartList {
  start_list_of(List.filled_by(moves.size, at => team("T{at}", [("R{at}", :rouleur)])))
}

table task_for(doing: Doing) -> Task {
  :follow or :attack => :follow
  :work              => :work
  :go_with           => :mark([], :goes)
  :cant_go           => :mark([], :cant_pay)
}

fn field_of(moves: [Move], position: fn(Move) -> Int) -> Field {
  var field = List.filled_by(4, at => Group { clock: at * 10_000, riders: [] })
  for number, move in moves {
    field[position(move)].riders.push(Rider {
      bib: bib_of(number),
      team: number + 1,
      style: :rouleur,
      energy: full_tank,
      task: task_for(move.doing),
      place: if move.doing is :work | :attack { :pulling } else { :following },
    })
  }

  field.filter(group => not group.riders.is_empty())
}

// What's said of the kilometer, without the finish.
fn remarks_on(moves: [Move]) -> List<Text> {
  marks = [field_of(moves, move => move.from), field_of(moves, move => move.to)]
  var orders = List<Order>()
  for number, move in moves {
    if move.doing is :attack { orders += attack([bib_of(number)], km: 0) }
  }

  told = tell(marks, [0], orders, marks[1].flat_map(group => group.bibs()), start_list_for(moves))
  told[..told.size - 1].map(remark => remark.text)
}

test "however riders move, what's said is true, and a change at the front is told" (
  moves: [Move; 6],
) {
  check_remarks(moves)
}

// Six generated moves seldom leave five riders together.
test "what's said is true when the bunch is at the front, and one of it rides clear" {
  stays = Move { from: 0, to: 1, doing: :follow }
  check_remarks(List.filled(5, stays) + [Move { ..stays, to: 0 }])
}

fn check_remarks(moves: [Move]) {
  remarks = remarks_on(moves)
  front = moves.map(move => move.from).min() else panic("no riders")
  new_front = moves.map(move => move.to).min() else panic("no riders")
  is_lead_lost = not moves.any(move => move.from == front and move.to == new_front)
  sizes = List.filled_by(4, at => moves.count(move => move.to == at))
  for number, move in moves {
    named_in = remarks.filter(text => text.contains("R{number}"))
    covered_by = named_in + remarks.filter(text => text.contains(" others"))
    stayers = moves.filter(mate => mate.from == move.from and mate.doing is not :attack | :go_with)

    // An attack needs someone to attack from. It's then said either to get clear or to fail.
    is_attacker = move.doing is :attack and moves.count(mate => mate.from == move.from) > 1
    is_clear = is_attacker and stayers.all(mate => move.to < mate.to)
    if is_clear { expect covered_by.any(is_attack) } else { expect not named_in.any(is_attack) }
    if is_attacker and not is_clear {
      expect covered_by.any(is_failed_attack)
    } else {
      expect not named_in.any(is_failed_attack)
    }

    // Whoever loses the lead, other than to an attack from their own group, is told of. But if
    // they're still the bunch, it's those who left them.
    if move.from == front and stayers.any(mate => mate.to < move.to) {
      if moves.count(mate => mate.from == front) >= 5 and sizes[move.to] >= 5 {
        expect remarks.any(text => text.ends_with(" clear of the bunch."))
      } else {
        expect covered_by.any(text => text.contains("dropped from"))
      }
    }

    if move.from == front and is_lead_lost {
      expect covered_by.any(text => text.contains("passed by"))
    }

    if named_in.any(text => text.contains("dropped from")) {
      expect moves.any(mate => mate.from == move.from and mate.to < move.to)
    }

    // So is whoever reaches it.
    if move.from != front and move.to == new_front {
      expect remarks.any(text => text.ends_with(" by the bunch."))
        or covered_by.any(text => ["across", "caught", "passed"].any(word => text.contains(word)))
    }

    // Nobody sets the pace from behind the largest group.
    is_off_the_back = sizes[..move.to].has(sizes.max() else panic("no groups"))
    expect remarks.any(text => text.starts_with("The pace") and text.contains("T{number}"))
      == (move.doing is :work and not is_off_the_back)
  }
}

fn is_attack(text: Text) -> Bool {
  (text.ends_with(" attack.") or text.ends_with(" attacks.")) and not text.contains(" with the ")
}

fn is_failed_attack(text: Text) -> Bool { text.ends_with("can't get clear.") }

test "however riders move round an attack, markers are told of truly, and straight after it" (
  attacker: Move,
  others: [Move; 3],
) {
  moves: List<Move> = [Move { ..attacker, doing: :attack }] + others
  remarks = remarks_on(moves)
  for number, move in moves {
    named_in = remarks.filter(text => text.contains("R{number}"))
    stayers = moves.filter(mate => mate.from == move.from and mate.doing is not :attack | :go_with)
    expect named_in.any(text => kind_of(text) == 3)
      == (move.doing is :go_with and stayers.all(mate => move.to < mate.to))
    expect named_in.any(text => kind_of(text) == 4) == (move.doing is :cant_go)

    // Nobody is dropped by an attack that they weren't in.
    if stayers.has(move) and stayers.all(mate => move.to <= mate.to) {
      expect not named_in.any(text => text.contains("dropped"))
    }
  }

  expect remarks[1..].map(kind_of).is_sorted()
}

// A kilometer's lines come in this order.
fn kind_of(text: Text) -> Int {
  if is_attack(text) { return 1 }
  if is_failed_attack(text) { return 2 }
  if text.ends_with("can't go with the attack.") { return 4 }
  if text.ends_with(" with the attack.") { 3 } else { 5 }
}

// The position that most of these riders have, and of two the one that's ahead.
fn commonest(positions: [Position]) -> Int {
  counts = List.filled_by(4, at => positions.count(position => position == at))
  counts.find(counts.max() else panic("no groups")) else panic("no groups")
}

// The line that says this of the riders who match, if any do.
fn line_on(moves: [Move], one: Str, many: Str, matches: fn(Move) -> Bool) -> List<Text> {
  bibs = List.filled_by(moves.size, bib_of).filter(bib => matches(moves[bib / 10 - 1]))
  if bibs.is_empty() { return [] }
  names = Commentator { start_list: start_list_for(moves) }.names(bibs)
  ["{names} {if bibs.size == 1 { one } else { many }} the bunch."]
}

// The bunch is the first five to ten riders. Up to four more start ahead of it or behind it.
test "however the bunch splits, only those behind it are dropped, and those ahead ride clear" (
  seed: u32,
) {
  var rng = random.new(seed)
  for _ in 0..20 {
    (size, usual) = (5 + rng.below(6), rng.below(4))
    doings: [Doing] = [:attack, :go_with, :follow, :follow, :follow, :work]
    moves = List.filled_by(size + rng.below(5), at => Move {
      from: if at < size { 1 } else { 2 * rng.below(2) },
      to: if rng.below(2) == 0 { usual } else { rng.below(4) },
      doing: doings[rng.below(doings.size)],
    })

    (bunch, ends) = (moves[..size], moves.map(move => move.to))
    largest_part = commonest(bunch.map(move => move.to))
    is_still_bunch = largest_part == commonest(ends) and ends.count(to => to == largest_part) >= 5

    // Drops are counted from the first who wasn't in an attack, or from the bunch if that's behind.
    stayers = bunch.filter(move => move.doing is not :attack | :go_with)
    first =
      (stayers.min_by(move => move.to) else bunch.min_by(move => move.to))?.to else panic("empty")
    kept_up = if is_still_bunch { max(first, largest_part) } else { first }
    clear = line_on(moves, "rides clear of", "ride clear of", move => {
      stayers.has(move) and move.to < kept_up
    })

    dropped = line_on(moves, "is dropped from", "are dropped from", move => {
      bunch.has(move) and move.to > kept_up
    })

    expect remarks_on(moves)
        .filter(text => text.contains(" clear of ") or text.contains(" from the bunch"))
      == clear + dropped
  }
}

type GroupSize = Int where 1 <= it <= 7
type Groups = List<GroupSize> where 1 <= it.size <= 4
type Gap = Int where 0 <= it < 1_000

test "whatever the groups, the lead is given at every 20th km before the finish" (
  sizes: Groups,
  seconds_apart: Gap,
) {
  moves = List
    .filled_by(sizes.size, at => {
      List.filled(sizes[at], Move { from: at, to: at, doing: :follow })
    })
    .join([])

  var field = field_of(moves, move => move.to)
  for at in 0..field.size { field[at].clock = at * (seconds_apart * 1_000 + 1) }
  placings = field.flat_map(group => group.bibs())
  told = tell(List.filled(61, field), List.filled(60, 0), [], placings, start_list_for(moves))

  // Nobody changes groups, so there's nothing else to say between the start and the finish.
  leads = told[1..told.size - 1]
  expect leads.map(remark => remark.km) == if sizes.size > 1 { [20, 40] } else { [] }
  for remark in leads {
    is_bunch_in_front = sizes[0] >= 5 and sizes.max() == sizes[0]
    opening = if is_bunch_in_front { "The bunch leads R{sizes[0]} (" } else { "R0 (" }
    expect remark.text.starts_with(opening)
    expect remark.text.contains(" by {seconds_apart / 60}:{(seconds_apart % 60).zero_pad(2)}")
    expect remark.text.contains("the bunch")
      == (not is_bunch_in_front and sizes.any(size => size >= 5))
  }
}
