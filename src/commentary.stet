// Tells the story of a stage, by comparing the field at each kilometer mark with the next.
import ./course { Gradient }
import ./drafting { Response, Rider }
import ./plan { Action, Order }
import ./road { Field, Group }
import ./roster { Bib, StartList }

pub data Remark { km: Int, text: Text }

const steep = 3  // A climb is a run of kilometers that are at least this steep.
const km_between_gaps = 20
const min_bunch_size = 5

// The two groups that the commentary follows. If the bunch is in front, it's called the bunch.
table Title | words: Str {
  bunch     | "the bunch"
  front     | "the front of the race"
}

type Commentator {
  start_list: StartList,
  remarks: List<Remark> = [],
  teams_seen_working: Set<(Int, Action)> = Set(),
  seen_sheltered: Set<Bib> = Set(),
}

// `placings` is the riders in the order that they finished.
pub fn tell(
  marks: [Field],
  gradients: [Gradient],
  orders: [Order],
  placings: [Bib],
  start_list: StartList,
) -> List<Remark> {
  if placings.is_empty() { return [Remark { km: 0, text: "Nobody takes the start." }] }

  var voice = Commentator { start_list }
  voice.say(0, "The flag drops, with {gradients.size} km to ride.")
  for km in 0..gradients.size {
    (before, after) = (marks[km], marks[km + 1])
    attackers = orders.filter_map(order => {
      if order.km == km and order.action is :attack { order.rider } else { none }
    })

    in_attacks = Set.of(attackers + markers_who(after, :goes))
    voice.note_climb(km, gradients, before)
    voice.note_attacks(km, attackers, in_attacks, before, after)
    voice.note_team_work(km, after)
    voice.note_splits(km + 1, in_attacks, before, after)
    voice.note_catches(km + 1, before, after)
    voice.note_lost_lead(km + 1, before, after)
    if (km + 1) % km_between_gaps == 0 and km + 1 < gradients.size { voice.note_gap(km + 1, after) }
  }

  voice.note_finish(gradients.size, marks[gradients.size], placings)
  take voice.remarks
}

fn Commentator.say(edit self, km: Int, take text: Text) { @remarks.push(Remark { km, text }) }

// Names up to four riders, or three and how many more there are.
fn Commentator.names(self, bibs: [Bib]) -> Text {
  named = if bibs.size <= 4 { bibs } else { bibs[..3] }
  var names = named.map(bib => "{@start_list.rider_name(bib)} ({@start_list.team_name(bib)})")
  if named.size < bibs.size { names.push("{bibs.size - named.size} others") }
  joined(names)
}

fn joined(names: [Text]) -> Text {
  if names.size == 1 { return names[0] }
  "{names[..names.size - 1].join(", ")} and {names[names.size - 1]}"
}

// Says that these riders do something, if there are any, with the verb for one or for many.
fn Commentator.report(edit self, km: Int, bibs: [Bib], one: Str, many: Str, rest: Str = "") {
  if bibs.is_empty() { return }
  @say(km, "{@names(bibs)} {if bibs.size == 1 { one } else { many }}{rest}.")
}

// How far a group is behind the front of the race, in minutes and seconds.
fn gap_to(field: Field, at: Size) -> Text {
  seconds = field[at].seconds() - field[0].seconds()
  "{seconds / 60}:{(seconds % 60).zero_pad(2)}"
}

// The position of the largest group. A tie goes to the one ahead.
fn largest_group(field: Field) -> Size {
  field.find_max_by(group => group.riders.size) else panic("a field has a group")
}

// The position of the bunch, if any group is large enough to be one.
fn bunch_in(field: Field) -> Size? {
  at = largest_group(field)
  if field[at].riders.size >= min_bunch_size { at } else { none }
}

// Returns none for a group that the commentary doesn't follow.
fn title_of(field: Field, at: Size) -> Title? {
  if bunch_in(field) == at { return :bunch }
  if at == 0 { :front } else { none }
}

// The position of each rider's group.
fn positions(field: Field) -> Map<Bib, Size> {
  var found = Map<Bib, Size>()
  for at, group in field {
    for rider in group.riders { found[rider.bib] = at }
  }

  found
}

// Those of a group who are together at another mark, in the group at position `at` there.
data Part { at: Size, bibs: List<Bib> }

// Divides a group by where its riders are at another mark, from the front of the race to the back.
fn parts_of(group: Group, elsewhere: Map<Bib, Size>) -> List<Part> {
  by_position = group.bibs().group_by(bib => elsewhere[bib])
  by_position.map((at, bibs) => Part { at, bibs }).sorted_by(part => part.at)
}

// Which of these parts is the largest. A tie goes to the one ahead.
fn largest_part(parts: [Part]) -> Size {
  parts.find_max_by(part => part.bibs.size) else panic("a group has a rider")
}

fn bibs_in(parts: [Part]) -> List<Bib> { parts.flat_map(part => part.bibs) }

fn Commentator.note_climb(edit self, km: Int, gradients: [Gradient], field: Field) {
  was_climbing = km > 0 and gradients[km - 1] >= steep
  if was_climbing and gradients[km] < steep {
    if bunch_in(field) == 0 { return @say(km, "The bunch leads over the top.") }
    @report(km, field[0].bibs(), "is", "are", " first over the top")
  } else if not was_climbing and gradients[km] >= steep {
    ahead = gradients[km..]
    climb = ahead[..ahead.find_where(gradient => gradient < steep) else ahead.size]
    average = F64(climb.sum()) / F64(climb.size)
    @say(km, "The road climbs for {climb.size} km at {average.to_fixed(1)}%.")
  }
}

// The markers who had this response in the kilometer that has just ended, by bib.
fn markers_who(field: Field, response: Response) -> List<Bib> {
  bibs = field.flat_map(group => group.riders.filter_map(rider => {
    if rider.task is :mark(_, given) and given == response { rider.bib } else { none }
  }))

  bibs.sorted()
}

// `in_attacks` is the attackers, and the markers who went with them.
fn Commentator.note_attacks(
  edit self,
  km: Int,
  attackers: [Bib],
  in_attacks: Set<Bib>,
  before: Field,
  after: Field,
) {
  if attackers.is_empty() { return }

  (was, now) = (positions(before), positions(after))
  var clear = Set<Bib>()
  for bib in in_attacks {
    is_held = before[was[bib]].riders.any(other => {
      now[other.bib] <= now[bib] and not in_attacks.has(other.bib)
    })

    if not is_held { clear.add(bib) }
  }

  // A rider who began the kilometer alone had nobody to attack.
  in_company = attackers.filter(bib => before[was[bib]].riders.size > 1)
  held = in_company.filter(bib => not clear.has(bib))
  went = markers_who(after, :goes).filter(bib => clear.has(bib))
  @report(km, in_company.filter(bib => clear.has(bib)), "attacks", "attack")
  @report(km, held, "tries", "try", " to attack, but can't get clear")
  @report(km, went, "goes", "go", " with the attack")
  @report(km, markers_who(after, :cant_pay), "can't go", "can't go", " with the attack")
}

// Each team's work and each leader's shelter is mentioned once, when it begins. Those who work
// behind the largest group set nobody's pace but their own.
fn Commentator.note_team_work(edit self, km: Int, field: Field) {
  riders = field.flat_map(group => group.riders)
  leading = field[..largest_group(field) + 1].flat_map(group => group.riders)
  @note_turns(km, leading, :work, "The pace is being set by")
  @note_turns(km, riders, :chase, "The chase is taken up by")

  sheltered = riders.filter_map(rider => {
    if rider.place is :sheltered and not @seen_sheltered.has(rider.bib) { rider.bib } else { none }
  })

  @seen_sheltered.extend(sheltered)
  @report(km, sheltered, "is", "are", " being kept out of the wind")
}

fn Commentator.note_turns(edit self, km: Int, riders: [Rider], action: Action, opening: Str) {
  var teams = List<Text>()
  for rider in riders {
    if rider.place is not :pulling or plan.action_of(rider.task) != action { continue }
    if @teams_seen_working.has((rider.team, action)) { continue }
    @teams_seen_working.add((rider.team, action))
    teams.push(@start_list.team_name(rider.bib))
  }

  if not teams.is_empty() { @say(km, "{opening} {joined(teams)}.") }
}

// Where a group has split, it carries on in one place. Those ahead of that have ridden clear,
// unless they were in an attack, and those behind it are dropped.
fn Commentator.note_splits(edit self, km: Int, in_attacks: Set<Bib>, before: Field, after: Field) {
  now = positions(after)
  for at, group in before {
    title = title_of(before, at) else continue
    main = carries_on_at(title, parts_of(group, now), in_attacks, after)
    clear = group.bibs().filter(bib => now[bib] < main and not in_attacks.has(bib))
    dropped = group.bibs().filter(bib => now[bib] > main)
    @report(km, clear, "rides", "ride", " clear of {title.words}")
    @report(km, dropped, "is", "are", " dropped from {title.words}")
  }
}

// A group carries on with the first of its riders who weren't in an attack, since an attack drops
// nobody but those who are in it. But the bunch isn't dropped from itself, so if its largest part
// is further back and still in the bunch, it carries on there.
fn carries_on_at(title: Title, parts: [Part], in_attacks: Set<Bib>, after: Field) -> Size {
  stayers = parts.first_where(part => part.bibs.any(bib => not in_attacks.has(bib)))
  first = stayers?.at else parts[0].at
  largest = parts[largest_part(parts)].at
  if title is :bunch and bunch_in(after) == largest { max(first, largest) } else { first }
}

// Where groups have merged, the largest has caught those ahead, and those behind have come across.
fn Commentator.note_catches(edit self, km: Int, before: Field, after: Field) {
  was = positions(before)
  for at, group in after {
    title = title_of(after, at) else continue
    parts = parts_of(group, was)
    main = largest_part(parts)
    (caught, came_across) = (bibs_in(parts[..main]), bibs_in(parts[main + 1..]))
    @report(km, caught, "is", "are", " caught by {@catchers(parts[main].bibs, title)}")
    @report(km, came_across, "makes", "make", " it across to {title.words}")
  }
}

// What to call these riders, who are now in the group that has this title.
fn Commentator.catchers(self, bibs: [Bib], title: Title) -> Text {
  if title is :bunch and bibs.size >= min_bunch_size { title.words } else { @names(bibs) }
}

// Leaders who can't stay with those who catch them are never seen in the same group.
fn Commentator.note_lost_lead(edit self, km: Int, before: Field, after: Field) {
  (were_leading, leading) = (before[0].bibs(), after[0].bibs())
  if leading.any(bib => were_leading.has(bib)) { return }

  catchers = @catchers(leading, title_of(after, 0) else panic("the first group has a title"))
  @report(km, were_leading, "is", "are", " passed by {catchers}")
}

fn Commentator.note_gap(edit self, km: Int, field: Field) {
  if field.size == 1 { return }

  (leaders, lead) = (field[0].bibs(), gap_to(field, 1))
  match bunch_in(field) {
    none => @report(km, leaders, "leads", "lead", " by {lead}")
    some(0) => @say(km, "The bunch leads {@names(field[1].bibs())} by {lead}.")
    some(1) => @report(km, leaders, "leads", "lead", " the bunch by {lead}")
    some(at) =>
      @report(km, leaders, "leads", "lead", " by {lead}, with the bunch at {gap_to(field, at)}")
  }
}

fn Commentator.note_finish(edit self, km: Int, field: Field, placings: [Bib]) {
  (winner, sprinters) = (@names(placings[..1]), field[0].riders.size)
  if sprinters > 1 {
    @say(km, "{winner} wins a sprint of {sprinters}, ahead of {@names(placings[1..2])}.")
  } else if placings.size > 1 {
    @say(km, "{winner} wins alone, {gap_to(field, 1)} ahead of {@names(placings[1..2])}.")
  } else {
    @say(km, "{winner} wins unopposed.")
  }
}
