// Rides a stage with no server, and reads what came of it.
import random
import ../drafting { Rider }
import ../plan { Order }
import ../results { Finisher, StageResult }
import ../road { Field, Group }
import ../roster { Bib, Entrant, StartList, Team }
import ./fixtures { TeamForm, stage_of }

// The teams are numbered from 1, in this order.
pub fn start_list_of(teams: [TeamForm]) -> StartList {
  StartList {
    teams: List.filled_by(teams.size, at => Team {
      number: at + 1,
      name: teams[at].name,
      riders: teams[at].riders.map(rider => Entrant { name: rider.name, style: rider.style }),
    }),
  }
}

// A race's first stage, with no draw. That's just what a trial rides.
pub fn ride(teams: [TeamForm], sections: [(Int, Int)], orders: [Order]) -> StageResult {
  start_list = start_list_of(teams)
  StageResult.of(stage_of(sections), start_list, results.starters(start_list.teams, none), orders)
}

pub fn after_draw(riders: [Rider], seed: Int) -> List<Rider> {
  var drawn = copy riders, draw = random.new(seed)
  draw.shuffle(edit drawn)
  drawn
}

// The field at a mark, so that `seconds` and `kilojoules` can read it too. There's no sprint.
pub fn as_result(field: Field) -> StageResult {
  finishers = field.flat_map(group => group.riders.map(rider => {
    Finisher { bib: rider.bib, seconds: group.seconds(), bonus: 0, energy_left: rider.energy }
  }))

  StageResult { finishers }
}

pub fn first_bibs(result: StageResult, count: Size) -> List<Bib> {
  result.finishers[..count].map(finisher => finisher.bib)
}

// The times of these riders, or else of everyone from first to last.
pub fn seconds(result: StageResult, bibs: List<Bib>? = none) -> List<Int> {
  wanted = bibs else first_bibs(result, result.finishers.size)
  wanted.map(bib => result.finishers[result.position_of(bib)].seconds)
}

// The energy that these riders have left.
pub fn kilojoules(result: StageResult, bibs: [Bib]) -> List<Int> {
  bibs.map(bib => result.finishers[result.position_of(bib)].energy_left / 1_000)
}

// The whole commentary, with a line such as "18: Ada (Red) attacks." for each remark.
pub fn story(result: StageResult) -> Text {
  result.commentary.map(remark => "{remark.km}: {remark.text}").join("\n")
}

pub fn said_at(result: StageResult, km: Int) -> List<Text> {
  result.commentary.filter(remark => remark.km == km).map(remark => remark.text)
}

pub fn group_of(field: Field, bib: Bib) -> Group {
  field.first_where(group => group.riders.any(rider => rider.bib == bib)) else panic("a lost rider")
}

pub fn rider_in(field: Field, bib: Bib) -> Rider {
  group_of(field, bib).riders.first_where(rider => rider.bib == bib) else panic("a lost rider")
}

pub fn bibs(group: Group) -> List<Bib> { group.riders.map(rider => rider.bib).sorted() }
