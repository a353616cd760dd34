// The routes for laying out a race, looking at it and canceling it.
import error
import json { Json }
import server/http { Anyone, Created, Reply, Request, Response, Staff }
import server/verbs { Verbs }
import ./course { Name, Section, Week }
import ./names
import ./state { database, Race, State }

pub fn add_routes(edit router: http.Router<Text>) {
  // A week can have 2,100 sections, which come to over 200 KB if they're indented.
  router.with(http.Options { max_body: 1 << 20 }, group => group.write("POST /races", create))
  router.read("GET /races", list)
  router.read("GET /races/:race", show)
  router.write("DELETE /races/:race", cancel)
}

data StageView is Json {
  number: Int,
  name: Text,
  starts_at: Moment,
  km: Int,
  meters_climbed: Int,
  sections: List<Section>,
}

data RaceView is Json { id: Text, name: Text, stages_ridden: Int, stages: List<StageView> }

fn view(id: Str, race: Race) -> RaceView {
  var stages = List<StageView>()
  for at, stage in race.stages {
    stages.push(StageView {
      number: at + 1,
      name: stage.name,
      starts_at: race.stage_starts_at(at + 1),
      km: stage.km(),
      meters_climbed: stage.meters_climbed(),
      sections: stage.sections,
    })
  }

  RaceView { id, name: race.name, stages_ridden: race.stages_ridden, stages }
}

data NewRace is Json { name: Name, starts_at: Moment, stages: Week }
  where names.is_readable(name) and stages.all(stage => names.is_readable(stage.name)),
    "needs a letter or a digit in its name, and in each stage's"

const max_notice = 24h * 3_653

fn create(caller: Staff<Text>, request: Request, new: NewRace) -> Response {
  database.write(request, caller, (state, tx) => {
    is_ahead = tx.now < new.starts_at <= tx.now + max_notice
    error.check(is_ahead, "starts_at must be in the next ten years")

    id = tx.new_id()
    race = Race { name: new.name, starts_at: new.starts_at, stages: new.stages }
    state.races.insert(id, race)
    Created(view(id, race)).respond()
  })
}

data Summary is Json { id: Text, name: Text, starts_at: Moment, stages: Int, stages_ridden: Int }
data RacesView is Json { races: List<Summary>, next: Text? }

type PageSize = Int where 1 <= it <= 200
data Wanted is http.Query { from: Text = "", limit: PageSize = 50 }

// The race that was laid out last comes first.
fn list(_: Anyone, request: Request, wanted: Wanted) -> RacesView {
  database.read(request, state => {
    page = state.races.all().reversed().page(wanted.from, wanted.limit, (id, race) => Summary {
      id,
      name: race.name,
      starts_at: race.starts_at,
      stages: race.stages.size,
      stages_ridden: race.stages_ridden,
    })

    RacesView { races: page.items, next: page.next }
  })
}

fn show(_: Anyone, request: Request, race: Str) -> RaceView {
  database.read(request, state => view(race, error.found(state.races.get(race))))
}

// Fails unless there's such a race, and its start list can still change.
pub fn check_not_started(state: State, race: Str, now: Moment) {
  if not error.found(state.races.get(race)).takes_entries(now) {
    fail error.conflict("the race has started", code: "started")
  }
}

fn cancel(caller: Staff<Text>, request: Request, race: Str) -> Response {
  database.write(request, caller, (state, tx) => {
    check_not_started(state, race, tx.now)
    for (_, manager) in state.teams.all().under(race).keys() { state.withdraw(race, manager) }
    state.races.remove(race)
    http.empty(204)
  })
}
