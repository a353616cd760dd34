// The routes that tell how a race has gone.
import error
import json { Json }
import server/http { Anyone, Request }
import server/verbs { Verbs }
import ./effort { full_tank }
import ./results { StageResult }
import ./roster { Bib, StartList }
import ./standings
import ./state { database, State }

pub fn add_routes(edit router: http.Router<Text>) {
  router.read("GET /races/:race/stages/:stage/result", show_result)
  router.read("GET /races/:race/stages/:stage/gaps", show_gaps)
  router.read("GET /races/:race/stages/:stage/commentary", show_commentary)
  router.read("GET /races/:race/standings", show_standings)
}

fn result_of(state: State, race: Str, stage: Int) -> StageResult {
  _ = error.found(state.races.get(race)?.stage(stage))
  state.results.get((race, stage))
    else fail error.new(404, "the stage hasn't been ridden yet", code: "not_ridden")
}

// Energy is shown in whole kilojoules, out of 1,000.
pub data FinisherView is Json {
  place: Int,
  bib: Bib,
  rider: Text,
  team: Text,
  seconds: Int,
  gap: Int,
  bonus: Int,
  energy_left: Int,
  tiredness: Int,  // what they'll be short of as the next stage starts
}

data ResultView is Json { finishers: List<FinisherView> }

fn show_result(_: Anyone, request: Request, race: Str, stage: Int) -> ResultView {
  database.read(request, state => {
    result = result_of(state, race, stage)
    ResultView { finishers: finishers_view(result, StartList { teams: state.teams_in(race) }) }
  })
}

pub fn finishers_view(result: StageResult, start_list: StartList) -> List<FinisherView> {
  var finishers = List<FinisherView>()
  for at, finisher in result.finishers {
    finishers.push(FinisherView {
      place: at + 1,
      bib: finisher.bib,
      rider: start_list.rider_name(finisher.bib),
      team: start_list.team_name(finisher.bib),
      seconds: finisher.seconds,
      gap: finisher.seconds - result.finishers[0].seconds,
      bonus: finisher.bonus,
      energy_left: finisher.energy_left / 1_000,
      tiredness: (full_tank - results.energy_next_day(finisher.energy_left)).ceil_div(1_000),
    })
  }

  finishers
}

pub data SplitView is Json { gap: Int, bibs: List<Bib> }
pub data TimeCheckView is Json { km: Int, groups: List<SplitView> }
data GapsView is Json { time_checks: List<TimeCheckView> }

fn show_gaps(_: Anyone, request: Request, race: Str, stage: Int) -> GapsView {
  database.read(request, state => {
    GapsView { time_checks: time_checks_view(result_of(state, race, stage)) }
  })
}

pub fn time_checks_view(result: StageResult) -> List<TimeCheckView> {
  result.time_checks.map(each => TimeCheckView {
    km: each.km,
    groups: each.groups.map(group => SplitView { gap: group.gap, bibs: group.bibs }),
  })
}

pub data RemarkView is Json { km: Int, text: Text }
data CommentaryView is Json { commentary: List<RemarkView> }

fn show_commentary(_: Anyone, request: Request, race: Str, stage: Int) -> CommentaryView {
  database.read(request, state => {
    CommentaryView { commentary: commentary_view(result_of(state, race, stage)) }
  })
}

pub fn commentary_view(result: StageResult) -> List<RemarkView> {
  result.commentary.map(remark => RemarkView { km: remark.km, text: remark.text })
}

data StandingView is Json {
  place: Int,
  bib: Bib,
  rider: Text,
  team: Text,
  seconds: Int,  // with the bonuses already taken off
  gap: Int,
  bonus: Int,
}

data StandingsView is Json { stages_ridden: Int, standings: List<StandingView> }

fn show_standings(_: Anyone, request: Request, race: Str) -> StandingsView {
  database.read(request, state => {
    stages_ridden = error.found(state.races.get(race)).stages_ridden
    ranked = standings.overall(state.results.all().under(race).values())
    start_list = StartList { teams: state.teams_in(race) }
    var lines = List<StandingView>()
    for at, standing in ranked {
      lines.push(StandingView {
        place: at + 1,
        bib: standing.bib,
        rider: start_list.rider_name(standing.bib),
        team: start_list.team_name(standing.bib),
        seconds: standing.seconds,
        gap: standing.seconds - ranked[0].seconds,
        bonus: standing.bonus,
      })
    }

    StandingsView { stages_ridden, standings: lines }
  })
}
