// The route that lets a manager try the next stage, with the orders that they've saved.
import error
import json { Json }
import server/http { Request, SignedIn }
import server/verbs { Verbs }
import ./access
import ./course { Stage }
import ./drafting { Rider }
import ./plan { Plan }
import ./reports { FinisherView, RemarkView, TimeCheckView }
import ./results { StageResult }
import ./roster { StartList }
import ./state { database, State }

pub fn add_routes(edit router: http.Router<Text>) {
  router.read("GET /races/:race/stages/:stage/trial", show)
}

// All that a trial is ridden from. The order of `riders` stands in for the draw.
data Trial { stage: Stage, start_list: StartList, riders: List<Rider>, orders: Plan }

data TrialView is Json {
  finishers: List<FinisherView>,
  time_checks: List<TimeCheckView>,
  commentary: List<RemarkView>,
}

fn show(caller: SignedIn<Text>, request: Request, race: Str, stage: Int) -> TrialView {
  now = Clock.now()
  trial = database.read(request, state => set_up(caller, state, race, stage, now))
  request.compute(() => trial.ride())
}

fn set_up(caller: SignedIn<Text>, state: State, id: Str, number: Int, now: Moment) -> Trial {
  race = error.found(state.races.get(id))
  stage = error.found(race.stage(number))
  _ = error.found(state.teams.get((id, caller.id)))
  if not race.takes_orders(number, now) {
    fail error.conflict("the stage has started", code: "started")
  }

  if number != race.stages_ridden + 1 {
    fail error.conflict("only the next stage can be tried", code: "not_next")
  }

  // Teams are listed by number, so the lower bib comes first.
  start_list = StartList { teams: state.teams_in(id) }
  riders = results.starters(start_list.teams, state.results.get((id, number - 1)))

  // Rivals follow, since a trial that rode their orders would give them away.
  Trial { stage, start_list, riders, orders: access.own_plan(state, caller, id, number) }
}

fn Trial.ride(self) -> TrialView {
  result = StageResult.of(@stage, @start_list, @riders, @orders)
  TrialView {
    finishers: reports.finishers_view(result, @start_list),
    time_checks: reports.time_checks_view(result),
    commentary: reports.commentary_view(result),
  }
}
