// The route that lets a manager try the next stage, with the orders that they've saved.
import error
import json { Json }
import server/http { Request, SignedIn }
import server/verbs { Verbs }
import ./access
import ./course { Stage }
import ./drafting { Rider }
import ./plan { Plan }
import ./reports { FinisherView, RemarkView, TimeCheckView }
import ./results { StageResult }
import ./roster { StartList }
import ./state { database, State }
import ./team_stage

pub fn add_routes(edit router: http.Router<Text>) {
  router.read("GET /races/:race/stages/:stage/trial", show)
}

// All that a trial is ridden from. The order of `riders` stands in for the draw.
pub data Trial { course: Stage, start_list: StartList, riders: List<Rider>, orders: Plan }

pub data TrialView is Json {
  finishers: List<FinisherView>,
  time_checks: List<TimeCheckView>,
  commentary: List<RemarkView>,
}

fn show(caller: SignedIn<Text>, request: Request, race: Str, stage: Int) -> TrialView {
  // A trial has no chance in it, and takes nothing from the evening's draw.
  claim never uses Random

  now = Clock.now()
  trial = database.read(request, state => set_up(caller, state, race, stage, now))
  request.compute(() => trial.ride())
}

// secrecy_proof.stet proves that this and `Trial.ride` give away no rival's orders.
pub fn set_up(caller: SignedIn<Text>, state: State, race: Str, stage: Int, now: Moment) -> Trial {
  // Only a manager in the race gets a trial, and only of the next stage, before it starts.
  claim if succeeds {
    state.teams.has((race, caller.id))
      and state.races.row(race) is some(tried)
      and stage == tried.stages_ridden + 1
      and now < tried.stage_starts_at(stage)
      and result.course == tried.stages[stage - 1]
  }

  // The riders start from the result of the race's latest stage, as they will in the evening.
  claim if succeeds {
    every rider in result.riders {
      results.wakes_up_from(rider, state.results.row((race, stage - 1)))
    }
  }

  found = team_stage.find(state, caller.id, race, stage)
  found.check_not_started(now)
  if not found.is_next() {
    fail error.conflict("only the next stage can be tried", code: "not_next")
  }

  // Teams are listed by number, so the lower bib comes first.
  start_list = StartList { teams: state.teams_in(race) }
  riders = results.starters(start_list.teams, state.results.get((race, stage - 1)))

  // Rivals follow, since a trial that rode their orders would give them away.
  orders = access.own_plan(state, caller, race, stage)
  Trial { course: found.course, start_list, riders, orders }
}

pub fn Trial.ride(self) -> TrialView {
  result = StageResult.of(@course, @start_list, @riders, @orders)
  TrialView {
    finishers: reports.finishers_view(result, @start_list),
    time_checks: reports.time_checks_view(result),
    commentary: reports.commentary_view(result),
  }
}
