// The route that lets a manager try the next stage, with the orders that they've saved.
import error
import json { Json }
import server/http { Request, SignedIn }
import server/private_rows { Private }
import server/verbs { Verbs }
import ./access
import ./course { Stage }
import ./drafting { Rider }
import ./plan { Plan }
import ./reports { FinisherView, RemarkView, TimeCheckView }
import ./results { StageResult }
import ./roster { StartList }
import ./state { database, State }
import ./team_stage

pub fn add_routes(edit router: http.Router<Text>) {
  router.read("GET /races/:race/stages/:stage/trial", show)
}

// All that a trial is ridden from. The order of `riders` stands in for the draw.
data Trial { course: Stage, start_list: StartList, riders: List<Rider>, orders: Plan }

data TrialView is Json {
  finishers: List<FinisherView>,
  time_checks: List<TimeCheckView>,
  commentary: List<RemarkView>,
}

fn show(caller: SignedIn<Text>, request: Request, race: Str, stage: Int) -> TrialView {
  // A trial has no chance in it, and takes nothing from the evening's draw.
  claim never uses Random

  now = Clock.now()
  trial = database.read(request, state => set_up(caller, state, race, stage, now))
  request.compute(() => trial.ride())
}

fn set_up(caller: SignedIn<Text>, state: State, race: Str, stage: Int, now: Moment) -> Trial {
  // Only a manager in the race gets a trial, and only of the next stage, before it starts.
  claim if succeeds {
    state.teams.has((race, caller.id))
      and state.races.row(race) is some(tried)
      and stage == tried.stages_ridden + 1
      and now < tried.stage_starts_at(stage)
      and result.course == tried.stages[stage - 1]
  }

  // The riders start from the result of the race's latest stage, as they will in the evening.
  claim if succeeds {
    every rider in result.riders {
      results.wakes_up_from(rider, state.results.row((race, stage - 1)))
    }
  }

  found = team_stage.find(state, caller.id, race, stage)
  found.check_not_started(now)
  if not found.is_next() {
    fail error.conflict("only the next stage can be tried", code: "not_next")
  }

  // Teams are listed by number, so the lower bib comes first.
  start_list = StartList { teams: state.teams_in(race) }
  riders = results.starters(start_list.teams, state.results.get((race, stage - 1)))

  // Rivals follow, since a trial that rode their orders would give them away.
  orders = access.own_plan(state, caller, race, stage)
  Trial { course: found.course, start_list, riders, orders }
}

fn Trial.ride(self) -> TrialView {
  result = StageResult.of(@course, @start_list, @riders, @orders)
  TrialView {
    finishers: reports.finishers_view(result, @start_list),
    time_checks: reports.time_checks_view(result),
    commentary: reports.commentary_view(result),
  }
}

type Outcome = shown(TrialView) | refused(error.Error)

fn outcome_for(
  caller: SignedIn<Text>,
  state: State,
  race: Str,
  stage: Int,
  now: Moment,
) -> Outcome {
  trial = set_up(caller, state, race, stage, now) catch failure { return :refused(failure) }
  :shown(trial.ride())
}

// Whatever orders a rival gives or takes back, a manager gets the same trial or the same refusal.
// Nothing calls this, and it's only here to be proved.
pub fn hides_a_rivals_orders(
  edit state: State,
  caller: SignedIn<Text>,
  race: Str,
  stage: Int,
  now: Moment,
  rivals_key: (Text, Text, Int),
  rivals_plan: Plan?,
) -> ProofOnly<Bool> fails nothing {
  claim result

  if rivals_key.0 == caller.id { return proof_only(true) }

  before = outcome_for(caller, state, race, stage, now)
  match rivals_plan {
    some(orders) => state.plans.put(rivals_key, Private(rivals_key.0, orders))
    none => state.plans.remove(rivals_key)
  }

  after = outcome_for(caller, state, race, stage, now)
  proof_only(identical(before, after))
}
