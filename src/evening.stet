// Rides each stage when its time comes.
import random
import server/http
import server/jobs
import server/saved_state { Tx }
import ./access
import ./results { StageResult }
import ./roster { StartList }
import ./state { database, State }

pub fn add_job(edit router: http.Router<Text>) {
  router.background(() => {
    jobs.when_due(database, state => state.races.times(it => it.next_stage), ride_next_stage)
  })
}

fn ride_next_stage(edit state: State, edit tx: Tx, id: Str) {
  // The riders start from the result of the race's latest stage.
  claim before StageResult.of(_, _, riders, _) {
    (old state).races.row(id) is some(due) and every rider in riders {
      results.wakes_up_from(rider, (old state).results.row((id, due.stages_ridden)))
    }
  }

  var race = state.races.get(id) else panic("a race that's due is there")
  number = race.stages_ridden + 1
  stage = race.stage(number) else panic("a race that's due has a stage left")
  start_list = StartList { teams: state.teams_in(id) }
  yesterday = state.results.get((id, number - 1))

  // The draw settles ties between equal sprinters, which would otherwise always go to the lower
  // bib. It also orders the names in the commentary, but changes nobody's time or energy.
  var starters = results.starters(start_list.teams, yesterday)
  var draw = random.new(Random.below(1 << 62))
  draw.shuffle(edit starters)

  result = StageResult.of(stage, start_list, starters, access.closed_orders(state, tx, id, number))
  state.results.insert((id, number), result)
  race.stages_ridden = number
  state.races.put(id, race)
}
