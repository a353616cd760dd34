// What the routes for orders and trials look up first. As in their paths, `race` is always a race's
// id, and `stage` is a stage's number.
import error
import ./course { Stage }
import ./roster { Team }
import ./state { Race, State }

// One stage of a race, and the team that a manager has in it.
pub type TeamStage { pub readonly course: Stage, pub readonly team: Team, week: Race, stage: Int }

// Fails with 404 unless there's such a race and stage, and the manager has a team in the race.
pub fn find(state: State, manager: Str, race: Str, stage: Int) -> TeamStage {
  week = error.found(state.races.get(race))
  course = error.found(week.stage(stage))
  team = error.found(state.teams.get((race, manager)))
  TeamStage { course, team, week, stage }
}

pub fn TeamStage.check_not_started(self, now: Moment) {
  if not @week.takes_orders(@stage, now) {
    fail error.conflict("the stage has started", code: "started")
  }
}

pub fn TeamStage.is_next(self) -> Bool { @stage == @week.stages_ridden + 1 }
