// The stored data, and the rules that every change to it has to pass.
import server/private_rows { Private }
import server/saved_state { Tx }
import server/store
import ./course { Name, Stage, Week }
import ./plan { Plan }
import ./results { StageResult }
import ./roster { Team }

pub const organizer_role = 1

pub data Race { name: Name, starts_at: Moment, stages: Week, stages_ridden: Size = 0 }

// Stages are numbered from 1.
pub fn Race.stage(self, number: Int) -> Stage? {
  if 1 <= number <= @stages.size { @stages[number - 1] } else { none }
}

// There's one stage each evening.
pub fn Race.stage_starts_at(self, number: Int) -> Moment { @starts_at + 24h * (number - 1) }

// A stage that has been ridden stays closed even if the clock is set back.
pub fn Race.takes_orders(self, stage: Int, now: Moment) -> Bool {
  stage > @stages_ridden and now < @stage_starts_at(stage)
}

pub fn Race.takes_entries(self, now: Moment) -> Bool { @takes_orders(1, now) }

pub data RaceIndexes { next_stage: store.Due }

pub RaceIndexes is store.Indexes<Text, Race> {
  fn add_keys(edit self, _id: Text, race: Race) {
    if race.stages_ridden < race.stages.size {
      @next_stage.add(race.stage_starts_at(race.stages_ridden + 1))
    }
  }
}

pub data TeamIndexes { number: store.Index<(Text, Int)> }

pub TeamIndexes is store.Indexes<(Text, Text), Team> {
  fn add_keys(edit self, key: (Text, Text), team: Team) { @number.add_unique((key.0, team.number)) }
}

pub type State {
  pub races: store.Table<Text, Race, store.InMemory, RaceIndexes> = store.Table(),

  // By race and manager.
  pub teams: store.Table<(Text, Text), Team, store.InMemory, TeamIndexes> = store.Table(),

  // By manager, race and stage.
  pub plans: store.Table<(Text, Text, Int), Private<Plan>> = store.Table(),

  // By race and stage.
  pub results: store.Table<(Text, Int), StageResult> = store.Table(),
}

pub State is store.Tables

// In the order of their numbers.
pub fn State.teams_in(self, race: Str) -> List<Team> {
  @teams.all_by(it => it.number).under(race).values()
}

pub const database = saved_state.Database<State>.new()

pub State is saved_state.Stored {
  keeps_members = true

  fn rules(before: State, after: State, edit tx: Tx) {
    // A new table won't compile until it's listed here.
    State { races: _, teams: _, plans: _, results: _ } = after

    guard_races(before, after, edit tx)
    guard_teams(before, after, edit tx)
    guard_plans(before, after, edit tx)
    guard_results(before, after, edit tx)
  }
}

fn guard_races(before: State, after: State, edit tx: Tx) {
  by_organizer = after.races.all_changes(before.races, (_, was, now) => {
    (was is not none and now is not none) or tx.role >= organizer_role
  })

  tx.guard_rule("only an organizer lays out a race", by_organizer)

  only_advances = after.races.all_changes(before.races, (id, was, now) => match (was, now) {
    (some(old_race), some(race)) => {
      race == Race { ..old_race, stages_ridden: old_race.stages_ridden + 1 }
        and after.results.has((id, race.stages_ridden))
    }
    _ => true
  })

  tx.guard_rule("a race changes only by having its next stage ridden", only_advances)
}

fn guard_teams(before: State, after: State, edit tx: Tx) {
  own_team = after.teams.all_changes(before.teams, ((_, manager), _, _) => manager == tx.user_id)
  tx.guard_rule("only its manager enters a team", own_team)

  before_start = after.teams.all_changes(before.teams, ((id, _), _, _) => {
    before.races.get(id) is some(race) and race.stages_ridden == 0 and tx.now < race.starts_at
  })

  tx.guard_rule("the start list is fixed once a race starts", before_start)
}

fn guard_plans(before: State, after: State, edit tx: Tx) {
  own_orders = after.plans.all_changes(before.plans, ((manager, _, _), _, new) => {
    manager == tx.user_id and (new is none or new?.owner == manager)
  })

  tx.guard_rule("only its manager gives a team orders", own_orders)

  in_time = after.plans.all_changes(before.plans, ((_, id, stage), _, _) => {
    before.races.get(id) is some(race)
      and not before.results.has((id, stage))
      and tx.now < race.stage_starts_at(stage)
  })

  tx.guard_rule("no orders are given once a stage starts", in_time)
}

fn guard_results(before: State, after: State, edit tx: Tx) {
  tx.guard_rule("a result never changes", after.results.all_old_rows(before.results, _ => false))

  in_turn = after.results.all_changes(before.results, ((id, stage), _, _) => {
    before.races.get(id) is some(race)
      and stage == race.stages_ridden + 1
      and after.races.get(id)?.stages_ridden == stage
      and tx.now >= race.stage_starts_at(stage)
  })

  tx.guard_rule("stages are ridden in order, and never early", in_turn)

  all_timed = after.results.all_changes(before.results, ((id, _), _, result) => {
    timed = result.map(it => it.finishers.map(finisher => finisher.bib).sorted())
    timed == after.teams_in(id).flat_map(team => team.bibs())
  })

  tx.guard_rule("every rider gets one time", all_timed)
}
