// The stored data, and the rules that every change to it has to pass.
import server/private_rows { Private }
import server/saved_state { Tx }
import server/store
import ./course { Name, Stage, Week }
import ./plan { Plan }
import ./results { StageResult }
import ./roster { Team }

pub const member_role = 0
pub const organizer_role = 1

pub data Race { name: Name, starts_at: Moment, stages: Week, stages_ridden: Size = 0 }

// Stages are numbered from 1.
pub fn Race.stage(self, number: Int) -> Stage? {
  if 1 <= number <= @stages.size { @stages[number - 1] } else { none }
}

// There's one stage each evening.
pub fn Race.stage_starts_at(self, number: Int) -> Moment { @starts_at + 24h * (number - 1) }

// A stage that has been ridden stays closed even if the clock is set back.
pub fn Race.takes_orders(self, stage: Int, now: Moment) -> Bool {
  stage > @stages_ridden and now < @stage_starts_at(stage)
}

pub fn Race.takes_entries(self, now: Moment) -> Bool { @takes_orders(1, now) }

pub data RaceIndexes { next_stage: store.Due }

pub RaceIndexes is store.Indexes<Text, Race> {
  fn add_keys(edit self, _id: Text, race: Race) {
    if race.stages_ridden < race.stages.size {
      @next_stage.add(race.stage_starts_at(race.stages_ridden + 1))
    }
  }
}

pub data TeamIndexes { number: store.Index<(Text, Int)>, manager: store.Index<Text> }

pub TeamIndexes is store.Indexes<(Text, Text), Team> {
  fn add_keys(edit self, key: (Text, Text), team: Team) {
    @number.add_unique((key.0, team.number))
    @manager.add(key.1)
  }
}

pub type State {
  pub races: store.Table<Text, Race, store.InMemory, RaceIndexes> = store.Table(),

  // By race and manager.
  pub teams: store.Table<(Text, Text), Team, store.InMemory, TeamIndexes> = store.Table(),

  // By manager, race and stage.
  pub plans: store.Table<(Text, Text, Int), Private<Plan>> = store.Table(),

  // By race and stage.
  pub results: store.Table<(Text, Int), StageResult> = store.Table(),
}

pub State is store.Tables

// In the order of their numbers.
pub fn State.teams_in(self, race: Str) -> List<Team> {
  @teams.all_by(it => it.number).under(race).values()
}

// Takes a team off a start list, along with its orders.
pub fn State.withdraw(edit self, race: Str, manager: Str) {
  @teams.remove((race, manager))
  for key in @plans.all().under((manager, race)).keys() { @plans.remove(key) }
}

// Forgets a member who has left. In a race that has started, their team rides on without orders,
// because it's part of everyone else's results. The library calls this as that member.
pub fn State.remove_member(edit self, edit tx: Tx, _member_id: Str) {
  _ = @plans.remove_range(:under(tx.user_id))
  for (id, _) in @teams.all_with_key(it => it.manager, tx.user_id).keys() {
    race = @races.get(id) else panic("a team's race is there")
    if race.takes_entries(tx.now) { @withdraw(id, tx.user_id) }
  }
}

pub const database = saved_state.Database<State>.new()

pub State is saved_state.Stored {
  keeps_members = true

  fn rules(before: State, after: State, edit tx: Tx) {
    // A new table won't compile until it's listed here.
    State { races: _, teams: _, plans: _, results: _ } = after

    guard_races(before, after, edit tx)
    guard_teams(before, after, edit tx)
    guard_plans(before, after, edit tx)

    results_final = after.results.all_old_rows(before.results, _ => false)
    kept_results_final = tx.keeps_rule("a result never changes", results_final)
    proved require kept_results_final

    in_turn = after.results.all_changes(before.results, ((id, stage), _, _) => {
      before.races.get(id) is some(race)
        and stage == race.stages_ridden + 1
        and after.races.get(id)?.stages_ridden == stage
        and tx.now >= race.stage_starts_at(stage)
    })

    kept_in_turn = tx.keeps_rule("stages are ridden in order, and never early", in_turn)
    proved require kept_in_turn

    guard_finishers(before, after, edit tx)
  }
}

fn is_before_start(race: Race, now: Moment) -> Bool {
  race.stages_ridden == 0 and now < race.starts_at
}

// A helper with a proved rule has to be `inline`.
inline fn guard_races(before: State, after: State, edit tx: Tx) {
  by_organizer = after.races.all_changes(before.races, (_, was, now) => {
    (was is not none and now is not none) or tx.role >= organizer_role
  })

  kept_by_organizer = tx.keeps_rule("only an organizer lays out or cancels a race", by_organizer)
  proved require kept_by_organizer

  only_advances = after.races.all_changes(before.races, (id, was, now) => match (was, now) {
    (some(old_race), some(race)) => {
      race == Race { ..old_race, stages_ridden: old_race.stages_ridden + 1 }
        and after.results.has((id, race.stages_ridden))
    }
    _ => true
  })

  kept_only_advances =
    tx.keeps_rule("a race changes only by having its next stage ridden", only_advances)
  proved require kept_only_advances

  canceled_in_time = after.races.all_changes(before.races, (id, was, now) => match (was, now) {
    (some(race), none) => is_before_start(race, tx.now) and after.teams.count_under(id) == 0
    _ => true
  })

  tx.guard_rule("a race is canceled before its start, along with its teams", canceled_in_time)
}

inline fn guard_teams(before: State, after: State, edit tx: Tx) {
  own_team = after.teams.all_changes(before.teams, ((_, manager), _, new) => {
    manager == tx.user_id or (new is none and tx.role >= organizer_role)
  })

  kept_own_team = tx.keeps_rule("only its manager enters a team", own_team)
  proved require kept_own_team

  before_start = after.teams.all_changes(before.teams, ((id, _), _, _) => {
    before.races.get(id) is some(race) and is_before_start(race, tx.now)
  })

  kept_before_start = tx.keeps_rule("the start list is fixed once a race starts", before_start)
  proved require kept_before_start
}

inline fn guard_plans(before: State, after: State, edit tx: Tx) {
  own_orders = after.plans.all_changes(before.plans, ((manager, id, _), _, new) => match new {
    some(stored) => manager == tx.user_id and stored.owner == manager
    none => manager == tx.user_id or not after.teams.has((id, manager))
  })

  kept_own_orders = tx.keeps_rule("only its manager gives a team orders", own_orders)
  proved require kept_own_orders

  in_time = after.plans.all_changes(before.plans, ((_, id, stage), _, new) => {
    if new is none { return true }  // A member who leaves takes their orders with them.
    before.races.get(id) is some(race)
      and stage > race.stages_ridden
      and tx.now < race.stage_starts_at(stage)
  })

  kept_in_time = tx.keeps_rule("no orders are given once a stage starts", in_time)
  proved require kept_in_time

  unridden = after.plans.all_changes(before.plans, ((_, id, stage), _, new) => {
    new is none or not before.results.has((id, stage))
  })

  tx.guard_rule("no orders are given for a stage that has a result", unridden)

  // A team's number is reused, so orders that outlived it could command a rival's riders.
  left_none = after.teams.all_changes(before.teams, ((id, manager), was, _) => {
    was is none or after.plans.count_under((manager, id)) == 0
  })

  has_team = after.plans.all_changes(before.plans, ((manager, id, _), _, new) => {
    new is none or after.teams.has((id, manager))
  })

  tx.guard_rule("orders are kept only for the team that they were given to", left_none and has_team)
}

fn guard_finishers(before: State, after: State, edit tx: Tx) {
  all_timed = after.results.all_changes(before.results, ((id, _), _, result) => {
    timed = result.map(it => it.finishers.map(finisher => finisher.bib).sorted())
    timed == after.teams_in(id).flat_map(team => team.bibs())
  })

  tx.guard_rule("every rider gets one time", all_timed)
}
