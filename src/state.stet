// The stored data, and the rules that every change to it has to pass.
import server/private_rows { Private }
import server/saved_state { Tx }
import server/store
import ./course { Name, Stage, Week }
import ./plan { Plan }
import ./roster { Team }

pub const organizer_role = 1

pub data Race { name: Name, starts_at: Moment, stages: Week }

// Stages are numbered from 1.
pub fn Race.stage(self, number: Int) -> Stage? {
  if 1 <= number <= @stages.size { @stages[number - 1] } else { none }
}

// There's one stage each evening.
pub fn Race.stage_starts_at(self, number: Int) -> Moment { @starts_at + 24h * (number - 1) }

pub fn Race.takes_orders(self, stage: Int, now: Moment) -> Bool { now < @stage_starts_at(stage) }

pub fn Race.takes_entries(self, now: Moment) -> Bool { @takes_orders(1, now) }

pub data TeamIndexes { number: store.Index<(Text, Int)> }

pub TeamIndexes is store.Indexes<(Text, Text), Team> {
  fn add_keys(edit self, key: (Text, Text), team: Team) { @number.add_unique((key.0, team.number)) }
}

pub type State {
  pub races: store.Table<Text, Race> = store.Table(),

  // By race and manager.
  pub teams: store.Table<(Text, Text), Team, store.InMemory, TeamIndexes> = store.Table(),

  // By manager, race and stage.
  pub plans: store.Table<(Text, Text, Int), Private<Plan>> = store.Table(),
}

pub State is store.Tables

// In the order of their numbers.
pub fn State.teams_in(self, race: Str) -> List<Team> {
  @teams.all_by(it => it.number).under(race).values()
}

pub const database = saved_state.Database<State>.new()

pub State is saved_state.Stored {
  keeps_members = true

  fn rules(before: State, after: State, edit tx: Tx) {
    State { races, teams, plans } = after  // A new table won't compile until it's listed here.

    by_organizer = races.all_changes(before.races, (_, _, _) => tx.role >= organizer_role)
    tx.guard_rule("only an organizer lays out a race", by_organizer)

    own_team = teams.all_changes(before.teams, ((_, manager), _, _) => manager == tx.user_id)
    tx.guard_rule("only its manager enters a team", own_team)

    before_start = teams.all_changes(before.teams, ((id, _), _, _) => {
      before.races.get(id) is some(race) and tx.now < race.starts_at
    })

    tx.guard_rule("the start list is fixed once a race starts", before_start)

    own_orders = plans.all_changes(before.plans, ((manager, _, _), _, new) => {
      manager == tx.user_id and (new is none or new?.owner == manager)
    })

    tx.guard_rule("only its manager gives a team orders", own_orders)

    in_time = plans.all_changes(before.plans, ((_, id, stage), _, _) => {
      before.races.get(id) is some(race) and tx.now < race.stage_starts_at(stage)
    })

    tx.guard_rule("no orders are given once a stage starts", in_time)
  }
}
