// The stored data, and the rules that every change to it has to pass.
import server/saved_state { Tx }
import server/store
import ./course { Name, Week }

pub const organizer_role = 1

pub data Race { name: Name, starts_at: Moment, stages: Week }

// Stages are numbered from 1, and there's one each evening.
pub fn Race.stage_starts_at(self, number: Int) -> Moment { @starts_at + 24h * (number - 1) }

pub type State { pub races: store.Table<Text, Race> = store.Table() }
pub State is store.Tables

pub const database = saved_state.Database<State>.new()

pub State is saved_state.Stored {
  keeps_members = true

  fn rules(before: State, after: State, edit tx: Tx) {
    State { races } = after  // A new table won't compile until it's listed here.

    by_organizer = races.all_changes(before.races, (_, _, _) => tx.role >= organizer_role)
    tx.guard_rule("only an organizer lays out a race", by_organizer)
  }
}
