// The stored data, and the rules that every change has to follow.
import server/saved_state { Tx }
import server/store
import ./access { Role }
import ./sailing { Sailing }
import ./segregation { Segregation }

pub data SailingIndexes { departure: store.Index<Moment> }

pub SailingIndexes is store.Indexes<Text, Sailing> {
  fn add_keys(edit self, _id: Text, sailing: Sailing) { @departure.add(sailing.departs_at) }
}

pub type State {
  pub segregation: Frozen<Segregation> = Frozen.of(Segregation {}),
  pub sailings: store.Table<Text, Sailing, store.InMemory, SailingIndexes> = store.Table(),
}

pub State is store.Tables

pub const database = saved_state.Database<State>.new()

pub State is saved_state.Stored {
  keeps_members = true

  // This runs after every change, whichever route made it. If a rule is broken, nothing is saved.
  fn rules(before: State, after: State, edit tx: Tx) {
    // A new table won't compile until it's listed here.
    State { segregation, sailings } = after
    is_manager = tx.role >= Role.manager.rank

    tx.guard_rule(
      "only a manager changes the segregation table",
      is_manager or segregation == before.segregation,
    )

    tx.guard_rule(
      "only a manager schedules sailings",
      sailings.all_changes(before.sailings, (_, _, _) => is_manager),
    )
  }
}
