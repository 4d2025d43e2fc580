// The stored data, and the rules that every change to it follows.
import server/saved_state { Tx }
import server/store

pub type Name = Text where 1 <= it.char_count() <= 200

pub data Brokerage { name: Name }

pub type State {
  pub brokers: store.Table<Text, Brokerage> = store.Table(),  // by id
}

pub State is store.Tables

pub const database = saved_state.Database<State>.new()

pub State is saved_state.Stored {
  keeps_members = true

  fn rules(before: State, after: State, edit tx: Tx) {
    State { brokers } = after

    // A broker's keys would go on working without it.
    brokers_stay = brokers.all_changes(before.brokers, (_, _, broker) => broker is not none)
    tx.guard_rule("a broker is never removed", brokers_stay)
  }
}
