// The stored data, and the rules that every change to it follows.
import time
import server/saved_state { Tx }
import server/store
import ./book { Book }
import ./rating { RateTable }

pub type Name = Text where 1 <= it.char_count() <= 200

pub data Brokerage { name: Name }

// `by` is the id of the member of staff who published it.
pub data Published { rates: RateTable, at: Moment, by: Text }

pub type State {
  pub brokers: store.Table<Text, Brokerage> = store.Table(),  // by id
  pub rate_tables: store.Table<Int, Published> = store.Table(),  // by version
  pub rate_version: Int = 0,  // The version in force, which is 0 until the first is published.
  pub book: Book = Book.new(),
}

pub State is store.Tables

pub const database = saved_state.Database<State>.new()

pub State is saved_state.Stored {
  keeps_members = true

  fn rules(before: State, after: State, edit tx: Tx) {
    State { brokers, rate_tables, rate_version, book } = after

    // A broker's keys would go on working without it.
    brokers_stay = brokers.all_changes(before.brokers, (_, _, broker) => broker is not none)
    kept_brokers = tx.keeps_rule("a broker is never removed", brokers_stay)
    proved require kept_brokers

    // A version's number stands for one table forever, so it's safe to cache ratings under it.
    only_added = rate_tables.all_changes(before.rate_tables, (version, was, _) => {
      was is none and before.rate_version < version <= rate_version
    })

    kept_tables = tx.keeps_rule(
      "a published rate table is never altered or brought back",
      only_added and before.rate_version <= rate_version,
    )
    proved require kept_tables

    kept_in_force = tx.keeps_rule(
      "the version in force has a table",
      rate_version == before.rate_version or rate_tables.has(rate_version),
    )
    proved require kept_in_force

    kept_policies = tx.keeps_rule(
      "a policy is never removed, and its term never changes",
      book.keeps_policies(before.book),
    )
    proved require kept_policies

    kept_quotes = tx.keeps_rule(
      "a quote is made under the version in force, and never altered",
      book.alters_no_quotes(before.book, rate_version),
    )
    proved require kept_quotes

    kept_history =
      tx.keeps_rule("an endorsement is never altered", book.keeps_endorsements(before.book))
    proved require kept_history

    in_order = book.keeps_vehicles_in_order(before.book)
    tx.guard_rule("no vehicle is charged or refunded twice for the same days", in_order)

    has_stints = book.saves_ended_stints(before.book)
    tx.guard_rule("what a vehicle was before a move is saved as it was", has_stints)

    is_numbered = book.numbers_endorsements(before.book)
    tx.guard_rule("a policy's endorsements are numbered in order", is_numbered)

    was_open = book.endorses_open_quotes(before.book, rate_version)
    tx.guard_rule("an endorsement is a quote that was open", was_open)

    is_timely = book.endorses_timely_changes(before.book, time.date(tx.now))
    tx.guard_rule("no removal or move is accepted more than 60 days after its date", is_timely)

    is_applied = book.applies_endorsements(before.book)
    tx.guard_rule("each line of an endorsement changes its vehicle once", is_applied)

    is_endorsed = book.endorses_fleet_changes(before.book)
    tx.guard_rule("the fleet changes only by an endorsement", is_endorsed)

    is_kept = book.keeps_accepted_quotes(before.book)
    tx.guard_rule("an accepted quote is never lost", is_kept)

    is_listed = book.lists_unaccepted_quotes(before.book)
    tx.guard_rule("just the unaccepted quotes are listed", is_listed)

    is_totaled = book.totals_unaccepted_quotes(before.book)
    tx.guard_rule("the unaccepted changes add up", is_totaled)

    is_limited = book.limits_unaccepted_quotes(before.book)
    tx.guard_rule("no quote takes a broker past 200,000 unaccepted changes", is_limited)

    // No route can break those eleven either. The `if` leaves out the tests that break them on
    // purpose.
    if not tx.skips_proof {
      proved require if before.book.is_valid() { book.is_valid() }
      proved require if before.book.is_valid() { in_order }
      proved require if before.book.is_valid() { has_stints }
      proved require if before.book.is_valid() { is_numbered }
      proved require if before.book.is_valid() { was_open }
      proved require if before.book.is_valid() { is_timely }
      proved require if before.book.is_valid() { is_applied }
      proved require if before.book.is_valid() { is_endorsed }
      proved require if before.book.is_valid() { is_kept }
      proved require if before.book.is_valid() { is_listed }
      proved require if before.book.is_valid() { is_totaled }
      proved require if before.book.is_valid() { is_limited }
    }
  }
}
