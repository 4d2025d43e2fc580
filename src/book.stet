// The brokers' policies, quotes and endorsements. The tables are private, and each method reaches
// only the rows of the Broker that it's given, so a handler can't touch another broker's.
part book_privacy, book_rules, book_stints, book_unaccepted

import error
import time { Date }
import server/store
import ./access { Broker }
import ./paging { Paging }
import ./premium { days, Term }
import ./quote { Line, OnPolicy, Quote, Standing, Stint, TimeLimited, Vehicle }
import ./rating { Code }

const max_policies_per_broker = 100_000

// This keeps a policy's history small enough to send in one response.
const max_changes_per_policy = 100_000

// `changes` counts the lines of all its endorsements.
pub data Policy { term: Term, endorsements: Size = 0, changes: Size = 0 }

// A quote as it was given to the broker. `endorsement` is the number that it gets if it's accepted,
// so it was priced from the fleet as all the earlier ones left it.
pub data Issued { quote: Quote, at: Moment, endorsement: Int }

// A quote that the broker accepted.
pub data Endorsement { quote_id: Text, at: Moment }

pub type Status = open | accepted | lapsed(Lapse)

// A quote is `outdated` once the policy gets another endorsement, or new rates are published.
pub type Lapse = too_far_back(TimeLimited) | outdated

// Every key begins with the broker's id. In the first five tables, the policy's number is next.
pub type Book {
  policies: store.Table<(Text, Text), Policy> = store.Table(),
  quotes: store.Table<(Text, Text, Text), Issued> = store.Table(),  // by id
  endorsements: store.Table<(Text, Text, Int), Endorsement> = store.Table(),  // numbered from 1
  vehicles: store.Table<(Text, Text, Text), Line> = store.Table(),  // Each VIN's latest change.
  stints: Stints = store.Table(),

  // How many changes each unaccepted quote has, by its id and then its policy's number.
  unaccepted: store.Table<(Text, Text, Text), Size> = store.Table(),
  unaccepted_totals: store.Table<Text, Int> = store.Table(),  // Each broker's sum of those.
}

pub Book is store.Tables { may edit }

pub fn Book.new() -> Book { Book {} }

// Other modules' claims read the tables by these.
pub spec fn Book.saved_policy(self, owner: Text, number: Text) -> Policy? {
  @policies.row((owner, number))
}

pub spec fn Book.saved_quote(self, owner: Text, number: Text, id: Text) -> Issued? {
  @quotes.row((owner, number, id))
}

// Another broker's policy gets 404, as if it didn't exist.
pub fn Book.policy(self, broker: Broker, number: Str) -> Policy {
  error.found(@policies.get((broker.id, number)))
}

pub fn Book.policy_page(self, broker: Broker, wanted: Paging) -> store.Page<(Text, Policy)> {
  claim every (number, policy) in result.items { @policies.row((broker.id, number)) == policy }

  @policies.all()
    .under(broker.id)
    .page(wanted.from, wanted.limit, ((_, number), policy) => { some((copy number, copy policy)) })
}

pub fn Book.add_policy(edit self, broker: Broker, number: Code, term: Term) -> Policy {
  // A policy is refused only for a number that this broker has used, or at this broker's limit.
  claim succeeds
    == ((old self).saved_policy(broker.id, number) is none
      and (old @policies).count_in(:under(broker.id)) < 100_000)
  claim if succeeds {
    @saved_policy(broker.id, number) == result and result.term == term
  }

  if @policies.has((broker.id, number)) {
    fail error.conflict("You already have a policy with that number.", code: "number_taken")
  }

  if @policies.count_under(broker.id) >= max_policies_per_broker {
    fail error.conflict("You have too many policies.", code: "too_many_policies")
  }

  policy = Policy { term }
  @policies.insert((broker.id, number), policy)
  policy
}

pub fn Book.last_change(self, broker: Broker, number: Str, vin: Str) -> Line? {
  @vehicles.get((broker.id, number, vin))
}

// Lists the latest addition or move of each vehicle that hasn't left since, in order of VIN.
pub fn Book.fleet_page(self, broker: Broker, number: Str, wanted: Paging) -> store.Page<Line> {
  claim succeeds == (@policies.row((broker.id, number)) is not none)
  claim if succeeds {
    every line in result.items {
      line is :add(_) | :move(_) and any key: (Text, Text, Text) {
        key.0 == broker.id and key.1 == number and @vehicles.row(key) == line
      }
    }
  }

  _ = @policy(broker, number)
  @vehicles.all().under((broker.id, number)).page(wanted.from, wanted.limit, (_, last) => {
    if last is :add(_) | :move(_) { some(copy last) } else { none }
  })
}

pub fn Book.quote(self, broker: Broker, number: Str, id: Str) -> Issued {
  error.found(@quotes.get((broker.id, number, id)))
}

pub fn Book.issue(
  edit self,
  broker: Broker,
  number: Str,
  id: Str,
  take priced: Quote,
  at: Moment,
) -> Issued {
  claim leaves_others_alone(broker.id, self, old self)
  claim if succeeds
      and (old self).is_valid()
      and (old self).fits(broker.id, number, (old priced).lines) {
    @is_valid()
  }

  issued = Issued { quote: priced, at, endorsement: @policy(broker, number).endorsements + 1 }
  @quotes.insert((broker.id, number, id), issued)
  @list(broker.id, number, id, issued.quote.lines.size)
  issued
}

// A quote that has lapsed for both reasons is said to be too far back.
pub fn Book.status(
  self,
  broker: Broker,
  number: Str,
  id: Str,
  rate_version: Int,
  today: Date,
) -> Status {
  issued = @quote(broker, number, id)
  in_its_place = @endorsements.get((broker.id, number, issued.endorsement))
  if in_its_place is some(endorsement) and endorsement.quote_id == id { return :accepted }
  if issued.quote.late_change(today) is some(kind) { return :lapsed(:too_far_back(kind)) }
  if in_its_place is not none or issued.quote.rate_version != rate_version {
    return :lapsed(:outdated)
  }

  :open
}

// Makes an open quote the policy's next endorsement, and changes the fleet to match.
pub fn Book.accept(
  edit self,
  broker: Broker,
  number: Str,
  id: Str,
  rate_version: Int,
  at: Moment,
) -> Issued {
  claim if succeeds and (old self).is_valid() { @is_valid() }
  claim leaves_others_alone(broker.id, self, old self)

  // A quote is accepted just if it's still next in line, its rates are in force, its removals and
  // moves are at most 60 days back, and there's room.
  claim if (old self).is_valid() {
    succeeds
      == ((old self).saved_quote(broker.id, number, id) is some(saved)
        and (old self).saved_policy(broker.id, number) is some(policy)
        and saved.endorsement == policy.endorsements + 1
        and saved.quote.rate_version == rate_version
        and quote.are_timely(saved.quote.lines, time.date(at))
        and policy.changes + saved.quote.lines.size <= 100_000)
  }

  // Its lines are added to the count that decides whether there's room.
  claim if succeeds {
    (old self).saved_policy(broker.id, number) is some(was)
      and @saved_policy(broker.id, number) is some(now)
      and now.changes == was.changes + result.quote.lines.size
  }

  // It no longer counts as unaccepted.
  claim if succeeds {
    @has_unlisted(old self, broker.id, number, id)
  } else {
    agree_on_unaccepted(broker.id, self, old self)
  }

  // It's that quote which becomes the endorsement.
  claim if succeeds {
    (old self).saved_quote(broker.id, number, id) == result
      and @endorsements.row((broker.id, number, result.endorsement)) is some(made)
      and made.quote_id == id
  }

  // Each of its vehicles goes on from where it stood, and the stints that its moves end are saved.
  claim if succeeds and (old self).is_valid() {
    @has_gone_on_from(old self)
      and (old self).fits(broker.id, number, result.quote.lines)
      and every line in result.quote.lines {
        @vehicles.row((broker.id, number, line.vin())) == line
      }
  }

  claim if succeeds and quote.are_distinct(result.quote.lines) { @has_stints_since(old self) }

  issued = @quote(broker, number, id)
  match @status(broker, number, id, rate_version, time.date(at)) {
    :open => {}
    :accepted => fail error.conflict("That quote was already accepted.", code: "already_accepted")
    :lapsed(:too_far_back(kind)) =>
      fail error.conflict("A {kind} on that quote is now over 60 days back.", code: "lapsed")
    :lapsed(:outdated) =>
      fail error.conflict("The policy or the rates have changed since that quote.", code: "lapsed")
  }

  var endorsed = @policy(broker, number)
  endorsed.endorsements += 1
  endorsed.changes += issued.quote.lines.size
  if endorsed.changes > max_changes_per_policy {
    fail error.conflict("The policy has had too many changes.", code: "too_many_changes")
  }

  save_stints(edit @stints, @vehicles, broker.id, number, issued.quote.lines)
  apply(edit @vehicles, broker.id, number, issued.quote.lines)
  @policies.put((broker.id, number), endorsed)
  @endorsements.insert((broker.id, number, issued.endorsement), Endorsement { quote_id: id, at })
  @unlist(broker.id, number, id)
  prove if (old self).is_valid() { (old self).fits(broker.id, number, issued.quote.lines) }
  prove if (old self).is_valid() { @has_valid_endorsements() }

  // Other policies' open quotes still fit, since their stints haven't changed.
  prove every o: Text, n: Text, vehicle: Vehicle, on: Date {
    if (o, n) != (broker.id, number) {
      rewound(@stints, o, n, vehicle, on) == rewound(old @stints, o, n, vehicle, on)
    }
  } by {
    rewinds_alike(@stints, old @stints, o, n, vehicle, on)
  }

  prove if (old self).is_valid() { @has_valid_quotes() }
  issued
}

// Makes each line its vehicle's latest change.
fn apply(
  edit vehicles: store.Table<(Text, Text, Text), Line>,
  owner: Str,
  number: Str,
  lines: [Line],
) {
  claim has_applied(vehicles, old vehicles, owner, number, lines)

  for line in lines { vehicles.put((owner, number, line.vin()), line) }
}

spec fn has_applied(
  now: store.Table<(Text, Text, Text), Line>,
  was: store.Table<(Text, Text, Text), Line>,
  owner: Text,
  number: Text,
  lines: [Line],
) -> Bool {
  (not quote.are_distinct(lines)
      or every line in lines { now.row((owner, number, line.vin())) == line })
    and every o: Text, n: Text, vin: Text {
      now.row((o, n, vin)) == was.row((o, n, vin))
        or (o == owner
          and n == number
          and any line in lines { line.vin() == vin and now.row((o, n, vin)) == line })
    }
}

// Returns the policy's endorsements, oldest first.
pub fn Book.history(self, broker: Broker, number: Str) -> List<Endorsement> {
  claim succeeds == (@policies.row((broker.id, number)) is not none)
  claim if succeeds {
    @policies.row((broker.id, number))?.endorsements == result.size
      and every at, endorsement in result {
        @endorsements.row((broker.id, number, at + 1)) == endorsement
      }
  }

  List.filled_by(@policy(broker, number).endorsements, at => {
    @endorsements.get((broker.id, number, at + 1))
      else panic("endorsements are numbered with no gaps")
  })
}
