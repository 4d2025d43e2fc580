// The routes by which a broker gets quotes and accepts them.
import json { Json }
import time
import server/http { Created, Reply, Request, Response }
import server/rate
import server/verbs { Verbs }
import ./access { Broker }
import ./book { leaves_others_alone, Book, Issued, Status }
import ./change { Change }
import ./line_view { LineView }
import ./pricing
import ./quote
import ./rating { Rating, Risk }
import ./ratings
import ./state { database, State }

pub fn add_routes(edit router: http.Router<Text>) {
  router.with(http.Options { max_body: 512 << 10 }, group => {
    group.write("POST /policies/:number/quotes", create)
  })

  router.read("GET /policies/:number/quotes/:id", show)
  router.write("POST /policies/:number/quotes/:id/accept", accept)
}

data QuoteView {
  id: Text,
  status: Text,
  endorsement: Int?,  // Its number, once the quote is accepted.
  quoted_at: Moment,
  rate_version: Int,
  lines: List<LineView>,
  total_cents: Int,
}

QuoteView is Json

fn view(id: Str, issued: Issued, status: Status) -> QuoteView {
  // The amounts that the broker is shown add up too.
  claim result.total_cents == result.lines.sum(line => line.amount_cents)

  // They're the saved quote's lines, in order, under its version.
  claim result.rate_version == issued.quote.rate_version
  claim result.lines.size == issued.quote.lines.size
  claim every at, line in issued.quote.lines { result.lines[at].shows(line) }

  QuoteView {
    id,
    status: match status {
      :open => "open"
      :accepted => "accepted"
      :lapsed(_) => "lapsed"
    },
    endorsement: if status is :accepted { issued.endorsement } else { none },
    quoted_at: issued.at,
    rate_version: issued.quote.rate_version,
    lines: issued.quote.lines.map(line => LineView.of(line)),
    total_cents: issued.quote.total_cents,
  }
}

type Changes = List<Change> where 1 <= it.size <= 1_000, "must be 1 to 1,000 changes"
data NewQuote is Json { changes: Changes }

// These stop one broker's runaway system from filling the server.
const daily_changes = rate.Rate { name: "quoted_changes", n: 200_000, per: 24h }
const max_unaccepted_changes = 200_000

fn create(broker: Broker, request: Request, number: Str, new: NewQuote) -> Response {
  // What's priced is all that this broker posted, for this policy.
  claim before make(_, owner, policy, changes, _, _, _) {
    owner.id == broker.id and policy == number and changes == new.changes
  }

  rate.enforce(daily_changes, broker.id, new.changes.size)
  risks = pricing.risks(database.state().book, broker, number, new.changes)
  known = ratings.look_up(database.state(), risks)
  response = database.write(request, broker.caller, (state, tx) => {
    id = tx.new_id()
    Created(make(edit state, broker, number, new.changes, known, id, tx.now)).respond()
  })

  // The quote is saved by now, so it's given even if this fails. The next one carries on.
  if response.status == 201 and not response.is_repeat {
    drop_backlog(broker) catch e { Log.line("couldn't drop all of a broker's old quotes: {e}") }
  }

  response
}

// Does nothing unless the first release left this broker far over the limit. It stops in time for
// the reply, since a request is ended after 10 s of CPU time.
fn drop_backlog(broker: Broker) {
  deadline = Clock.monotonic() + 8s
  while database.state().book.unaccepted_changes(broker) > max_unaccepted_changes
      and Clock.monotonic() < deadline {
    database.change(broker.caller, (state, tx) => {
      drop_down_to(
        edit state.book,
        broker,
        next_limit(state.book, broker),
        keep_from_id: tx.new_id(),
      )
    })
  }
}

// The first release may have saved a million quotes too many, which is more than one change to the
// store can drop. So each change takes a broker just 4,000 nearer to the limit.
fn next_limit(book: Book, broker: Broker) -> Int {
  max(book.unaccepted_changes(broker) - 4_000, max_unaccepted_changes)
}

fn make(
  edit state: State,
  broker: Broker,
  number: Str,
  changes: [Change],
  known: Map<Risk, Rating>,
  id: Str,
  now: Moment,
) -> QuoteView {
  // What was priced is what's saved, and what's saved is what the broker is shown.
  claim if succeeds {
    state.book.saved_quote(broker.id, number, id) is some(saved)
      and pricing.are_priced(saved.quote.lines, changes, old state.book, broker.id, number)
      and (not ratings.are_published(known, old state)
        or pricing.are_rated_in_force(saved.quote.lines, old state))
      and (not (old state.book).is_valid() or pricing.have_posted_vins(saved.quote.lines, changes))
      and quote.are_timely(saved.quote.lines, time.date(now))
      and identical(result, view(id, saved, :open))
  }

  claim if pricing.are_valid(changes, old state, broker.id, number, time.date(now)) { succeeds }

  priced = pricing.price(state, broker, number, changes, known, time.date(now))
  limit = next_limit(state.book, broker)
  issued = state.book.issue(broker, number, id, priced, now)
  drop_down_to(edit state.book, broker, limit, keep_from_id: id)
  view(id, issued, :open)
}

// Drops the broker's oldest unaccepted quotes until they have at most `limit` changes. The quote
// `keep_from_id` and any later ones have to be within that.
fn drop_down_to(edit book: Book, broker: Broker, limit: Int, keep_from_id: Str) {
  proved require limit >= 200_000
  claim book.unaccepted_changes(broker) <= limit
  claim leaves_others_alone(broker.id, book, old book)
  claim book.has_totals_in_step(old book)
  claim book.has_only_dropped(old book)
  claim if (old book).is_valid() { book.is_valid() }
  claim every number: Text {
    identical(
      book.saved_quote(broker.id, number, keep_from_id),
      (old book).saved_quote(broker.id, number, keep_from_id),
    )
  }

  // Each one that's dropped was the oldest, and had to go.
  claim before Book.drop_quote(now, _, number, id) {
    now.unaccepted_changes(broker) > limit and now.oldest_unaccepted(broker) == (id, number)
  }

  while book.unaccepted_changes(broker) > limit {
    invariant book.has_totals_in_step(old book) and book.has_only_dropped(old book)

    (id, number) = book.oldest_unaccepted(broker) else panic("the total is of listed quotes")
    if id >= keep_from_id { panic("the quotes to keep are within the limit") }
    book.drop_quote(broker, number, id)
  }
}

fn show(broker: Broker, request: Request, number: Str, id: Str) -> QuoteView {
  today = time.date(Clock.now())
  database.read(request, state => {
    status = state.book.status(broker, number, id, state.rate_version, today)
    view(id, state.book.quote(broker, number, id), status)
  })
}

fn accept(broker: Broker, request: Request, number: Str, id: Str) -> Response {
  database.write(request, broker.caller, (state, tx) => {
    issued = state.book.accept(broker, number, id, state.rate_version, tx.now)
    http.json_of(200, view(id, issued, :accepted))
  })
}
