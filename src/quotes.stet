// The routes by which a broker gets quotes.
import json { Json }
import server/http { Created, Reply, Request, Response }
import server/verbs { Verbs }
import ./access { Broker }
import ./book { Issued }
import ./line_view { LineView }
import ./pricing { Change }
import ./state { database }

pub fn add_routes(edit router: http.Router<Text>) {
  router.with(http.Options { max_body: 512 << 10 }, group => {
    group.write("POST /policies/:number/quotes", create)
  })

  router.read("GET /policies/:number/quotes/:id", show)
}

data QuoteView {
  id: Text,
  quoted_at: Moment,
  rate_version: Int,
  lines: List<LineView>,
  total_cents: Int,
}

QuoteView is Json

fn view(id: Str, issued: Issued) -> QuoteView {
  // The amounts that the broker is shown add up too.
  claim result.total_cents == result.lines.sum(line => line.amount_cents)

  QuoteView {
    id,
    quoted_at: issued.at,
    rate_version: issued.quote.rate_version,
    lines: issued.quote.lines.map(line => LineView.of(line)),
    total_cents: issued.quote.total_cents,
  }
}

type Changes = List<Change> where 1 <= it.size <= 1_000, "must be 1 to 1,000 changes"
data NewQuote is Json { changes: Changes }

fn create(broker: Broker, request: Request, number: Str, new: NewQuote) -> Response {
  database.write(request, broker.caller, (state, tx) => {
    id = tx.new_id()
    priced = pricing.price(state, broker, number, new.changes)
    issued = state.book.issue(broker, number, id, priced, tx.now)
    Created(view(id, issued)).respond()
  })
}

fn show(broker: Broker, request: Request, number: Str, id: Str) -> QuoteView {
  database.read(request, state => view(id, state.book.quote(broker, number, id)))
}
