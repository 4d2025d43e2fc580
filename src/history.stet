// A policy's endorsement history, as a spreadsheet with a row for each vehicle's change.
import csv
import time { Date }
import server/http { Request, Response }
import server/sheets
import server/verbs { Verbs }
import ./access { Broker }
import ./book { Endorsement, Issued }
import ./line_view { LineView }
import ./state { database }

pub fn add_routes(edit router: http.Router<Text>) {
  router.with(http.Options { cpu: 2s }, group => {
    group.read("GET /policies/:number/endorsements.csv", download)
  })
}

// People read the sheet, so its amounts are in dollars.
type Dollars = Decimal(2)

data Row {
  endorsement: Int,
  accepted_on: Date,
  quote_id: Text,
  rate_version: Int,
  change: Text,
  vin: Text,
  class: Text,
  territory: Text,
  effective: Date,
  days_left: Int,
  full_term_premium: Dollars,
  minimum_earned_premium: Dollars,
  earned_premium: Dollars?,
  amount: Dollars,
}

Row is csv.Csv

fn Row.of(endorsement: Endorsement, issued: Issued, shown: LineView) -> Row {
  // The sheet has the figures that the broker was quoted, to the cent, each in its own column.
  claim result.full_term_premium.units == shown.full_term_cents
  claim result.minimum_earned_premium.units == shown.minimum_earned_cents
  claim result.earned_premium?.units == shown.earned_cents
  claim result.amount.units == shown.amount_cents

  // It says which endorsement, rates and vehicle they belong to.
  claim result.endorsement == issued.endorsement and result.quote_id == endorsement.quote_id
  claim result.rate_version == issued.quote.rate_version
  claim result.vin == shown.vin and result.class == shown.class
  claim result.territory == shown.territory
  claim result.effective == shown.effective and result.days_left == shown.days_left

  Row {
    endorsement: issued.endorsement,
    accepted_on: time.date(endorsement.at),
    quote_id: endorsement.quote_id,
    rate_version: issued.quote.rate_version,
    change: shown.kind.name,
    vin: shown.vin,
    class: shown.class,
    territory: shown.territory,
    effective: shown.effective,
    days_left: shown.days_left,
    full_term_premium: Dollars.units(shown.full_term_cents),
    minimum_earned_premium: Dollars.units(shown.minimum_earned_cents),
    earned_premium: shown.earned_cents.map(cents => Dollars.units(cents)),
    amount: Dollars.units(shown.amount_cents),
  }
}

fn download(broker: Broker, request: Request, number: Str) -> Response {
  database.read(request, state => {
    var sheet = csv.Writer.for_people(',')
    sheet.write_header<Row>()
    for endorsement in state.book.history(broker, number) {
      issued = state.book.quote(broker, number, endorsement.quote_id)
      for line in issued.quote.lines {
        row = Row.of(endorsement, issued, LineView.of(line))
        sheet.write_record(row) catch _ { panic("every Row can be written") }
      }
    }

    sheets.download("{number}-endorsements.csv", sheet)
  })
}
