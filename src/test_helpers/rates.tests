// The rate table that scenes publish. A test names just what differs, as in
// `Rates { van_cents: 100 }`.
import json
import ./staff { log_in }

pub type Factor = Decimal(4)

pub data Rates {
  // A year's rating, anywhere but in rural. These come to $1, $10 and $20 a day in 2027. A class
  // whose rating is none isn't in the table.
  trailer_cents: Int? = 36_500,
  van_cents: Int? = 365_000,
  truck_cents: Int? = 730_000,

  territories: List<Text> = ["city", "town", "rural"],
  rural_factor: Factor = 0.5,
  minimum_percent: Int = 25,
  flat_cents: Int? = none,  // The JSON leaves it out if it's none.
}

// Only the first factor table changes a rating. The others are there so that each kind is used.
pub fn Rates.json(self) -> Text {
  var base = json.object(), by_class = json.object(), by_both = json.object()
  for (class, rating) in [
    ("trailer", @trailer_cents),
    ("van", @van_cents),
    ("truck", @truck_cents),
  ] {
    base = base.put(class, rating else continue)
    by_class = by_class.put(class, 1)
    by_both = by_both.object(class, json.object().put("city", 1))
  }

  factor_tables = [
    factor_table("area", "by_territory", json.object().put("rural", @rural_factor))
      .put("otherwise", 1),
    factor_table("use", "by_class", by_class),
    factor_table("theft", "by_class_and_territory", by_both).put("otherwise", 1),
  ]

  var rates = json
    .object()
    .object("annual_base_cents", base)
    .put("territories", @territories)
    .raw_list("factor_tables", factor_tables.map(step => step.finish()))
    .put("minimum_earned_percent", @minimum_percent)
  if @flat_cents is some(cents) { rates = rates.put("minimum_earned_flat_cents", cents) }
  rates.finish()
}

fn factor_table(name: Str, kind: Str, take factors: json.Writer) -> json.Writer {
  json.object().put("name", name).object("factors", json.object().object(kind, factors))
}

// It logs in afresh, since an earlier session may have expired.
pub fn publish(rates: Rates) {
  expect log_in("root").post("/rate-tables", rates.json()).status() == 201
}
