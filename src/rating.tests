const sample = `
  {
    "annual_base_cents": {"van": 100000, "truck": 250000, "bus": 400000},
    "territories": ["city", "rural"],
    "factor_tables": [
      {"name": "territory", "factors": {"by_territory": {"city": 1.25, "rural": 0.9}}},
      {"name": "weight", "factors": {"by_class": {"van": 1, "truck": 1.3333}}},
      {"name": "theft", "factors": {"by_class_and_territory": {"van": {"city": 1.1}}}, "otherwise": 1}
    ],
    "minimum_earned_percent": 25
  }
  `

fn rate(text: Str, class: Code, territory: Code) -> Int {
  json.decode<RateTable>(text).annual_cents(Risk { class, territory })
}

test "a rating runs through every factor table" {
  expect rate(sample, "van", "city") == 137_500
  expect rate(sample, "van", "rural") == 90_000
  expect rate(sample, "truck", "city") == 416_656   // 312,500 * 1.3333 is 416,656.25.
  expect rate(sample, "truck", "rural") == 299_993  // 225,000 * 1.3333 is 299,992.5.
}

test "a risk that the table doesn't cover has no rating" {
  expect rate(sample, "Van", "city") fails Unrated.unknown_class
  expect rate(sample, "van", "moon") fails Unrated.unknown_territory
  expect rate(sample, "bus", "city") fails Unrated.no_factor
}

test "a rating can't pass the largest premium" {
  dearest = sample.replace("100000", "{max_cents}")
  expect rate(dearest, "van", "rural") == 9_000_000_000
  expect rate(dearest, "van", "city") fails Unrated.premium_too_large
}

test "a misspelled class or territory is found" {
  (right, wrong, position) = each(
    (`"rural": 0.9`, `"rurl": 0.9`, 0),
    (`"van": 1,`, `"vans": 1,`, 1),
    (`"van": {`, `"vans": {`, 2),
    (`"city": 1.1`, `"town": 1.1`, 2),
  )

  expect json.decode<RateTable>(sample).find_stray_name() is none
  expect json.decode<RateTable>(sample.replace(right, wrong)).find_stray_name() == position
}

test "a table with a bad number or name can't be read" {
  (right, wrong) = each(
    ("0.9", "0"),
    ("0.9", "-1"),
    ("0.9", "0.12345"),
    ("100000", "0"),
    ("100000", "1000.5"),
    (": 25\n", ": 101\n"),
    (`"bus"`, `"=bus"`),
    (`"bus"`, `"van"`),
  )

  expect json.try_decode<RateTable>(sample.replace(right, wrong)) is none
}
