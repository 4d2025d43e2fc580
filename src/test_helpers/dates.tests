import time { Date }
import ../premium { Months, Term }

pub fn date(text: Str) -> Date { Date.parse(text) else panic("not a date") }

pub fn term(starts: Str, months: Months = 12) -> Term {
  Term.of(date(starts), months) else panic("not a term")
}
