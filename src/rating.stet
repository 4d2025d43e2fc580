// A rate table, and how it rates a class of vehicle in a territory.
import json { Json }
import ./premium { max_cents, Cents, Minimum, Percent }

const code_characters = ascii_set_where(c => c is 'a'..='z' | 'A'..='Z' | '0'..='9' | '-' | '_')

pub type Code = Text
  where 1 <= it.size <= 64 and it.bytes.all(c => code_characters.has(c)),
    "must be 1 to 64 letters, digits, hyphens or underscores"

pub type BaseRate = Int where 1 <= it <= max_cents
pub type Ratio = Decimal(4)
pub type Factor = Ratio where 0 < it <= 1_000

// What a rating depends on, apart from the table.
pub data Risk { class: Code, territory: Code }

// What one version of the rate table says about a risk.
pub data Rating {
  version: Int,
  risk: Risk,
  annual_cents: Cents,
  minimum_earned_percent: Percent,
  minimum_earned_flat_cents: Cents = 0,
}

pub Risk is Json
pub Rating is Json

pub fn Rating.minimum(self) -> Minimum {
  claim result.percent == @minimum_earned_percent
  claim result.flat_cents == @minimum_earned_flat_cents

  Minimum { percent: @minimum_earned_percent, flat_cents: @minimum_earned_flat_cents }
}

pub type Factors =
  | by_class(Map<Code, Factor>)
  | by_territory(Map<Code, Factor>)
  | by_class_and_territory(Map<Code, Map<Code, Factor>>)

// `otherwise` is the factor for whatever isn't listed. Without it, such a risk isn't rated.
pub data FactorTable { name: Code, factors: Factors, otherwise: Factor? = none }

pub type FactorTables = List<FactorTable> where it.size <= 1_000, "must be at most 1,000 tables"

pub data RateTable {
  annual_base_cents: Map<Code, BaseRate>,  // by class
  territories: Set<Code>,
  factor_tables: FactorTables,
  minimum_earned_percent: Percent,
  minimum_earned_flat_cents: Cents = 0,
}

pub RateTable is Json

fn FactorTable.factor(self, risk: Risk) -> Factor? {
  listed: Factor? = match @factors {
    :by_class(factors) => factors.get(risk.class)
    :by_territory(factors) => factors.get(risk.territory)
    :by_class_and_territory(factors) => factors.get(risk.class)?.get(risk.territory)
  }

  listed else @otherwise
}

// Returns the position of the first factor table that names a class or a territory which this rate
// table doesn't have. A misspelled name would otherwise be rated by `otherwise`, unnoticed.
pub fn RateTable.find_stray_name(self) -> Int? {
  @factor_tables.find_where(step => match step.factors {
    :by_class(factors) => factors.any((class, _) => not @annual_base_cents.has(class))
    :by_territory(factors) => factors.any((territory, _) => not @territories.has(territory))
    :by_class_and_territory(factors) => factors.any((class, row) => {
      not @annual_base_cents.has(class)
        or row.any((territory, _) => not @territories.has(territory))
    })
  })
}

// Why a table has no rating for a risk.
pub type Unrated = unknown_class | unknown_territory | no_factor | premium_too_large

// Multiplies the class's base rate by each table's factor in turn, rounding to a cent each time.
pub fn RateTable.annual_cents(self, risk: Risk) -> Cents {
  claim if succeeds { @rates(risk) is some(expected) and result == expected }
  claim if fails { @rates(risk) is none }

  var cents: Cents = @annual_base_cents.get(risk.class) else fail Unrated.unknown_class
  if not @territories.has(risk.territory) { fail Unrated.unknown_territory }
  spec base = cents
  for at, step in @factor_tables {
    invariant after_factors(base, @factor_tables[..at], risk) is some(so_far) and cents == so_far

    proof stays_unrated(base, @factor_tables, risk, at + 1)
    factor = step.factor(risk) else fail Unrated.no_factor
    product = cents.mul_div(factor.units, 10_000, :half_up) else never
    cents = Cents.of(product) else fail Unrated.premium_too_large
  }

  cents
}

// The annual rating that this table gives a risk, or none if it gives none. The claims use this and
// not the code above, so that a slip there makes their proofs fail.
pub spec fn RateTable.rates(self, risk: Risk) -> Int? {
  base = @annual_base_cents.get(risk.class) else return none
  if @territories.has(risk.territory) { after_factors(base, @factor_tables, risk) } else { none }
}

spec fn after_factors(base: Int, steps: [FactorTable], risk: Risk) -> Int? {
  last = steps.last() else return base
  before = after_factors(base, steps[..steps.size - 1], risk) else return none
  found: Factor? = listed_factor(last.factors, risk) else last.otherwise
  factor = found else return none
  cents = (before * factor.units + 5_000) / 10_000  // Half a cent rounds up.
  if cents <= 10_000_000_000 { cents } else { none }
}

spec fn listed_factor(factors: Factors, risk: Risk) -> Factor? {
  match factors {
    :by_class(listed) => listed.get(risk.class)
    :by_territory(listed) => listed.get(risk.territory)
    :by_class_and_territory(rows) => if rows.get(risk.class) is some(listed) {
      listed.get(risk.territory)
    } else {
      none
    }
  }
}

// A risk that the first `n` factor tables leave unrated isn't rated by the rest.
proof fn stays_unrated(base: Int, steps: [FactorTable], risk: Risk, n: Int) {
  require 0 <= n <= steps.size
  claim if after_factors(base, steps[..n], risk) is none {
    after_factors(base, steps, risk) is none
  }

  if n < steps.size { stays_unrated(base, steps[..steps.size - 1], risk, n) }
}
