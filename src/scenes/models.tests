// Generated changes, checked against a model that counts days, and against a twin vehicle.
import time
import server/scenarios
import ../premium
import ../test_helpers/broker { accept, add, ask, endorse, move, path_of, remove }
import ../test_helpers/rates { publish, Rates }
import ../test_helpers/replies { added, rated, refusal, removed, sheet_amounts, Removed }
import ../test_helpers/scene_clock { set_clock }
import ../test_helpers/set_up { set_up, with_policy, with_server }

with scenarios

type DayOfYear = Int where 0 <= it < 365
type VanNumber = Int where 0 <= it <= 1
type Days = Int where 0 <= it <= 120
type Flat = Int where 0 <= it <= 800_000  // That's past the dearest full-term premium.

// A van leaves or moves by a quote that the broker holds for some days before accepting it. It
// moves to the class truck, or back.
type Step =
  | join(VanNumber, DayOfYear)
  | leave(VanNumber, DayOfYear, held: Days)
  | move(VanNumber, DayOfYear, held: Days)
  | publish(premium.Percent, Flat?)
  | pass(Days)

type Steps = List<Step> where it.size <= 16

// A van as the model sees it. `since` is the day that it last joined or left, and `prices` has the
// day and the daily price of its joining and of each move since.
data Van {
  is_truck: Bool = false,
  since: Int = 0,
  prices: List<(Int, Int)> = [],
  percent: Int = 0,
  flat: Int = 0,
  paid: Int = 0,
}

// Returns the price of each day of the year and the minimum, as if the van had no move dated on or
// after the day `sold`, or on the same day as a later one.
fn Van.replay(self, sold: Int = 365) -> (List<Int>, Int) {
  var days = List.filled(365, 0), minimum = 0
  for at, (n, daily) in @prices {
    is_replaced = @prices[at + 1..].any(((later, _)) => later == n)
    if at > 0 and (n >= sold or is_replaced) { continue }
    days = days[..n] + List.filled(365 - n, daily)
    minimum = max(minimum, min(max((days.sum() * @percent + 99) / 100, @flat), days.sum()))
  }

  (days, minimum)
}

// Gives the days from the nth on a new price, and returns what that costs.
fn Van.reprice(edit self, n: Int, daily: Int) -> Int {
  @prices.push((n, daily))
  (days, minimum) = @replay()
  was = @paid
  @paid = max(days.sum(), minimum)
  @paid - was
}

fn nth_day(n: Int) -> Text {
  "{time.date(Moment.from_seconds(1_798_761_600 + n * 86_400))}"
}

type Annual = Int where 1 <= it <= 1_000_000
type Gap = Int where 0 <= it <= 1
type Quarter = Int where 0 <= it <= 4

// Each move has an annual rating, and is dated as the change before it is, or 90 days later.
type Moves = List<(Annual, Gap)> where it.size <= 4

// Each version's annual rate is a whole number of cents a day, so the model just counts days.
test "the server agrees with a model that counts days" (steps: Steps) {
  set_time_limit(120s)
  with_server(() => {
    (_, ann) = set_up(Rates {})
    var vans = [Van {}, Van {}], daily = 1_000, percent = 25, flat = 0, balance = 0
    var today = 59  // A scene begins on 1 March.
    for step in steps {
      match step {
        :pass(days) => {
          today += days
          set_clock(nth_day(today))
        }
        :publish(minimum, amount) => {
          daily += 7
          percent = minimum
          flat = amount else 0
          publish(Rates { van_cents: daily * 365, minimum_percent: minimum, flat_cents: amount })
        }
        :join(i, n) => {
          change = add("V{i}", nth_day(n))
          if not vans[i].prices.is_empty() or n < vans[i].since {
            expect ask(ann, [change]).status() == 409
            continue
          }

          vans[i] = Van { since: n, percent, flat }
          charge = vans[i].reprice(n, daily)
          expect endorse(ann, [change]).int_at("total_cents") == charge
          balance += charge
        }
        :leave(i, n, held) | :move(i, n, held) => {
          van = copy vans[i]
          change = if step is :move(_, _, _) {
            move("V{i}", nth_day(n), if van.is_truck { "van" } else { "truck" })
          } else {
            remove("V{i}", nth_day(n))
          }

          earliest = if step is :move(_, _, _) { van.prices.last() } else { van.prices.first() }
          if earliest is not some((first_day, _)) or n < first_day {
            expect ask(ann, [change]).status() == 409
            continue
          }

          quoted = ask(ann, [change])
          if today - n > 60 {
            expect refusal(quoted) == "422 too_far_back changes[0]"
            continue
          }

          today += held
          set_clock(nth_day(today))
          is_late = today - n > 60
          expect ann.get(path_of(quoted)).text_at("status")
            == if is_late { "lapsed" } else { "open" }
          accepted = accept(ann, quoted)
          if is_late {
            expect accepted.text_at("error") == "lapsed"
            continue
          }

          var amount = 0
          if step is :move(_, _, _) {
            vans[i].is_truck = not van.is_truck
            amount = vans[i].reprice(n, if van.is_truck { daily } else { 2_000 })
          } else {
            (days, minimum) = van.replay(sold: n)
            amount = max(days[..n].sum(), minimum) - van.paid
            vans[i] = Van { since: n }
          }

          expect accepted.text_at("status") == "accepted"
            and accepted.int_at("total_cents") == amount
          balance += amount
        }
      }
    }

    expect sheet_amounts(ann).sum() == balance
  })
}

// A gets every move, and its twin B gets just those that end up covering a day.
test "a move that covers no day makes no difference to what a vehicle earns" (
  first: Annual,
  moves: Moves,
  sale: (Quarter, Gap),
) {
  set_time_limit(120s)
  sold = 90 * sale.0 + sale.1  // So it's often the day of a move, or the next.
  territories = Rates {}.territories + ["t1", "t2", "t3", "t4"]  // Each move needs a new one.
  rates = Rates { van_cents: first, territories, flat_cents: 25_000 }
  with_policy(rates, ann => {
    joined = endorse(ann, ["A", "B"].map(vin => add(vin, nth_day(0))))
    var paid = added(joined).amount, on = 0
    for at, (annual, gap) in moves {
      on += 90 * gap
      publish(Rates { ..rates, van_cents: annual })
      is_replaced = moves.get(at + 1) is some((_, 0))
      vins: List<Text> = if on < sold and not is_replaced { ["A", "B"] } else { ["A"] }
      quoted = endorse(ann, vins.map(vin => move(vin, nth_day(on), territory: "t{at + 1}")))
      paid += quoted.int_at("lines.0.amount_cents")
      expect quoted.int_at("lines.0.premium_cents") == paid
      if vins.size == 2 {
        for field in ["premium_cents", "minimum_earned_cents"] {
          expect quoted.int_at("lines.0.{field}") == quoted.int_at("lines.1.{field}")
        }
      }
    }

    twin = ask(ann, [remove("B", nth_day(sold))])
    left = endorse(ann, [remove("A", nth_day(sold))])
    earned = min(removed(twin).earned, paid)
    expect rated(left) == rated(twin)
    expect removed(left) == Removed { ..removed(twin), amount: earned - paid, earned }
    expect earned >= added(joined).minimum and removed(twin).earned - earned <= 1
  })
}
