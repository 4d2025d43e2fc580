// A removal or a move can be dated at most 60 days back, and its quote lapses after that.
import server/scenarios
import ../test_helpers/broker { accept, add, ask, endorse, move, path_of, remove, to_rural }
import ../test_helpers/rates { publish, Rates }
import ../test_helpers/replies { refusal }
import ../test_helpers/scene_clock { set_clock }
import ../test_helpers/set_up { set_up, with_policy, with_server, with_van }

with scenarios

test "premium that was earned long ago can't be taken back" {
  with_server(() => {
    (_, ann) = set_up(Rates {})
    set_clock("2027-01-07")
    _ = ann.post("/policies", `{"number":"OLD","starts":"2025-01-01"}`)
    _ = endorse(ann, [add("A", "2025-01-01")], "OLD")
    expect refusal(ask(ann, [remove("A", "2025-01-01")], "OLD")) == "422 too_far_back changes[0]"
  })
}

test "a removal may be dated 60 days back, and no more" {
  with_van(Rates {}, ann => {
    set_clock("2027-07-01")
    expect refusal(ask(ann, [remove("A", "2027-05-01")])) == "422 too_far_back changes[0]"
    expect endorse(ann, [remove("A", "2027-05-02")]).int_at("total_cents") == -244_000
  })
}

test "a removal may be dated 60 days back even after the term has ended" {
  with_van(Rates {}, ann => {
    set_clock("2028-02-29")
    expect ask(ann, [remove("A", "2027-12-31")]).int_at("total_cents") == -1_000
    set_clock("2028-03-01")
    expect refusal(ask(ann, [remove("A", "2027-12-31")])) == "422 too_far_back changes[0]"
  })
}

test "a removal that's too far back keeps any other error that it has" {
  with_van(Rates {}, ann => {
    _ = endorse(ann, [add("B", "2027-03-01")])
    set_clock("2027-07-01")
    as_truck = `{"type":"remove","vin":"A","class":"truck","effective":"2027-02-01"}`
    expect ask(ann, [as_truck]).text_at("error") == "vehicle_differs"
    expect ask(ann, [remove("A", "2026-12-31")]).text_at("error") == "outside_term"
    expect ask(ann, [remove("B", "2027-02-01")]).text_at("error") == "before_last_change"
    expect ask(ann, [remove("C", "2027-02-01")]).text_at("error") == "not_on_policy"
    twice = [remove("A", "2027-07-01"), remove("A", "2027-02-01")]
    expect ask(ann, twice).text_at("error") == "repeated_vin"

    // Of two changes that are refused, it's the first that's named.
    expect refusal(ask(ann, [remove("A", "2027-02-01"), remove("C", "2027-07-01")]))
      == "422 too_far_back changes[0]"
  })
}

test "an addition may be dated to any day of the term, and time alone doesn't lapse it" {
  with_van(Rates {}, ann => {
    set_clock("2027-07-01")
    quoted = ask(ann, [add("B", "2027-01-01")])
    expect quoted.int_at("total_cents") == 365_000
    swap = ask(ann, [add("B", "2027-01-01"), remove("A", "2027-05-01")])
    expect refusal(swap) == "422 too_far_back changes[1]"

    set_clock("2027-12-01")
    expect ann.get(path_of(quoted)).text_at("status") == "open"
    expect accept(ann, quoted).status() == 200
  })
}

test "a quote lapses once its removal is over 60 days back, unless it was accepted" {
  is_accepted = each(false, true)
  with_van(Rates {}, ann => {
    set_clock("2027-06-01")
    quoted = ask(ann, [remove("A", "2027-06-01")])
    expect quoted.int_at("total_cents") == -214_000

    set_clock("2027-07-31", "23:59")
    expect ann.get(path_of(quoted)).text_at("status") == "open"
    if is_accepted { expect accept(ann, quoted).status() == 200 }

    set_clock("2027-08-01", "00:00")
    expect ann.get(path_of(quoted)).text_at("status")
      == if is_accepted { "accepted" } else { "lapsed" }
    refused = accept(ann, quoted)
    expect refused.status() == 409
    expect refused.text_at("error") == if is_accepted { "already_accepted" } else { "lapsed" }
    expect ann.get("/policies/CA-1/vehicles").int_at("vehicles.size")
      == if is_accepted { 0 } else { 1 }
  })
}

test "a move may be dated 60 days back and no more, and then its quote lapses" {
  with_van(Rates { rural_factor: 0.72 }, ann => {
    set_clock("2027-07-01")
    late = ask(ann, [each(to_rural("2027-05-01"), move("A", "2027-05-01", "truck"))])
    expect refusal(late) == "422 too_far_back changes[0]"
    expect late.text_at("message") == "changes[0]: A move can be dated at most 60 days back."
    expect ask(ann, [remove("A", "2027-05-01")]).text_at("message")
      == "changes[0]: A removal can be dated at most 60 days back."

    quoted = ask(ann, [to_rural("2027-05-02")])
    expect quoted.int_at("total_cents") == -68_320
    set_clock("2027-07-01", "23:59")
    expect ann.get(path_of(quoted)).text_at("status") == "open"
    set_clock("2027-07-02", "00:00")
    expect ann.get(path_of(quoted)).text_at("status") == "lapsed"
    refused = accept(ann, quoted)
    expect refused.status() == 409 and refused.text_at("error") == "lapsed"
  })
}

test "a quote that has lapsed names a late removal first, then a late move, and then the rates" {
  with_policy(Rates { flat_cents: 25_000 }, ann => {
    _ = endorse(ann, [add("A", "2027-01-01"), add("B", "2027-01-01")])
    set_clock("2027-06-01")
    quotes = [
      ask(ann, [to_rural("2027-06-01"), remove("B", "2027-06-01")]),
      ask(ann, [to_rural("2027-06-01")]),
      ask(ann, [add("C", "2027-06-01")]),
    ]

    publish(Rates { flat_cents: 25_000 })
    set_clock("2027-08-01")
    replies = quotes.map(quoted => accept(ann, quoted))
    expect replies.all(reply => reply.status() == 409 and reply.text_at("error") == "lapsed")
    expect replies.map(reply => reply.text_at("message")) == [
      "A removal on that quote is now over 60 days back.",
      "A move on that quote is now over 60 days back.",
      "The policy or the rates have changed since that quote.",
    ]
  })
}
