// The server starts on data that earlier releases saved.
import tasks
import server/scenarios { start, wait }
import ../test_helpers/broker { accept, add, ask, endorse, many_vans, move, remove }
import ../test_helpers/old_data { old_path, with_first_release_data, with_old_moves }
import ../test_helpers/old_store { add_old_admin, with_old_build }
import ../test_helpers/rates { publish, Rates }
import ../test_helpers/replies {
  is_dropped, moved, rated, refusal, removed, sheet_amounts, Moved, Rated, Removed,
}
import ../test_helpers/scene_clock { set_clock }
import ../test_helpers/staff { is_admin, log_in, restart_with_admin, try_login }

with scenarios

test "a quote that the first release saved can lapse with time, or be accepted" {
  with_first_release_data(1, ann => {
    expect ann.get(old_path(1)).text_at("status") == "open"
    set_clock("2027-03-03")
    expect ann.post("{old_path(1)}/accept", "").text_at("error") == "lapsed"
    expect ann.post("{old_path(2)}/accept", "").int_at("endorsement") == 2
  })
}

test "a vehicle that the first release saved can move" {
  with_first_release_data(1, ann => {
    publish(Rates { rural_factor: 0.72 })
    expect moved(endorse(ann, [move("V0", "2027-02-01", territory: "rural")]))
      == Moved { amount: -93_520, premium: 271_480, minimum: 91_250 }
  })
}

test "a table and a vehicle that were saved earlier have no flat amount" {
  with_first_release_data(1, ann => {
    publish(Rates { flat_cents: 100_000 })
    expect log_in("root").get("/rate-tables/1").int_at("rates.minimum_earned_flat_cents") == 0
    expect moved(endorse(ann, [move("V0", "2027-02-01", territory: "town")]))
      == Moved { amount: 0, premium: 365_000, minimum: 91_250 }
    expect removed(ask(ann, [remove("V0", "2027-02-01")]))
      == Removed { amount: -273_750, earned: 91_250, minimum_applied: true }
  })
}

test "saved quotes count, and one that's accepted as new ones push it out is kept or never taken" {
  set_time_limit(5m)
  delay = each(0ms, 1s)

  // With quote 1, which is the oldest, that's 199,001 changes.
  with_first_release_data(199, ann => {
    replies = tasks.map_index(3, i => {
      if i > 0 { return ask(ann, many_vans(1_000, "X")) }
      wait(delay)
      ann.post("{old_path(1)}/accept", "")
    })

    expect replies.count(reply => reply.status() == 201) == 2
    is_accepted = replies[0].status() == 200
    expect replies[0].status() == if delay == 0ms { 200 } else { 404 }
    expect is_dropped(ann, old_path(1)) == not is_accepted
    expect ann.get("/policies/CA-1").int_at("endorsements") == if is_accepted { 2 } else { 1 }

    expect ann.get(old_path(0)).text_at("status") == "accepted"
    expect is_dropped(ann, old_path(2)) and ann.get(old_path(3)).status() == 200
  })
}

test "a broker that the first release left far over the limit is brought within it by its next quote" {
  set_time_limit(5m)
  with_first_release_data(235, ann => {
    expect ask(ann, [add("V1", "2028-01-01")]).status() == 422
    expect ann.get(old_path(1)).status() == 200

    // That leaves the newest 199 of the old quotes.
    quoted = ask(ann, many_vans(1, "X"))
    for nth in 1..=37 { expect is_dropped(ann, old_path(nth)) }
    expect ann.get(old_path(38)).text_at("status") == "open"
    expect ann.get(old_path(0)).text_at("status") == "accepted"
    expect accept(ann, quoted).status() == 200
  })
}

test "a quote that an earlier release priced keeps its figures, and can still be accepted" {
  with_old_moves(ann => {
    quotes = "/policies/CA-1/quotes"
    expect moved(ann.get("{quotes}/moved"))
      == Moved { amount: 15_000, premium: 25_000, minimum: 25_000, minimum_applied: true }
    if each(false, true) {
      expect moved(ann.post("{quotes}/move/accept", ""))
        == Moved { amount: 0, premium: 25_000, minimum: 25_000, minimum_applied: true }
    } else {
      expect removed(ann.post("{quotes}/remove/accept", ""))
        == Removed { amount: 0, earned: 25_000, minimum_applied: true }
    }

    expect sheet_amounts(ann) == [10_000, 15_000, 0]
  })
}

test "a move that an earlier release priced can't be undone, and one after it can" {
  with_old_moves(ann => {
    expect refusal(ask(ann, [remove("A", "2027-12-26")])) == "409 before_last_change changes[0]"
    expect moved(endorse(ann, [move("A", "2027-12-27", "truck")]))
      == Moved { amount: 80_000, premium: 105_000, minimum: 26_250 }
    expect moved(ask(ann, [move("A", "2027-12-27", "van")]))
      == Moved { amount: -80_000, premium: 25_000, minimum: 25_000, minimum_applied: true }

    expect refusal(ask(ann, [remove("A", "2027-12-26")])) == "409 before_last_change changes[0]"
    left = endorse(ann, [remove("A", "2027-12-27")])
    expect removed(left) == Removed { amount: -80_000, earned: 25_000, minimum_applied: true }
    expect rated(left)
      == Rated { class: "van", territory: "town", full_term: 365_000, minimum: 25_000 }
  })
}

test "admins whom an earlier release left side by side stay until a new one replaces them all" {
  with_old_build(add_old_admin, () => {
    earlier = ["root", "second"]
    for name in earlier {
      start(["BUILD=old", "ADMIN_NAME={name}", "ADMIN_PASSWORD={name} password"])
    }

    start(["BUILD=new"])
    expect earlier.all(name => is_admin(log_in(name)))
    restart_with_admin("third")
    expect earlier.all(name => try_login(name).status() == 403) and is_admin(log_in("third"))
  })
}
