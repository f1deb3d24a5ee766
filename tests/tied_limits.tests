// A book after the start reserves or shields the costs, which follow the fees.

import rulebook { Book, Facts, Finding, Referral, Rule, Shelf, decide }
import ./helpers { agreement, book, keeps, shielded, shielding, stops, to_if }

const club = book("Club", [to_if("League", "member")])

const league =
  book("League", [agreement, Rule { when: [:has("venue", "abroad")], refer_to: :book("Union") }])

const reserving_league = Book { ..league, reserves: ["costs"] }
const shielding_league = shielding(league, "costs")
const to_league = Referral { from: "Club", to: "League", rule: 0 }

// Returns the findings for the costs and the fees, from Club.
fn costs_and_fees(
  middle: Book,
  facts: List<(Text, List<Text>)>,
  host: Book = book("Host"),
) -> (Finding, Finding) {
  shelf = Shelf(["fees", "costs"], [club, middle, host, book("Union")])
  known: Facts = Map.of_pairs(facts)
  findings = decide(shelf, "Club", ["costs", "fees"], known, Map.of_pairs([("costs", "fees")]))
  (findings[0], findings[1])
}

test "a book on the way keeps a tied issue that it reserves" {
  (costs, fees) = costs_and_fees(reserving_league, [("member", ["yes"]), ("choice", ["Host"])])
  expect fees.outcome == :governed("Host", :final_referral)
  expect costs == Finding {
    issue: "costs",
    followed: none,
    outcome: :governed("League", :reserved),
    path: [to_league],
    set_aside: [],
    all_missing: [],
    elsewhere: [keeps("Host"), keeps("Union")],
  }

  (same_costs, waiting_fees) = costs_and_fees(reserving_league, [("member", ["yes"])])
  expect same_costs == costs and waiting_fees.outcome is :missing_facts(["choice", "venue"])
}

test "no fact is asked for on account of that book's rules" {
  (costs, fees) = costs_and_fees(reserving_league, [])
  expect costs.outcome is :missing_facts(["member"]) and costs.all_missing == ["member"]
  expect fees.all_missing == ["member", "choice", "venue"] and costs.followed is none

  (kept_costs, kept_fees) = costs_and_fees(reserving_league, [("member", ["no"])])
  expect kept_costs.outcome == :governed("Club", :kept) and kept_fees.outcome == kept_costs.outcome
  expect kept_costs.followed == "fees"
}

test "nor of a book that could only be reached through it" {
  middle = Book { ..reserving_league, rules: [to_if("Host", "far")] }
  (costs, fees) = costs_and_fees(middle, [], book("Host", [to_if("Union", "pro")]))
  expect costs.all_missing == ["member"] and fees.all_missing == ["member", "far", "pro"]
}

test "a book on the way passes over its agreements for a tied issue that it shields" {
  (costs, _) = costs_and_fees(shielding_league, [
    ("member", ["yes"]),
    ("choice", ["Host"]),
    ("venue", ["home"]),
  ])
  expect costs.outcome == :governed("League", :kept) and costs.path == [to_league]
  expect costs.set_aside == [shielded("League", by: "League")] and costs.followed is none
}

test "its other rules for the leader work as usual" {
  facts: List<(Text, List<Text>)> = [("member", ["yes"]), ("venue", ["abroad"])]
  (costs, _) = costs_and_fees(shielding_league, facts + [("choice", ["Host"])])
  expect costs == Finding {
    issue: "costs",
    followed: none,
    outcome: :governed("Union", :kept),
    path: [to_league, Referral { from: "League", to: "Union", rule: 1 }],
    set_aside: [shielded("League", by: "League")],
    all_missing: [],
    elsewhere: [keeps("Host")],
  }

  (following, _) = costs_and_fees(shielding_league, facts + [("choice", [])])
  expect following == Finding { ..costs, followed: "fees", set_aside: [] }
}

test "its shield doesn't hold at the books after it" {
  middle = Book { ..shielding_league, rules: [agreement, to_if("Host", "member")] }
  (costs, _) =
    costs_and_fees(middle, [("member", ["yes"]), ("choice", ["Union"])], book("Host", [agreement]))
  expect costs.outcome == :governed("Union", :final_referral)
  expect stops(costs) == ["League", "Host", "Union"]
    and costs.set_aside == [shielded("League", by: "League")]
}

test "a book that a tied issue only comes to by a final referral isn't read" {
  host = Book { ..book("Host"), reserves: ["costs"] }
  (costs, _) = costs_and_fees(league, [("member", ["yes"]), ("choice", ["Host"])], host)
  expect costs.outcome == :governed("Host", :final_referral) and stops(costs) == ["League", "Host"]
  expect costs.followed == "fees"
}

test "an issue didn't follow a leader that the same book governs for another reason" {
  (costs, fees) =
    costs_and_fees(reserving_league, [("member", ["yes"]), ("choice", []), ("venue", ["home"])])
  expect costs.outcome == :governed("League", :reserved) and costs.followed is none
  expect fees.outcome == :governed("League", :kept)
}
