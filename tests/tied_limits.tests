// A book after the start reserves or shields the costs, or the fees that they follow.

import rulebook { Alternative, Book, Finding, Referral, Rule, SetAside }
import ./helpers { agreement, allowing, ask, book, keeps, shielded, shielding, stops, to, to_if }

const club = book("Club", [to_if("League", "member")])

const league =
  book("League", [agreement, Rule { when: [:has("venue", "abroad")], refer_to: :book("Union") }])

const reserving_league = Book { ..league, reserves: ["costs"] }
const shielding_league = shielding(league, "costs")
const to_league = Referral { from: "Club", to: "League", rule: 0 }

// Returns the books for a path from Club through this one.
fn through(middle: Book, host: Book = book("Host")) -> List<Book> {
  [club, middle, host, book("Union")]
}

test "a book on the way keeps a tied issue that it reserves" {
  books = through(reserving_league)
  agreed = ask(books, ["costs", "fees"], [("member", ["yes"]), ("choice", ["Host"])])
  expect agreed[1].outcome == :governed("Host", :final_referral)
  expect agreed[0] == Finding {
    issue: "costs",
    followed: none,
    outcome: :governed("League", :reserved),
    path: [to_league],
    set_aside: [],
    all_missing: [],
    elsewhere: [keeps("Host"), keeps("Union")],
  }

  expect ask(books, ["costs", "fees"], [("member", ["yes"])]) is [costs, fees]
    and costs == agreed[0]
    and fees.outcome is :missing_facts(["choice", "venue"])
}

test "no fact is asked for on account of that book's rules" {
  books = through(reserving_league)
  expect ask(books, ["costs", "fees"]) is [costs, fees]
    and costs.outcome is :missing_facts(["member"])
    and costs.all_missing == ["member"]
    and fees.all_missing == ["member", "choice", "venue"]
    and costs.followed is none

  expect ask(books, ["costs", "fees"], [("member", ["no"])]) is [costs, fees]
    and costs.outcome == :governed("Club", :kept)
    and fees.outcome == costs.outcome
    and costs.followed == "fees"
}

test "nor of a book that could only be reached through it" {
  middle = Book { ..reserving_league, rules: [to_if("Host", "far")] }
  books = through(middle, book("Host", [to_if("Union", "pro")]))
  expect ask(books, ["costs", "fees"]) is [costs, fees]
    and costs.all_missing == ["member"]
    and fees.all_missing == ["member", "far", "pro"]
}

test "a book on the way passes over its agreements for a tied issue that it shields" {
  facts: List<(Text, List<Text>)> = [("member", ["yes"]), ("choice", ["Host"]), ("venue", ["home"])]
  costs = ask(through(shielding_league), ["costs"], facts)[0]
  expect costs.outcome == :governed("League", :kept) and costs.path == [to_league]
  expect costs.set_aside == [shielded("League", by: "League")] and costs.followed is none
}

test "its other rules for the leader work as usual" {
  facts: List<(Text, List<Text>)> = [("member", ["yes"]), ("venue", ["abroad"])]
  costs = ask(through(shielding_league), ["costs"], facts + [("choice", ["Host"])])[0]
  expect costs == Finding {
    issue: "costs",
    followed: none,
    outcome: :governed("Union", :kept),
    path: [to_league, Referral { from: "League", to: "Union", rule: 1 }],
    set_aside: [shielded("League", by: "League")],
    all_missing: [],
    elsewhere: [keeps("Host")],
  }

  following = ask(through(shielding_league), ["costs"], facts + [("choice", [])])[0]
  expect following == Finding { ..costs, followed: "fees", set_aside: [] }
}

test "its shield doesn't hold at the books after it" {
  middle = Book { ..shielding_league, rules: [agreement, to_if("Host", "member")] }
  books = through(middle, book("Host", [agreement]))
  costs = ask(books, ["costs"], [("member", ["yes"]), ("choice", ["Union"])])[0]
  expect costs.outcome == :governed("Union", :final_referral)
  expect stops(costs) == ["League", "Host", "Union"]
    and costs.set_aside == [shielded("League", by: "League")]
}

test "a book that a tied issue only comes to by a final referral isn't read" {
  host = Book { ..book("Host"), reserves: ["costs"] }
  costs = ask(through(league, host), ["costs"], [("member", ["yes"]), ("choice", ["Host"])])[0]
  expect costs.outcome == :governed("Host", :final_referral) and stops(costs) == ["League", "Host"]
  expect costs.followed == "fees"
}

test "nor is one that a circle's policy picks" {
  books: List<Book> = [
    book("Club", [to("League")], :fall_back_to("Host")),
    book("League", [to("Club")]),
    Book { ..book("Host", [to("League")]), reserves: ["costs"] },
  ]

  expect ask(books, ["costs"])[0] == Finding {
    issue: "costs",
    followed: "fees",
    outcome: :governed("Host", :circle),
    path: [to_league, Referral { from: "League", to: "Club", rule: 0 }],
    set_aside: [],
    all_missing: [],
    elsewhere: [Alternative { start: "League", outcome: :governed("League", :circle) }],
  }
}

test "an issue didn't follow a leader that the same book governs for another reason" {
  facts: List<(Text, List<Text>)> = [("member", ["yes"]), ("choice", []), ("venue", ["home"])]
  expect ask(through(reserving_league), ["costs", "fees"], facts) is [costs, fees]
    and costs.outcome == :governed("League", :reserved)
    and costs.followed is none
    and fees.outcome == :governed("League", :kept)
}

test "another book's reservation of a tied issue counts from each start that leads there" {
  books: List<Book> = [
    book("Club", [to("League")]),
    Book { ..book("League", [to("Host")]), reserves: ["costs"] },
    book("Host"),
    book("Union", [to("League")]),
  ]
  costs = ask(books, ["costs"])[0]
  expect costs.outcome == :governed("League", :reserved) and costs.followed is none
  expect costs.elsewhere == [keeps("Host")]
}

test "another book's shield of a tied issue counts from each start that leads there" {
  books: List<Book> = [
    book("Club", [to("League")]),
    shielding(book("League", [agreement]), "costs"),
    book("Host"),
  ]
  costs = ask(books, ["costs"], [("choice", ["Host"])])[0]
  expect costs.outcome == :governed("League", :kept) and costs.followed is none
  expect costs.elsewhere == [keeps("Host")]
}

test "a book on the way that reserves the leader alone keeps the tied issue too" {
  books: List<Book> = [
    book("Club", [to("League")]),
    Book { ..book("League", [to("Host")]), reserves: ["fees"] },
    book("Host"),
  ]

  expect ask(books, ["costs"])[0] == Finding {
    issue: "costs",
    followed: "fees",
    outcome: :governed("League", :reserved),
    path: [to_league],
    set_aside: [],
    all_missing: [],
    elsewhere: [keeps("Host")],
  }

  untied = ask(books, ["costs"], ties: [])[0]
  expect untied.outcome == :governed("Host", :kept) and stops(untied) == ["League", "Host"]
  expect untied.elsewhere.is_empty()
}

test "an issue that followed has its leader's reason for setting an agreement aside" {
  books: List<Book> = [
    book("Club", [to("League")]),
    shielding(book("League", [allowing(["Club"])]), "costs"),
    book("Host"),
  ]

  tied = ask(books, ["costs"], [("choice", ["Host"])])[0]
  expect tied.outcome == :governed("League", :kept) and tied.followed == "fees"
  expect tied.set_aside == [SetAside { book: "League", rule: 0, reason: :not_allowed("Host") }]

  untied = ask(books, ["costs"], [("choice", ["Host"])], ties: [])[0]
  expect untied.outcome == :governed("League", :kept)
  expect untied.set_aside == [shielded("League", by: "League")]
}
