import random
import rulebook { Alternative, Book, CirclePolicy, Facts, Rule, Shelf, decide }
import ./helpers { agreement, book, fees, final, shielding, to, to_if, waits_for }

test "a start that leads to the same book isn't shown, even if its reason differs" {
  books: List<Book> = [
    book("a", [to("b")]),
    book("b", [to("a")], :first_referred),
    book("c", [to("a")], :first_repeated),
  ]
  expect fees(books).elsewhere.is_empty()
  expect fees([
    book("a", [to("b")], :fall_back_to("c")),
    book("b", [to("a")], :fall_back_to("c")),
    book("c"),
  ]).elsewhere.is_empty()
}

test "each start ends a circle by its own policy" {
  finding =
    fees([book("a", [to("b")]), book("b", [to("a")]), book("c", [to("b")], :first_repeated)])
  expect finding.outcome == :governed("a", :circle)
  expect finding.elsewhere == [
    Alternative { start: "b", outcome: :governed("b", :circle) },
    Alternative { start: "c", outcome: :governed("b", :circle) },
  ]
}

test "a book that reserves the issue would keep it" {
  finding = fees([book("a"), Book { ..book("b", [to("a")]), reserves: ["fees"] }])
  expect finding.elsewhere == [Alternative { start: "b", outcome: :governed("b", :reserved) }]
}

test "a start that lacks a fact is shown, since it may differ" {
  finding = fees([book("a"), book("b", [to_if("a", "far")])])
  expect finding.elsewhere == [Alternative { start: "b", outcome: waits_for(["far"]) }]
  expect finding.all_missing.is_empty()
}

test "two starts that wait for the same fact aren't taken to agree" {
  books: List<Book> = [book("a", [to("b")]), book("b", [to_if("a", "far")])]
  expect fees(books).elsewhere == [Alternative { start: "b", outcome: waits_for(["far"]) }]
  expect fees(books, [("far", ["yes"])]).elsewhere
    == [Alternative { start: "b", outcome: :governed("b", :circle) }]
}

test "starts that wait for the same facts each have them in their own order" {
  finding = fees([
    book("Club"),
    book("League", [to_if("Club", "member"), to_if("Club", "abroad")]),
    book("Host", [to_if("Club", "abroad"), to_if("Club", "member")]),
    book("Union", [to("Host")]),
  ])

  expect finding.outcome == :governed("Club", :kept) and finding.all_missing.is_empty()
  expect finding.elsewhere == [
    Alternative { start: "League", outcome: waits_for(["member", "abroad"]) },
    Alternative { start: "Host", outcome: waits_for(["abroad", "member"]) },
    Alternative { start: "Union", outcome: waits_for(["abroad", "member"]) },
  ]
}

test "the other starts are in the shelf's order" {
  finding = fees([book("m"), book("z"), book("k", [to("m")]), book("a"), book("q")])
  expect finding.elsewhere.map(other => other.start) == ["z", "a", "q"]
}

test "each start is shown as a call from it turns out, however the books are linked" (seed: u64) {
  // The model's four books are too few for paths that join on their way to a final referral.
  size = 14
  policies: List<CirclePolicy> = [:keep, :first_referred, :first_repeated, :fall_back_to("0")]
  var rng = random.new(seed), books = List<Book>()
  for n in 0..size {
    var rules: List<Rule> = if rng.below(6) == 0 { [agreement] } else { [] }
    onward = to("{rng.below(size)}")
    rules.push(if rng.below(6) == 0 { final(onward) } else { onward })
    made = book("{n}", rules, policies[rng.below(policies.size)])
    books.push(if rng.below(3) == 0 { shielding(made) } else { made })
  }

  // The first book keeps the issue and nothing refers to it, so every other start is shown.
  shelf = Shelf(["fees"], [book("apart")] + books)
  facts: Facts = Map.of_pairs([("choice", ["{rng.below(size + 1)}"])])
  expect decide(shelf, "apart", ["fees"], facts)[0].elsewhere == books.map(other => {
    Alternative {
      start: other.name,
      outcome: decide(shelf, other.name, ["fees"], facts)[0].outcome,
    }
  })
}
