import rulebook { Alternative, Book }
import ./helpers { book, fees, to, to_if }

test "a start that leads to the same book isn't shown, even if its reason differs" {
  books: List<Book> = [
    book("a", [to("b")]),
    book("b", [to("a")], :first_referred),
    book("c", [to("a")], :first_repeated),
  ]
  expect fees(books).elsewhere.is_empty()
  expect fees([
    book("a", [to("b")], :fall_back_to("c")),
    book("b", [to("a")], :fall_back_to("c")),
    book("c"),
  ]).elsewhere.is_empty()
}

test "each start ends a circle by its own policy" {
  finding =
    fees([book("a", [to("b")]), book("b", [to("a")]), book("c", [to("b")], :first_repeated)])
  expect finding.outcome == :governed("a", :circle)
  expect finding.elsewhere == [
    Alternative { start: "b", outcome: :governed("b", :circle) },
    Alternative { start: "c", outcome: :governed("b", :circle) },
  ]
}

test "a book that reserves the issue would keep it" {
  finding = fees([book("a"), Book { ..book("b", [to("a")]), reserves: ["fees"] }])
  expect finding.elsewhere == [Alternative { start: "b", outcome: :governed("b", :reserved) }]
}

test "a start that lacks a fact is shown, since it may differ" {
  finding = fees([book("a"), book("b", [to_if("a", "far")])])
  expect finding.elsewhere == [Alternative { start: "b", outcome: :missing_facts(["far"]) }]
  expect finding.all_missing.is_empty()
}

test "two starts that wait for the same fact aren't taken to agree" {
  books: List<Book> = [book("a", [to("b")]), book("b", [to_if("a", "far")])]
  expect fees(books).elsewhere == [Alternative { start: "b", outcome: :missing_facts(["far"]) }]
  expect fees(books, [("far", ["yes"])]).elsewhere
    == [Alternative { start: "b", outcome: :governed("b", :circle) }]
}

test "the other starts are in the shelf's order" {
  finding = fees([book("m"), book("z"), book("k", [to("m")]), book("a"), book("q")])
  expect finding.elsewhere.map(other => other.start) == ["z", "a", "q"]
}
