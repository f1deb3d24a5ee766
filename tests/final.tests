import rulebook { Alternative, Book, CirclePolicy, Referral, Rule }
import ./helpers { book, by_fact, fees, final, stops, to, to_if, waits_for }

test "the book that a final referral names governs, whatever its rules and reservations" {
  named = each(book("b", [to("c")]), book("b", [to_if("c", "far")]), Book {
    ..book("b"),
    reserves: ["fees"],
  })

  finding = fees([book("a", [final(to("b"))]), named, book("c")])
  expect finding.outcome == :governed("b", :final_referral) and finding.all_missing.is_empty()
  expect finding.path == [Referral { from: "a", to: "b", rule: 0 }]
}

test "a final rule that points to its own book keeps the issue" {
  finding = fees([book("a", [final(to("a")), to("b")]), book("b")])
  expect finding.outcome == :governed("a", :kept) and finding.path.is_empty()

  // So it's alike with any other way of keeping it.
  later: List<Rule> = each([], [to("a")])
  expect fees([book("a", [final(to_if("a", "far"))] + later)]).outcome == :governed("a", :kept)
}

test "a final referral to a name that isn't on the shelf leaves the issue undecided" {
  finding = fees([book("a", [final(by_fact)])], [("home book", ["z"])])
  expect finding.outcome == :unknown_book("z") and stops(finding) == ["z"]
}

test "two rules that point to one other book are alike only if both are final or neither is" {
  others: List<Book> = [book("B", [to("C")]), book("C")]
  books = [book("A", [final(to_if("B", "x")), to("B")])] + others
  expect fees(books).outcome == waits_for(["x"])
  expect fees(books, [("x", ["yes"])]).outcome == :governed("B", :final_referral)

  onward = fees(books, [("x", ["no"])])
  expect onward.outcome == :governed("C", :kept) and stops(onward) == ["B", "C"]

  expect fees([book("A", [to_if("B", "x"), final(to("B"))])] + others).outcome == waits_for(["x"])

  both = fees([book("A", [final(to_if("B", "x")), final(to("B"))])] + others)
  expect both.outcome == :governed("B", :final_referral) and both.all_missing.is_empty()
  expect both.path == [Referral { from: "A", to: "B", rule: 1 }]
}

test "no fact is asked for on account of a book that only final referrals could reach" {
  others: List<Book> = [book("b", [to_if("c", "paid")]), book("c")]
  expect fees([book("a", [final(to_if("b", "far"))])] + others).all_missing == ["far"]
  expect fees([book("a", [final(by_fact)])] + others).all_missing == ["home book"]
  expect fees([book("a", [final(to_if("b", "far")), to("b")])] + others).all_missing
    == ["far", "paid"]
}

test "a final referral to a book that the issue has left is a circle" {
  finding = fees([book("A", [to("B")], :fall_back_to("C")), book("B", [final(to("A"))]), book("C")])
  expect finding.outcome == :governed("C", :circle) and stops(finding) == ["B", "A"]
  expect finding.elsewhere == [Alternative { start: "B", outcome: :governed("A", :final_referral) }]
}

test "a final referral is a circle just for the starts whose paths pass the book that it names" {
  case: (CirclePolicy, Text) = each((:keep, "a"), (:first_referred, "b"), (:first_repeated, "c"))
  finding = fees([
    book("apart"),
    book("a", [to("b")], case.0),
    book("b", [to("c")]),
    book("c", [to("d")]),
    book("d", [to("e")]),
    book("e", [final(to("c"))]),
    book("beside", [to("d")]),
    // This one names a book that it hasn't left, though that book is in a circle.
    book("outside", [to("last")]),
    book("last", [final(to("c"))]),
  ])

  expect finding.elsewhere.map(other => (other.start, other.outcome)) == [
    ("a", :governed(case.1, :circle)),
    ("b", :governed("b", :circle)),
    ("c", :governed("c", :circle)),
    ("d", :governed("c", :final_referral)),
    ("e", :governed("c", :final_referral)),
    ("beside", :governed("c", :final_referral)),
    ("outside", :governed("c", :final_referral)),
    ("last", :governed("c", :final_referral)),
  ]
}
