import rulebook { Book, CaseError, CirclePolicy, Referral, Rule, Shelf, decide }
import ./helpers { ask, book, by_fact, fees, keeps, stops, to, to_if, waits_for }

test "the path has each referral, and the rule that made it" {
  books: List<Book> = [book("a", [to_if("c", "far"), to("b")]), book("b", [to("c")]), book("c")]
  finding = fees(books, [("far", ["no"])])
  expect finding.outcome == :governed("c", :kept) and finding.outcome.book() == "c"
  expect finding.path
    == [Referral { from: "a", to: "b", rule: 1 }, Referral { from: "b", to: "c", rule: 0 }]
}

test "a referral cites a rule that certainly applies, and not an earlier one that only may" {
  books: List<Book> = [book("a", [to_if("b", "far"), to("b"), to("b")]), book("b")]
  expect fees(books).path == [Referral { from: "a", to: "b", rule: 1 }]
  expect fees(books, [("far", ["yes"])]).path == [Referral { from: "a", to: "b", rule: 0 }]
}

test "a book that refers to itself keeps the issue, and makes no circle" {
  finding = fees([book("a", [to("a")], :fall_back_to("b")), book("b")])
  expect finding.outcome == :governed("a", :kept) and finding.path.is_empty()
}

test "a referral back ends under the starting book's policy" {
  case: (CirclePolicy, Text) =
    each((:keep, "a"), (:first_referred, "b"), (:first_repeated, "a"), (:fall_back_to("c"), "c"))

  // The policy's choice is final, so c's own rule isn't followed.
  finding = fees([book("a", [to("b")], case.0), book("b", [to("a")]), book("c", [to("b")])])
  expect finding.outcome == :governed(case.1, :circle) and stops(finding) == ["b", "a"]
}

test "so does a circle that leaves the starting book out" {
  case: (CirclePolicy, Text) =
    each((:keep, "a"), (:first_referred, "b"), (:first_repeated, "c"), (:fall_back_to("d"), "d"))

  finding = fees([
    book("a", [to("b")], case.0),
    book("b", [to("c")]),
    book("c", [to("d")]),
    book("d", [to("c")]),
  ])

  expect finding.outcome == :governed(case.1, :circle) and stops(finding) == ["b", "c", "d", "c"]
}

test "a long circle is followed all the way round, from every start" {
  size = 300
  finding = fees(List.filled_by(size, n => book("{n}", [to("{(n + 1) % size}")])))
  expect finding.outcome == :governed("0", :circle) and finding.path.size == size
  expect finding.elsewhere.size == size - 1
  expect finding.elsewhere.all(other => other.outcome == :governed(other.start, :circle))
}

test "a rule that takes its book from a fact moves the other issues, but not a reserved one" {
  reserving = Book { ..book("a", [by_fact]), reserves: ["safety"] }
  shelf = Shelf(["fees", "safety"], [reserving, book("b")])
  findings = decide(shelf, "a", ["safety", "fees"], Map.of_pairs([("home book", ["b"])]))
  expect findings.map(finding => finding.issue) == ["safety", "fees"]
  expect findings[0].outcome == :governed("a", :reserved) and findings[0].path.is_empty()
  expect findings[1].outcome == :governed("b", :kept)
}

test "a reserved issue can't reach such a rule by way of another book" {
  reserving = Book { ..book("a", [to("b")]), reserves: ["fees"] }
  finding = fees([reserving, book("b", [by_fact]), book("c")], [("home book", ["c"])])
  expect finding.outcome == :governed("a", :reserved)
}

test "another book's reservation counts only if the issue reaches it" {
  reserving = Book { ..book("b", [to("a")]), reserves: ["fees"] }
  expect fees([book("a", [to("b")]), reserving]).outcome == :governed("b", :reserved)
  expect fees([book("a"), reserving]).outcome == :governed("a", :kept)
}

test "a missing fact stops the path at the book that needs it" {
  finding = fees([book("a", [to("b")]), book("b", [to_if("a", "far")])])
  expect finding.outcome == waits_for(["far"]) and stops(finding) == ["b"]
  expect finding.outcome.book() is none
}

test "a fact that names an unknown book, or several, leaves the issue undecided" {
  books: List<Book> = [book("a", [by_fact, to("b")]), book("b")]
  expect fees(books, [("home book", ["z"])]).outcome == :unknown_book("z")
  expect fees(books, [("home book", ["a", "b"])]).outcome == :several_books("home book")
}

test "a fact may have several values, unless the deciding rule takes its book from it" {
  for_members = Rule { when: [:has("member of", "b")], refer_to: :book("b") }
  by_membership = Rule { refer_to: :named_by("member of") }
  facts: List<(Text, List<Text>)> = [("member of", ["a", "b"])]
  expect fees([book("a", [for_members, by_membership]), book("b")], facts).outcome
    == :governed("b", :kept)
  expect fees(
    [book("a", [by_fact, for_members]), book("b")],
    facts + [("home book", ["b", "a"])],
  ).outcome == :several_books("home book")
}

test "names and values are compared exactly" {
  books: List<Book> = [book("a", [to_if("b", "far"), by_fact]), book("b"), book("B")]
  expect fees(books, [("far", ["Yes", "yes "]), ("home book", [])]).outcome == :governed("a", :kept)
  expect fees(books, [("Far", ["yes"]), ("far ", ["yes"]), ("home book", [])]).outcome
    == waits_for(["far"])
  expect fees(books, [("far", []), ("home book", ["B"])]).outcome == :governed("B", :kept)
  expect fees(books, [("far", []), ("home book", ["b", "B"])]).outcome
    == :several_books("home book")

  // A blank is a name like any other, and doesn't mean that the fact names no book.
  name: Text = each(" b", "")
  expect fees(books, [("far", []), ("home book", [name])]).outcome == :unknown_book(name)
}

test "one undecided issue doesn't hold up another" {
  rule = Rule { ..by_fact, issues: :only(["fees"]) }
  findings = decide(Shelf(["fees", "safety"], [book("a", [rule])]), "a", ["fees", "safety"], Map())
  expect findings.map(finding => finding.outcome)
    == [waits_for(["home book"]), :governed("a", :kept)]
}

test "an issue that's asked about twice has a finding each time" {
  books: List<Book> = [Book { ..book("Club", [to("League")]), reserves: ["costs"] }, book("League")]
  findings = ask(books, ["fees", "costs", "fees"], ties: [])
  expect findings.map(finding => finding.issue) == ["fees", "costs", "fees"]
  expect findings[0] == findings[2]
  expect findings[0].outcome == :governed("League", :kept) and findings[0].elsewhere.is_empty()
  expect findings[1].outcome == :governed("Club", :reserved)
  expect findings[1].elsewhere == [keeps("League")]
}

test "a case has to name a book and issues that the shelf knows" {
  shelf = Shelf(["fees"], [book("a")])
  expect decide(shelf, "z", ["fees"], Map()) fails :unknown_start("z")
  expect decide(shelf, "a", ["fees", "Fees"], Map()) fails :unknown_issue("Fees")
  expect decide(shelf, "a", [], Map()).is_empty()
}

expect "{CaseError.unknown_start("z")}" == `the starting book "z" isn't on the shelf`
expect "{CaseError.unknown_issue("z")}" == `"z" isn't a listed issue`
