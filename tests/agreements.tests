import rulebook { Alternative, Book, Finding, Referral, Rule, SetAside }
import ./helpers {
  agreement, allowing, ask, book, club_league_and_host, fees, stops, to, to_if, waits_for,
}

test "the book that was agreed on governs" {
  finding = fees(club_league_and_host(each(agreement, allowing(["League", "Host"]))), [
    ("choice", ["Host"]),
  ])
  expect finding.outcome == :governed("Host", :final_referral) and finding.all_missing.is_empty()
  expect finding.path == [Referral { from: "Club", to: "Host", rule: 0 }]
    and finding.set_aside.is_empty()
  expect finding.elsewhere == [Alternative { start: "Host", outcome: waits_for(["level"]) }]
}

test "another rule that takes its book from a fact isn't an agreement" {
  finding =
    fees(club_league_and_host(Rule { refer_to: :named_by("choice") }), [("choice", ["Host"])])
  expect finding.outcome == waits_for(["level"]) and stops(finding) == ["Host"]
}

test "an agreement has a scope and conditions" {
  books: List<Book> = [book("a", [Rule { ..agreement, when: [:has("signed", "yes")] }]), book("b")]
  expect fees(books, [("choice", ["b"])]).outcome == waits_for(["signed"])
  expect fees(books, [("signed", ["no"])]).outcome == :governed("a", :kept)
  expect fees([book("a", [Rule { ..agreement, issues: :all_but(["fees"]) }])]).outcome
    == :governed("a", :kept)
}

test "a choice that isn't allowed is passed over" {
  books = club_league_and_host(allowing(["League"]))
  finding = fees(books, [("choice", ["Host"]), ("member", ["no"])])
  expect finding.outcome == :governed("Club", :kept) and finding.path.is_empty()
  expect finding.set_aside == [SetAside { book: "Club", rule: 0, reason: :not_allowed("Host") }]

  torn = fees(books, [("choice", ["Host", "League"]), ("member", ["no"])])
  expect torn.outcome == :several_books("choice") and torn.set_aside.is_empty()
}

test "that goes for the rule's own book, a name that isn't on the shelf and an empty list" {
  rule = Rule { ..allowing(each([], ["c"])), when: each([], [:has("signed", "yes")]) }
  choice: List<Text> = each(["a"], ["z"], ["b", "b"])
  finding = fees([book("a", [rule, to("b")]), book("b"), book("c")], [("choice", choice)])
  expect finding.outcome == :governed("b", :kept)
  expect finding.path == [Referral { from: "a", to: "b", rule: 1 }]
}

test "an empty choice is passed over, and one of several books is undecided, whatever is allowed" {
  books = club_league_and_host(each(agreement, allowing(["League"]), allowing([])))
  expect fees(books, [("choice", []), ("member", ["no"])]).outcome == :governed("Club", :kept)
  expect fees(books, [("choice", ["Host", "League"]), ("member", ["no"])]).outcome
    == :several_books("choice")
  expect fees(books, [("member", ["no"])]).outcome == waits_for(["choice"])
}

test "an agreement with no list may keep the issue, or name a book that isn't on the shelf" {
  books: List<Book> = [book("a", [agreement, to("b")]), book("b")]
  expect fees(books, [("choice", ["a"])]).outcome == :governed("a", :kept)
  expect fees(books, [("choice", ["z"])]).outcome == :unknown_book("z")

  // A blank choice doesn't mean that nothing was agreed.
  expect fees(books, [("choice", [""])]).outcome == :unknown_book("")
}

test "a missing choice adds no facts of the books that could be chosen" {
  books = club_league_and_host(allowing(["Host"]))
  expect fees(books, [("member", ["no"])]).all_missing == ["choice"]

  finding = fees(books)
  expect finding.outcome == waits_for(["choice", "member"])
  expect finding.all_missing == ["choice", "member", "venue", "level"]
}

test "an agreement isn't alike with an ordinary referral to the book that was chosen" {
  books: List<Book> = [book("a", [to_if("b", "far"), agreement]), book("b")]
  expect fees(books, [("choice", ["b"])]).outcome == waits_for(["far"])
}

test "a reservation stops its book's agreement, but isn't read in the book that was chosen" {
  reserving = Book { ..book("b", [agreement]), reserves: ["fees"] }
  expect fees([reserving, book("a")], [("choice", ["a"])]).outcome == :governed("b", :reserved)
  expect fees([book("a", [agreement]), reserving], [("choice", ["b"])]).outcome
    == :governed("b", :final_referral)
}

test "an agreement moves the other issues, but not a reserved one" {
  books: List<Book> = [Book { ..book("a", [agreement]), reserves: ["discipline"] }, book("b")]
  findings = ask(books, ["discipline", "fees"], [("choice", ["b"])])
  expect findings[0].outcome == :governed("a", :reserved) and findings[0].path.is_empty()
  expect findings[1].outcome == :governed("b", :final_referral)
}

test "a reserved issue can't reach an agreement by way of another book" {
  reserving = Book { ..book("a", [to("b")]), reserves: ["fees"] }
  finding = fees([reserving, book("b", [agreement]), book("c")], [("choice", ["c"])])
  expect finding.outcome == :governed("a", :reserved)
}

test "a circle's policy overrules an agreement, which isn't then listed as set aside" {
  books: List<Book> = [book("Club", [to("League")], :first_referred), book("League", [agreement])]
  expect fees(books, [("choice", ["Club"])]) == Finding {
    issue: "fees",
    outcome: :governed("League", :circle),
    path: [
      Referral { from: "Club", to: "League", rule: 0 },
      Referral { from: "League", to: "Club", rule: 0 },
    ],
    set_aside: [],
    all_missing: [],
    elsewhere: [Alternative { start: "League", outcome: :governed("Club", :final_referral) }],
  }
}
