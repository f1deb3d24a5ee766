import rulebook { Alternative, Book, Referral, Shelf, decide }
import ./helpers {
  agreement, book, by_fact, club_league_and_host, fees, final, shielded, shielding, stops, to,
  waits_for,
}

fn with_shielding_club() -> List<Book> {
  var books = club_league_and_host()
  books[0] = shielding(books[0])
  books
}

const besides_choice: List<(Text, List<Text>)> = [
  ("member", ["yes"]),
  ("venue", ["home"]),
  ("level", ["pro"]),
]

test "the starting book's shield holds at every book, and not for the other starts" {
  finding = fees(with_shielding_club(), besides_choice + [("choice", ["Host"])])
  expect finding.outcome == :governed("League", :kept)
  expect finding.path == [Referral { from: "Club", to: "League", rule: 1 }]
  expect finding.elsewhere == [
    Alternative { start: "League", outcome: :governed("Host", :final_referral) },
    Alternative { start: "Host", outcome: :governed("Host", :circle) },
  ]

  expect finding.set_aside == [shielded("Club", by: "Club"), shielded("League", by: "Club")]
}

test "no fact is asked for on account of a shielded agreement" {
  finding = fees(with_shielding_club(), besides_choice)
  expect finding.outcome == :governed("League", :kept) and finding.all_missing.is_empty()
  expect finding.path == [Referral { from: "Club", to: "League", rule: 1 }]
  expect finding.elsewhere == [
    Alternative { start: "League", outcome: waits_for(["choice"]) },
    Alternative { start: "Host", outcome: waits_for(["choice"]) },
  ]

  expect finding.set_aside.is_empty()
  expect fees(with_shielding_club()).all_missing == ["member", "venue", "level"]
}

test "a shielded agreement is passed over whatever was chosen" {
  choice: List<Text> = each(["Club"], ["Nowhere"], ["Host", "League"], [])
  finding = fees(with_shielding_club(), besides_choice + [("choice", choice)])
  expect finding.outcome == :governed("League", :kept)
}

test "any other book's shield holds only for its own rules" {
  books: List<Book> = [
    book("A", [to("B")]),
    shielding(book("B", [agreement, to("C")])),
    book("C", [agreement]),
    book("D"),
  ]
  finding = fees(books, [("choice", ["D"])])
  expect finding.outcome == :governed("D", :final_referral) and stops(finding) == ["B", "C", "D"]
  expect finding.elsewhere == [Alternative { start: "B", outcome: :governed("C", :kept) }]
  expect finding.set_aside == [shielded("B", by: "B")]

  from_b = fees(books[1..] + books[..1], [("choice", ["D"])])
  expect from_b.outcome == :governed("C", :kept)
  expect from_b.set_aside == [shielded("B", by: "B"), shielded("C", by: "B")]
}

test "a shield leaves a book's other rules and other issues alone" {
  books: List<Book> = [shielding(book("a", [agreement, final(by_fact)])), book("b"), book("c")]
  facts = Map<Text, List<Text>>.of_pairs([("choice", ["b"]), ("home book", ["c"])])
  findings = decide(Shelf(["fees", "safety"], books), "a", ["fees", "safety"], facts)
  expect findings.map(finding => finding.outcome)
    == [:governed("c", :final_referral), :governed("b", :final_referral)]
}

test "a reservation still stops every referral" {
  var books = with_shielding_club()
  books[0].reserves.push("fees")
  finding = fees(books, [("choice", ["Host"])])
  expect finding.outcome == :governed("Club", :reserved) and finding.path.is_empty()
  expect finding.set_aside.is_empty()
}
