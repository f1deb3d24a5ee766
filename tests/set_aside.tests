import rulebook { Book, Objection, Rule }
import ./helpers { agreement, allowing, book, fees, final, shielding, to, to_if }

// Returns the book, the position and the reason of each agreement that's set aside.
fn listed(books: List<Book>, choice: List<Text> = ["z"]) -> List<(Text, Int, Objection)> {
  fees(books, [("choice", choice)]).set_aside
    .map(entry => (entry.book, Int(entry.rule), entry.reason))
}

const refusing = allowing([])

test "agreements are listed in path order and then rule order, once even after a circle" {
  books: List<Book> = [
    book("b", [refusing, refusing, to("a")], :fall_back_to("c")),
    book("c", [refusing]),
    shielding(book("a", [agreement, each(to("b"), final(to("b")))])),
  ]

  expect listed(books)
    == [("b", 0, :not_allowed("z")), ("b", 1, :not_allowed("z")), ("a", 0, :shielded("a"))]
}

test "a shield is the reason before a list, and the starting book's before another's" {
  books: List<Book> = [shielding(book("a", [refusing, to("b")])), shielding(book("b", [refusing]))]
  expect listed(books) == [("a", 0, :shielded("a")), ("b", 0, :shielded("a"))]
}

test "an agreement is listed after a rule that only may apply, but not after one that does" {
  rules: List<Rule> = [to_if("b", "far"), refusing, to("a"), refusing]
  expect listed([book("a", rules), book("b", [refusing])]) == [("a", 1, :not_allowed("z"))]
}

test "an agreement isn't listed unless the known facts show that it would have applied" {
  rule = each(
    Rule { ..refusing, issues: :all_but(["fees"]) },
    Rule { ..refusing, when: [:has("signed", "yes")] },
    Rule { ..refusing, when: [:lacks("choice", "z")] },
  )

  expect listed([each(book("a", [rule]), shielding(book("a", [rule])))]).is_empty()
  expect listed([shielding(book("a", [agreement]))], []).is_empty()
}

test "a shield sets aside a choice of several books" {
  expect listed([shielding(book("a", [agreement]))], ["y", "z"]) == [("a", 0, :shielded("a"))]
}

test "a book lists none if it reserves the issue, or a final referral named it" {
  other = book("b", [refusing])
  expect listed([book("a", [to("b")]), Book { ..other, reserves: ["fees"] }]).is_empty()
  expect listed([book("a", [final(to("b"))]), other]).is_empty()
  expect listed([book("a", [to("b")]), other]) == [("b", 0, :not_allowed("z"))]
}
