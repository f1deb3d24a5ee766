import ./book { Rule, Scope }

const club = Book { name: "club", on_circle: :keep }
const league = Book { name: "league", on_circle: :keep }

test "a book may point to one that's listed after it" {
  deferring = Book {
    ..club,
    on_circle: :fall_back_to("league"),
    rules: [Rule { issues: :only(["fees"]), refer_to: :book("league") }],
    reserves: ["safety"],
  }

  shelf = Shelf(["fees", "safety"], [deferring, league])
  expect shelf.book("club") == deferring and shelf.book("host") is none
}

test "a shelf keeps its books' order, and an issue may be listed twice" {
  shelf = Shelf(["fees", "safety", "fees"], [league, club])
  expect shelf.names() == ["league", "club"]
  expect shelf.has_issue("fees") and shelf.has_issue("safety") and not shelf.has_issue("Fees")
  expect Shelf([], []).names().is_empty()
}

test "two books can't have one name" {
  expect Shelf([], [club, league, club]) fails :duplicate_book("club")
}

test "a rule or a circle policy can't point to a book that isn't there" {
  book = each(
    Book { ..club, rules: [Rule { refer_to: :book("host") }] },
    Book { ..club, on_circle: :fall_back_to("host") },
  )

  expect Shelf([], [league, book]) fails :unknown_book("club", "host")
}

test "an agreement can't allow a book that isn't there" {
  book = Book { ..club, rules: [Rule { refer_to: :agreed_among("choice", ["league", "Hots"]) }] }
  expect Shelf([], [league, book]) fails :unknown_book("club", "Hots")
}

test "a misspelled issue is refused" {
  expect Shelf(["safety"], [Book { ..club, reserves: ["Safety"] }]) fails :unknown_issue(
    "club",
    "Safety",
  )

  expect Shelf(["fees"], [Book { ..club, shields: ["fees", "feez"] }]) fails :unknown_issue(
    "club",
    "feez",
  )

  scope: Scope = each(:only(["fees", "fess"]), :all_but(["fess"]))
  book = Book { ..club, rules: [Rule { issues: scope, refer_to: :book("league") }] }
  expect Shelf(["fees"], [book, league]) fails :unknown_issue("club", "fess")
}

expect "{ShelfError.duplicate_book("club")}" == `two books are named "club"`
expect "{ShelfError.unknown_book("a", "b")}" == `"a" points to "b", which isn't on the shelf`
expect "{ShelfError.unknown_issue("a", "b")}" == `"a" mentions "b", which isn't a listed issue`
