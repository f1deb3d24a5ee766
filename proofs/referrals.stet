// The lemmas behind the claims of follow, and what those claims imply.

part of referrals

proof fn stays_on_shelf(
  shelf: Shelf,
  book: Book,
  rule: Int,
  raised: Raised,
  known: Facts,
  to: Str,
) {
  require shelf.entry(book.name) == book, is_cited(rule, book, raised, known, to)

  claim if is_clear_case(shelf, topic_of(raised.issue), known) { shelf.entry(to) is not none }
}

proof fn stops_rightly(
  stop: Stop,
  path: [Referral],
  shelf: Shelf,
  start: Book,
  book: Book,
  raised: Raised,
  known: Facts,
) {
  require book.name == end_of(path, start.name), shelf.entry(book.name) == book
  require not has_left(path, book.name), not ends_finally(path, shelf)
  require book.direction(raised, known) == :stops(stop)

  spec outcome = stop_outcome(book, stop)

  claim is_ending(outcome, path, shelf, start, raised, known)
  claim if is_clear_case(shelf, topic_of(raised.issue), known) { outcome is :governed(_, _) }
}

// Unless it's the book that stopped the path, a book that was read needs no fact, and unless it's
// finally, can only refer the issue to another that was read.
internal proof fn keeps_to_path(
  trail: Trail,
  shelf: Shelf,
  start: Book,
  raised: Raised,
  known: Facts,
  book: Book,
) {
  require is_trail(trail, shelf, start, raised, known)
  require shelf.entry(book.name) == book, was_read(book.name, trail.path, shelf, start.name)
  require trail.outcome is not :missing_facts(_) or book.name != end_of(trail.path, start.name)

  claim needs_nothing(book, raised, known)
  claim every to: Text {
    if may_refer(book, raised, known, to) { was_read(to, trail.path, shelf, start.name) }
  }

  prove completes(known, known)

  // Each referral leads to the book that the next one leaves, or else to the end.
  prove every i in 0..trail.path.size {
    is_final(trail.path[i], shelf) or was_read(trail.path[i].to, trail.path, shelf, start.name)
  }

  prove every to: Text {
    if may_refer(book, raised, known, to) { was_read(to, trail.path, shelf, start.name) }
  } by {
    has_one_way(book, raised, known, to)
  }
}

// A book that reserves the issue ends the path, if it's read.
internal proof fn reserving_books_govern(
  trail: Trail,
  shelf: Shelf,
  start: Book,
  raised: Raised,
  known: Facts,
) {
  require is_trail(trail, shelf, start, raised, known)

  claim every name: Text {
    if shelf.entry(name) is some(book)
        and is_listed(raised.issue, book.reserves)
        and was_read(name, trail.path, shelf, start.name) {
      trail.outcome == :governed(name, :reserved) and not has_left(trail.path, name)
    }
  }

  prove completes(known, known)
}
