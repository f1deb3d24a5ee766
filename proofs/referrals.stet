// The lemmas behind the claims of follow.

part of referrals

proof fn stays_on_shelf(shelf: Shelf, book: Book, rule: Int, issue: Str, known: Facts, to: Str) {
  require shelf.book(book.name) == book, is_cited(rule, book, issue, known, to)

  claim if is_clear_case(shelf, issue, known) { shelf.book(to) is not none }
}
