// Follows one issue from book to book.

import ./book { Book, Facts }
import ./shelf { Shelf }

// One step of a path. `rule` is the position, counting from 0, of the first of `from`'s rules that
// certainly applies.
pub data Referral { from: Text, to: Text, rule: Size }

// Why a book governs.
pub type Reason =
  // It refuses to give the issue up.
  | reserved
  // Its rules don't send the issue to another book.
  | kept
  // The referrals went in a circle, and the starting book's policy picked it.
  | circle

// How a path ends. Every case but the first leaves the issue undecided.
pub type Outcome =
  | governed(Text, Reason)
  // The book at the end of the path can't tell where the issue goes without these facts.
  | missing_facts(List<Text>)
  // A fact sent the issue to a book of this name, and the shelf has none.
  | unknown_book(Text)
  // This fact should name one book, and names several.
  | several_books(Text)

// Returns the governing book, or none if the issue is undecided.
pub fn Outcome.book(self) -> Str? {
  if self is :governed(name, _) { name } else { none }
}

internal data Trail { path: List<Referral>, outcome: Outcome }

internal fn follow(shelf: Shelf, start: Book, issue: Str, facts: Facts) -> Trail {
  var path = List<Referral>(), left = Set<Text>(), at = start.name
  while not left.has(at) {
    book = shelf.book(at) else return Trail { path, outcome: :unknown_book(at) }
    match book.direction(issue, facts) {
      :refers(to, rule) => {
        left.add(at)
        path.push(Referral { from: at, to, rule })
        at = to
      }
      :reserves => return Trail { path, outcome: :governed(at, :reserved) }
      :keeps => return Trail { path, outcome: :governed(at, :kept) }
      :missing_facts(missing) => return Trail { path, outcome: :missing_facts(missing) }
      :several_books(fact) => return Trail { path, outcome: :several_books(fact) }
    }
  }

  governing = match start.on_circle {
    :keep => start.name
    :first_referred => path[0].to
    :first_repeated => at
    :fall_back_to(name) => name
  }

  Trail { path, outcome: :governed(governing, :circle) }
}
