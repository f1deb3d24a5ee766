// Picks the rulebook that governs each issue in a case, when several books have their own rules for
// deferring to one another.

pub module

import ./book
import ./referrals { follow }
import ./shelf

pub type Book = book.Book
pub type CirclePolicy = book.CirclePolicy
pub type Condition = book.Condition
pub type Facts = book.Facts
pub type Outcome = referrals.Outcome
pub type Reason = referrals.Reason
pub type Referral = referrals.Referral
pub type Rule = book.Rule
pub type Scope = book.Scope
pub type Shelf = shelf.Shelf
pub type ShelfError = shelf.ShelfError
pub type Target = book.Target

// What was found for one issue of a case.
pub data Finding {
  issue: Text,
  outcome: Outcome,
  // The referrals that were followed, in order. It's empty if the issue never left the starting
  // book. After a circle, the last one leads back to a book that came earlier.
  path: List<Referral>,
}

pub type CaseError = unknown_start(Text) | unknown_issue(Text)

CaseError is Shown {
  fn text(self) -> Text {
    match self {
      :unknown_start(book) => "the starting book \"{book}\" isn't on the shelf"
      :unknown_issue(issue) => "\"{issue}\" isn't a listed issue"
    }
  }
}

// Follows each issue's referrals from the book named `start`, and returns a finding for each, in
// the same order. An issue that can't be decided doesn't hold up the others.
pub fn decide(shelf: Shelf, start: Str, issues: [Text], facts: Facts) -> List<Finding>
    fails CaseError {
  first = shelf.book(start) else fail :unknown_start(start)
  for issue in issues {
    if not shelf.has_issue(issue) { fail :unknown_issue(issue) }
  }

  issues.map(issue => examine(shelf, first, issue, facts))
}

fn examine(shelf: Shelf, start: Book, issue: Str, facts: Facts) -> Finding {
  trail = follow(shelf, start, issue, facts)
  Finding { issue, outcome: trail.outcome, path: trail.path }
}
