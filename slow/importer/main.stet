// A program that relies on each group of the README's promises, in claims of its own.
// slow/release.sh releases it as a user would.

must not panic

import rulebook { Book, Facts, Finding, Shelf, Ties, decide }

fn shelve(issues: [Text], books: [Book]) -> Shelf {
  claim terminates
  claim if succeeds {
    every book in books { result.book(book.name) == book }
  }

  Shelf(issues, books)
}

fn rule_on(shelf: Shelf, start: Str, issue: Text, facts: Facts, ties: Ties) -> Finding {
  claim terminates
  claim if succeeds { result.issue == issue }

  // The path and the outcome.
  claim if succeeds and result.outcome is :governed(name, _) { shelf.book(name) is not none }
  claim if succeeds and shelf.book(start) is some(first) and first.reserves.has(issue) {
    result.outcome == :governed(start, :reserved)
  }

  // Reservations, agreements and shields, with any ties.
  claim if succeeds {
    every referral in result.path {
      shelf.book(referral.from) is some(from)
        and not from.reserves.has(issue)
        and from.rules.get(referral.rule) is some(rule)
        and not (from.shields.has(issue) and rule.refer_to is :agreed(_) | :agreed_among(_, _))
    }
  }

  claim if succeeds {
    result.followed is none or result.followed == ties.get(issue)
  }

  // Missing facts and other starts.
  claim if succeeds {
    every fact in result.all_missing { not facts.has(fact) }
  }

  claim if succeeds {
    every other in result.elsewhere { other.start != start }
  }

  decide(shelf, start, [issue], facts, ties)[0]
}

fn main() {
  shelf = shelve(["fees"], [Book { name: "Club", on_circle: :keep }])
  Console.print(rule_on(shelf, "Club", "fees", Facts(), Ties()).outcome.book() else "undecided")
}
