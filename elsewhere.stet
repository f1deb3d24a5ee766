// Finds the other starting books that would change the answer.

part of rulebook

import ./survey { Survey }

// Returns each other start with its outcome, unless the same book governs as in the one `found`.
fn alternatives(
  shelf: Shelf,
  start: Str,
  issue: Issue,
  facts: Facts,
  found: Outcome,
) -> List<Alternative> {
  claim every shown: Alternative {
    result.has(shown)
      == (shelf.entry(shown.start) is some(other)
        and shown.outcome == follow(shelf, other, raised_at(other, issue), facts).outcome
        and is_alternative(shown, start, found))
  }

  claim is_in_order(result, shelf.names())

  // A start's shield changes what every book does, so the starts that have one need a survey of
  // their own. Each of the two is only made if some start needs it.
  var surveys = Map<Bool, Survey>()
  names = shelf.names()
  var different = List<Alternative>()
  for at, name in names {
    invariant every shown: Alternative {
      different.has(shown)
        == (names[..at].has(shown.start)
          and shelf.entry(shown.start) is some(first)
          and shown.outcome == follow(shelf, first, raised_at(first, issue), facts).outcome
          and is_alternative(shown, start, found))
    }

    invariant every is_shielded_by_start, survey in surveys {
      every first: Book {
        if shelf.entry(first.name) == first
            and raised_at(first, issue).is_shielded_by_start == is_shielded_by_start {
          survey.outcome(first) == follow(shelf, first, raised_at(first, issue), facts).outcome
        }
      }
    }

    invariant every shown in different { position(shown.start, names) < at }

    if name == start { continue }
    other = shelf.book(name) else panic("the shelf has a book for each of its names")
    raised = other.raise(issue)
    outcome = surveys
      .get_or_insert_by(raised.is_shielded_by_start, () => Survey(shelf, raised, facts))
      .outcome(other)

    // Two undecided outcomes may still come apart once the facts are known.
    is_same = found.book() is not none and outcome.book() == found.book()
    if not is_same { different.push(Alternative { start: name, outcome }) }
  }

  different
}

// The claims are written in these terms.

// Whether this is another start, and its outcome isn't known to have the same governing book as the
// one that was found.
spec fn is_alternative(shown: Alternative, start: Str, found: Outcome) -> Bool {
  is_same = found is :governed(here, _) and shown.outcome is :governed(there, _) and here == there
  shown.start != start and not is_same
}

spec fn is_in_order(shown: [Alternative], names: [Text]) -> Bool {
  every i in 1..shown.size {
    position(shown[i - 1].start, names) < position(shown[i].start, names)
  }
}

spec fn position(name: Str, names: [Text]) -> Int {
  names.find_where(each => each == name) else names.size
}
