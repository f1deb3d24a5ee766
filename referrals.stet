// Follows one issue from book to book.

part proofs/referrals

import ./book {
  Book, Facts, Raised, Rule, Stop, always_sends, asked_for, choice_of, completes, has_one_way,
  is_about, is_cited, is_final_rule, is_listed, is_torn, may_refer, mentions, needs, needs_nothing,
  sends, sends_finally, settles, topic_of,
}
import ./shelf { Shelf }

// One step of a path. `rule` is the position, counting from 0, of the first of `from`'s rules that
// certainly applies.
pub data Referral { from: Text, to: Text, rule: Size }

// Why a book governs.
pub type Reason =
  // It refuses to give the issue up.
  | reserved
  // Its rules don't send the issue to another book.
  | kept
  // The referrals went in a circle, and the starting book's policy picked it.
  | circle
  // A final referral named it, so its own rules and reservations weren't read.
  | final_referral

// How a path ends. Every case but the first leaves the issue undecided.
pub type Outcome =
  | governed(Text, Reason)
  // The book at the end of the path can't tell where the issue goes without these facts. The list
  // is shared, since thousands of starts may wait for the same thousands of facts.
  | missing_facts(Frozen<List<Text>>)
  // A fact sent the issue to a book of this name, and the shelf has none.
  | unknown_book(Text)
  // This fact should name one book, and names several.
  | several_books(Text)

// Returns the governing book, or none if the issue is undecided.
pub fn Outcome.book(self) -> Str? {
  if self is :governed(name, _) { name } else { none }
}

internal data Trail { path: List<Referral>, outcome: Outcome }

// Returns how many books' rules were read. That's each book that the path left, and the one that it
// ends at if that book's own rules stopped it.
internal fn Trail.read_count(self) -> Int {
  match @outcome {
    :governed(_, :kept) | :missing_facts(_) | :several_books(_) => @path.size + 1
    :governed(_, :reserved | :circle | :final_referral) | :unknown_book(_) => @path.size
  }
}

internal fn follow(shelf: Shelf, start: Book, raised: Raised, facts: Facts) -> Trail {
  proved require shelf.entry(start.name) == start

  claim terminates
  claim never panics
  claim is_trail(result, shelf, start, raised, facts)
  claim if is_listed(raised.issue, start.reserves) {
    result.outcome == :governed(start.name, :reserved) and result.path.is_empty()
  }

  claim if is_clear_case(shelf, topic_of(raised.issue), facts) { result.outcome is :governed(_, _) }
  claim keeps_order(result, shelf, start.name, raised, facts)
  claim takes_steps(result, shelf, start, raised, facts)

  var path = List<Referral>(), left = Set<Text>(), at = start.name
  while not left.has(at) {
    invariant at == end_of(path, start.name) and is_path(path, shelf, start.name, raised, facts)
    invariant not ends_finally(path, shelf)
    invariant every name: Text { left.has(name) == has_left(path, name) }
    invariant if is_listed(raised.issue, start.reserves) { path.is_empty() }
    invariant if is_clear_case(shelf, topic_of(raised.issue), facts) { shelf.entry(at) is not none }
    invariant every referral in path { is_step(referral, shelf, raised, facts) }
    decreases shelf.names().size - path.size

    proof pigeonhole(path, referral => referral.from, shelf.names())
    book = shelf.book(at) else return Trail { path, outcome: :unknown_book(at) }
    match book.direction(raised, facts) {
      :refers(to, rule) => {
        // A fixed target was checked with the shelf, so only a fact can name an unknown book.
        proof stays_on_shelf(shelf, book, rule, raised, facts, to)
        left.add(at)
        path.push(Referral { from: at, to, rule })
        at = to
      }
      :refers_finally(to, rule) => {
        proof stays_on_shelf(shelf, book, rule, raised, facts, to)
        path.push(Referral { from: at, to, rule })
        if not left.has(to) { return Trail { path, outcome: final_outcome(shelf, to) } }
        return Trail { path, outcome: circle_outcome(start, path[0].to, to) }
      }
      :stops(stop) => {
        // This keeps an importer's search short. See proofs/README.md.
        proof stops_rightly(stop, path, shelf, start, book, raised, facts)
        return Trail { path, outcome: stop_outcome(book, stop) }
      }
    }
  }

  Trail { path, outcome: circle_outcome(start, path[0].to, at) }
}

// Returns the outcome of a path that this book stops.
internal fn stop_outcome(book: Book, take stop: Stop) -> Outcome {
  match take stop {
    :reserves => :governed(book.name, :reserved)
    :keeps => :governed(book.name, :kept)
    :missing_facts(missing) => :missing_facts(Frozen.of(missing))
    :several_books(fact) => :several_books(fact)
  }
}

// Returns the outcome of a final referral that doesn't close a circle.
internal fn final_outcome(shelf: Shelf, to: Str) -> Outcome {
  if shelf.book(to) is none { :unknown_book(to) } else { :governed(to, :final_referral) }
}

internal fn circle_outcome(start: Book, first_referred: Str, first_repeated: Str) -> Outcome {
  governing = match start.on_circle {
    :keep => start.name
    :first_referred => first_referred
    :first_repeated => first_repeated
    :fall_back_to(name) => name
  }

  :governed(governing, :circle)
}

// The claims are written in these terms.

// Whether both the trail's path and its outcome are right for the issue, from this start.
internal spec fn is_trail(
  trail: Trail,
  shelf: Shelf,
  start: Book,
  raised: Raised,
  known: Facts,
) -> Bool {
  is_path(trail.path, shelf, start.name, raised, known)
    and is_ending(trail.outcome, trail.path, shelf, start, raised, known)
}

// Whether the referrals lead on from the start, leave no book twice, and are each what that book's
// rules say, whatever the missing facts turn out to be. Each also has to cite the right rule, and
// only the last may be final.
internal spec fn is_path(
  path: [Referral],
  shelf: Shelf,
  start: Str,
  raised: Raised,
  known: Facts,
) -> Bool {
  (path.size == 0 or path[0].from == start)
    and (every i in 1..path.size {
      path[i].from == path[i - 1].to and not is_final(path[i - 1], shelf)
    })
    and path.all_distinct(referral => referral.from)
    and every referral in path {
      referral.to != referral.from
        and shelf.entry(referral.from) is some(book)
        and always_sends(book, raised, known, referral.to)
        and needs_nothing(book, raised, known)
        and is_cited(referral.rule, book, raised, known, referral.to)
    }
}

// Whether it's right for the path to end with this outcome.
internal spec fn is_ending(
  outcome: Outcome,
  path: [Referral],
  shelf: Shelf,
  start: Book,
  raised: Raised,
  known: Facts,
) -> Bool {
  end = end_of(path, start.name)
  if has_left(path, end) {
    return outcome is :governed(name, :circle) and match start.on_circle {
      :keep => name == start.name
      :first_referred => name == path[0].to
      :first_repeated => name == end
      :fall_back_to(fallback) => name == fallback
    }
  }

  book = shelf.entry(end) else return outcome is :unknown_book(name) and name == end
  if ends_finally(path, shelf) {
    return outcome is :governed(name, :final_referral) and name == end
  }

  (outcome is :missing_facts(_)) != needs_nothing(book, raised, known) and match outcome {
    :governed(name, reason) => {
      name == end
        and always_sends(book, raised, known, end)
        and reason == if is_listed(raised.issue, book.reserves) { :reserved } else { :kept }
    }
    :missing_facts(missing) => {
      missing.size > 0
        and settles(missing, book, raised, known)
        and (every fact in missing { not known.has(fact) })
        and every fact: Text { missing.has(fact) == needs(book, raised, known, fact) }
    }
    :several_books(fact) => every world: Facts {
      if completes(world, known) { is_torn(book, raised, world, fact) }
    }
    :unknown_book(_) => false
  }
}

// Whether the facts that stopped the path, if any did, are listed just as its last book lists them.
internal spec fn keeps_order(
  trail: Trail,
  shelf: Shelf,
  start: Text,
  raised: Raised,
  known: Facts,
) -> Bool {
  if trail.outcome is :missing_facts(missing) {
    shelf.entry(end_of(trail.path, start)) is some(last)
      and asked_for(last.direction(raised, known)) == missing.value
  }
}

// Whether the trail is made of its books' steps.
internal spec fn takes_steps(
  trail: Trail,
  shelf: Shelf,
  start: Book,
  raised: Raised,
  known: Facts,
) -> Bool {
  opaque

  end = end_of(trail.path, start.name)
  (every referral in trail.path { is_step(referral, shelf, raised, known) })
    and if has_left(trail.path, end) {
      trail.outcome == circle_outcome(start, trail.path[0].to, end)
    } else if ends_finally(trail.path, shelf) {
      trail.outcome == final_outcome(shelf, end)
    } else if shelf.entry(end) is some(last) {
      last.direction(raised, known) is :stops(stop) and trail.outcome == stop_outcome(last, stop)
    } else {
      trail.outcome == :unknown_book(end)
    }
}

spec fn is_step(referral: Referral, shelf: Shelf, raised: Raised, known: Facts) -> Bool {
  shelf.entry(referral.from) is some(book)
    and book.direction(raised, known)
      == if is_final(referral, shelf) {
        :refers_finally(referral.to, referral.rule)
      } else {
        :refers(referral.to, referral.rule)
      }
}

// Whether the rule that the referral cites is final.
internal spec fn is_final(referral: Referral, shelf: Shelf) -> Bool {
  shelf.entry(referral.from) is some(book)
    and book.rules.get(referral.rule) is some(rule)
    and is_final_rule(rule)
}

internal spec fn ends_finally(path: [Referral], shelf: Shelf) -> Bool {
  path.size > 0 and is_final(path[path.size - 1], shelf)
}

// Whether every fact that the books read on this issue is known, and each that a rule takes its
// book from names one book on the shelf at most.
internal spec fn is_clear_case(shelf: Shelf, issue: Str, known: Facts) -> Bool {
  every name: Text {
    if shelf.entry(name) is some(book) {
      every rule in book.rules {
        if is_about(rule, issue) { has_clear_facts(rule, shelf, known) }
      }
    }
  }
}

spec fn has_clear_facts(rule: Rule, shelf: Shelf, known: Facts) -> Bool {
  (every fact: Text {
    if mentions(rule, fact) { known.has(fact) }
  })
    and if choice_of(rule.refer_to) is some(choice) and known.get(choice) is some(names) {
      every name in names { name == names[0] and shelf.entry(name) is not none }
    }
}

// Whether the path leaves the book, or ends there other than by a final referral.
internal spec fn was_read(name: Str, path: [Referral], shelf: Shelf, start: Text) -> Bool {
  opaque

  has_left(path, name) or (name == end_of(path, start) and not ends_finally(path, shelf))
}

internal spec fn end_of(path: [Referral], start: Text) -> Text {
  if path.size == 0 { start } else { path[path.size - 1].to }
}

internal spec fn has_left(path: [Referral], name: Str) -> Bool {
  any referral in path { referral.from == name }
}
