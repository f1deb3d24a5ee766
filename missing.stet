// Looks past the book where a path stops, so that a caller can collect all the facts in one round.

part proofs/missing

import ./book {
  Book, Facts, Raised, agree_on, asked_for, completes, may_refer, needs, needs_nothing, sends,
  sends_finally, settles,
}
import ./referrals {
  Outcome, Referral, Trail, end_of, ends_finally, keeps_order, is_path, is_trail, keeps_to_path,
  was_read,
}
import ./shelf { Shelf }

// Returns the missing facts of every book that the issue may reach without a final referral,
// nearest first. Only the claims use `trail`, which is what `follow` found.
internal fn missing_facts(
  shelf: Shelf,
  first: Book,
  raised: Raised,
  facts: Facts,
  trail: ProofOnly<Trail>,
) -> List<Text> {
  proved require shelf.entry(first.name) == first

  // This isn't a `proved require`. See proofs/README.md.
  spec is_ordered_trail = is_trail(trail, shelf, first, raised, facts)
    and keeps_order(trail, shelf, first.name, raised, facts)

  claim never panics
  claim every fact in result { not facts.has(fact) }
  claim settles_routes(result, shelf, first.name, raised, facts)
  claim every fact: Text {
    result.has(fact) == is_wanted(fact, shelf, first.name, raised, facts)
  }

  claim if is_ordered_trail { fits_outcome(result, trail.outcome) }
  claim result.all_distinct(fact => fact)

  start = first.name
  var unseen = Set.of(shelf.names()), queue = Deque<Text>(), missing = Set<Text>()
  spec var done: [Text] = []
  proof reaches_start(shelf, start, raised, facts)
  unseen.swap_remove(start)
  queue.push_back(start)
  while queue.pop_front() is some(name) {
    decreases queue.size + unseen.size
    invariant not unseen.has(start) and every each in queue.items() { not unseen.has(each) }
    invariant every each in unseen { shelf.entry(each) is not none }
    invariant every each in queue.items() { shelf.entry(each) is not none }
    invariant every each: Text {
      if shelf.entry(each) is not none {
        unseen.has(each) or queue.items().has(each) or done.has(each)
      }
    }

    invariant every each in done { is_explored(each, missing, unseen, shelf, raised, facts) }
    invariant every each in done { is_searched(each, missing, unseen, shelf, raised, facts) }
    invariant every each in queue.items() { may_reach(each, shelf, start, raised, facts) }
    invariant every fact in missing { is_wanted(fact, shelf, start, raised, facts) }

    // The search keeps to the path until it finds the first missing fact.
    invariant if is_ordered_trail {
      if missing.is_empty() {
        every each in queue.items() { was_read(each, trail.path, shelf, start) }
      } else {
        fits_outcome(missing.keys(), trail.outcome)
      }
    }

    book = shelf.book(name) else panic("only the shelf's books are queued")
    spec was_missing = missing
    spec was_unseen = unseen

    direction = book.direction(raised, facts)
    if direction is :stops(:missing_facts(needed)) { add_in_order(edit missing, needed) }
    spec asked = asked_for(direction)
    prove if is_ordered_trail
        and trail.outcome is :missing_facts(stopped)
        and name == end_of(trail.path, start) {
      stopped.value == asked
    }

    proof if is_ordered_trail {
      still_fits(book, asked, was_missing, missing, trail, shelf, first, raised, facts)
    }

    targets = book.possible_targets(raised, facts) else unseen.keys()
    prove every target in targets { may_reach(target, shelf, start, raised, facts) } by {
      reaches_next(name, target, shelf, start, raised, facts)
    }

    prove if is_ordered_trail and missing.is_empty() {
      every target in targets { was_read(target, trail.path, shelf, start) }
    }

    queue_unseen(edit queue, edit unseen, targets)
    prove every each in done { is_explored(each, missing, unseen, shelf, raised, facts) } by {
      stays_explored(each, was_missing, was_unseen, missing, unseen, shelf, raised, facts)
    }

    prove every each in done { is_searched(each, missing, unseen, shelf, raised, facts) } by {
      stays_searched(each, was_missing, was_unseen, missing, unseen, shelf, raised, facts)
    }

    prove every each in unseen { not targets.has(each) and was_unseen.has(each) }
    prove every each in unseen { not may_refer(book, raised, facts, each) }
    proof now_searched(name, book, missing, unseen, shelf, raised, facts)
    proof now_explored(name, book, asked, missing, unseen, shelf, raised, facts)
    spec done = done + [name]
  }

  proof explored_books_settle(missing, unseen, shelf, start, raised, facts)
  proof search_is_complete(missing, unseen, shelf, start, raised, facts)
  proof if is_ordered_trail { wants_what_stopped(trail, shelf, first, raised, facts) }
  missing.keys()
}

fn queue_unseen(edit queue: Deque<Text>, edit unseen: Set<Text>, targets: [Text]) {
  claim every name: Text {
    unseen.has(name) == ((old unseen).has(name) and not targets.has(name))
      and queue.items().has(name)
        == ((old queue).items().has(name) or ((old unseen).has(name) and targets.has(name)))
  }

  claim queue.size + unseen.size == (old queue).size + (old unseen).size

  for target in targets {
    if unseen.swap_remove(target) { queue.push_back(target) }
  }
}

// This is `Set.extend`, whose claims don't give the order of the new items.
fn add_in_order(edit missing: Set<Text>, needed: [Text]) {
  claim every fact: Text {
    missing.has(fact) == ((old missing).has(fact) or needed.has(fact))
  }

  claim (old missing).keys().is_prefix_of(missing.keys())
  claim if (old missing).is_empty() and needed.all_distinct(fact => fact) {
    missing.keys() == needed
  }

  for fact in needed { missing.add(fact) }
}

// Whether the list begins with the facts that stopped the path, or is empty if none did.
internal spec fn fits_outcome(all_missing: [Text], outcome: Outcome) -> Bool {
  opaque

  if outcome is :missing_facts(stopped) {
    stopped.is_prefix_of(all_missing)
  } else {
    all_missing.size == 0
  }
}

// Whether a book that the issue may reach needs the fact.
internal spec fn is_wanted(
  fact: Str,
  shelf: Shelf,
  start: Str,
  raised: Raised,
  known: Facts,
) -> Bool {
  any name: Text {
    may_reach(name, shelf, start, raised, known)
      and shelf.entry(name) is some(book)
      and needs(book, raised, known, fact)
  }
}

// A count of any size, even one that code couldn't hold. See proofs/README.md.
internal spec data Steps { count: Int }

// Whether a chain of possible referrals, none of them final, leads from the start to this book.
internal spec fn may_reach(
  name: Str,
  shelf: Shelf,
  start: Str,
  raised: Raised,
  known: Facts,
) -> Bool {
  opaque

  any steps: Steps { may_reach_in(steps.count, name, shelf, start, raised, known) }
}

internal spec fn may_reach_in(
  count: Int,
  name: Str,
  shelf: Shelf,
  start: Str,
  raised: Raised,
  known: Facts,
) -> Bool {
  if count <= 0 { return name == start }
  any from: Text {
    may_reach_in(count - 1, from, shelf, start, raised, known)
      and shelf.entry(from) is some(book)
      and may_refer(book, raised, known, name)
  }
}

// Whether these facts, together with the known ones, settle every referral from the start on. That
// is, two worlds that agree on them take the issue along the same routes, and end them with the
// same final referrals.
internal spec fn settles_routes(
  asked: [Text],
  shelf: Shelf,
  start: Str,
  raised: Raised,
  known: Facts,
) -> Bool {
  every one: Facts {
    every other: Facts {
      every route: List<Text> {
        if completes(one, known)
            and completes(other, known)
            and agree_on(asked, one, other)
            and route.size > 0
            and route[0] == start
            and is_route(route, shelf, raised, one) {
          is_route(route, shelf, raised, other)
            and ends_alike(route[route.size - 1], shelf, raised, one, other)
        }
      }
    }
  }
}

// Whether each book sends the issue to the next, and not finally. A book that keeps it sends it to
// itself.
spec fn is_route(route: [Text], shelf: Shelf, raised: Raised, world: Facts) -> Bool {
  every i in 1..route.size {
    shelf.entry(route[i - 1]) is some(book)
      and sends(book, raised, world, route[i])
      and not sends_finally(book, raised, world, route[i])
  }
}

// Whether a final referral that the book makes in one world is also made in the other.
spec fn ends_alike(name: Str, shelf: Shelf, raised: Raised, one: Facts, other: Facts) -> Bool {
  book = shelf.entry(name) else return true
  every to: Text {
    if sends_finally(book, raised, one, to) { sends_finally(book, raised, other, to) }
  }
}
