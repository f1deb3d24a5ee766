// The lemmas behind the claims of missing_facts.

part of missing

// Whether the search has the facts that this book asks for, and has seen each book that it may
// send the issue to.
spec fn is_explored(
  name: Str,
  missing: Set<Text>,
  unseen: Set<Text>,
  shelf: Shelf,
  raised: Raised,
  known: Facts,
) -> Bool {
  opaque

  book = shelf.entry(name) else return true
  (every one: Facts {
    every other: Facts {
      every to: Text {
        if completes(one, known) and completes(other, known) and sends(book, raised, one, to) {
          (sends_finally(book, raised, one, to) or not unseen.has(to))
            and ((sends(book, raised, other, to)
                and sends_finally(book, raised, other, to) == sends_finally(book, raised, one, to))
              or any fact in missing { one.get(fact) != other.get(fact) })
        }
      }
    }
  })
}

proof fn explored_books_settle(
  missing: Set<Text>,
  unseen: Set<Text>,
  shelf: Shelf,
  start: Str,
  raised: Raised,
  known: Facts,
) {
  require not unseen.has(start)
  require every name: Text {
    unseen.has(name) or is_explored(name, missing, unseen, shelf, raised, known)
  }

  claim settles_routes(missing.keys(), shelf, start, raised, known)

  prove every one: Facts {
    every other: Facts {
      every route: List<Text> {
        if completes(one, known)
            and completes(other, known)
            and agree_on(missing.keys(), one, other)
            and route.size > 0
            and route[0] == start
            and is_route(route, shelf, raised, one) {
          is_route(route, shelf, raised, other)
            and ends_alike(route[route.size - 1], shelf, raised, one, other)
        }
      }
    }
  } by {
    prove every i in 0..route.size { not unseen.has(route[i]) } by {
      stays_seen(missing, unseen, shelf, raised, known, one, route, i)
    }

    prove every i in 1..route.size {
      is_explored(route[i - 1], missing, unseen, shelf, raised, known)
    }
  }
}

proof fn stays_seen(
  missing: Set<Text>,
  unseen: Set<Text>,
  shelf: Shelf,
  raised: Raised,
  known: Facts,
  world: Facts,
  route: [Text],
  at: Int,
) {
  require 0 <= at < route.size, not unseen.has(route[0])
  require completes(world, known), is_route(route, shelf, raised, world)
  require every name: Text {
    unseen.has(name) or is_explored(name, missing, unseen, shelf, raised, known)
  }

  claim not unseen.has(route[at])

  if at > 0 {
    stays_seen(missing, unseen, shelf, raised, known, world, route, at - 1)
  }
}

proof fn stays_explored(
  name: Str,
  was_missing: Set<Text>,
  was_unseen: Set<Text>,
  missing: Set<Text>,
  unseen: Set<Text>,
  shelf: Shelf,
  raised: Raised,
  known: Facts,
) {
  require is_explored(name, was_missing, was_unseen, shelf, raised, known)
  require every fact in was_missing { missing.has(fact) }
  require every each in unseen { was_unseen.has(each) }

  claim is_explored(name, missing, unseen, shelf, raised, known)
}

proof fn now_explored(
  name: Str,
  book: Book,
  asked: [Text],
  missing: Set<Text>,
  unseen: Set<Text>,
  shelf: Shelf,
  raised: Raised,
  known: Facts,
) {
  require shelf.entry(name) == book, settles(asked, book, raised, known)
  require every fact in asked { missing.has(fact) }
  require every world: Facts {
    every to: Text {
      if completes(world, known) and sends(book, raised, world, to) {
        sends_finally(book, raised, world, to) or not unseen.has(to)
      }
    }
  }

  claim is_explored(name, missing, unseen, shelf, raised, known)
}

// Whether the search has the facts that this book needs, and has seen each book that it may refer
// the issue to.
spec fn is_searched(
  name: Str,
  missing: Set<Text>,
  unseen: Set<Text>,
  shelf: Shelf,
  raised: Raised,
  known: Facts,
) -> Bool {
  opaque

  book = shelf.entry(name) else return true
  every each: Text {
    (if needs(book, raised, known, each) { missing.has(each) })
      and (if may_refer(book, raised, known, each) { not unseen.has(each) })
  }
}

proof fn stays_searched(
  name: Str,
  was_missing: Set<Text>,
  was_unseen: Set<Text>,
  missing: Set<Text>,
  unseen: Set<Text>,
  shelf: Shelf,
  raised: Raised,
  known: Facts,
) {
  require is_searched(name, was_missing, was_unseen, shelf, raised, known)
  require every fact in was_missing { missing.has(fact) }
  require every each in unseen { was_unseen.has(each) }

  claim is_searched(name, missing, unseen, shelf, raised, known)
}

proof fn now_searched(
  name: Str,
  book: Book,
  missing: Set<Text>,
  unseen: Set<Text>,
  shelf: Shelf,
  raised: Raised,
  known: Facts,
) {
  require shelf.entry(name) == book
  require every fact: Text {
    if needs(book, raised, known, fact) { missing.has(fact) }
  }

  require every each in unseen { not may_refer(book, raised, known, each) }

  claim is_searched(name, missing, unseen, shelf, raised, known)
}

internal proof fn reaches_in(
  steps: Steps,
  name: Str,
  shelf: Shelf,
  start: Str,
  raised: Raised,
  known: Facts,
) {
  require may_reach_in(steps.count, name, shelf, start, raised, known)

  claim may_reach(name, shelf, start, raised, known)
}

internal proof fn reaches_start(shelf: Shelf, start: Str, raised: Raised, known: Facts) {
  claim may_reach(start, shelf, start, raised, known)
}

internal proof fn reaches_next(
  from: Text,
  to: Str,
  shelf: Shelf,
  start: Str,
  raised: Raised,
  known: Facts,
) {
  require may_reach(from, shelf, start, raised, known)
  require shelf.entry(from) is some(book) and may_refer(book, raised, known, to)

  claim may_reach(to, shelf, start, raised, known)

  prove every steps: Steps {
    if may_reach_in(steps.count, from, shelf, start, raised, known) {
      may_reach(to, shelf, start, raised, known)
    }
  } by {
    prove may_reach_in(max(steps.count, 0), from, shelf, start, raised, known)
    reaches_in(Steps { count: max(steps.count, 0) + 1 }, to, shelf, start, raised, known)
  }
}

proof fn reached_books_are_seen(
  count: Int,
  missing: Set<Text>,
  unseen: Set<Text>,
  shelf: Shelf,
  start: Str,
  raised: Raised,
  known: Facts,
) {
  require not unseen.has(start)
  require every name: Text {
    unseen.has(name) or is_searched(name, missing, unseen, shelf, raised, known)
  }

  claim every name: Text {
    if may_reach_in(count, name, shelf, start, raised, known) { not unseen.has(name) }
  }

  if count > 0 {
    reached_books_are_seen(count - 1, missing, unseen, shelf, start, raised, known)
  }
}

proof fn search_is_complete(
  missing: Set<Text>,
  unseen: Set<Text>,
  shelf: Shelf,
  start: Str,
  raised: Raised,
  known: Facts,
) {
  require not unseen.has(start)
  require every name: Text {
    unseen.has(name) or is_searched(name, missing, unseen, shelf, raised, known)
  }

  claim every fact: Text {
    if is_wanted(fact, shelf, start, raised, known) { missing.has(fact) }
  }

  prove every steps: Steps {
    every name: Text {
      if may_reach_in(steps.count, name, shelf, start, raised, known) { not unseen.has(name) }
    }
  } by {
    reached_books_are_seen(steps.count, missing, unseen, shelf, start, raised, known)
  }
}

// The first book that the search finds in need of a fact is the one that stopped the path.
proof fn still_fits(
  book: Book,
  asked: [Text],
  was_missing: Set<Text>,
  missing: Set<Text>,
  trail: Trail,
  shelf: Shelf,
  start: Book,
  raised: Raised,
  known: Facts,
) {
  require is_trail(trail, shelf, start, raised, known)
  require shelf.entry(book.name) == book
  require every fact: Text { asked.has(fact) == needs(book, raised, known, fact) }
  require if trail.outcome is :missing_facts(stopped)
      and book.name == end_of(trail.path, start.name) {
    stopped.value == asked
  }

  require if was_missing.is_empty() {
    was_read(book.name, trail.path, shelf, start.name) and missing.keys() == asked
  } else {
    fits_outcome(was_missing.keys(), trail.outcome)
      and was_missing.keys().is_prefix_of(missing.keys())
  }

  claim if missing.is_empty() {
    was_missing.is_empty() and every to: Text {
      if may_refer(book, raised, known, to) { was_read(to, trail.path, shelf, start.name) }
    }
  } else {
    fits_outcome(missing.keys(), trail.outcome)
  }

  if was_missing.is_empty() {
    if trail.outcome is not :missing_facts(_) or book.name != end_of(trail.path, start.name) {
      keeps_to_path(trail, shelf, start, raised, known, book)
    }
  }
}

proof fn reaches_end(path: [Referral], shelf: Shelf, start: Text, raised: Raised, known: Facts) {
  require is_path(path, shelf, start, raised, known), not ends_finally(path, shelf)

  claim may_reach(end_of(path, start), shelf, start, raised, known)

  if path.last() is some(last) {
    reaches_end(path[..path.size - 1], shelf, start, raised, known)
    prove completes(known, known)
    reaches_next(last.from, last.to, shelf, start, raised, known)
  }
}

proof fn wants_what_stopped(trail: Trail, shelf: Shelf, start: Book, raised: Raised, known: Facts) {
  require is_trail(trail, shelf, start, raised, known)

  claim if trail.outcome is :missing_facts(stopped) {
    is_wanted(stopped[0], shelf, start.name, raised, known)
  }

  if trail.outcome is :missing_facts(_) {
    reaches_end(trail.path, shelf, start.name, raised, known)
  }
}
