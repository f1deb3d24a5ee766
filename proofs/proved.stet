// The lemmas behind the laws in proved.stet.

part of proved

proof fn reaches_less(
  count: Int,
  shelf: Shelf,
  start: Str,
  raised: Raised,
  known: Facts,
  more: Facts,
) {
  require completes(more, known)

  claim every name: Text {
    if may_reach_in(count, name, shelf, start, raised, more) {
      may_reach_in(count, name, shelf, start, raised, known)
    }
  }

  if count > 0 { reaches_less(count - 1, shelf, start, raised, known, more) }
  prove every book: Book {
    every to: Text {
      if may_refer(book, raised, more, to) { may_refer(book, raised, known, to) }
    }
  } by {
    refers_less(book, raised, known, more, to)
  }
}

proof fn wants_less(shelf: Shelf, start: Str, raised: Raised, known: Facts, more: Facts) {
  require completes(more, known)

  claim every fact: Text {
    if is_wanted(fact, shelf, start, raised, more) { is_wanted(fact, shelf, start, raised, known) }
  }

  prove every name: Text {
    every steps: Steps {
      if may_reach_in(steps.count, name, shelf, start, raised, more) {
        may_reach(name, shelf, start, raised, known)
      }
    }
  } by {
    reaches_less(steps.count, shelf, start, raised, known, more)
  }

  prove every book: Book {
    every fact: Text {
      if needs(book, raised, more, fact) { needs(book, raised, known, fact) }
    }
  } by {
    needs_less(book, raised, known, more, fact)
  }
}

spec fn trail_of(finding: Finding) -> Trail {
  Trail { path: finding.path, outcome: finding.outcome }
}

proof fn paths_agree(
  count: Int,
  earlier: [Referral],
  later: Trail,
  shelf: Shelf,
  start: Book,
  raised: Raised,
  known: Facts,
  more: Facts,
) {
  require completes(more, known), 0 <= count <= earlier.size
  require is_path(earlier, shelf, start.name, raised, known)
  require is_trail(later, shelf, start, raised, more)

  claim retraces(later.path, earlier, count)

  if count > 0 {
    paths_agree(count - 1, earlier, later, shelf, start, raised, known, more)
    spec step = earlier[count - 1]
    if shelf.entry(step.from) is some(book) {
      prove completes(more, more) and sends(book, raised, more, step.to)
      has_one_fate(book, raised, more)
      still_needs_nothing(book, raised, known, more)

      // The later path can't end at this book, which needs no fact and still sends the issue on.
      prove later.path.size >= count
      prove later.path[count - 1].from == step.from
    }
  }
}

proof fn trails_agree(
  earlier: Trail,
  later: Trail,
  shelf: Shelf,
  start: Book,
  raised: Raised,
  known: Facts,
  more: Facts,
) {
  require completes(more, known)
  require is_trail(earlier, shelf, start, raised, known)
  require is_trail(later, shelf, start, raised, more)

  claim retraces(later.path, earlier.path, earlier.path.size)
  claim if earlier.outcome is not :missing_facts(_) {
    later.outcome == earlier.outcome and later.path.size == earlier.path.size
  }

  paths_agree(earlier.path.size, earlier.path, later, shelf, start, raised, known, more)
  if earlier.outcome is not :missing_facts(_) {
    spec end = end_of(earlier.path, start.name)
    prove completes(more, more)
    if shelf.entry(end) is some(book) {
      has_one_fate(book, raised, more)
      still_needs_nothing(book, raised, known, more)
    }

    if later.path.size > earlier.path.size {
      prove later.path[earlier.path.size].from == end
      prove not has_left(earlier.path, end)
      prove false
    }

    // This keeps an importer's search short. See proofs/README.md.
    prove end_of(later.path, start.name) == end
      and has_left(later.path, end) == has_left(earlier.path, end)
      and ends_finally(later.path, shelf) == ends_finally(earlier.path, shelf)
  }
}

proof fn still_needs_nothing(book: Book, raised: Raised, known: Facts, more: Facts) {
  require completes(more, known)

  claim if needs_nothing(book, raised, known) { needs_nothing(book, raised, more) }

  prove every fact: Text {
    if needs(book, raised, more, fact) { needs(book, raised, known, fact) }
  } by {
    needs_less(book, raised, known, more, fact)
  }
}

// In one world, a book sends the issue to one book, or is torn by one fact.
proof fn has_one_fate(book: Book, raised: Raised, world: Facts) {
  claim every one: Text {
    every other: Text {
      not (sends(book, raised, world, one) and is_torn(book, raised, world, other))
        and (if sends(book, raised, world, one) and sends(book, raised, world, other) {
          one == other
        })
        and (if is_torn(book, raised, world, one) and is_torn(book, raised, world, other) {
          one == other
        })
    }
  }
}

// A shielded issue's trail on the changed shelf is also right for the first one.
proof fn keeps_trail(
  trail: Trail,
  shelf: Shelf,
  changed: Shelf,
  start: Book,
  twin: Book,
  raised: Raised,
  known: Facts,
) {
  require differ_in_agreements(shelf, changed), are_twins(start, twin), raised.is_shielded_by_start
  require is_trail(trail, changed, twin, raised, known)

  claim is_trail(trail, shelf, start, raised, known)

  prove every referral in trail.path {
    is_final(referral, shelf) == is_final(referral, changed)
      and shelf.entry(referral.from) is some(book)
      and always_sends(book, raised, known, referral.to)
      and needs_nothing(book, raised, known)
      and is_cited(referral.rule, book, raised, known, referral.to)
  } by {
    if shelf.entry(referral.from) is some(book) and changed.entry(referral.from) is some(other) {
      twins_do_the_same(book, other, raised, known)
    }
  }

  spec end = end_of(trail.path, start.name)
  if shelf.entry(end) is some(book) and changed.entry(end) is some(other) {
    twins_do_the_same(book, other, raised, known)
  }
}

proof fn has_one_trail(
  one: Trail,
  other: Trail,
  shelf: Shelf,
  start: Book,
  raised: Raised,
  known: Facts,
) {
  require is_trail(one, shelf, start, raised, known)
  require is_trail(other, shelf, start, raised, known)

  claim other.path == one.path and is_same_outcome(one.outcome, other.outcome)

  // Each trail retraces the other.
  trails_agree(one, other, shelf, start, raised, known, known)
  trails_agree(other, one, shelf, start, raised, known, known)
}

proof fn reaches_the_same(
  count: Int,
  shelf: Shelf,
  changed: Shelf,
  start: Str,
  raised: Raised,
  known: Facts,
) {
  require have_same_needs(shelf, changed, raised, known)

  claim every name: Text {
    may_reach_in(count, name, shelf, start, raised, known)
      == may_reach_in(count, name, changed, start, raised, known)
  }

  if count > 0 {
    reaches_the_same(count - 1, shelf, changed, start, raised, known)
  }
}

spec fn have_same_needs(shelf: Shelf, changed: Shelf, raised: Raised, known: Facts) -> Bool {
  every name: Text { has_same_needs(name, shelf, changed, raised, known) }
}

spec fn has_same_needs(
  name: Text,
  shelf: Shelf,
  changed: Shelf,
  raised: Raised,
  known: Facts,
) -> Bool {
  book = shelf.entry(name) else return changed.entry(name) is none
  changed.entry(name) is some(twin) and every each: Text {
    needs(book, raised, known, each) == needs(twin, raised, known, each)
      and may_refer(book, raised, known, each) == may_refer(twin, raised, known, each)
  }
}

proof fn wants_the_same(shelf: Shelf, changed: Shelf, start: Str, raised: Raised, known: Facts) {
  require differ_in_agreements(shelf, changed), raised.is_shielded_by_start

  claim every fact: Text {
    is_wanted(fact, shelf, start, raised, known) == is_wanted(fact, changed, start, raised, known)
  }

  prove every name: Text { has_same_needs(name, shelf, changed, raised, known) } by {
    if shelf.entry(name) is some(book) and changed.entry(name) is some(twin) {
      twins_do_the_same(book, twin, raised, known)
    }
  }

  prove every steps: Steps {
    every name: Text {
      may_reach_in(steps.count, name, shelf, start, raised, known)
        == may_reach_in(steps.count, name, changed, start, raised, known)
    }
  } by {
    reaches_the_same(steps.count, shelf, changed, start, raised, known)
  }
}
