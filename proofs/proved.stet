// The lemmas behind the laws in proved.stet.

part of proved

proof fn reaches_less(
  count: Int,
  shelf: Shelf,
  start: Str,
  raised: Raised,
  known: Facts,
  more: Facts,
) {
  require completes(more, known)

  claim every name: Text {
    if may_reach_in(count, name, shelf, start, raised, more) {
      may_reach_in(count, name, shelf, start, raised, known)
    }
  }

  if count > 0 { reaches_less(count - 1, shelf, start, raised, known, more) }
  prove every book: Book {
    every to: Text {
      if may_refer(book, raised, more, to) { may_refer(book, raised, known, to) }
    }
  } by {
    refers_less(book, raised, known, more, to)
  }
}

proof fn wants_less(shelf: Shelf, start: Str, raised: Raised, known: Facts, more: Facts) {
  require completes(more, known)

  claim every fact: Text {
    if is_wanted(fact, shelf, start, raised, more) { is_wanted(fact, shelf, start, raised, known) }
  }

  prove every name: Text {
    every steps: Steps {
      if may_reach_in(steps.count, name, shelf, start, raised, more) {
        may_reach(name, shelf, start, raised, known)
      }
    }
  } by {
    reaches_less(steps.count, shelf, start, raised, known, more)
  }

  prove every book: Book {
    every fact: Text {
      if needs(book, raised, more, fact) { needs(book, raised, known, fact) }
    }
  } by {
    needs_less(book, raised, known, more, fact)
  }
}

// Whether the path and its outcome meet the claims of `decide`.
spec fn is_trail(
  path: [Referral],
  outcome: Outcome,
  shelf: Shelf,
  start: Book,
  raised: Raised,
  known: Facts,
) -> Bool {
  is_path(path, shelf, start.name, raised, known)
    and is_ending(outcome, path, shelf, start, raised, known)
}

proof fn paths_agree(
  count: Int,
  earlier: [Referral],
  later: [Referral],
  outcome: Outcome,
  shelf: Shelf,
  start: Book,
  raised: Raised,
  known: Facts,
  more: Facts,
) {
  require completes(more, known), 0 <= count <= earlier.size
  require is_path(earlier, shelf, start.name, raised, known)
  require is_trail(later, outcome, shelf, start, raised, more)

  claim retraces(later, earlier, count)

  if count > 0 {
    paths_agree(count - 1, earlier, later, outcome, shelf, start, raised, known, more)
    spec step = earlier[count - 1]
    if shelf.book(step.from) is some(book) {
      prove completes(more, more) and sends(book, raised, more, step.to)
      has_one_fate(book, raised, more)
      still_needs_nothing(book, raised, known, more)

      // The later path can't end at this book, which needs no fact and still sends the issue on.
      prove later.size >= count
      prove later[count - 1].from == step.from
    }
  }
}

proof fn trails_agree(
  earlier: [Referral],
  found: Outcome,
  later: [Referral],
  outcome: Outcome,
  shelf: Shelf,
  start: Book,
  raised: Raised,
  known: Facts,
  more: Facts,
) {
  require completes(more, known)
  require is_trail(earlier, found, shelf, start, raised, known)
  require is_trail(later, outcome, shelf, start, raised, more)

  claim retraces(later, earlier, earlier.size)
  claim if found is not :missing_facts(_) { outcome == found and later.size == earlier.size }

  paths_agree(earlier.size, earlier, later, outcome, shelf, start, raised, known, more)
  if found is not :missing_facts(_) {
    spec end = end_of(earlier, start.name)
    prove completes(more, more)
    if shelf.book(end) is some(book) {
      has_one_fate(book, raised, more)
      still_needs_nothing(book, raised, known, more)
    }

    if later.size > earlier.size {
      prove later[earlier.size].from == end
      prove not has_left(earlier, end)
      prove false
    }
  }
}

proof fn still_needs_nothing(book: Book, raised: Raised, known: Facts, more: Facts) {
  require completes(more, known)

  claim if needs_nothing(book, raised, known) { needs_nothing(book, raised, more) }

  prove every fact: Text {
    if needs(book, raised, more, fact) { needs(book, raised, known, fact) }
  } by {
    needs_less(book, raised, known, more, fact)
  }
}

// In one world, a book sends the issue to one book, or is torn by one fact.
proof fn has_one_fate(book: Book, raised: Raised, world: Facts) {
  claim every one: Text {
    every other: Text {
      not (sends(book, raised, world, one) and is_torn(book, raised, world, other))
        and (if sends(book, raised, world, one) and sends(book, raised, world, other) {
          one == other
        })
        and (if is_torn(book, raised, world, one) and is_torn(book, raised, world, other) {
          one == other
        })
    }
  }
}

// A shielded issue's trail on the changed shelf is also right for the first one.
proof fn keeps_trail(
  path: [Referral],
  outcome: Outcome,
  shelf: Shelf,
  changed: Shelf,
  start: Book,
  twin: Book,
  raised: Raised,
  known: Facts,
) {
  require differ_in_agreements(shelf, changed), are_twins(start, twin), raised.is_shielded_by_start
  require is_trail(path, outcome, changed, twin, raised, known)

  claim is_trail(path, outcome, shelf, start, raised, known)

  prove every referral in path {
    is_final(referral, shelf) == is_final(referral, changed)
      and shelf.book(referral.from) is some(book)
      and always_sends(book, raised, known, referral.to)
      and needs_nothing(book, raised, known)
      and is_cited(referral.rule, book, raised, known, referral.to)
  } by {
    if shelf.book(referral.from) is some(book) and changed.book(referral.from) is some(other) {
      twins_do_the_same(book, other, raised, known)
    }
  }

  spec end = end_of(path, start.name)
  if shelf.book(end) is some(book) and changed.book(end) is some(other) {
    twins_do_the_same(book, other, raised, known)
  }
}

proof fn has_one_trail(
  path: [Referral],
  outcome: Outcome,
  other: [Referral],
  its_outcome: Outcome,
  shelf: Shelf,
  start: Book,
  raised: Raised,
  known: Facts,
) {
  require is_trail(path, outcome, shelf, start, raised, known)
  require is_trail(other, its_outcome, shelf, start, raised, known)

  claim other == path and is_same_outcome(outcome, its_outcome)

  trails_agree(path, outcome, other, its_outcome, shelf, start, raised, known, known)
  trails_agree(other, its_outcome, path, outcome, shelf, start, raised, known, known)
}

proof fn reaches_the_same(
  count: Int,
  shelf: Shelf,
  changed: Shelf,
  start: Str,
  raised: Raised,
  known: Facts,
) {
  require have_same_needs(shelf, changed, raised, known)

  claim every name: Text {
    may_reach_in(count, name, shelf, start, raised, known)
      == may_reach_in(count, name, changed, start, raised, known)
  }

  if count > 0 {
    reaches_the_same(count - 1, shelf, changed, start, raised, known)
  }
}

spec fn have_same_needs(shelf: Shelf, changed: Shelf, raised: Raised, known: Facts) -> Bool {
  every name: Text { has_same_needs(name, shelf, changed, raised, known) }
}

spec fn has_same_needs(
  name: Text,
  shelf: Shelf,
  changed: Shelf,
  raised: Raised,
  known: Facts,
) -> Bool {
  book = shelf.book(name) else return changed.book(name) is none
  changed.book(name) is some(twin) and every each: Text {
    needs(book, raised, known, each) == needs(twin, raised, known, each)
      and may_refer(book, raised, known, each) == may_refer(twin, raised, known, each)
  }
}

proof fn wants_the_same(shelf: Shelf, changed: Shelf, start: Str, raised: Raised, known: Facts) {
  require differ_in_agreements(shelf, changed), raised.is_shielded_by_start

  claim every fact: Text {
    is_wanted(fact, shelf, start, raised, known) == is_wanted(fact, changed, start, raised, known)
  }

  prove every name: Text { has_same_needs(name, shelf, changed, raised, known) } by {
    if shelf.book(name) is some(book) and changed.book(name) is some(twin) {
      twins_do_the_same(book, twin, raised, known)
    }
  }

  prove every steps: Steps {
    every name: Text {
      may_reach_in(steps.count, name, shelf, start, raised, known)
        == may_reach_in(steps.count, name, changed, start, raised, known)
    }
  } by {
    reaches_the_same(steps.count, shelf, changed, start, raised, known)
  }
}
