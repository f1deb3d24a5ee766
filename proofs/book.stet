// The lemmas behind the claims of Book.direction and Book.possible_targets, and those about one
// book that the other modules' proofs use.

part of book

spec fn is_held_up_by(rule: Rule, reading: Reading, known: Facts, fact: Str) -> Bool {
  rule.applies(reading, known) == :unknown and mentions(rule, fact) and not known.has(fact)
}

spec fn has_effect(effect: Effect, book: Book, raised: Raised, world: Facts) -> Bool {
  every to: Text {
    is_named = effect.destination is :book(name) and name == to
    sends(book, raised, world, to) == is_named
      and sends_finally(book, raised, world, to) == (is_named and effect.is_final)
  }
}

// From `from` on, every rule that may apply has this effect, up to the first one that
// certainly applies. That one is at `certain`, which is past the end if there's none.
spec fn has_no_rival(
  book: Book,
  raised: Raised,
  known: Facts,
  from: Int,
  certain: Int,
  effect: Effect,
) -> Bool {
  0 <= from <= certain <= book.rules.size
    and not is_listed(raised.issue, book.reserves)
    and (every at in 0..certain { book.rules[at].applies(seen_by(book, raised), known) != :yes })
    and (every at in from..certain {
      book.rules[at].applies(seen_by(book, raised), known) == :no
        or book.effect_of(book.rules[at], known) == effect
    })
    and if certain < book.rules.size {
      book.rules[certain].applies(seen_by(book, raised), known) == :yes
        and book.effect_of(book.rules[certain], known) == effect
    } else {
      effect.destination is :book(name) and name == book.name and not effect.is_final
    }
}

proof fn doubt_has_a_cause(rule: Rule, reading: Reading, known: Facts) {
  require rule.applies(reading, known) == :unknown

  claim is_about(rule, reading.topic)
  claim any fact: Text { is_held_up_by(rule, reading, known, fact) }
}

proof fn rivals_are_in_doubt(
  book: Book,
  raised: Raised,
  known: Facts,
  certain: Int,
  effect: Effect,
) {
  require has_no_rival(book, raised, known, certain, certain, effect)

  claim first_certain(book, raised, known) == certain
  claim every at in 0..book.rules.size {
    is_rival(at, book, raised, known)
      == (at < certain
        and book.rules[at].applies(seen_by(book, raised), known) == :unknown
        and book.effect_of(book.rules[at], known) != effect)
  }

  if certain < book.rules.size {
    prove every rule in book.rules {
      if rule.applies(seen_by(book, raised), known) != :no {
        are_alike(rule, book.rules[certain], book, known) == (book.effect_of(rule, known) == effect)
      }
    } by {
      alike_rules_meet(rule, book.rules[certain], book, known)
    }
  }
}

proof fn alike_rules_meet(one: Rule, other: Rule, book: Book, known: Facts) {
  require one.refer_to.destination(known) != :nowhere, names_any(other.refer_to, known)

  claim are_alike(one, other, book, known)
    == (book.effect_of(one, known) == book.effect_of(other, known))

  if one.refer_to.destination(known) is :book(name) { prove names_only(one.refer_to, known, name) }
}

proof fn no_rival_wins(
  book: Book,
  raised: Raised,
  known: Facts,
  from: Int,
  certain: Int,
  effect: Effect,
  world: Facts,
) {
  require completes(world, known), has_no_rival(book, raised, known, from, certain, effect)
  require every at in 0..from { not fires(book.rules[at], seen_by(book, raised), world) }

  claim has_effect(effect, book, raised, world)
}

proof fn same_rule(
  rule: Rule,
  reading: Reading,
  known: Facts,
  asked: [Text],
  one: Facts,
  other: Facts,
) {
  require completes(one, known), completes(other, known), agree_on(asked, one, other)
  require rule.applies(reading, known) != :yes
  require every fact: Text {
    if is_held_up_by(rule, reading, known, fact) { asked.has(fact) }
  }

  claim fires(rule, reading, one) == fires(rule, reading, other)
  claim if fires(rule, reading, one) {
    every to: Text {
      names_only(rule.refer_to, one, to) == names_only(rule.refer_to, other, to)
    }
  }
}

proof fn rivals_settle(
  book: Book,
  raised: Raised,
  known: Facts,
  last: Int,
  certain: Int,
  effect: Effect,
  asked: [Text],
) {
  require has_no_rival(book, raised, known, last + 1, certain, effect)
  require every at in 0..last + 1 {
    every fact: Text {
      if is_held_up_by(book.rules[at], seen_by(book, raised), known, fact) { asked.has(fact) }
    }
  }

  claim settles(asked, book, raised, known)

  prove every one: Facts {
    every other: Facts {
      every to: Text {
        if completes(one, known) and completes(other, known) and agree_on(asked, one, other) {
          sends(book, raised, one, to) == sends(book, raised, other, to)
            and sends_finally(book, raised, one, to) == sends_finally(book, raised, other, to)
        }
      }
    }
  } by {
    prove every at in 0..last + 1 {
      fires(book.rules[at], seen_by(book, raised), one)
        == fires(book.rules[at], seen_by(book, raised), other)
    } by {
      same_rule(book.rules[at], seen_by(book, raised), known, asked, one, other)
    }

    // The doubtful rules do the same in both worlds. If none of them fires, no later one is a
    // rival.
    if every at in 0..last + 1 { not fires(book.rules[at], seen_by(book, raised), one) } {
      no_rival_wins(book, raised, known, last + 1, certain, effect, one)
      no_rival_wins(book, raised, known, last + 1, certain, effect, other)
    }
  }
}

proof fn holds_in_every_world(
  book: Book,
  raised: Raised,
  known: Facts,
  certain: Int,
  effect: Effect,
) {
  require has_no_rival(book, raised, known, 0, certain, effect)

  claim every world: Facts {
    if completes(world, known) { has_effect(effect, book, raised, world) }
  }

  claim every world: Facts {
    if completes(world, known) and certain < book.rules.size {
      fires(book.rules[certain], seen_by(book, raised), world)
    }
  }
}

internal spec fn asked_for(direction: Direction) -> [Text] {
  if direction is :stops(:missing_facts(missing)) { missing } else { [] }
}

// Whether the book can only keep the issue, make a final referral, or send it to a target.
internal spec fn only_sends_to(targets: [Text], book: Book, raised: Raised, known: Facts) -> Bool {
  every world: Facts {
    every to: Text {
      if completes(world, known) and sends(book, raised, world, to) {
        to == book.name or sends_finally(book, raised, world, to) or targets.has(to)
      }
    }
  }
}

spec fn lists_targets(targets: [Text], rules: [Rule], reading: Reading, known: Facts) -> Bool {
  every rule in rules {
    rule.applies(reading, known) == :no
      or is_final_rule(rule)
      or match rule.refer_to.destination(known) {
        :book(name) => targets.has(name)
        :several_books(_) => true
        :nowhere | :unknown => false
      }
  }
}

proof fn targets_are_complete(
  book: Book,
  raised: Raised,
  known: Facts,
  targets: [Text],
  count: Int,
) {
  require 0 <= count <= book.rules.size,
    lists_targets(targets, book.rules[..count], seen_by(book, raised), known)
  require count == book.rules.size
    or (count > 0 and book.rules[count - 1].applies(seen_by(book, raised), known) == :yes)

  claim only_sends_to(targets, book, raised, known)
}

// A book that needs no fact can only refer the issue to the book that the known facts pick.
internal proof fn has_one_way(book: Book, raised: Raised, known: Facts, to: Text) {
  require needs_nothing(book, raised, known), may_refer(book, raised, known, to)

  claim every other: Text { sends(book, raised, known, other) == (other == to) }
  claim not sends_finally(book, raised, known, to)
  claim every fact: Text { not is_torn(book, raised, known, fact) }

  prove every at in 0..book.rules.size { not is_rival(at, book, raised, known) } by {
    if is_rival(at, book, raised, known) {
      doubt_has_a_cause(book.rules[at], seen_by(book, raised), known)
    }
  }

  prove sends(book, raised, known, to)
}

// More facts can only settle a rule, and never put one back in doubt.
proof fn rules_stay_settled(book: Book, raised: Raised, known: Facts, more: Facts) {
  require completes(more, known)

  claim first_certain(book, raised, more) <= first_certain(book, raised, known)
  claim every rule in book.rules {
    if is_ruled_out(rule, seen_by(book, raised), known) {
      is_ruled_out(rule, seen_by(book, raised), more)
    }
  }
}

internal proof fn refers_less(book: Book, raised: Raised, known: Facts, more: Facts, to: Str) {
  require completes(more, known), may_refer(book, raised, more, to)

  claim may_refer(book, raised, known, to)

  rules_stay_settled(book, raised, known, more)
}

// A rule that's still a rival was one before, unless the rule that has become certain was.
proof fn was_rivaled(at: Int, book: Book, raised: Raised, known: Facts, more: Facts) {
  require completes(more, known), is_rival(at, book, raised, more)

  claim is_rival(at, book, raised, known)
    or is_rival(first_certain(book, raised, more), book, raised, known)

  rules_stay_settled(book, raised, known, more)
  if first_certain(book, raised, more) < book.rules.size {
    spec one = book.rules[at]
    spec other = book.rules[first_certain(book, raised, more)]
    prove not (names_only(one.refer_to, more, book.name)
      and names_only(other.refer_to, more, book.name))
    if first_certain(book, raised, known) < book.rules.size {
      alike_through(one, other, book.rules[first_certain(book, raised, known)], book, known, more)
    }
  }
}

proof fn alike_through(
  one: Rule,
  other: Rule,
  shared: Rule,
  book: Book,
  known: Facts,
  more: Facts,
) {
  require completes(more, known), names_any(shared.refer_to, known)

  claim if are_alike(one, shared, book, known) and are_alike(other, shared, book, known) {
    are_alike(one, other, book, more)
  }
}

internal proof fn needs_less(book: Book, raised: Raised, known: Facts, more: Facts, fact: Str) {
  require completes(more, known), needs(book, raised, more, fact)

  claim needs(book, raised, known, fact)

  rules_stay_settled(book, raised, known, more)
  prove every at in 0..book.rules.size {
    if is_rival(at, book, raised, more) {
      any later in at..book.rules.size { is_rival(later, book, raised, known) }
    }
  } by {
    was_rivaled(at, book, raised, known, more)
  }
}

// Whether all that the claims say of one book on this issue is true of the other.
internal spec fn do_the_same(book: Book, twin: Book, raised: Raised, known: Facts) -> Bool {
  (every world: Facts {
    every name: Text {
      sends(book, raised, world, name) == sends(twin, raised, world, name)
        and sends_finally(book, raised, world, name) == sends_finally(twin, raised, world, name)
        and is_torn(book, raised, world, name) == is_torn(twin, raised, world, name)
    }
  })
    and (every name: Text {
      needs(book, raised, known, name) == needs(twin, raised, known, name)
        and may_refer(book, raised, known, name) == may_refer(twin, raised, known, name)
    })
    and every at: Size {
      every to: Text {
        if is_cited(at, twin, raised, known, to) {
          is_cited(at, book, raised, known, to) and book.rules[at] == twin.rules[at]
        }
      }
    }
}

internal proof fn twins_do_the_same(book: Book, twin: Book, raised: Raised, known: Facts) {
  require are_twins(book, twin), raised.is_shielded_by_start

  claim do_the_same(book, twin, raised, known)

  // The books only differ in rules that the shield rules out.
  prove every at, rule in book.rules {
    twin.rules[at] == rule
      or (is_ruled_out(rule, seen_by(book, raised), known)
        and is_ruled_out(twin.rules[at], seen_by(book, raised), known))
  }

  prove every world: Facts {
    every name: Text {
      sends(book, raised, world, name) == sends(twin, raised, world, name)
        and sends_finally(book, raised, world, name) == sends_finally(twin, raised, world, name)
        and is_torn(book, raised, world, name) == is_torn(twin, raised, world, name)
    }
  }

  prove every at in 0..book.rules.size {
    is_rival(at, book, raised, known) == is_rival(at, twin, raised, known)
  }
}

// Whether `leading` is the tied issue's leader, and the start shields both or neither.
internal spec fn is_led_by(tied: Raised, leading: Raised) -> Bool {
  tied.issue.leader is some(name) and leading == Raised { ..tied, issue: Issue { name } }
}

// A book that neither reserves nor shields a tied issue does with it what it does with its leader.
internal proof fn ignores_tie(book: Book, tied: Raised, leading: Raised, known: Facts) {
  require is_led_by(tied, leading)
  require not book.reserves.has(tied.issue.name), not book.shields.has(tied.issue.name)

  claim book.direction(tied, known) == book.direction(leading, known)
  claim book.possible_targets(tied, known) == book.possible_targets(leading, known)

  prove seen_by(book, tied) == seen_by(book, leading)

  // Each run of the loop keeps up with the other, so neither ends first.
  if not is_listed(leading.issue, book.reserves) {
    lists_in_step(
      Book.possible_targets.given(book, tied, known).passes(),
      book,
      tied,
      leading,
      known,
    )
    lists_in_step(
      Book.possible_targets.given(book, leading, known).passes(),
      book,
      leading,
      tied,
      known,
    )
  }
}

proof fn lists_in_step(count: Int, book: Book, one: Raised, other: Raised, known: Facts) {
  require seen_by(book, one) == seen_by(book, other), not is_listed(other.issue, book.reserves)
  require count >= 0, Book.possible_targets.given(book, one, known).reaches(count)

  claim Book.possible_targets.given(book, other, known).after(count).targets
    == Book.possible_targets.given(book, one, known).after(count).targets

  if count > 0 { lists_in_step(count - 1, book, one, other, known) }
}
