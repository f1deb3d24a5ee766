// What a rulebook means once every fact is known. The claims are written in these terms, which
// share no code with the functions that they check.
//
// A "world" is one way that the facts could really be. Nothing is missing from it, so there a fact
// with no entry has no values.

part of book

// Whether the world agrees with every fact that's known.
internal spec fn completes(world: Facts, known: Facts) -> Bool {
  every fact: Text {
    if known.has(fact) { world.get(fact) == known.get(fact) }
  }
}

// A tied issue goes by the rules for its leader.
internal spec fn topic_of(issue: Issue) -> Str { issue.leader else issue.name }

// A book reserves or shields a tied issue if it lists the issue itself, or its leader.
internal spec fn is_listed(issue: Issue, issues: [Text]) -> Bool {
  any each in issues { each == issue.name or issue.leader == each }
}

// The starting book's shield holds at every book.
internal spec fn raised_at(start: Book, issue: Issue) -> Raised {
  Raised { issue, is_shielded_by_start: is_listed(issue, start.shields) }
}

// Any other book's shield holds only for its own rules.
spec fn seen_by(book: Book, raised: Raised) -> Reading {
  Reading {
    topic: topic_of(raised.issue),
    skips_agreements: raised.is_shielded_by_start or is_listed(raised.issue, book.shields),
  }
}

// Whether the book does in this world what the direction says. Asking for facts says nothing.
spec fn is_true_of(direction: Direction, book: Book, raised: Raised, world: Facts) -> Bool {
  match direction {
    :stops(:reserves | :keeps) => sends(book, raised, world, book.name)
    :refers(to, at) | :refers_finally(to, at) => {
      to != book.name
        and sends(book, raised, world, to)
        and sends_finally(book, raised, world, to) == (direction is :refers_finally(_, _))
        and at < book.rules.size
        and fires(book.rules[at], seen_by(book, raised), world)
        and names_only(book.rules[at].refer_to, world, to)
    }
    :stops(:several_books(fact)) => is_torn(book, raised, world, fact)
    :stops(:missing_facts(_)) => true
  }
}

// Whether the book sends the issue to `to`, whatever the missing facts turn out to be.
internal spec fn always_sends(book: Book, raised: Raised, known: Facts, to: Str) -> Bool {
  every world: Facts {
    if completes(world, known) { sends(book, raised, world, to) }
  }
}

// Whether the book sends the issue to `to`. That's its own name if it keeps the issue.
internal spec fn sends(book: Book, raised: Raised, world: Facts, to: Str) -> Bool {
  if is_listed(raised.issue, book.reserves) { return to == book.name }
  first = book.rules.find_where(rule => fires(rule, seen_by(book, raised), world))
    else return to == book.name
  names_only(book.rules[first].refer_to, world, to)
}

// Whether the book sends the issue to `to` by a final referral. Keeping an issue isn't one.
internal spec fn sends_finally(book: Book, raised: Raised, world: Facts, to: Str) -> Bool {
  first = book.rules.find_where(rule => fires(rule, seen_by(book, raised), world)) else return false
  sends(book, raised, world, to) and to != book.name and is_final_rule(book.rules[first])
}

internal spec fn is_final_rule(rule: Rule) -> Bool { rule.is_final or is_an_agreement(rule) }

internal spec fn is_an_agreement(rule: Rule) -> Bool {
  rule.refer_to is :agreed(_) | :agreed_among(_, _)
}

// Whether the rule that decides takes its book from this fact, and the fact names several.
internal spec fn is_torn(book: Book, raised: Raised, world: Facts, fact: Str) -> Bool {
  first = book.rules.find_where(rule => fires(rule, seen_by(book, raised), world)) else return false
  not is_listed(raised.issue, book.reserves)
    and choice_of(book.rules[first].refer_to) == fact
    and names_several(world, fact)
}

spec fn names_several(world: Facts, fact: Str) -> Bool {
  world.get(fact) is some(names) and any each in names { each != names[0] }
}

// Whether the rule at `at` is the first that certainly applies, and sends the issue to `to`
// whatever the missing facts turn out to be. The referral is then final just if that rule is.
internal spec fn is_cited(at: Int, book: Book, raised: Raised, known: Facts, to: Str) -> Bool {
  book.rules.find_where(rule => is_certain(rule, seen_by(book, raised), known)) == at
    and every world: Facts {
      if completes(world, known) {
        fires(book.rules[at], seen_by(book, raised), world)
          and names_only(book.rules[at].refer_to, world, to)
          and sends_finally(book, raised, world, to) == is_final_rule(book.rules[at])
      }
    }
}

spec fn fires(rule: Rule, reading: Reading, world: Facts) -> Bool {
  would_fire(rule, reading.topic, world) and not is_passed_over(rule, reading, world)
}

spec fn is_passed_over(rule: Rule, reading: Reading, world: Facts) -> Bool {
  is_an_agreement(rule) and (reading.skips_agreements or is_disallowed(rule.refer_to, world))
}

// Whether the rule applies, or would if it weren't for a shield or its list.
spec fn would_fire(rule: Rule, issue: Str, world: Facts) -> Bool {
  is_about(rule, issue)
    and names_any(rule.refer_to, world)
    and every condition in rule.when { is_met(condition, world) }
}

internal spec fn is_about(rule: Rule, issue: Str) -> Bool {
  match rule.issues {
    :all => true
    :only(listed) => any each in listed { each == issue }
    :all_but(listed) => every each in listed { each != issue }
  }
}

spec fn is_met(condition: Condition, world: Facts) -> Bool {
  match condition {
    :has(fact, value) => world.get(fact) is some(values) and values.has(value)
    :lacks(fact, value) => not (world.get(fact) is some(values) and values.has(value))
  }
}

// Returns the fact that the target takes its book from, if there is one.
internal spec fn choice_of(target: Target) -> Text? {
  if target is :named_by(fact) | :agreed(fact) | :agreed_among(fact, _) { fact } else { none }
}

// Whether one book was chosen, and the target has a list that leaves it out.
spec fn is_disallowed(target: Target, world: Facts) -> Bool {
  target is :agreed_among(fact, allowed)
    and world.get(fact) is some(names)
    and names.size > 0
    and not names_several(world, fact)
    and not allowed.has(names[0])
}

spec fn names_any(target: Target, world: Facts) -> Bool {
  fact = choice_of(target) else return true
  world.get(fact) is some(names) and names.size > 0
}

spec fn names_only(target: Target, world: Facts, to: Str) -> Bool {
  match target {
    :book(name) => name == to
    :named_by(fact) | :agreed(fact) | :agreed_among(fact, _) => {
      world.get(fact) is some(names) and every name in names { name == to }
    }
  }
}

internal spec fn mentions(rule: Rule, fact: Str) -> Bool {
  choice_of(rule.refer_to) == fact or any condition in rule.when { tests(condition, fact) }
}

spec fn tests(condition: Condition, fact: Str) -> Bool {
  match condition {
    :has(name, _) | :lacks(name, _) => name == fact
  }
}

// Whether the two worlds give each of these facts the same values.
internal spec fn agree_on(facts: [Text], one: Facts, other: Facts) -> Bool {
  every fact in facts { one.get(fact) == other.get(fact) }
}

// Whether these facts, together with the known ones, leave no doubt where the book sends the issue,
// or whether that's final.
internal spec fn settles(asked: [Text], book: Book, raised: Raised, known: Facts) -> Bool {
  every one: Facts {
    every other: Facts {
      every to: Text {
        if completes(one, known) and completes(other, known) and agree_on(asked, one, other) {
          sends(book, raised, one, to) == sends(book, raised, other, to)
            and sends_finally(book, raised, one, to) == sends_finally(book, raised, other, to)
        }
      }
    }
  }
}

// Whether the books are the same, apart from what their agreements say.
internal spec fn are_twins(book: Book, twin: Book) -> Bool {
  twin == Book { ..book, rules: twin.rules }
    and twin.rules.size == book.rules.size
    and every at, rule in book.rules {
      twin.rules[at] == rule or (is_an_agreement(rule) and is_an_agreement(twin.rules[at]))
    }
}

// The rest says when a book may ask for a fact, and what it sets aside. Each rule is judged alone,
// on the known facts.

// Whether the rule applies, and reads no missing fact.
spec fn is_certain(rule: Rule, reading: Reading, known: Facts) -> Bool {
  fires(rule, reading, known) and reads_known_facts(rule, known)
}

spec fn reads_known_facts(rule: Rule, known: Facts) -> Bool {
  every fact: Text {
    if mentions(rule, fact) { known.has(fact) }
  }
}

// Whether the rule's scope, a shield or a known fact keeps it from applying.
spec fn is_ruled_out(rule: Rule, reading: Reading, known: Facts) -> Bool {
  has_no_target = choice_of(rule.refer_to) is some(fact)
    and known.has(fact)
    and not names_any(rule.refer_to, known)

  has_no_target
    or is_passed_over(rule, reading, known)
    or not is_about(rule, reading.topic)
    or any condition in rule.when {
      not is_met(condition, known) and match condition {
        :has(tested, _) | :lacks(tested, _) => known.has(tested)
      }
    }
}

// Returns the position of the first rule that certainly applies, or the end if there's none.
spec fn first_certain(book: Book, raised: Raised, known: Facts) -> Int {
  book.rules.find_where(rule => is_certain(rule, seen_by(book, raised), known)) else book.rules.size
}

// Whether the rule at `at` may apply, and isn't alike with the first certain rule. If no rule is
// certain, it has to be able to lead anywhere but the book itself.
spec fn is_rival(at: Int, book: Book, raised: Raised, known: Facts) -> Bool {
  certain = first_certain(book, raised, known)
  0 <= at < certain
    and not is_ruled_out(book.rules[at], seen_by(book, raised), known)
    and not if certain < book.rules.size {
      are_alike(book.rules[at], book.rules[certain], book, known)
    } else {
      names_only(book.rules[at].refer_to, known, book.name)
    }
}

// Whether two of the book's rules are known to name the same book, or are torn by the same fact.
// If they name another book, both have to be final, or neither.
spec fn are_alike(one: Rule, other: Rule, book: Book, known: Facts) -> Bool {
  is_torn_alike = choice_of(one.refer_to) is some(fact)
    and choice_of(other.refer_to) == fact
    and names_several(known, fact)

  is_torn_alike or any name: Text {
    names_only(one.refer_to, known, name)
      and names_only(other.refer_to, known, name)
      and (name == book.name or is_final_rule(one) == is_final_rule(other))
  }
}

// Whether the fact is missing, and is read by a rule that may apply, and that's a rival or could
// hide one.
internal spec fn needs(book: Book, raised: Raised, known: Facts, fact: Str) -> Bool {
  opaque

  not is_listed(raised.issue, book.reserves)
    and not known.has(fact)
    and any at in 0..book.rules.size {
      mentions(book.rules[at], fact)
        and not is_ruled_out(book.rules[at], seen_by(book, raised), known)
        and any later in at..book.rules.size { is_rival(later, book, raised, known) }
    }
}

internal spec fn needs_nothing(book: Book, raised: Raised, known: Facts) -> Bool {
  every fact: Text { not needs(book, raised, known, fact) }
}

// Whether a rule that may apply, doesn't come too late and isn't final may point to `to`. A missing
// choice could name any book.
internal spec fn may_refer(book: Book, raised: Raised, known: Facts, to: Str) -> Bool {
  opaque

  not is_listed(raised.issue, book.reserves) and any at, rule in book.rules {
    at <= first_certain(book, raised, known)
      and not is_ruled_out(rule, seen_by(book, raised), known)
      and not is_final_rule(rule)
      and may_name(rule.refer_to, known, to)
  }
}

spec fn may_name(target: Target, known: Facts, to: Str) -> Bool {
  names_only(target, known, to) or (choice_of(target) is some(fact) and not known.has(fact))
}

// Whether the entry is for one of the book's agreements that comes before its first certain rule,
// and that would be certain itself but for the entry's reason.
internal spec fn sets_aside(
  book: Book,
  entry: SetAside,
  start: Str,
  raised: Raised,
  known: Facts,
) -> Bool {
  opaque

  rule = book.rules.get(entry.rule) else return false
  entry.book == book.name
    and not is_listed(raised.issue, book.reserves)
    and entry.rule < first_certain(book, raised, known)
    and is_an_agreement(rule)
    and would_fire(rule, topic_of(raised.issue), known)
    and reads_known_facts(rule, known)
    and match entry.reason {
      :shielded(shield) => {
        if raised.is_shielded_by_start {
          shield == start
        } else {
          is_listed(raised.issue, book.shields) and shield == book.name
        }
      }
      :not_allowed(choice) => {
        not seen_by(book, raised).skips_agreements
          and is_disallowed(rule.refer_to, known)
          and names_only(rule.refer_to, known, choice)
      }
    }
}
