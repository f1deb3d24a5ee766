// What a rulebook means once every fact is known. The claims are written in these terms, which
// share no code with the functions that they check.
//
// A "world" is one way that the facts could really be. Nothing is missing from it, so there a fact
// with no entry has no values.

part of book

// Whether the world agrees with every fact that's known.
internal spec fn completes(world: Facts, known: Facts) -> Bool {
  every fact: Text {
    if known.has(fact) { world.get(fact) == known.get(fact) }
  }
}

// Whether the book does in this world what the direction says. Asking for facts says nothing.
spec fn is_true_of(direction: Direction, book: Book, issue: Str, world: Facts) -> Bool {
  match direction {
    :reserves | :keeps => sends(book, issue, world, book.name)
    :refers(to, at) => {
      to != book.name
        and sends(book, issue, world, to)
        and at < book.rules.size
        and fires(book.rules[at], issue, world)
        and names_only(book.rules[at].refer_to, world, to)
    }
    :several_books(fact) => is_torn(book, issue, world, fact)
    :missing_facts(_) => true
  }
}

// Whether the book sends the issue to `to`, whatever the missing facts turn out to be.
internal spec fn always_sends(book: Book, issue: Str, known: Facts, to: Str) -> Bool {
  every world: Facts {
    if completes(world, known) { sends(book, issue, world, to) }
  }
}

// Whether the book sends the issue to `to`. That's its own name if it keeps the issue.
internal spec fn sends(book: Book, issue: Str, world: Facts, to: Str) -> Bool {
  if book.reserves.has(issue) { return to == book.name }
  first = book.rules.find_where(rule => fires(rule, issue, world)) else return to == book.name
  names_only(book.rules[first].refer_to, world, to)
}

// Whether the rule that decides takes its book from this fact, and the fact names several.
internal spec fn is_torn(book: Book, issue: Str, world: Facts, fact: Str) -> Bool {
  first = book.rules.find_where(rule => fires(rule, issue, world)) else return false
  not book.reserves.has(issue)
    and book.rules[first].refer_to is :named_by(name)
    and name == fact
    and world.get(fact) is some(names)
    and any each in names { each != names[0] }
}

// Whether the rule at `at` is the first that certainly applies, and sends the issue to `to`
// whatever the missing facts turn out to be.
internal spec fn is_cited(at: Int, book: Book, issue: Str, known: Facts, to: Str) -> Bool {
  book.rules.find_where(rule => is_certain(rule, issue, known)) == at and every world: Facts {
    if completes(world, known) {
      fires(book.rules[at], issue, world) and names_only(book.rules[at].refer_to, world, to)
    }
  }
}

// Whether the rule applies, and reads no missing fact.
spec fn is_certain(rule: Rule, issue: Str, known: Facts) -> Bool {
  fires(rule, issue, known) and every fact: Text {
    if mentions(rule, fact) { known.has(fact) }
  }
}

spec fn fires(rule: Rule, issue: Str, world: Facts) -> Bool {
  is_about(rule, issue)
    and names_any(rule.refer_to, world)
    and every condition in rule.when { is_met(condition, world) }
}

spec fn is_about(rule: Rule, issue: Str) -> Bool {
  match rule.issues {
    :all => true
    :only(listed) => any each in listed { each == issue }
    :all_but(listed) => every each in listed { each != issue }
  }
}

spec fn is_met(condition: Condition, world: Facts) -> Bool {
  match condition {
    :has(fact, value) => world.get(fact) is some(values) and values.has(value)
    :lacks(fact, value) => not (world.get(fact) is some(values) and values.has(value))
  }
}

spec fn names_any(target: Target, world: Facts) -> Bool {
  match target {
    :book(_) => true
    :named_by(fact) => world.get(fact) is some(names) and names.size > 0
  }
}

spec fn names_only(target: Target, world: Facts, to: Str) -> Bool {
  match target {
    :book(name) => name == to
    :named_by(fact) => world.get(fact) is some(names) and every name in names { name == to }
  }
}

spec fn mentions(rule: Rule, fact: Str) -> Bool {
  (rule.refer_to is :named_by(name) and name == fact)
    or any condition in rule.when { tests(condition, fact) }
}

spec fn tests(condition: Condition, fact: Str) -> Bool {
  match condition {
    :has(name, _) | :lacks(name, _) => name == fact
  }
}

// Whether the two worlds give each of these facts the same values.
internal spec fn agree_on(facts: [Text], one: Facts, other: Facts) -> Bool {
  every fact in facts { one.get(fact) == other.get(fact) }
}

// Whether these facts, together with the known ones, leave no doubt where the book sends the issue.
internal spec fn settles(asked: [Text], book: Book, issue: Str, known: Facts) -> Bool {
  every one: Facts {
    every other: Facts {
      every to: Text {
        if completes(one, known) and completes(other, known) and agree_on(asked, one, other) {
          sends(book, issue, one, to) == sends(book, issue, other, to)
        }
      }
    }
  }
}
