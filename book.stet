// A rulebook, and where it sends an issue when some of the facts may be missing.

part meaning, proofs/book

// What's known of a case. Each fact has a list of values, such as the clubs that a player belongs
// to. The list is taken to be complete, so an empty one says that there are known to be none. A
// fact with no entry is missing.
pub type Facts = Map<Text, List<Text>>

// Tests whether a fact has a value, as in `:has("venue", "Lyon")`. If the fact is missing, neither
// `has` nor `lacks` is taken to be true or false.
pub type Condition = has(Text, Text) | lacks(Text, Text)

// The issues that a rule is about.
pub type Scope = all | only(List<Text>) | all_but(List<Text>)

// Where a rule sends an issue. If it takes its book from a fact that's known to have no value, the
// rule doesn't apply.
pub type Target =
  | book(Text)
  // The book that this fact names, such as the club that a player belongs to.
  | named_by(Text)
  // The book that the parties chose, which this fact names. That makes the rule an agreement.
  | agreed(Text)
  // The same, but the rule is passed over if they chose one book and this list doesn't have it.
  | agreed_among(Text, List<Text>)

// Refers the issues in its scope to its target, if all of its conditions hold.
pub data Rule {
  issues: Scope = :all,
  when: List<Condition> = [],
  refer_to: Target,
  // Whether the book that it points to governs, with no look at that book's rules or reservations.
  // An agreement is final whatever this says.
  is_final: Bool = false,
}

// Who governs when the referrals come back to a book that they've already left. Only the starting
// book's policy counts, even if that book isn't part of the circle.
pub type CirclePolicy =
  // The starting book itself.
  | keep
  // The book that the starting book referred the issue to.
  | first_referred
  // The first book to be reached twice.
  | first_repeated
  // This book, without a look at its rules.
  | fall_back_to(Text)

pub data Book {
  name: Text,
  on_circle: CirclePolicy,
  // The first rule that applies decides. If none does, the book keeps the issue.
  rules: List<Rule> = [],
  // The issues that the book never gives up, whatever its rules say.
  reserves: List<Text> = [],
  // The issues for which the book's agreements are passed over. If it's the starting book, so are
  // every other book's.
  shields: List<Text> = [],
}

// An issue that a caller asked about.
internal data Issue {
  name: Str,
  // The issue that it follows, if it's tied to one.
  leader: Str? = none,
}

// An issue that was raised at a starting book, as it travels from book to book.
internal data Raised {
  issue: Issue,
  // The starting book's shield holds at every book, so it travels with the issue.
  is_shielded_by_start: Bool,
}

// All that one book's rules need to know of an issue. A tied issue's own name isn't here, since
// it only counts in the book's reservations and shields, which are looked at before its rules.
data Reading {
  // The issue that a rule's scope has to cover. For a tied issue, that's its leader.
  topic: Str,
  // Whether this book or the starting book shields the issue.
  skips_agreements: Bool,
}

// What one book does with one issue.
internal type Direction =
  // Names another book, and gives the position of a rule that certainly sends the issue there.
  | refers(Text, Size)
  // The same, for a final rule.
  | refers_finally(Text, Size)
  | stops(Stop)

// Why a book sends an issue to no other.
internal type Stop =
  | reserves
  | keeps
  // Names the fact that should have picked one book.
  | several_books(Text)
  | missing_facts(List<Text>)

// An agreement that would have applied. `rule` is its position in the book, counting from 0.
pub data SetAside { book: Text, rule: Size, reason: Objection }

// Why an agreement was set aside.
pub type Objection =
  // This book shields the issue. It's the starting book if that does, and else the agreement's own.
  | shielded(Text)
  // This was the choice, and the agreement's list doesn't have it.
  | not_allowed(Text)

// Whether a rule applies, as far as the known facts can tell.
type Truth = yes | no | unknown

// What a rule's target comes to in one case.
type Destination = book(Text) | several_books(Text) | nowhere | unknown

// What a rule does if it applies. Two rules of a book are alike if they have the same effect.
data Effect { destination: Destination, is_final: Bool }

// Whether a book's list of reservations or shields has the issue or its leader.
fn Issue.is_in(self, issues: [Text]) -> Bool {
  claim result == is_listed(self, issues)

  issues.has(@name) or (@leader is some(leader) and issues.has(leader))
}

// Returns the issue as it travels from this book, if this is the start.
internal fn Book.raise(self, issue: Issue) -> Raised {
  claim result == raised_at(self, issue)

  Raised { issue, is_shielded_by_start: issue.is_in(@shields) }
}

fn Book.reading_of(self, raised: Raised) -> Reading {
  claim result == seen_by(self, raised)

  Reading {
    topic: raised.issue.leader else raised.issue.name,
    skips_agreements: raised.is_shielded_by_start or raised.issue.is_in(@shields),
  }
}

internal fn Book.direction(self, raised: Raised, facts: Facts) -> Direction {
  claim (result is :stops(:reserves)) == is_listed(raised.issue, @reserves)

  // Whatever the missing facts turn out to be, the book does as the result says.
  claim every world: Facts {
    if completes(world, facts) { is_true_of(result, self, raised, world) }
  }

  claim if result is :refers(to, at) | :refers_finally(to, at) {
    is_cited(at, self, raised, facts, to)
  }

  // It leaves out no fact that matters: those that it asks for settle where the issue goes.
  claim settles(asked_for(result), self, raised, facts)

  // It only asks for facts that are missing, and that a rule on this issue reads.
  claim if result is :stops(:missing_facts(missing)) {
    missing.size > 0 and every fact in missing {
      not facts.has(fact) and any rule in @rules {
        is_about(rule, topic_of(raised.issue)) and mentions(rule, fact)
      }
    }
  }

  claim asked_for(result).all_distinct(fact => fact)

  // More exactly, it asks for a fact just when a rule that's still in the running reads it.
  claim every fact: Text {
    asked_for(result).has(fact) == needs(self, raised, facts, fact)
  }

  claim (result is :stops(:missing_facts(_))) != needs_nothing(self, raised, facts)

  if raised.issue.is_in(@reserves) { return :stops(:reserves) }

  reading = @reading_of(raised)
  certain = @rules.find_where(rule => rule.applies(reading, facts) == :yes)
  effect = match certain {
    some(at) => @effect_of(@rules[at], facts)
    none => Effect { destination: :book(@name), is_final: false }
  }

  // An earlier rule that may apply only matters if it, or one after it, leads somewhere else.
  earlier = @rules[..(certain else @rules.size)]
  last_rival = earlier.find_last_where(rule => {
    rule.applies(reading, facts) == :unknown and @effect_of(rule, facts) != effect
  })

  proof rivals_are_in_doubt(self, raised, facts, earlier.size, effect)
  if last_rival is some(last) {
    missing = missing_from(@rules[..=last], reading, facts)
    proof doubt_has_a_cause(@rules[last], reading, facts)
    proof rivals_settle(self, raised, facts, last, earlier.size, effect, missing)
    return :stops(:missing_facts(missing))
  }

  proof holds_in_every_world(self, raised, facts, earlier.size, effect)

  at = certain else return :stops(:keeps)
  match effect.destination {
    :book(name) if effect.is_final => :refers_finally(name, at)
    :book(name) => if name == @name { :stops(:keeps) } else { :refers(name, at) }
    :several_books(fact) => :stops(:several_books(fact))
    :nowhere | :unknown => panic("a rule that certainly applies has a destination")
  }
}

// Returns the books whose rules may be read next, or none if a missing fact could name any book.
// That leaves out the books that only final rules point to.
internal fn Book.possible_targets(self, raised: Raised, facts: Facts) -> List<Text>? {
  claim if result is some(targets) { only_sends_to(targets, self, raised, facts) }
  claim every to: Text {
    may_refer(self, raised, facts, to)
      == if result is some(targets) { targets.has(to) } else { true }
  }

  var targets = List<Text>()
  if raised.issue.is_in(@reserves) { return targets }

  reading = @reading_of(raised)
  for at, rule in @rules {
    invariant lists_targets(targets, @rules[..at], reading, facts)
    invariant at <= first_certain(self, raised, facts)
    invariant every to in targets { may_refer(self, raised, facts, to) }

    truth = rule.applies(reading, facts)
    if truth == :no { continue }
    if not rule.ends_path() {
      match rule.refer_to.destination(facts) {
        :book(name) => targets.push(name)
        :unknown => return none
        :several_books(_) | :nowhere => {}
      }
    }

    if truth == :yes {
      proof targets_are_complete(self, raised, facts, targets, at + 1)
      return targets
    }
  }

  proof targets_are_complete(self, raised, facts, targets, @rules.size)
  targets
}

// Returns the agreements that the book passes over before its first rule that certainly applies,
// if the known facts show that they would have applied.
internal fn Book.set_aside(self, start: Str, raised: Raised, facts: Facts) -> List<SetAside> {
  claim every entry: SetAside {
    result.has(entry) == sets_aside(self, entry, start, raised, facts)
  }

  claim every i in 1..result.size { result[i - 1].rule < result[i].rule }

  var entries = List<SetAside>()
  if raised.issue.is_in(@reserves) or not @rules.any(rule => rule.is_agreement()) { return entries }

  reading = @reading_of(raised)
  for at, rule in @rules {
    invariant at <= first_certain(self, raised, facts)
    invariant every entry: SetAside {
      entries.has(entry) == (entry.rule < at and sets_aside(self, entry, start, raised, facts))
    }

    invariant every entry in entries { entry.rule < at }
    invariant every i in 1..entries.size { entries[i - 1].rule < entries[i].rule }

    if rule.would_apply(reading.topic, facts) != :yes { continue }
    reason: Objection = if rule.is_shielded(reading) {
      :shielded(if raised.is_shielded_by_start { start } else { @name })
    } else if rule.refer_to.refused_choice(facts) is some(choice) {
      :not_allowed(choice)
    } else {
      break
    }

    entries.push(SetAside { book: @name, rule: at, reason })
  }

  entries
}

// A rule that points to its own book keeps the issue, whether or not it's final.
fn Book.effect_of(self, rule: Rule, facts: Facts) -> Effect {
  destination = rule.refer_to.destination(facts)
  is_final = rule.ends_path() and destination is :book(name) and name != @name
  Effect { destination, is_final }
}

// Returns the facts that leave these rules in doubt, each once.
fn missing_from(rules: [Rule], reading: Reading, facts: Facts) -> List<Text> {
  claim result.all_distinct(fact => fact)
  claim every fact: Text {
    result.has(fact) == any rule in rules { is_held_up_by(rule, reading, facts, fact) }
  }

  var missing = Set<Text>()
  for at, rule in rules {
    invariant every fact: Text {
      missing.has(fact) == any done in rules[..at] { is_held_up_by(done, reading, facts, fact) }
    }

    if rule.applies(reading, facts) == :unknown { missing.extend(rule.missing_facts(facts)) }
  }

  missing.keys()
}

fn Rule.missing_facts(self, facts: Facts) -> List<Text> {
  claim every fact: Text {
    result.has(fact) == (mentions(self, fact) and not facts.has(fact))
  }

  var mentioned: List<Text> = @when.map(condition => copy condition.fact())
  if @refer_to.fact() is some(fact) { mentioned.push(fact) }
  mentioned.filter(fact => not facts.has(fact))
}

fn Rule.applies(self, reading: Reading, facts: Facts) -> Truth {
  claim (result == :yes) == is_certain(self, reading, facts)
  claim (result == :no) == is_ruled_out(self, reading, facts)

  if @is_shielded(reading) or @refer_to.refused_choice(facts) is not none { return :no }
  @would_apply(reading.topic, facts)
}

// Whether the rule applies, leaving aside any shield and its list.
fn Rule.would_apply(self, issue: Str, facts: Facts) -> Truth {
  claim (result == :yes) == (would_fire(self, issue, facts) and reads_known_facts(self, facts))

  if not @issues.covers(issue) or @when.any(condition => condition.truth(facts) == :no) {
    return :no
  }

  match @refer_to.destination(facts) {
    :nowhere => :no
    :unknown => :unknown
    :book(_) | :several_books(_) => {
      if @when.all(condition => condition.truth(facts) == :yes) { :yes } else { :unknown }
    }
  }
}

fn Rule.is_agreement(self) -> Bool { @refer_to is :agreed(_) | :agreed_among(_, _) }

fn Rule.is_shielded(self, reading: Reading) -> Bool { reading.skips_agreements and @is_agreement() }

fn Rule.ends_path(self) -> Bool { @is_final or @is_agreement() }

fn Scope.covers(self, issue: Str) -> Bool {
  match self {
    :all => true
    :only(issues) => issues.has(issue)
    :all_but(issues) => not issues.has(issue)
  }
}

fn Condition.fact(self) -> Str {
  match self {
    :has(fact, _) | :lacks(fact, _) => fact
  }
}

fn Condition.truth(self, facts: Facts) -> Truth {
  values = facts.get(@fact()) else return :unknown
  holds = match self {
    :has(_, value) => values.has(value)
    :lacks(_, value) => not values.has(value)
  }

  if holds { :yes } else { :no }
}

fn Target.fact(self) -> Str? {
  match self {
    :book(_) => none
    :named_by(fact) | :agreed(fact) | :agreed_among(fact, _) => fact
  }
}

// Returns the one book that was chosen, if this is an agreement that doesn't allow it.
fn Target.refused_choice(self, facts: Facts) -> Text? {
  :agreed_among(_, allowed) = self else return none
  :book(choice) = @destination(facts) else return none
  if allowed.has(choice) { none } else { choice }
}

fn Target.destination(self, facts: Facts) -> Destination {
  match self {
    :book(name) => :book(name)
    :named_by(fact) | :agreed(fact) | :agreed_among(fact, _) => {
      names = facts.get(fact) else return :unknown
      first = names.first() else return :nowhere
      if names.all(name => name == first) { :book(first) } else { :several_books(fact) }
    }
  }
}
