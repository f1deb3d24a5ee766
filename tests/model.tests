// Compares the package with a plain model that only knows complete facts. Where some are missing,
// the model tries every way to fill them in.

import random
import rulebook {
  Book, CirclePolicy, Condition, Facts, Finding, Objection, Outcome, Reason, Rule, Scope, SetAside,
  Shelf, Target, Ties, decide,
}
import ./helpers { stops }

const names: List<Text> = ["a", "b", "c", "d"]
const issues: List<Text> = ["fees", "safety"]
const fact_names: List<Text> = ["venue", "member", "home book"]

const fact_values: List<List<Text>> = [
  [],
  ["a"],
  ["b"],
  ["c"],
  ["d"],
  ["a", "b"],
  ["c", "c"],
  ["z"],
]

// The books that an issue was referred to, and the one that governs it and why, if any does.
data Answer { stops: List<Text>, governing: Text?, reason: Reason? }

// Returns the books that the first applicable rule names, or else the book's own name, and whether
// that rule is final.
fn next_books(book: Book, start: Book, issue: Str, world: Facts) -> (List<Text>, Bool) {
  for rule in book.rules {
    if rule.issues is :only(listed) and not listed.has(issue) { continue }
    if rule.issues is :all_but(listed) and listed.has(issue) { continue }
    if rule.when.any(test => test is :has(fact, value) and not world[fact].has(value)) { continue }
    if rule.when.any(test => test is :lacks(fact, value) and world[fact].has(value)) { continue }
    match rule.refer_to {
      :book(name) => return ([name], rule.is_final)
      :named_by(fact) => if not world[fact].is_empty() {
        return (Set.of(world[fact]).keys(), rule.is_final)
      }
      :agreed(fact) | :agreed_among(fact, _) => {
        if start.shields.has(issue) or book.shields.has(issue) { continue }
        chosen = Set.of(world[fact]).keys()
        if chosen.is_empty() { continue }
        if rule.refer_to is :agreed_among(_, allowed) and chosen is [one] and not allowed.has(one) {
          continue
        }

        return (chosen, true)
      }
    }
  }

  ([book.name], false)
}

// A tied issue goes as its leader would, if each book that reserves or shields the issue did the
// same for the leader.
fn for_leader(take book: Book, issue: Str, leader: Str) -> Book {
  if book.reserves.has(issue) { book.reserves.push(leader) }
  if book.shields.has(issue) { book.shields.push(leader) }
  book
}

fn model(books: [Book], start: Book, issue: Str, world: Facts) -> Answer {
  var route: List<Text> = [start.name], was_final = false
  loop {
    here = route[route.size - 1]
    undecided = Answer { stops: copy route[1..], governing: none, reason: none }
    book = books.first_where(book => book.name == here) else return undecided
    governed = Answer { ..undecided, governing: here }
    if was_final { return Answer { ..governed, reason: :final_referral } }
    if book.reserves.has(issue) { return Answer { ..governed, reason: :reserved } }

    (named, is_final) = next_books(book, start, issue, world)
    [next] = named else return undecided
    if next == here { return Answer { ..governed, reason: :kept } }

    was_final = is_final
    is_circle = route.has(next)
    route.push(next)
    if is_circle {
      governing = match start.on_circle {
        :keep => route[0]
        :first_referred => route[1]
        :first_repeated => next
        :fall_back_to(name) => name
      }

      return Answer { stops: copy route[1..], governing, reason: :circle }
    }
  }
}

// Returns the books that the rule names, if the known facts show that it applies when shields and
// lists are ignored. Otherwise the list is empty.
fn surely_named(rule: Rule, issue: Str, known: Facts) -> List<Text> {
  if rule.issues is :only(listed) and not listed.has(issue) { return [] }
  if rule.issues is :all_but(listed) and listed.has(issue) { return [] }
  for test in rule.when {
    if test is :has(fact, value) and not (known.has(fact) and known[fact].has(value)) { return [] }
    if test is :lacks(fact, value) and (not known.has(fact) or known[fact].has(value)) { return [] }
  }

  match rule.refer_to {
    :book(name) => [name]
    :named_by(fact) | :agreed(fact) | :agreed_among(fact, _) => if known.has(fact) {
      Set.of(known[fact]).keys()
    } else {
      []
    }
  }
}

// Returns what the books on the finding's path set aside.
fn model_set_aside(finding: Finding, books: [Book], start: Book, known: Facts) -> List<SetAside> {
  var entries = List<SetAside>(), route = Set.of([start.name] + stops(finding)).keys()
  if finding.outcome is :governed(_, :final_referral) { _ = route.pop() }
  for name in route {
    book = books.first_where(book => book.name == name) else break
    if book.reserves.has(finding.issue) { break }
    for at, rule in book.rules {
      named = surely_named(rule, finding.issue, known)
      if named.is_empty() { continue }
      if rule.refer_to is :book(_) | :named_by(_) { break }
      reason: Objection = if start.shields.has(finding.issue) {
        :shielded(start.name)
      } else if book.shields.has(finding.issue) {
        :shielded(name)
      } else if rule.refer_to is :agreed_among(_, allowed)
          and named is [one]
          and not allowed.has(one) {
        :not_allowed(one)
      } else {
        break
      }

      entries.push(SetAside { book: name, rule: at, reason })
    }
  }

  entries
}

fn completions(known: Facts) -> List<Facts> {
  var worlds: List<Facts> = [known]
  for fact in fact_names {
    if known.has(fact) { continue }
    worlds = worlds.flat_map(world => fact_values.map(values => with_fact(world, fact, values)))
  }

  worlds
}

fn with_fact(take facts: Facts, fact: Str, values: List<Text>) -> Facts {
  facts[fact] = values
  facts
}

fn pick(edit rng: random.Rng, choices: [Text]) -> Text { choices[rng.below(choices.size)] }

fn random_agreement(edit rng: random.Rng) -> Target {
  fact = pick(edit rng, fact_names)
  if rng.below(2) == 0 { return :agreed(fact) }
  :agreed_among(fact, List.filled_by(rng.below(4), _ => pick(edit rng, names)))
}

fn random_rule(edit rng: random.Rng, is_plain: Bool) -> Rule {
  var when = List<Condition>()
  for _ in 0..rng.below(3) {
    fact = pick(edit rng, fact_names)
    value = pick(edit rng, names)
    when.push(if rng.below(2) == 0 { :has(fact, value) } else { :lacks(fact, value) })
  }

  scope: Scope = match rng.below(5) {
    0 => :only([pick(edit rng, issues)])
    1 => :all_but([pick(edit rng, issues)])
    else => :all
  }

  refer_to: Target = if not is_plain and rng.below(3) == 0 {
    random_agreement(edit rng)
  } else if rng.below(4) == 0 {
    :named_by(pick(edit rng, fact_names))
  } else {
    :book(pick(edit rng, names))
  }

  Rule { issues: scope, when, refer_to, is_final: not is_plain and rng.below(4) == 0 }
}

// A plain book has only ordinary referrals and reservations.
fn random_book(edit rng: random.Rng, name: Str, is_plain: Bool) -> Book {
  on_circle: CirclePolicy = match rng.below(4) {
    0 => :keep
    1 => :first_referred
    2 => :first_repeated
    else => :fall_back_to(pick(edit rng, names))
  }

  var book = Book { name, on_circle }
  for _ in 0..rng.below(5) { book.rules.push(random_rule(edit rng, is_plain)) }
  if rng.below(5) == 0 { book.reserves.push(pick(edit rng, issues)) }
  if not is_plain { book.shields = issues.filter(_ => rng.below(3) == 0) }
  book
}

fn random_facts(edit rng: random.Rng) -> Facts {
  var facts = Facts()
  for fact in fact_names {
    if rng.below(3) > 0 { facts[fact] = fact_values[rng.below(fact_values.size)] }
  }

  facts
}

fn check_finding(finding: Finding, books: [Book], start: Book, known: Facts, ties: Ties) {
  leader = ties.get(finding.issue) else finding.issue
  if not ties.has(finding.issue) {
    expect finding.set_aside == model_set_aside(finding, books, start, known)
  }

  expect finding.all_missing.all(fact => not known.has(fact))
  if finding.outcome is :missing_facts(needed) {
    expect not needed.is_empty() and finding.all_missing.first_items(needed.size) == needed.value
  } else {
    expect finding.all_missing.is_empty()
  }

  limited = books.map(book => for_leader(book, finding.issue, leader))
  first = for_leader(start, finding.issue, leader)
  var answers = Map<List<List<Text>>, Answer>()
  for world in completions(known) {
    answer = model(limited, first, leader, world)

    // No missing fact overturns what was found.
    expect answer.stops.first_items(finding.path.size) == stops(finding)
    if finding.outcome is not :missing_facts(_) {
      reason: Reason? = if finding.outcome is :governed(_, why) { why } else { none }
      expect answer == Answer { stops: stops(finding), governing: finding.outcome.book(), reason }
    }

    // The answer depends on no missing fact but those that were reported.
    reported = finding.all_missing.map(fact => world[fact])
    expect answers.get_or_insert(reported, answer) == answer

    // A start that isn't shown makes no difference.
    for other in limited {
      if finding.elsewhere.any(shown => shown.start == other.name) { continue }
      expect model(limited, other, leader, world).governing == answer.governing
    }
  }
}

fn check_alternatives(finding: Finding, shelf: Shelf, start: Str, known: Facts, ties: Ties) {
  for shown in finding.elsewhere {
    expect shown.start != start
    expect shown.outcome == decide(shelf, shown.start, [finding.issue], known, ties)[0].outcome
    expect shown.outcome.book() is none or shown.outcome.book() != finding.outcome.book()
  }
}

// Supplies the facts that were asked for, and some of the others, and decides the issue again.
fn check_second_round(
  edit rng: random.Rng,
  finding: Finding,
  shelf: Shelf,
  start: Str,
  known: Facts,
  ties: Ties,
) {
  var more = known
  for fact in fact_names {
    if finding.all_missing.has(fact) or (not known.has(fact) and rng.below(2) == 0) {
      more[fact] = fact_values[rng.below(fact_values.size)]
    }
  }

  second = decide(shelf, start, [finding.issue], more, ties)[0]
  expect second.outcome is not :missing_facts(_)
  expect stops(second).first_items(finding.path.size) == stops(finding)
  if finding.outcome is not :missing_facts(_) {
    expect second.outcome == finding.outcome and stops(second) == stops(finding)
  }
}

// Swaps every agreement for another, or for one that's about no issue.
fn check_shield(
  edit rng: random.Rng,
  finding: Finding,
  books: [Book],
  start: Str,
  known: Facts,
  ties: Ties,
) {
  var changed = copy books
  for edit book in changed {
    for edit rule in book.rules {
      if rule.refer_to is :book(_) | :named_by(_) { continue }
      rule = Rule { ..random_rule(edit rng, is_plain: false), refer_to: random_agreement(edit rng) }
      if rng.below(2) == 0 { rule.issues = :only([]) }
    }
  }

  other = decide(Shelf(issues, changed), start, [finding.issue], known, ties)[0]
  expect other.path == finding.path and other.outcome == finding.outcome
  expect other.all_missing == finding.all_missing
}

// Compares the finding with what a call without ties gives for the issue, or for its leader.
fn check_tie(finding: Finding, shelf: Shelf, books: [Book], start: Book, known: Facts, ties: Ties) {
  leader = ties.get(finding.issue) else {
    expect finding == decide(shelf, start.name, [finding.issue], known)[0]
    expect finding.followed is none
    return
  }

  limited = books.map(book => for_leader(book, finding.issue, leader))
  alike = decide(Shelf(issues, limited), start.name, [leader], known)[0]
  expect (finding.outcome, finding.path, finding.all_missing, finding.elsewhere)
    == (alike.outcome, alike.path, alike.all_missing, alike.elsewhere)

  led = decide(shelf, start.name, [leader], known)[0]
  if (finding.outcome, finding.path, finding.all_missing)
      == (led.outcome, led.path, led.all_missing) {
    expect finding.followed == leader and finding.set_aside == led.set_aside
  } else {
    first = for_leader(start, finding.issue, leader)
    expect finding.followed is none
    expect finding.set_aside == model_set_aside(alike, limited, first, known)
  }
}

fn check_random_case(edit rng: random.Rng, is_plain: Bool, ties: Ties = Ties()) {
  var books = List<Book>()
  for name in names { books.push(random_book(edit rng, name, is_plain)) }
  known = random_facts(edit rng)
  shelf = Shelf(issues, books)
  for start in books {
    for finding in decide(shelf, start.name, issues, known, ties) {
      check_finding(finding, books, start, known, ties)
      check_tie(finding, shelf, books, start, known, ties)
      check_alternatives(finding, shelf, start.name, known, ties)
      check_second_round(edit rng, finding, shelf, start.name, known, ties)
      if start.shields.has(finding.issue) {
        check_shield(edit rng, finding, books, start.name, known, ties)
      }
    }
  }
}

test "every finding agrees with the model, however the missing facts are filled in" (seed: u64) {
  // Some shapes are rare, such as a circle that leaves the start out, so a seed makes many cases.
  var rng = random.new(seed)
  for _ in 0..20 { check_random_case(edit rng, is_plain: true) }
}

test "so does every finding from books that use all the forms of rule" (seed: u64) {
  var rng = random.new(seed)
  for _ in 0..20 { check_random_case(edit rng, is_plain: false) }
}

test "and every finding when one issue follows the other" (seed: u64) {
  var rng = random.new(seed)
  ties: Ties = Map.of_pairs([("safety", "fees")])
  for _ in 0..20 { check_random_case(edit rng, is_plain: false, ties) }
}
