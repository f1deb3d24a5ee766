// Picks the rulebook that governs each issue in a case, when several books have their own rules for
// deferring to one another.

pub module

part proofs/rulebook

must only panic explicitly

import ./book { Issue, Raised, completes, ignores_tie, is_cited, is_led_by, may_refer, raised_at }
import ./missing {
  fits_outcome, is_wanted, may_reach, missing_facts, reaches_next, reaches_start, settles_routes,
}
import ./referrals {
  Trail, follow, has_left, is_clear_case, is_ending, is_path, reserving_books_govern, was_read,
}
import ./set_aside { is_in_path_order, lists_set_aside, set_aside }
import ./shelf
import ./survey { Survey }

pub type Book = book.Book
pub type CirclePolicy = book.CirclePolicy
pub type Condition = book.Condition
pub type Facts = book.Facts
pub type Objection = book.Objection
pub type Outcome = referrals.Outcome
pub type Reason = referrals.Reason
pub type Referral = referrals.Referral
pub type Rule = book.Rule
pub type Scope = book.Scope
pub type SetAside = book.SetAside
pub type Shelf = shelf.Shelf
pub type ShelfError = shelf.ShelfError
pub type Target = book.Target

// Gives the leader of each issue that follows another, as in `Map.of_pairs([("costs", "fees")])`.
pub type Ties = Map<Text, Text>

// What was found for one issue of a case.
pub data Finding {
  issue: Text,
  // The leader whose outcome, path, agreements set aside and missing facts these are. It's none if
  // the issue has no leader, or a book's reservation or shield of the issue kept the two apart.
  followed: Text? = none,
  outcome: Outcome,
  // The referrals that were followed, in order. It's empty if the issue never left the starting
  // book. After a circle, the last one leads back to a book that came earlier.
  path: List<Referral>,
  // The agreements that would have applied but for a shield or their lists, in the order of the
  // path and then of each book's rules.
  set_aside: List<SetAside>,
  // Every missing fact that could change a referral from this start: first those that stopped the
  // path, and then those that the books beyond it may need. It's empty unless the outcome is
  // :missing_facts.
  all_missing: List<Text>,
  // The other starting books, in the shelf's order, apart from those that are known to lead to the
  // same governing book. So if this finding is undecided, they're all here.
  elsewhere: List<Alternative>,
}

// What starting from another book would give. To see its path, call `decide` with that start.
pub data Alternative { start: Text, outcome: Outcome }

pub type CaseError =
  | unknown_start(Text)
  | unknown_issue(Text)
  // This issue is a leader, and follows an issue too.
  | tied_leader(Text)

CaseError is Shown {
  fn text(self) -> Text {
    match self {
      :unknown_start(book) => "the starting book \"{book}\" isn't on the shelf"
      :unknown_issue(issue) => "\"{issue}\" isn't a listed issue"
      :tied_leader(leader) => "\"{leader}\" is a leader, so it can't follow an issue"
    }
  }
}

// Follows each issue's referrals from the book named `start`, and returns a finding for each, in
// the same order. An issue that can't be decided doesn't hold up the others. A tied issue goes by
// the rules for its leader, which needn't be among `issues`.
pub fn decide(
  shelf: Shelf,
  start: Str,
  issues: [Text],
  facts: Facts,
  ties: Ties = Ties(),
) -> List<Finding> fails CaseError {
  claim terminates
  claim never panics

  // An error names a real fault, and there's none of a kind that's checked earlier.
  spec has_start = shelf.book(start) is not none
  spec has_issues = every issue in issues { shelf.has_issue(issue) }
  spec has_tied_issues = every issue, leader in ties {
    shelf.has_issue(issue) and shelf.has_issue(leader)
  }

  claim succeeds
    == (has_start
      and has_issues
      and has_tied_issues
      and every _, leader in ties { not ties.has(leader) })
  claim if fails :unknown_start(name) { name == start and not has_start }
  claim if fails :unknown_issue(issue) {
    has_start
      and not shelf.has_issue(issue)
      and (issues.has(issue) or (has_issues and (ties.has(issue) or is_leader(issue, ties))))
  }

  claim if fails :tied_leader(leader) {
    has_start and has_issues and has_tied_issues and is_leader(leader, ties) and ties.has(leader)
  }

  claim if succeeds { result.map(finding => finding.issue) == issues }

  // A finding follows its own leader or none. Only a book that the leader may reach can keep it
  // from doing so, by reserving or shielding the issue.
  claim if succeeds and shelf.book(start) is some(first) {
    every finding in result {
      finding.followed == ties.get(finding.issue)
        or (finding.followed is none
          and may_be_held(issue_of(finding.issue, ties), shelf, first, facts))
    }
  }

  // A finding depends on no tie but its own issue's, nor on what else was asked about.
  claim if succeeds and shelf.book(start) is some(first) {
    every at, name in issues {
      examine(shelf, first, issue_of(name, ties), facts) returns _
        and result[at] == examine(shelf, first, issue_of(name, ties), facts)
    }
  }

  // Each path and its outcome follow the books' rules, and a circle follows the starting book's
  // policy, whatever the missing facts turn out to be.
  claim if succeeds and shelf.book(start) is some(first) {
    every finding in result {
      is_path(finding.path, shelf, start, raised_for(finding, first, ties), facts)
        and is_ending(
          finding.outcome,
          finding.path,
          shelf,
          first,
          raised_for(finding, first, ties),
          facts,
        )
    }
  }

  // The agreements that were set aside are listed, each once and in order.
  claim if succeeds and shelf.book(start) is some(first) {
    every finding in result {
      lists_set_aside(
        finding.set_aside,
        finding.path,
        shelf,
        start,
        if finding.followed is some(leader) {
          raised_at(first, Issue { name: leader })
        } else {
          raised_for(finding, first, ties)
        },
        facts,
      ) and is_in_path_order(finding.set_aside, finding.path)
    }
  }

  // A caller who has supplied all that the books read is never left without an answer.
  claim if succeeds {
    every finding in result {
      if is_clear_case(shelf, ties.get(finding.issue) else finding.issue, facts) {
        finding.outcome is :governed(_, _)
      }
    }
  }

  // Nothing takes a reserved issue away from the starting book.
  claim if succeeds and shelf.book(start) is some(first) {
    every finding in result {
      if first.reserves.has(finding.issue) { finding.outcome == :governed(start, :reserved) }
    }
  }

  // Nor from any other book, unless the issue only comes there by a final referral.
  claim if succeeds {
    every finding in result { honors_reservations(finding, shelf, start) }
  }

  // The book that a final referral names governs, unless it closes a circle or isn't on the shelf.
  claim if succeeds {
    every finding in result { honors_final_referrals(finding, shelf) }
  }

  // No agreement sends an issue to a book that it doesn't allow, or sends one that's shielded.
  claim if succeeds and shelf.book(start) is some(first) {
    every finding in result {
      every referral in finding.path {
        keeps_to_limits(referral, shelf, first, issue_of(finding.issue, ties))
      }
    }
  }

  // The facts that are reported are missing, and no other missing fact can change a referral.
  claim if succeeds and shelf.book(start) is some(first) {
    every finding in result {
      settles_routes(finding.all_missing, shelf, start, raised_for(finding, first, ties), facts)
        and every fact in finding.all_missing { not facts.has(fact) }
    }
  }

  // They're just those that are needed by the books that the issue may reach.
  claim if succeeds and shelf.book(start) is some(first) {
    every finding in result {
      every fact: Text {
        finding.all_missing.has(fact)
          == is_wanted(fact, shelf, start, raised_for(finding, first, ties), facts)
      }
    }
  }

  // They begin with those that stopped the path, and there are none if it didn't stop for a fact.
  claim if succeeds {
    every finding in result { fits_outcome(finding.all_missing, finding.outcome) }
  }

  // An outcome is what `follow` gives, so an alternative's is what a call with that start gives.
  claim if succeeds and shelf.book(start) is some(first) {
    every finding in result {
      follow(shelf, first, raised_for(finding, first, ties), facts) returns _
        and finding.outcome == follow(shelf, first, raised_for(finding, first, ties), facts).outcome
    }
  }

  // Another start is shown, with its own outcome, unless the same book governs from there.
  claim if succeeds {
    every finding in result {
      every shown: Alternative {
        if shelf.book(shown.start) is some(other) {
          if follow(shelf, other, raised_for(finding, other, ties), facts) returns trail {
            finding.elsewhere.has(shown)
              == (shown.outcome == trail.outcome and is_alternative(shown, start, finding.outcome))
          }
        } else {
          not finding.elsewhere.has(shown)
        }
      }
    }
  }

  // Neither list repeats itself, and the other starts are in the shelf's order.
  claim if succeeds {
    every finding in result {
      finding.all_missing.all_distinct(fact => fact)
        and is_in_order(finding.elsewhere, shelf.names())
    }
  }

  // Only a book that's on the shelf can govern.
  claim if succeeds {
    every finding in result {
      if finding.outcome is :governed(name, _) { shelf.book(name) is not none }
    }
  }

  first = shelf.book(start) else fail :unknown_start(start)
  for issue in issues {
    if not shelf.has_issue(issue) { fail :unknown_issue(issue) }
  }

  check_ties(shelf, ties)
  issues.map(name => examine(shelf, first, Issue { name, leader: ties.get(name) }, facts))
}

fn check_ties(shelf: Shelf, ties: Ties) fails CaseError {
  for issue, leader in ties {
    if not shelf.has_issue(issue) { fail :unknown_issue(issue) }
    if not shelf.has_issue(leader) { fail :unknown_issue(leader) }
  }

  for _, leader in ties {
    if ties.has(leader) { fail :tied_leader(leader) }
  }
}

fn examine(shelf: Shelf, start: Book, issue: Issue, facts: Facts) -> Finding {
  proved require shelf.entry(start.name) == start

  claim every referral in result.path { keeps_to_limits(referral, shelf, start, issue) }
  claim honors_reservations(result, shelf, start.name)
  claim result.followed == issue.leader
    or (result.followed is none and may_be_held(issue, shelf, start, facts))

  raised = start.raise(issue)
  trail = follow(shelf, start, raised, facts)
  prove every referral in trail.path { keeps_to_limits(referral, shelf, start, issue) } by {
    cited_rule_keeps_to_limits(referral, shelf, start, raised, facts)
  }

  all_missing = missing_facts(shelf, start, raised, facts, proof_only(trail))
  leading = start.raise(Issue { name: issue.leader else issue.name })
  is_following =
    issue.leader is not none and is_also_found(trail, all_missing, shelf, start, leading, facts)
  prove if issue.leader is not none and not may_be_held(issue, shelf, start, facts) {
    is_following
  } by {
    reaches_start(shelf, start.name, leading, facts)
    takes_the_same_trail(shelf, start, raised, leading, facts)
    asks_for_the_same(shelf, start, raised, leading, facts, proof_only(trail))
  }

  // A shield that made no difference to a tied issue isn't why an agreement was set aside.
  passed_over = set_aside(shelf, start, if is_following { leading } else { raised }, facts, trail)
  elsewhere = alternatives(shelf, start.name, issue, facts, trail.outcome)
  proof reserving_books_govern(trail, shelf, start, raised, facts)
  Finding {
    issue: issue.name,
    followed: if is_following { issue.leader } else { none },
    outcome: trail.outcome,
    path: trail.path,
    set_aside: passed_over,
    all_missing,
    elsewhere,
  }
}

// Whether the leader has the same trail and missing facts. It may not if a book reserves or shields
// the issue that follows it.
fn is_also_found(
  trail: Trail,
  all_missing: [Text],
  shelf: Shelf,
  start: Book,
  leading: Raised,
  facts: Facts,
) -> Bool {
  proved require shelf.entry(start.name) == start

  follow(shelf, start, leading, facts) == trail
    and missing_facts(shelf, start, leading, facts, proof_only(trail)) == all_missing
}

fn alternatives(
  shelf: Shelf,
  start: Str,
  issue: Issue,
  facts: Facts,
  found: Outcome,
) -> List<Alternative> {
  claim every shown: Alternative {
    result.has(shown)
      == (shelf.book(shown.start) is some(other)
        and shown.outcome == follow(shelf, other, raised_at(other, issue), facts).outcome
        and is_alternative(shown, start, found))
  }

  claim is_in_order(result, shelf.names())

  // A start's shield changes what every book does, so the starts that have one need a survey of
  // their own. Each of the two is only made if some start needs it.
  var surveys = Map<Bool, Survey>()
  names = shelf.names()
  var different = List<Alternative>()
  for at, name in names {
    invariant every shown: Alternative {
      different.has(shown)
        == (names[..at].has(shown.start)
          and shelf.book(shown.start) is some(first)
          and shown.outcome == follow(shelf, first, raised_at(first, issue), facts).outcome
          and is_alternative(shown, start, found))
    }

    invariant every is_shielded_by_start, survey in surveys {
      every first: Book {
        if shelf.book(first.name) == first
            and raised_at(first, issue).is_shielded_by_start == is_shielded_by_start {
          survey.outcome(first) == follow(shelf, first, raised_at(first, issue), facts).outcome
        }
      }
    }

    invariant every shown in different { position(shown.start, names) < at }

    if name == start { continue }
    other = shelf.book(name) else panic("the shelf has a book for each of its names")
    raised = other.raise(issue)
    outcome = surveys
      .get_or_insert_by(raised.is_shielded_by_start, () => Survey(shelf, raised, facts))
      .outcome(other)

    // Two undecided outcomes may still come apart once the facts are known.
    is_same = found.book() is not none and outcome.book() == found.book()
    if not is_same { different.push(Alternative { start: name, outcome }) }
  }

  different
}

internal spec fn issue_of(name: Str, ties: Ties) -> Issue { Issue { name, leader: ties.get(name) } }

// Returns what the books are asked about for this finding, from this start.
spec fn raised_for(finding: Finding, start: Book, ties: Ties) -> Raised {
  raised_at(start, issue_of(finding.issue, ties))
}

// Whether the issue is tied, and a book that its leader may reach reserves or shields it.
spec fn may_be_held(issue: Issue, shelf: Shelf, start: Book, known: Facts) -> Bool {
  leader = issue.leader else return false
  any name: Text {
    may_reach(name, shelf, start.name, raised_at(start, Issue { name: leader }), known)
      and shelf.book(name) is some(book)
      and (book.reserves.has(issue.name) or book.shields.has(issue.name))
  }
}

spec fn is_leader(issue: Str, ties: Ties) -> Bool {
  any _, leader in ties { leader == issue }
}

// Whether a book that reserves the issue governs it, if the path goes through that book or ends
// there other than by a final referral. The issue's leader plays no part in this.
spec fn honors_reservations(finding: Finding, shelf: Shelf, start: Text) -> Bool {
  every name: Text {
    if shelf.book(name) is some(book)
        and book.reserves.has(finding.issue)
        and was_read(name, finding.path, shelf, start) {
      finding.outcome == :governed(name, :reserved) and not has_left(finding.path, name)
    }
  }
}

// Whether a referral by a final rule or an agreement ends the path, and a book only governs by a
// final referral if the path ends with one.
spec fn honors_final_referrals(finding: Finding, shelf: Shelf) -> Bool {
  is_governed_finally = finding.outcome is :governed(_, :final_referral)
  if finding.path.size == 0 { return not is_governed_finally }
  every at, referral in finding.path {
    is_last = at == finding.path.size - 1
    cited_rule(referral, shelf) is some(rule)
      and if not rule.is_final and rule.refer_to is :book(_) | :named_by(_) {
        not (is_last and is_governed_finally)
      } else if has_left(finding.path, referral.to) {
        is_last and finding.outcome is :governed(_, :circle)
      } else if shelf.book(referral.to) is none {
        is_last and finding.outcome == :unknown_book(referral.to)
      } else {
        is_last and finding.outcome == :governed(referral.to, :final_referral)
      }
  }
}

// Whether the referral isn't by an agreement, or else is one that its list and the shields allow.
spec fn keeps_to_limits(referral: Referral, shelf: Shelf, start: Book, issue: Issue) -> Bool {
  from = shelf.book(referral.from) else return false
  rule = cited_rule(referral, shelf) else return false
  topic = issue.leader else issue.name
  is_open = not start.shields.has(issue.name)
    and not start.shields.has(topic)
    and not from.shields.has(issue.name)
    and not from.shields.has(topic)
  match rule.refer_to {
    :book(_) | :named_by(_) => true
    :agreed(_) => is_open
    :agreed_among(_, allowed) => is_open and allowed.has(referral.to)
  }
}

spec fn cited_rule(referral: Referral, shelf: Shelf) -> Rule? {
  from = try shelf.book(referral.from)
  from.rules.get(referral.rule)
}

// Whether this is another start, and its outcome isn't known to have the same governing book as the
// one that was found.
spec fn is_alternative(shown: Alternative, start: Str, found: Outcome) -> Bool {
  is_same = found is :governed(here, _) and shown.outcome is :governed(there, _) and here == there
  shown.start != start and not is_same
}

spec fn is_in_order(shown: [Alternative], names: [Text]) -> Bool {
  every i in 1..shown.size {
    position(shown[i - 1].start, names) < position(shown[i].start, names)
  }
}

spec fn position(name: Str, names: [Text]) -> Int {
  names.find_where(each => each == name) else names.size
}
