// Picks the rulebook that governs each issue in a case, when several books have their own rules for
// deferring to one another.

pub module

part findings, elsewhere, promises, proofs/rulebook

must only panic explicitly

import ./book { Issue, raised_at }
import ./missing { fits_outcome, is_wanted, settles_routes }
import ./referrals { follow, is_clear_case, is_ending, is_path }
import ./set_aside { is_in_path_order, lists_set_aside }
import ./shelf

pub type Book = book.Book
pub type CirclePolicy = book.CirclePolicy
pub type Condition = book.Condition
pub type Facts = book.Facts
pub type Objection = book.Objection
pub type Outcome = referrals.Outcome
pub type Reason = referrals.Reason
pub type Referral = referrals.Referral
pub type Rule = book.Rule
pub type Scope = book.Scope
pub type SetAside = book.SetAside
pub type Shelf = shelf.Shelf
pub type ShelfError = shelf.ShelfError
pub type Target = book.Target

// Gives the leader of each issue that follows another, as in `Map.of_pairs([("costs", "fees")])`.
pub type Ties = Map<Text, Text>

// What was found for one issue of a case.
pub data Finding {
  issue: Text,
  // The leader whose outcome, path, agreements set aside and missing facts these are. It's none if
  // the issue has no leader, or a book's reservation or shield of the issue kept the two apart.
  followed: Text? = none,
  outcome: Outcome,
  // The referrals that were followed, in order. It's empty if the issue never left the starting
  // book. After a circle, the last one leads back to a book that came earlier.
  path: List<Referral>,
  // The agreements that would have applied but for a shield or their lists, in the order of the
  // path and then of each book's rules.
  set_aside: List<SetAside>,
  // Every missing fact that could change a referral from this start: first those that stopped the
  // path, and then those that the books beyond it may need. It's empty unless the outcome is
  // :missing_facts.
  all_missing: List<Text>,
  // The other starting books, in the shelf's order, apart from those that are known to lead to the
  // same governing book. So if this finding is undecided, they're all here.
  elsewhere: List<Alternative>,
}

// What starting from another book would give. To see its path, call `decide` with that start.
pub data Alternative { start: Text, outcome: Outcome }

pub type CaseError =
  | unknown_start(Text)
  | unknown_issue(Text)
  // This issue is a leader, and follows an issue too.
  | tied_leader(Text)

CaseError is Shown {
  fn text(self) -> Text {
    match self {
      :unknown_start(book) => "the starting book \"{book}\" isn't on the shelf"
      :unknown_issue(issue) => "\"{issue}\" isn't a listed issue"
      :tied_leader(leader) => "\"{leader}\" is a leader, so it can't follow an issue"
    }
  }
}

// Follows each issue's referrals from the book named `start`, and returns a finding for each, in
// the same order. An issue that can't be decided doesn't hold up the others. A tied issue goes by
// the rules for its leader, which needn't be among `issues`.
pub fn decide(
  shelf: Shelf,
  start: Str,
  issues: [Text],
  facts: Facts,
  ties: Ties = Ties(),
) -> List<Finding> fails CaseError {
  claim terminates
  claim never panics

  // An error names a real fault, and there's none of a kind that's checked earlier.
  spec has_start = shelf.book(start) is not none
  spec has_issues = every issue in issues { shelf.has_issue(issue) }
  spec has_tied_issues = every issue, leader in ties {
    shelf.has_issue(issue) and shelf.has_issue(leader)
  }

  claim succeeds
    == (has_start
      and has_issues
      and has_tied_issues
      and every _, leader in ties { not ties.has(leader) })
  claim if fails :unknown_start(name) { name == start and not has_start }
  claim if fails :unknown_issue(issue) {
    has_start
      and not shelf.has_issue(issue)
      and (issues.has(issue) or (has_issues and (ties.has(issue) or is_leader(issue, ties))))
  }

  claim if fails :tied_leader(leader) {
    has_start and has_issues and has_tied_issues and is_leader(leader, ties) and ties.has(leader)
  }

  claim if succeeds { result.map(finding => finding.issue) == issues }

  // A finding follows its own leader or none. Only a book that the leader may reach can keep it
  // from doing so, by reserving or shielding the issue.
  claim if succeeds and shelf.book(start) is some(first) {
    every finding in result {
      finding.followed == ties.get(finding.issue)
        or (finding.followed is none
          and may_be_held(issue_of(finding.issue, ties), shelf, first, facts))
    }
  }

  // A finding depends on no tie but its own issue's, nor on what else was asked about.
  claim if succeeds and shelf.book(start) is some(first) {
    every at, name in issues {
      examine(shelf, first, issue_of(name, ties), facts) returns _
        and result[at] == examine(shelf, first, issue_of(name, ties), facts)
    }
  }

  // Each path and its outcome follow the books' rules, and a circle follows the starting book's
  // policy, whatever the missing facts turn out to be.
  claim if succeeds and shelf.book(start) is some(first) {
    every finding in result {
      is_path(finding.path, shelf, start, raised_for(finding, first, ties), facts)
        and is_ending(
          finding.outcome,
          finding.path,
          shelf,
          first,
          raised_for(finding, first, ties),
          facts,
        )
    }
  }

  // The agreements that were set aside are listed, each once and in order.
  claim if succeeds and shelf.book(start) is some(first) {
    every finding in result {
      lists_set_aside(
        finding.set_aside,
        finding.path,
        shelf,
        start,
        if finding.followed is some(leader) {
          raised_at(first, Issue { name: leader })
        } else {
          raised_for(finding, first, ties)
        },
        facts,
      ) and is_in_path_order(finding.set_aside, finding.path)
    }
  }

  // A caller who has supplied all that the books read is never left without an answer.
  claim if succeeds {
    every finding in result {
      if is_clear_case(shelf, ties.get(finding.issue) else finding.issue, facts) {
        finding.outcome is :governed(_, _)
      }
    }
  }

  // Nothing takes a reserved issue away from the starting book.
  claim if succeeds and shelf.book(start) is some(first) {
    every finding in result {
      if first.reserves.has(finding.issue) { finding.outcome == :governed(start, :reserved) }
    }
  }

  // Nor from any other book, unless the issue only comes there by a final referral.
  claim if succeeds {
    every finding in result { honors_reservations(finding, shelf, start) }
  }

  // The book that a final referral names governs, unless it closes a circle or isn't on the shelf.
  claim if succeeds {
    every finding in result { honors_final_referrals(finding, shelf) }
  }

  // No agreement sends an issue to a book that it doesn't allow, or sends one that's shielded.
  claim if succeeds and shelf.book(start) is some(first) {
    every finding in result {
      every referral in finding.path {
        keeps_to_limits(referral, shelf, first, issue_of(finding.issue, ties))
      }
    }
  }

  // The facts that are reported are missing, and no other missing fact can change a referral.
  claim if succeeds and shelf.book(start) is some(first) {
    every finding in result {
      settles_routes(finding.all_missing, shelf, start, raised_for(finding, first, ties), facts)
        and every fact in finding.all_missing { not facts.has(fact) }
    }
  }

  // They're just those that are needed by the books that the issue may reach.
  claim if succeeds and shelf.book(start) is some(first) {
    every finding in result {
      every fact: Text {
        finding.all_missing.has(fact)
          == is_wanted(fact, shelf, start, raised_for(finding, first, ties), facts)
      }
    }
  }

  // They begin with those that stopped the path, and there are none if it didn't stop for a fact.
  claim if succeeds {
    every finding in result { fits_outcome(finding.all_missing, finding.outcome) }
  }

  // An outcome is what `follow` gives, so an alternative's is what a call with that start gives.
  claim if succeeds and shelf.book(start) is some(first) {
    every finding in result {
      follow(shelf, first, raised_for(finding, first, ties), facts) returns _
        and finding.outcome == follow(shelf, first, raised_for(finding, first, ties), facts).outcome
    }
  }

  // Another start is shown, with its own outcome, unless the same book governs from there.
  claim if succeeds {
    every finding in result {
      every shown: Alternative {
        if shelf.book(shown.start) is some(other) {
          if follow(shelf, other, raised_for(finding, other, ties), facts) returns trail {
            finding.elsewhere.has(shown)
              == (shown.outcome == trail.outcome and is_alternative(shown, start, finding.outcome))
          }
        } else {
          not finding.elsewhere.has(shown)
        }
      }
    }
  }

  // Neither list repeats itself, and the other starts are in the shelf's order.
  claim if succeeds {
    every finding in result {
      finding.all_missing.all_distinct(fact => fact)
        and is_in_order(finding.elsewhere, shelf.names())
    }
  }

  // Only a book that's on the shelf can govern.
  claim if succeeds {
    every finding in result {
      if finding.outcome is :governed(name, _) { shelf.book(name) is not none }
    }
  }

  first = shelf.book(start) else fail :unknown_start(start)
  for issue in issues {
    if not shelf.has_issue(issue) { fail :unknown_issue(issue) }
  }

  check_ties(shelf, ties)
  issues.map(name => examine(shelf, first, Issue { name, leader: ties.get(name) }, facts))
}

fn check_ties(shelf: Shelf, ties: Ties) fails CaseError {
  for issue, leader in ties {
    if not shelf.has_issue(issue) { fail :unknown_issue(issue) }
    if not shelf.has_issue(leader) { fail :unknown_issue(leader) }
  }

  for _, leader in ties {
    if ties.has(leader) { fail :tied_leader(leader) }
  }
}
