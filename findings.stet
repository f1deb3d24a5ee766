// Makes the finding for one issue.

part of rulebook

import ./book { Raised }
import ./missing { missing_facts }
import ./referrals { Trail, reserving_books_govern }
import ./set_aside { set_aside }

// Returns the finding for an issue that `decide` has checked.
fn examine(shelf: Shelf, start: Book, issue: Issue, facts: Facts) -> Finding {
  proved require shelf.entry(start.name) == start

  claim every referral in result.path { keeps_to_limits(referral, shelf, start, issue) }
  claim honors_reservations(result, shelf, start.name)
  claim if result.outcome is :governed(name, _) { shelf.entry(name) is not none }
  claim result.followed == issue.leader
    or (result.followed is none and may_be_held(issue, shelf, start, facts))

  raised = start.raise(issue)
  trail = follow(shelf, start, raised, facts)
  all_missing = missing_facts(shelf, start, raised, facts, proof_only(trail))
  followed = followed_leader(shelf, start, issue, facts, trail, all_missing)

  // A shield that made no difference to a tied issue isn't why an agreement was set aside.
  passed_over = set_aside(shelf, start, followed else raised, facts, trail)
  elsewhere = alternatives(shelf, start.name, issue, facts, trail.outcome)

  proof path_keeps_to_limits(trail.path, shelf, start, issue, facts)
  proof reserving_books_govern(trail, shelf, start, raised, facts)
  Finding {
    issue: issue.name,
    followed: followed?.issue.name,
    outcome: trail.outcome,
    path: trail.path,
    set_aside: passed_over,
    all_missing,
    elsewhere,
  }
}

// Returns the issue's leader if the issue followed it, which is when the leader alone has the same
// trail and missing facts. It may not if a book reserves or shields the issue.
fn followed_leader(
  shelf: Shelf,
  start: Book,
  issue: Issue,
  facts: Facts,
  trail: Trail,
  all_missing: [Text],
) -> Raised? {
  proved require shelf.entry(start.name) == start

  name = try issue.leader
  leading = start.raise(Issue { name })
  proof free_issue_follows(shelf, start, issue, leading, facts, proof_only(trail))
  has_followed = follow(shelf, start, leading, facts) == trail
    and missing_facts(shelf, start, leading, facts, proof_only(trail)) == all_missing
  if has_followed { leading } else { none }
}
