// Makes the finding for one issue.

part of rulebook

import ./book { Raised }
import ./missing { missing_facts }
import ./referrals { Trail }
import ./set_aside { set_aside }

fn examine(shelf: Shelf, start: Book, issue: Issue, facts: Facts) -> Finding {
  proved require shelf.entry(start.name) == start

  claim every referral in result.path { keeps_to_limits(referral, shelf, start, issue) }
  claim honors_reservations(result, shelf, start.name)
  claim result.followed == issue.leader
    or (result.followed is none and may_be_held(issue, shelf, start, facts))

  raised = start.raise(issue)
  trail = follow(shelf, start, raised, facts)
  prove every referral in trail.path { keeps_to_limits(referral, shelf, start, issue) } by {
    cited_rule_keeps_to_limits(referral, shelf, start, raised, facts)
  }

  all_missing = missing_facts(shelf, start, raised, facts, proof_only(trail))
  leading = start.raise(Issue { name: issue.leader else issue.name })
  is_following =
    issue.leader is not none and is_also_found(trail, all_missing, shelf, start, leading, facts)
  prove if issue.leader is not none and not may_be_held(issue, shelf, start, facts) {
    is_following
  } by {
    reaches_start(shelf, start.name, leading, facts)
    takes_the_same_trail(shelf, start, raised, leading, facts)
    asks_for_the_same(shelf, start, raised, leading, facts, proof_only(trail))
  }

  // A shield that made no difference to a tied issue isn't why an agreement was set aside.
  passed_over = set_aside(shelf, start, if is_following { leading } else { raised }, facts, trail)
  elsewhere = alternatives(shelf, start.name, issue, facts, trail.outcome)
  proof reserving_books_govern(trail, shelf, start, raised, facts)
  Finding {
    issue: issue.name,
    followed: if is_following { issue.leader } else { none },
    outcome: trail.outcome,
    path: trail.path,
    set_aside: passed_over,
    all_missing,
    elsewhere,
  }
}

// Whether the leader has the same trail and missing facts. It may not if a book reserves or shields
// the issue that follows it.
fn is_also_found(
  trail: Trail,
  all_missing: [Text],
  shelf: Shelf,
  start: Book,
  leading: Raised,
  facts: Facts,
) -> Bool {
  proved require shelf.entry(start.name) == start

  follow(shelf, start, leading, facts) == trail
    and missing_facts(shelf, start, leading, facts, proof_only(trail)) == all_missing
}
