// The claims of `decide` are written in these terms.

part of rulebook

import ./missing { may_reach }
import ./referrals { has_left, was_read }

internal spec fn issue_of(name: Str, ties: Ties) -> Issue { Issue { name, leader: ties.get(name) } }

// Returns what the books are asked about for this finding, from this start.
spec fn raised_for(finding: Finding, start: Book, ties: Ties) -> Raised {
  raised_at(start, issue_of(finding.issue, ties))
}

// Whether the issue is tied, and a book that its leader may reach reserves or shields it.
spec fn may_be_held(issue: Issue, shelf: Shelf, start: Book, known: Facts) -> Bool {
  leader = issue.leader else return false
  any name: Text {
    may_reach(name, shelf, start.name, raised_at(start, Issue { name: leader }), known)
      and shelf.entry(name) is some(book)
      and (book.reserves.has(issue.name) or book.shields.has(issue.name))
  }
}

spec fn is_leader(issue: Str, ties: Ties) -> Bool {
  any _, leader in ties { leader == issue }
}

// Whether a book that reserves the issue governs it, if the path goes through that book or ends
// there other than by a final referral. The issue's leader plays no part in this.
spec fn honors_reservations(finding: Finding, shelf: Shelf, start: Text) -> Bool {
  every name: Text {
    if shelf.entry(name) is some(book)
        and book.reserves.has(finding.issue)
        and was_read(name, finding.path, shelf, start) {
      finding.outcome == :governed(name, :reserved) and not has_left(finding.path, name)
    }
  }
}

// Whether a referral by a final rule or an agreement ends the path, and a book only governs by a
// final referral if the path ends with one.
spec fn honors_final_referrals(finding: Finding, shelf: Shelf) -> Bool {
  is_governed_finally = finding.outcome is :governed(_, :final_referral)
  if finding.path.size == 0 { return not is_governed_finally }
  every at, referral in finding.path {
    is_last = at == finding.path.size - 1
    cited_rule(referral, shelf) is some(rule)
      and if not rule.is_final and rule.refer_to is :book(_) | :named_by(_) {
        not (is_last and is_governed_finally)
      } else if has_left(finding.path, referral.to) {
        is_last and finding.outcome is :governed(_, :circle)
      } else if shelf.entry(referral.to) is none {
        is_last and finding.outcome == :unknown_book(referral.to)
      } else {
        is_last and finding.outcome == :governed(referral.to, :final_referral)
      }
  }
}

// Whether the referral isn't by an agreement, or else is one that its list and the shields allow.
spec fn keeps_to_limits(referral: Referral, shelf: Shelf, start: Book, issue: Issue) -> Bool {
  from = shelf.entry(referral.from) else return false
  rule = cited_rule(referral, shelf) else return false
  topic = issue.leader else issue.name
  is_open = not start.shields.has(issue.name)
    and not start.shields.has(topic)
    and not from.shields.has(issue.name)
    and not from.shields.has(topic)
  match rule.refer_to {
    :book(_) | :named_by(_) => true
    :agreed(_) => is_open
    :agreed_among(_, allowed) => is_open and allowed.has(referral.to)
  }
}

spec fn cited_rule(referral: Referral, shelf: Shelf) -> Rule? {
  from = try shelf.entry(referral.from)
  from.rules.get(referral.rule)
}
