// What a caller can count on when it calls `decide` again, with more facts, from another start, or
// with other agreements or ties. Each law is about the case's issue at position `at`.

pub module

part proofs/proved

import ./book {
  Book, Facts, Raised, always_sends, are_twins, completes, do_the_same, is_cited, is_final_rule,
  settles, twins_do_the_same, is_torn, may_refer, needs, needs_less, needs_nothing, refers_less,
  sends, raised_at,
}
import ./missing { Steps, is_wanted, may_reach, may_reach_in, reaches_in }
import ./referrals {
  Outcome, Referral, Trail, end_of, ends_finally, has_left, is_final, is_path, is_trail,
}
import ./rulebook { Alternative, Finding, Ties, decide, issue_of }
import ./shelf { Shelf }

// What `decide` is asked. proofs/README.md says why it's a record, and why a law that takes another
// name requires it to be within `Size.max_items()`.
pub data Case { start: Text, issues: List<Text>, ties: Ties }

// A caller who supplies the facts in `all_missing` isn't asked for more, whatever their values.
pub proof fn one_round_is_enough(shelf: Shelf, case: Case, at: Size, known: Facts, more: Facts) {
  require completes(more, known), at < case.issues.size

  claim if decide(shelf, case.start, case.issues, known, case.ties) returns before {
    if decide(shelf, case.start, case.issues, more, case.ties) returns after {
      if every fact in before[at].all_missing { more.has(fact) } {
        after[at].outcome is not :missing_facts(_)
      }
    }
  }

  if decide(shelf, case.start, case.issues, known, case.ties) returns before {
    if decide(shelf, case.start, case.issues, more, case.ties) returns after {
      // Whatever the second call asks for was in the first call's list.
      if after[at].outcome is :missing_facts(asked) {
        if shelf.book(case.start) is some(first) {
          wants_less(
            shelf,
            case.start,
            raised_at(first, issue_of(case.issues[at], case.ties)),
            known,
            more,
          )
        }

        prove before[at].issue == case.issues[at] and after[at].issue == case.issues[at]
        prove after[at].all_missing.has(asked[0])
        prove before[at].all_missing.has(asked[0])
      }
    }
  }
}

// A fact that's found out later never changes an answer, or a referral that was already followed.
pub proof fn answers_stand(shelf: Shelf, case: Case, at: Size, known: Facts, more: Facts) {
  require completes(more, known), at < case.issues.size

  claim if decide(shelf, case.start, case.issues, known, case.ties) returns before {
    if decide(shelf, case.start, case.issues, more, case.ties) returns after {
      retraces(after[at].path, before[at].path, before[at].path.size)
        and if before[at].outcome is not :missing_facts(_) {
          after[at].outcome == before[at].outcome and after[at].path.size == before[at].path.size
        }
    }
  }

  if decide(shelf, case.start, case.issues, known, case.ties) returns before {
    if decide(shelf, case.start, case.issues, more, case.ties) returns after {
      if shelf.book(case.start) is some(first) {
        trails_agree(
          trail_of(before[at]),
          trail_of(after[at]),
          shelf,
          first,
          raised_at(first, issue_of(case.issues[at], case.ties)),
          known,
          more,
        )
      }
    }
  }
}

// A call from another start holds no surprise. Either the same book governs, or the first call
// showed that start with this very outcome.
pub proof fn other_starts_are_foretold(
  shelf: Shelf,
  case: Case,
  other: Text,
  at: Size,
  known: Facts,
) {
  require other.size <= Size.max_items(), other != case.start, at < case.issues.size

  claim if decide(shelf, case.start, case.issues, known, case.ties) returns here {
    if decide(shelf, other, case.issues, known, case.ties) returns there {
      here[at].elsewhere.has(Alternative { start: other, outcome: there[at].outcome })
        != (here[at].outcome is :governed(one, _)
          and there[at].outcome is :governed(same, _)
          and one == same)
    }
  }
}

// If the starting book shields the issue, no book's agreement has any effect. Each can be swapped
// for any other, such as one that's about no issue.
pub proof fn shielded_agreements_do_nothing(
  shelf: Shelf,
  changed: Shelf,
  case: Case,
  at: Size,
  known: Facts,
) {
  require at < case.issues.size, differ_in_agreements(shelf, changed)
  require shelf.book(case.start) is some(first) and first.shields.has(case.issues[at])

  claim if decide(shelf, case.start, case.issues, known, case.ties) returns before {
    if decide(changed, case.start, case.issues, known, case.ties) returns after {
      after[at].path == before[at].path
        and is_same_outcome(before[at].outcome, after[at].outcome)
        and every fact: Text {
          after[at].all_missing.has(fact) == before[at].all_missing.has(fact)
        }
    }
  }

  if decide(shelf, case.start, case.issues, known, case.ties) returns before {
    if decide(changed, case.start, case.issues, known, case.ties) returns after {
      if shelf.book(case.start) is some(first) and changed.book(case.start) is some(twin) {
        spec raised = raised_at(first, issue_of(case.issues[at], case.ties))
        keeps_trail(trail_of(after[at]), shelf, changed, first, twin, raised, known)
        has_one_trail(trail_of(before[at]), trail_of(after[at]), shelf, first, raised, known)
        wants_the_same(shelf, changed, case.start, raised, known)
      }
    }
  }
}

// A finding says that it followed its leader just if it has the outcome, the path and the missing
// facts that the leader has without any ties. It then has the leader's agreements set aside too.
pub proof fn followers_match_their_leaders(
  shelf: Shelf,
  case: Case,
  at: Size,
  leader: Text,
  known: Facts,
) {
  require leader.size <= Size.max_items(),
    at < case.issues.size,
    case.ties.get(case.issues[at]) == leader

  claim if decide(shelf, case.start, case.issues, known, case.ties) returns tied {
    if decide(shelf, case.start, [leader], known) returns led {
      (tied[at].followed == leader)
          == (tied[at].outcome == led[0].outcome
            and tied[at].path == led[0].path
            and tied[at].all_missing == led[0].all_missing)
        and if tied[at].followed == leader { tied[at].set_aside == led[0].set_aside }
    }
  }
}

// Ties never change the finding for an issue that has no leader, such as a leader itself.
pub proof fn ties_leave_others_alone(shelf: Shelf, case: Case, at: Size, known: Facts) {
  require at < case.issues.size, not case.ties.has(case.issues[at])

  claim if decide(shelf, case.start, case.issues, known, case.ties) returns tied {
    if decide(shelf, case.start, [case.issues[at]], known) returns alone { tied[at] == alone[0] }
  }
}

// Whether the shelves have the same books, apart from what their agreements say.
pub spec fn differ_in_agreements(shelf: Shelf, changed: Shelf) -> Bool {
  every name: Text {
    if shelf.book(name) is some(book) {
      changed.book(name) is some(twin) and are_twins(book, twin)
    } else {
      changed.book(name) is none
    }
  }
}

// Whether the outcomes are equal, apart from the order of any missing facts.
spec fn is_same_outcome(one: Outcome, other: Outcome) -> Bool {
  if one is :missing_facts(these) and other is :missing_facts(those) {
    every fact: Text { these.has(fact) == those.has(fact) }
  } else {
    one == other
  }
}

// Whether the first `count` referrals of both paths are between the same books.
spec fn retraces(later: [Referral], earlier: [Referral], count: Int) -> Bool {
  count <= later.size and count <= earlier.size and every i in 0..count {
    later[i].from == earlier[i].from and later[i].to == earlier[i].to
  }
}
