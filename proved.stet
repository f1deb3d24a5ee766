// What a caller can count on when it finds out more facts, and calls `decide` again.

part proofs/proved

import ./book {
  Book, Facts, completes, is_torn, may_refer, needs, needs_less, needs_nothing, refers_less, sends,
}
import ./missing { Steps, is_wanted, may_reach, may_reach_in, reaches_in }
import ./referrals { Outcome, Referral, end_of, has_left, is_ending, is_path }
import ./rulebook { decide }
import ./shelf { Shelf }

// A caller who supplies the facts in `all_missing` isn't asked for more, whatever their values.
pub proof fn one_round_is_enough(shelf: Shelf, start: Str, issue: Text, known: Facts, more: Facts) {
  require completes(more, known)

  claim if decide(shelf, start, [issue], known) returns before {
    if decide(shelf, start, [issue], more) returns after {
      if every fact in before[0].all_missing { more.has(fact) } {
        after[0].outcome is not :missing_facts(_)
      }
    }
  }

  wants_less(shelf, start, issue, known, more)
}

// A fact that's found out later never changes an answer, or a referral that was already followed.
pub proof fn answers_stand(shelf: Shelf, start: Str, issue: Text, known: Facts, more: Facts) {
  require completes(more, known)

  claim if decide(shelf, start, [issue], known) returns before {
    if decide(shelf, start, [issue], more) returns after {
      retraces(after[0].path, before[0].path, before[0].path.size)
        and if before[0].outcome is not :missing_facts(_) {
          after[0].outcome == before[0].outcome and after[0].path.size == before[0].path.size
        }
    }
  }

  if decide(shelf, start, [issue], known) returns before {
    if decide(shelf, start, [issue], more) returns after {
      if shelf.book(start) is some(first) {
        trails_agree(
          before[0].path,
          before[0].outcome,
          after[0].path,
          after[0].outcome,
          shelf,
          first,
          issue,
          known,
          more,
        )
      }
    }
  }
}

// Whether the first `count` referrals of both paths are between the same books.
spec fn retraces(later: [Referral], earlier: [Referral], count: Int) -> Bool {
  count <= later.size and count <= earlier.size and every i in 0..count {
    later[i].from == earlier[i].from and later[i].to == earlier[i].to
  }
}
