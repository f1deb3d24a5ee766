// What a caller can count on when it finds out more facts, and calls `decide` again.

part proofs/proved

import ./book { Book, Facts, completes, may_refer, needs, needs_less, refers_less }
import ./missing { Steps, is_wanted, may_reach, may_reach_in, reaches_in }
import ./rulebook { decide }
import ./shelf { Shelf }

// A caller who supplies the facts in `all_missing` isn't asked for more, whatever their values.
pub proof fn one_round_is_enough(shelf: Shelf, start: Str, issue: Text, known: Facts, more: Facts) {
  require completes(more, known)

  claim if decide(shelf, start, [issue], known) returns before {
    if decide(shelf, start, [issue], more) returns after {
      if every fact in before[0].all_missing { more.has(fact) } {
        after[0].outcome is not :missing_facts(_)
      }
    }
  }

  wants_less(shelf, start, issue, known, more)
}
