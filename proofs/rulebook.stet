// The lemmas behind the claims of examine.

part of rulebook

import ../book { completes, ignores_tie, is_led_by, may_refer }
import ../missing { reaches_next, reaches_start }

proof fn path_keeps_to_limits(
  path: [Referral],
  shelf: Shelf,
  start: Book,
  issue: Issue,
  known: Facts,
) {
  require is_path(path, shelf, start.name, raised_at(start, issue), known)

  claim every referral in path { keeps_to_limits(referral, shelf, start, issue) }
}

// The rest shows that a tied issue has its leader's trail and missing facts, if it's free of every
// book that the leader may reach. No claim gives the facts' order, so it compares the two runs of
// each loop, pass by pass.

proof fn free_issue_follows(
  shelf: Shelf,
  start: Book,
  issue: Issue,
  leading: Raised,
  known: Facts,
  trail: ProofOnly<Trail>,
) {
  require shelf.entry(start.name) == start
  require issue.leader is some(name) and leading == raised_at(start, Issue { name })

  spec tied = raised_at(start, issue)

  claim if not may_be_held(issue, shelf, start, known) {
    follow(shelf, start, tied, known) == follow(shelf, start, leading, known)
  }

  claim if not may_be_held(issue, shelf, start, known) {
    if missing_facts(shelf, start, tied, known, trail) returns these {
      if missing_facts(shelf, start, leading, known, trail) returns those { these == those }
    }
  }

  if not may_be_held(issue, shelf, start, known) {
    // The leader reaches the start, so the start shields both issues or neither.
    reaches_start(shelf, start.name, leading, known)
    takes_the_same_trail(shelf, start, tied, leading, known)
    asks_for_the_same(shelf, start, tied, leading, known, trail)
  }
}

// Whether `tied` follows `leading`, and no book that the leader may reach reserves or shields it.
spec fn is_free(tied: Raised, leading: Raised, shelf: Shelf, start: Book, known: Facts) -> Bool {
  is_led_by(tied, leading)
    and leading == raised_at(start, leading.issue)
    and not may_be_held(tied.issue, shelf, start, known)
}

proof fn walks_in_step(
  count: Int,
  shelf: Shelf,
  start: Book,
  tied: Raised,
  leading: Raised,
  known: Facts,
) {
  require shelf.entry(start.name) == start, is_free(tied, leading, shelf, start, known), count >= 0
  require follow.given(shelf, start, leading, known).reaches(count)
  require follow.given(shelf, start, tied, known).reaches(count)

  claim follow.given(shelf, start, leading, known).after(count).path
    == follow.given(shelf, start, tied, known).after(count).path
  claim identical(
    follow.given(shelf, start, leading, known).after(count).left,
    follow.given(shelf, start, tied, known).after(count).left,
  )
  claim follow.given(shelf, start, leading, known).after(count).at
    == follow.given(shelf, start, tied, known).after(count).at
  claim may_reach(
    follow.given(shelf, start, leading, known).after(count).at,
    shelf,
    start.name,
    leading,
    known,
  )

  if count == 0 {
    // Both runs begin at the start, which the leader reaches.
    reaches_start(shelf, start.name, leading, known)
  } else {
    walks_in_step(count - 1, shelf, start, tied, leading, known)
    spec from = follow.given(shelf, start, leading, known).after(count - 1).at
    spec to = follow.given(shelf, start, leading, known).after(count).at
    if shelf.entry(from) is some(book) {
      ignores_tie(book, tied, leading, known)
      prove completes(known, known)
      reaches_next(from, to, shelf, start.name, leading, known)
    }
  }
}

proof fn searches_in_step(
  count: Int,
  shelf: Shelf,
  start: Book,
  tied: Raised,
  leading: Raised,
  known: Facts,
  trail: ProofOnly<Trail>,
) {
  require shelf.entry(start.name) == start, is_free(tied, leading, shelf, start, known), count >= 0
  require missing_facts.given(shelf, start, leading, known, trail).reaches(count)
  require missing_facts.given(shelf, start, tied, known, trail).reaches(count)

  spec queue = missing_facts.given(shelf, start, leading, known, trail).after(count).queue
  spec unseen = missing_facts.given(shelf, start, leading, known, trail).after(count).unseen
  spec missing = missing_facts.given(shelf, start, leading, known, trail).after(count).missing

  claim identical(queue, missing_facts.given(shelf, start, tied, known, trail).after(count).queue)
  claim identical(unseen, missing_facts.given(shelf, start, tied, known, trail).after(count).unseen)
  claim identical(
    missing,
    missing_facts.given(shelf, start, tied, known, trail).after(count).missing,
  )
  claim every name in queue.items() { may_reach(name, shelf, start.name, leading, known) }

  if count == 0 {
    // Both runs begin at the start, which the leader reaches.
    reaches_start(shelf, start.name, leading, known)
  } else {
    searches_in_step(count - 1, shelf, start, tied, leading, known, trail)
    spec from =
      missing_facts.given(shelf, start, leading, known, trail).after(count - 1).queue.items()[0]
    if shelf.entry(from) is some(book) {
      ignores_tie(book, tied, leading, known)
      prove every to: Text {
        if may_refer(book, leading, known, to) { may_reach(to, shelf, start.name, leading, known) }
      } by {
        reaches_next(from, to, shelf, start.name, leading, known)
      }
    }
  }
}

proof fn asks_for_the_same(
  shelf: Shelf,
  start: Book,
  tied: Raised,
  leading: Raised,
  known: Facts,
  trail: ProofOnly<Trail>,
) {
  require shelf.entry(start.name) == start, is_free(tied, leading, shelf, start, known)

  claim if missing_facts(shelf, start, tied, known, trail) returns these {
    if missing_facts(shelf, start, leading, known, trail) returns those { these == those }
  }

  if missing_facts(shelf, start, tied, known, trail) returns _
      and missing_facts(shelf, start, leading, known, trail) returns _ {
    spec count = min(
      missing_facts.given(shelf, start, leading, known, trail).passes(),
      missing_facts.given(shelf, start, tied, known, trail).passes(),
    )
    searches_in_step(count, shelf, start, tied, leading, known, trail)
  }
}

proof fn takes_the_same_trail(
  shelf: Shelf,
  start: Book,
  tied: Raised,
  leading: Raised,
  known: Facts,
) {
  require shelf.entry(start.name) == start, is_free(tied, leading, shelf, start, known)

  claim follow(shelf, start, tied, known) == follow(shelf, start, leading, known)

  spec count = min(
    follow.given(shelf, start, leading, known).passes(),
    follow.given(shelf, start, tied, known).passes(),
  )
  walks_in_step(count, shelf, start, tied, leading, known)
  if shelf.entry(follow.given(shelf, start, leading, known).after(count).at) is some(book) {
    ignores_tie(book, tied, leading, known)
  }
}
