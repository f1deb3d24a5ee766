// The lemmas behind the claims of examine.

part of rulebook

proof fn cited_rule_keeps_to_limits(
  referral: Referral,
  shelf: Shelf,
  start: Book,
  name: Str,
  leader: Str?,
  raised: Raised,
  known: Facts,
) {
  require raised.name == (leader else name), leader is none or raised.follower == name
  require raised.is_shielded_by_start == (start.shields.has(name) or start.shields.has(raised.name))
  require shelf.book(referral.from) is some(from)
    and is_cited(referral.rule, from, raised, known, referral.to)

  claim keeps_to_limits(referral, shelf, start, name, leader)
}

// The rest shows that a tied issue has its leader's trail and missing facts, if it's free of every
// book that the leader may reach. No claim gives the facts' order, so it compares the two runs of
// each loop, pass by pass.

// Whether `tied` follows `leader`, and no book that the leader may reach reserves or shields it.
spec fn is_free(tied: Raised, leader: Raised, shelf: Shelf, start: Str, known: Facts) -> Bool {
  tied.follower is some(follower)
    and leader == Raised { ..tied, follower: none }
    and not may_be_held(follower, shelf, start, leader, known)
}

proof fn walks_in_step(
  count: Int,
  shelf: Shelf,
  start: Book,
  tied: Raised,
  leader: Raised,
  known: Facts,
) {
  require shelf.book(start.name) == start,
    is_free(tied, leader, shelf, start.name, known),
    count >= 0
  require follow.given(shelf, start, leader, known).reaches(count)
  require follow.given(shelf, start, tied, known).reaches(count)

  claim follow.given(shelf, start, leader, known).after(count).path
    == follow.given(shelf, start, tied, known).after(count).path
  claim identical(
    follow.given(shelf, start, leader, known).after(count).left,
    follow.given(shelf, start, tied, known).after(count).left,
  )
  claim follow.given(shelf, start, leader, known).after(count).at
    == follow.given(shelf, start, tied, known).after(count).at
  claim may_reach(
    follow.given(shelf, start, leader, known).after(count).at,
    shelf,
    start.name,
    leader,
    known,
  )

  if count == 0 {
    reaches_start(shelf, start.name, leader, known)
  } else {
    walks_in_step(count - 1, shelf, start, tied, leader, known)
    spec from = follow.given(shelf, start, leader, known).after(count - 1).at
    spec to = follow.given(shelf, start, leader, known).after(count).at
    if shelf.book(from) is some(book) {
      ignores_follower(book, tied, leader, known)
      prove completes(known, known)
      reaches_next(from, to, shelf, start.name, leader, known)
    }
  }
}

proof fn searches_in_step(
  count: Int,
  shelf: Shelf,
  start: Book,
  tied: Raised,
  leader: Raised,
  known: Facts,
  trail: ProofOnly<Trail>,
) {
  require shelf.book(start.name) == start,
    is_free(tied, leader, shelf, start.name, known),
    count >= 0
  require missing_facts.given(shelf, start, leader, known, trail).reaches(count)
  require missing_facts.given(shelf, start, tied, known, trail).reaches(count)

  spec queue = missing_facts.given(shelf, start, leader, known, trail).after(count).queue
  spec unseen = missing_facts.given(shelf, start, leader, known, trail).after(count).unseen
  spec missing = missing_facts.given(shelf, start, leader, known, trail).after(count).missing

  claim identical(queue, missing_facts.given(shelf, start, tied, known, trail).after(count).queue)
  claim identical(unseen, missing_facts.given(shelf, start, tied, known, trail).after(count).unseen)
  claim identical(
    missing,
    missing_facts.given(shelf, start, tied, known, trail).after(count).missing,
  )
  claim every name in queue.items() { may_reach(name, shelf, start.name, leader, known) }

  if count == 0 {
    reaches_start(shelf, start.name, leader, known)
  } else {
    searches_in_step(count - 1, shelf, start, tied, leader, known, trail)
    spec from =
      missing_facts.given(shelf, start, leader, known, trail).after(count - 1).queue.items()[0]
    if shelf.book(from) is some(book) {
      ignores_follower(book, tied, leader, known)
      prove every to: Text {
        if may_refer(book, leader, known, to) { may_reach(to, shelf, start.name, leader, known) }
      } by {
        reaches_next(from, to, shelf, start.name, leader, known)
      }
    }
  }
}

proof fn asks_for_the_same(
  shelf: Shelf,
  start: Book,
  tied: Raised,
  leader: Raised,
  known: Facts,
  trail: ProofOnly<Trail>,
) {
  require shelf.book(start.name) == start, is_free(tied, leader, shelf, start.name, known)

  claim if missing_facts(shelf, start, tied, known, trail) returns these {
    if missing_facts(shelf, start, leader, known, trail) returns those { these == those }
  }

  if missing_facts(shelf, start, tied, known, trail) returns _
      and missing_facts(shelf, start, leader, known, trail) returns _ {
    spec count = min(
      missing_facts.given(shelf, start, leader, known, trail).passes(),
      missing_facts.given(shelf, start, tied, known, trail).passes(),
    )
    searches_in_step(count, shelf, start, tied, leader, known, trail)
  }
}

proof fn takes_the_same_trail(
  shelf: Shelf,
  start: Book,
  tied: Raised,
  leader: Raised,
  known: Facts,
) {
  require shelf.book(start.name) == start, is_free(tied, leader, shelf, start.name, known)

  claim follow(shelf, start, tied, known) == follow(shelf, start, leader, known)

  spec count = min(
    follow.given(shelf, start, leader, known).passes(),
    follow.given(shelf, start, tied, known).passes(),
  )
  walks_in_step(count, shelf, start, tied, leader, known)
  if shelf.book(follow.given(shelf, start, leader, known).after(count).at) is some(book) {
    ignores_follower(book, tied, leader, known)
  }
}
