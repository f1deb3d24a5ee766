// The lemmas behind the claims of Survey.new and path_ends.

part of survey

// Whether the book's step is in the right maps. A name with no book is in none.
spec fn has_step(
  name: Text,
  next: Links,
  finals: Links,
  stops: Map<Text, Outcome>,
  shelf: Shelf,
  raised: Raised,
  known: Facts,
) -> Bool {
  book = shelf.entry(name)
    else return not next.has(name) and not finals.has(name) and not stops.has(name)
  match book.direction(raised, known) {
    :refers(to, _) => next.get(name) == to and not finals.has(name) and not stops.has(name)
    :refers_finally(to, _) => {
      finals.get(name) == to and stops.get(name) == final_outcome(shelf, to) and not next.has(name)
    }
    :stops(stop) => {
      stops.get(name) == stop_outcome(book, stop) and not next.has(name) and not finals.has(name)
    }
  }
}

proof fn agrees_with_trail(
  survey: Survey,
  cut: Links,
  trail: Trail,
  shelf: Shelf,
  start: Book,
  raised: Raised,
  known: Facts,
) {
  require every name: Text {
    has_step(name, survey.next, survey.finals, survey.stops, shelf, raised, known)
  }

  require is_cut(cut, survey.next, survey.ends, survey.finals), has_right_ends(survey.cut_ends, cut)
  require every name: Text { survey.cut_ends.has(name) == cut.has(name) }
  require is_path(trail.path, shelf, start.name, raised, known)
  require takes_steps(trail, shelf, start, raised, known)

  claim survey.outcome(start) == trail.outcome

  spec end = end_of(trail.path, start.name)
  if ends_finally(trail.path, shelf) {
    spec last = trail.path[trail.path.size - 1]
    spec lead = trail.path[..trail.path.size - 1]
    prove survey.finals.get(last.from) == end and not survey.next.has(last.from)
    prove every i in 0..lead.size {
      not is_final(lead[i], shelf) and lead[i].to == trail.path[i + 1].from
    }

    prove is_linked(lead, survey.next)
    prove has_left(trail.path, end) == has_left(lead, end)
    if lead.size > 0 {
      cut_shows_circle(lead, end, survey.next, survey.ends, survey.finals, cut, survey.cut_ends)
    }
  } else {
    prove is_linked(trail.path, survey.next)
    prove survey.next.has(end) == has_left(trail.path, end)
    if trail.path.size > 0 {
      end_is_right(AnyPath { referrals: trail.path }, survey.ends, survey.next)
    }
  }
}

proof fn end_is_right(path: AnyPath, ends: Links, next: Links) {
  require has_right_ends(ends, next)

  claim has_its_end(path.referrals, ends, next)
}

// The path leads up to a final referral to `named`. The cut links stop at that book just if the
// path has left it.
proof fn cut_shows_circle(
  path: [Referral],
  named: Text,
  next: Links,
  ends: Links,
  finals: Links,
  cut: Links,
  cut_ends: Links,
) {
  require path.size > 0, is_linked(path, next), path.all_distinct(referral => referral.from)
  require not next.has(path[path.size - 1].to), finals.get(path[path.size - 1].to) == named
  require path[path.size - 1].to != named
  require has_right_ends(ends, next), has_right_ends(cut_ends, cut), is_cut(cut, next, ends, finals)
  require every name: Text {
    ends.has(name) == next.has(name) and cut_ends.has(name) == cut.has(name)
  }

  claim ends.get(path[0].from) == path[path.size - 1].to
  claim has_left(path, named) == (named == (cut_ends.get(path[0].from) else path[0].from))

  prove every i in 0..path.size { ends.get(path[i].from) == path[path.size - 1].to } by {
    ends_at_dead_end(path, i, path.size, ends, next)
  }

  spec count = path.find_where(referral => referral.from == named) else path.size
  if count > 0 { ends_at_dead_end(path, 0, count, cut_ends, cut) }
}

// A stretch of a path that keeps to the links, up to a name that leads nowhere, ends at that name.
proof fn ends_at_dead_end(path: [Referral], from: Int, to: Int, ends: Links, next: Links) {
  require 0 <= from < to <= path.size, path.all_distinct(referral => referral.from)
  require is_linked(path[from..to], next), not next.has(path[to - 1].to)
  require has_right_ends(ends, next), ends.has(path[from].from)

  claim ends.get(path[from].from) == path[to - 1].to

  // An importer needs this step. See proofs/README.md.
  end_is_right(AnyPath { referrals: path[from..to] }, ends, next)
}

// Whether a path from a recorded book only leaves books that are recorded.
spec fn is_closed(ends: Links, next: Links) -> Bool {
  every name: Text {
    if ends.has(name) {
      next.get(name) is some(to) and (ends.has(to) or not next.has(to))
    }
  }
}

// Whether the books are different, aren't recorded yet, and lead one by one to `stop`.
spec fn is_walk(walk: [Text], stop: Text, ends: Links, next: Links) -> Bool {
  walk.all_distinct(name => name) and every i in 0..walk.size {
    not ends.has(walk[i])
      and next.get(walk[i]) == if i + 1 < walk.size { walk[i + 1] } else { stop }
  }
}

// A path that joins the walk stays with it for as long as they both go on.
proof fn keeps_to_walk(
  path: [Referral],
  from: Int,
  walk: [Text],
  at: Int,
  count: Int,
  stop: Text,
  ends: Links,
  next: Links,
) {
  require is_linked(path, next), is_walk(walk, stop, ends, next)
  require 0 <= from, 0 <= at, 0 <= count, from + count < path.size, at + count < walk.size
  require path[from].from == walk[at]

  claim every i in from..from + count + 1 { path[i].from == walk[i - from + at] }

  if count > 0 {
    keeps_to_walk(path, from, walk, at, count - 1, stop, ends, next)
  }
}

proof fn reaches_stop(
  path: [Referral],
  walk: [Text],
  at: Int,
  stop: Text,
  ends: Links,
  next: Links,
) {
  require is_whole(path, next), is_walk(walk, stop, ends, next)
  require path.size > 0, 0 <= at < walk.size, path[0].from == walk[at]

  claim walk.size - at <= path.size and path[walk.size - at - 1].to == stop
  claim every i in 0..walk.size - at { path[i].from == walk[i + at] }

  spec count = min(path.size, walk.size - at) - 1
  keeps_to_walk(path, 0, walk, at, count, stop, ends, next)
  prove path[count].from == walk[count + at]
}

proof fn stays_recorded(path: [Referral], at: Int, ends: Links, next: Links) {
  require is_linked(path, next), is_closed(ends, next), 0 <= at < path.size, ends.has(path[0].from)

  claim ends.has(path[at].from)

  if at > 0 { stays_recorded(path, at - 1, ends, next) }
}

// A path that comes to a recorded book ends where that book's does.
proof fn ends_as_recorded(path: [Referral], from: Int, ends: Links, next: Links) {
  require is_whole(path, next), is_closed(ends, next), has_right_ends(ends, next)
  require 0 <= from < path.size, ends.has(path[from].from)
  require every i in 0..from { not ends.has(path[i].from) }

  claim ends.get(path[from].from) == path[path.size - 1].to

  spec rest = path[from..]
  stays_recorded(rest, rest.size - 1, ends, next)

  // An importer needs this step. See proofs/README.md.
  end_is_right(AnyPath { referrals: rest }, ends, next)
}

// A path from within the walk's circle goes round it, and ends where it began.
proof fn comes_round(
  path: [Referral],
  walk: [Text],
  at: Int,
  circle: Int,
  ends: Links,
  next: Links,
) {
  require 0 <= circle < at < walk.size, path.size > 0, path[0].from == walk[at]
  require is_whole(path, next), is_walk(walk, walk[circle], ends, next)

  claim path[path.size - 1].to == walk[at]

  reaches_stop(path, walk, at, walk[circle], ends, next)
  spec from = walk.size - at
  prove every i in 0..from { path[i].from != walk[circle] }
  spec count = min(path.size - from, at - circle) - 1
  keeps_to_walk(path, from, walk, circle, count, walk[circle], ends, next)

  // The path can't end short of where it began, since it hasn't left the book that it's come to.
  if circle + count + 1 < at {
    prove every i in 0..from { path[i].from != walk[circle + count + 1] }
    prove every i in from..path.size { path[i].from != walk[circle + count + 1] }
    prove false
  }
}

proof fn ends_with_walk(
  path: [Referral],
  walk: [Text],
  at: Int,
  stop: Text,
  circle: Int,
  ends: Links,
  next: Links,
) {
  require is_closed(ends, next), has_right_ends(ends, next), is_walk(walk, stop, ends, next)
  require is_whole(path, next), path.size > 0, 0 <= at < walk.size, path[0].from == walk[at]
  require 0 <= circle <= walk.size
  require if circle < walk.size {
    walk[circle] == stop
  } else {
    ends.has(stop) or not next.has(stop)
  }

  claim path[path.size - 1].to == if at < circle { ends.get(stop) else stop } else { walk[at] }

  reaches_stop(path, walk, at, stop, ends, next)
  if circle < at {
    comes_round(path, walk, at, circle, ends, next)
  } else if circle < walk.size {
    // The path has already left `stop`, so it ends on coming back there.
    prove path[circle - at].from == stop
  } else if ends.has(stop) {
    ends_as_recorded(path, walk.size - at, ends, next)
  } else {
    prove path.size == walk.size - at
  }
}

proof fn ends_stay_right(
  before: Links,
  ends: Links,
  walk: [Text],
  stop: Text,
  circle: Int,
  end: Text,
  next: Links,
) {
  require is_closed(before, next), has_right_ends(before, next), is_walk(walk, stop, before, next)
  require 0 <= circle <= walk.size, end == (before.get(stop) else stop)
  require if circle < walk.size {
    walk[circle] == stop
  } else {
    before.has(stop) or not next.has(stop)
  }

  require every i in 0..walk.size {
    ends.get(walk[i]) == if i < circle { end } else { walk[i] }
  }

  require every other: Text { walk.has(other) or ends.get(other) == before.get(other) }

  claim has_right_ends(ends, next)

  prove every any_path: AnyPath { has_its_end(any_path.referrals, ends, next) } by {
    spec path = any_path.referrals
    if path.size > 0 and is_whole(path, next) and walk.find(path[0].from) is some(at) {
      ends_with_walk(path, walk, at, stop, circle, before, next)
    }
  }
}
