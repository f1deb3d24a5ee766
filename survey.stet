// Works out one issue's outcome from every start at once. To follow each start in turn would read
// a book's rules again for every path that goes through it. A survey is for the starts that shield
// the issue, or else for those that don't.

part proofs/survey

import ./book { Book, Facts, Raised }
import ./referrals {
  Outcome, Referral, Trail, circle_outcome, end_of, ends_finally, final_outcome, follow, has_left,
  is_final, is_path, stop_outcome, takes_steps,
}
import ./shelf { Shelf }

// Gives a book's name for each book that refers the issue.
type Links = Map<Text, Text>

internal type Survey {
  // The book that each one refers the issue to, unless that referral is final.
  next: Links,
  // Where those links lead from each of those books, in the end.
  ends: Links,
  // For each of the other books, the outcome of a path that reaches it and closes no circle.
  stops: Map<Text, Outcome>,
  // The book that each final referral names.
  finals: Links,
  // Like `ends`, for the paths that end with a final referral, except that a path is cut short if
  // it comes to the book that its final referral names. So those are the ones that close a circle.
  cut_ends: Links,
}
  claim every name: Text { @ends.has(name) == @next.has(name) }
  claim has_right_ends(@ends, @next)

internal fn Survey.new(shelf: Shelf, raised: Raised, facts: Facts) -> Survey {
  claim never panics
  claim every start: Book {
    if shelf.entry(start.name) == start {
      result.outcome(start) == follow(shelf, start, raised, facts).outcome
    }
  }

  names = shelf.names()
  var next = Links(), finals = Links(), stops = Map<Text, Outcome>()

  // Books that wait for the same facts are all given the first one's outcome, to share its list.
  var waits = Map<Outcome, Outcome>()
  for at, name in names {
    invariant every outcome, first in waits { first == outcome }
    invariant every each: Text {
      if names[..at].has(each) {
        has_step(each, next, finals, stops, shelf, raised, facts)
      } else {
        not next.has(each) and not finals.has(each) and not stops.has(each)
      }
    }

    book = shelf.book(name) else panic("the shelf has a book for each of its names")
    match book.direction(raised, facts) {
      :refers(to, _) => next[name] = to
      :refers_finally(to, _) => {
        finals[name] = to
        stops[name] = final_outcome(shelf, to)
      }
      :stops(stop) => {
        outcome = stop_outcome(book, stop)
        stops[name] = if outcome is :missing_facts(_) {
          waits.get_or_insert(outcome, outcome)
        } else {
          outcome
        }
      }
    }
  }

  ends = path_ends(next)
  cut = cut_links(next, ends, finals)
  cut_ends = path_ends(cut)
  survey = Survey { next, ends, stops, finals, cut_ends }
  prove every start: Book {
    if shelf.entry(start.name) == start {
      survey.outcome(start) == follow(shelf, start, raised, facts).outcome
    }
  } by {
    agrees_with_trail(survey, cut, follow(shelf, start, raised, facts), shelf, start, raised, facts)
  }

  survey
}

internal fn Survey.outcome(self, start: Book) -> Outcome {
  first_referred = @next.get(start.name) else return @stop_at(start.name)
  end = @ends[start.name]
  if @next.has(end) { return circle_outcome(start, first_referred, end) }
  if @finals.get(end) is some(named) and named == (@cut_ends.get(start.name) else start.name) {
    return circle_outcome(start, first_referred, named)
  }

  @stop_at(end)
}

fn Survey.stop_at(self, name: Str) -> Outcome { @stops.get(name) else :unknown_book(name) }

// Returns the links that lead to a final referral, except the one from the book that it names.
fn cut_links(next: Links, ends: Links, finals: Links) -> Links {
  proved require every name: Text { ends.has(name) == next.has(name) }

  claim is_cut(result, next, ends, finals)

  var links = Links()
  for name, end in ends {
    invariant every each: Text {
      links.get(each)
        == if not _rest.has(each) and leads_on(each, ends, finals) { next.get(each) } else { none }
    }

    if finals.get(end) is some(named) and named != name { links[name] = next[name] }
  }

  links
}

// Returns where the path from each book ends. That's a name that leads nowhere, or else the first
// book to be reached twice. Each book is only walked through once.
fn path_ends(next: Links) -> Links {
  claim every name: Text { result.has(name) == next.has(name) }
  claim has_right_ends(result, next)

  var ends = Links()
  for start, _ in next {
    invariant is_closed(ends, next) and has_right_ends(ends, next)
    invariant every name, _ in next { _rest.has(name) or ends.has(name) }

    var walk = Set<Text>(), at = start
    while not ends.has(at) and not walk.has(at) and next.get(at) is some(to) {
      invariant is_walk(walk.keys(), at, ends, next)
      invariant if walk.is_empty() { at == start } else { walk.has(start) }
      decreases next.size - walk.size

      proof pigeonhole(walk.keys() + [at], name => name, next.keys())
      walk.add(at)
      at = to
    }

    add_ends(edit ends, walk.keys(), at, proof_only(next))
  }

  ends
}

// Records the end for each book of a walk that led to `stop`. If the walk went round a circle, the
// path from a book in that circle ends back at that book. Only the claims use `next`.
fn add_ends(edit ends: Links, walk: [Text], stop: Text, next: ProofOnly<Links>) {
  proved require is_closed(ends, next), has_right_ends(ends, next)
  proved require is_walk(walk, stop, ends, next)
  proved require ends.has(stop) or walk.has(stop) or not next.has(stop)

  claim every name: Text { ends.has(name) == ((old ends).has(name) or walk.has(name)) }
  claim is_closed(ends, next) and has_right_ends(ends, next)

  end: Text = ends.get(stop) else stop
  circle = walk.find(stop) else walk.size
  for at, name in walk {
    invariant every i in 0..at {
      ends.get(walk[i]) == if i < circle { end } else { walk[i] }
    }

    invariant every other: Text {
      walk[..at].has(other) or ends.get(other) == (old ends).get(other)
    }

    ends[name] = if at < circle { end } else { name }
  }

  proof ends_stay_right(old ends, ends, walk, stop, circle, end, next)
}

// The claims are written in these terms.

spec fn is_cut(cut: Links, next: Links, ends: Links, finals: Links) -> Bool {
  every name: Text {
    cut.get(name) == if leads_on(name, ends, finals) { next.get(name) } else { none }
  }
}

// Whether the book's path ends with a final referral to some other book.
spec fn leads_on(name: Text, ends: Links, finals: Links) -> Bool {
  ends.get(name) is some(end) and finals.get(end) is some(named) and named != name
}

// Whether each end that's recorded is that of the path from its book.
spec fn has_right_ends(ends: Links, next: Links) -> Bool {
  opaque

  every any_path: AnyPath { has_its_end(any_path.referrals, ends, next) }
}

// A path of any length, even one that code couldn't hold. See proofs/README.md.
spec data AnyPath { referrals: List<Referral> }

spec fn has_its_end(path: [Referral], ends: Links, next: Links) -> Bool {
  if path.size > 0 and is_whole(path, next) and ends.has(path[0].from) {
    ends.get(path[0].from) == path[path.size - 1].to
  }
}

// Whether the path keeps to the links until a name leads nowhere, or is reached twice.
spec fn is_whole(path: [Referral], next: Links) -> Bool {
  opaque

  last = path.last() else return false
  is_linked(path, next)
    and path.all_distinct(referral => referral.from)
    and (not next.has(last.to) or has_left(path, last.to))
}

spec fn is_linked(path: [Referral], next: Links) -> Bool {
  (every referral in path { next.get(referral.from) == referral.to })
    and every i in 1..path.size { path[i].from == path[i - 1].to }
}
