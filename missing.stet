// Looks past the book where a path stops, so that a caller can collect all the facts in one round.

import ./book { Facts }
import ./shelf { Shelf }

// Returns the missing facts of every book that the issue may reach, nearest first.
internal fn missing_facts(shelf: Shelf, start: Str, issue: Str, facts: Facts) -> List<Text> {
  var unseen = Set.of(shelf.names()), queue = Deque<Text>(), missing = Set<Text>()
  if unseen.swap_remove(start) { queue.push_back(start) }
  while queue.pop_front() is some(name) {
    decreases queue.size + unseen.size

    book = shelf.book(name) else panic("only the shelf's books are queued")
    if book.direction(issue, facts) is :missing_facts(needed) { missing.extend(needed) }

    targets = book.possible_targets(issue, facts) else unseen.keys()
    for target in targets {
      if unseen.swap_remove(target) { queue.push_back(target) }
    }
  }

  missing.keys()
}
