// Collects the agreements that were set aside along a path.

import ./book { Book, Facts, Raised, SetAside, sets_aside }
import ./referrals { Referral, Trail, is_trail, was_read }
import ./shelf { Shelf }

internal fn set_aside(
  shelf: Shelf,
  start: Book,
  raised: Raised,
  facts: Facts,
  trail: Trail,
) -> List<SetAside> {
  proved require is_on_shelf(trail, shelf, start.name)

  claim never panics

  // `is_trail` isn't a `proved require`. See proofs/README.md.
  claim if is_trail(trail, shelf, start, raised, facts) {
    lists_set_aside(result, trail.path, shelf, start.name, raised, facts)
  }

  claim if is_trail(trail, shelf, start, raised, facts) { is_in_path_order(result, trail.path) }

  var entries = List<SetAside>()
  for at in 0..trail.read_count() {
    invariant if is_trail(trail, shelf, start, raised, facts) {
      every entry: SetAside {
        entries.has(entry)
          == (place(entry.book, trail.path) < at
            and was_read(entry.book, trail.path, shelf, start.name)
            and shelf.entry(entry.book) is some(its)
            and sets_aside(its, entry, start.name, raised, facts))
      }
    }

    invariant if is_trail(trail, shelf, start, raised, facts) {
      every entry in entries { place(entry.book, trail.path) < at }
    }

    invariant if is_trail(trail, shelf, start, raised, facts) {
      is_in_path_order(entries, trail.path)
    }

    name = if at == 0 { start.name } else { trail.path[at - 1].to }
    prove if is_trail(trail, shelf, start, raised, facts) {
      place(name, trail.path) == at and was_read(name, trail.path, shelf, start.name)
    }

    book = shelf.book(name) else panic("a book whose rules were read is on the shelf")
    entries.append(book.set_aside(start.name, raised, facts))
  }

  entries
}

// The claims are written in these terms.

// Whether the trail's books are on the shelf, apart from one that ends it by being unknown.
spec fn is_on_shelf(trail: Trail, shelf: Shelf, start: Str) -> Bool {
  shelf.entry(start) is not none and every at, referral in trail.path {
    shelf.entry(referral.to) is not none
      or (at == trail.path.size - 1 and trail.outcome is :unknown_book(_))
  }
}

// Whether the entries are just those that the books whose rules were read set aside.
internal spec fn lists_set_aside(
  entries: [SetAside],
  path: [Referral],
  shelf: Shelf,
  start: Text,
  raised: Raised,
  known: Facts,
) -> Bool {
  every entry: SetAside {
    entries.has(entry)
      == (was_read(entry.book, path, shelf, start)
        and shelf.entry(entry.book) is some(book)
        and sets_aside(book, entry, start, raised, known))
  }
}

// Whether the entries are in path order and then rule order, with none repeated.
internal spec fn is_in_path_order(entries: [SetAside], path: [Referral]) -> Bool {
  every i in 1..entries.size {
    place(entries[i - 1].book, path) < place(entries[i].book, path)
      or (entries[i - 1].book == entries[i].book and entries[i - 1].rule < entries[i].rule)
  }
}

// Returns where the path leaves the book, or the path's end if it doesn't.
spec fn place(name: Str, path: [Referral]) -> Int {
  path.find_where(referral => referral.from == name) else path.size
}
