// The lemmas behind the laws in proved.stet.

part of proved

proof fn reaches_less(count: Int, shelf: Shelf, start: Str, issue: Str, known: Facts, more: Facts) {
  require completes(more, known)

  claim every name: Text {
    if may_reach_in(count, name, shelf, start, issue, more) {
      may_reach_in(count, name, shelf, start, issue, known)
    }
  }

  if count > 0 { reaches_less(count - 1, shelf, start, issue, known, more) }
  prove every book: Book {
    every to: Text {
      if may_refer(book, issue, more, to) { may_refer(book, issue, known, to) }
    }
  } by {
    refers_less(book, issue, known, more, to)
  }
}

proof fn wants_less(shelf: Shelf, start: Str, issue: Str, known: Facts, more: Facts) {
  require completes(more, known)

  claim every fact: Text {
    if is_wanted(fact, shelf, start, issue, more) { is_wanted(fact, shelf, start, issue, known) }
  }

  prove every name: Text {
    every steps: Steps {
      if may_reach_in(steps.count, name, shelf, start, issue, more) {
        may_reach(name, shelf, start, issue, known)
      }
    }
  } by {
    reaches_less(steps.count, shelf, start, issue, known, more)
    reaches_in(steps, name, shelf, start, issue, known)
  }

  prove every book: Book {
    every fact: Text {
      if needs(book, issue, more, fact) { needs(book, issue, known, fact) }
    }
  } by {
    needs_less(book, issue, known, more, fact)
  }
}
