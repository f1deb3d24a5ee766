// A set of rulebooks that have been checked against one another.

import ./book { Book }

pub type Shelf { issues: Set<Text>, books: Map<Text, Book> }
  claim every name, book in @books { book.name == name }
  claim every _, book in @books {
    every name: Text {
      if points_to(book, name) { @books.has(name) }
    }
  }

// Each case names the book that's at fault, and then the name that isn't known.
pub type ShelfError = duplicate_book(Text) | unknown_book(Text, Text) | unknown_issue(Text, Text)

ShelfError is Shown {
  fn text(self) -> Text {
    match self {
      :duplicate_book(book) => "two books are named \"{book}\""
      :unknown_book(book, name) => "\"{book}\" points to \"{name}\", which isn't on the shelf"
      :unknown_issue(book, issue) => "\"{book}\" mentions \"{issue}\", which isn't a listed issue"
    }
  }
}

// `issues` lists every issue that the books or a case may mention. Without that list, one
// misspelling would be enough to hand a reserved issue away.
pub fn Shelf.new(issues: [Text], books: [Book]) -> Shelf fails ShelfError {
  claim terminates
  claim never panics

  // It's refused just when two books share a name, or one mentions an unknown book or issue.
  claim succeeds
    == (books.all_distinct(book => book.name)
      and every book in books { has_known_names(book, issues, books) })

  // A refusal names a real fault.
  claim if fails error { is_fault(error, issues, books) }

  // The shelf has exactly the issues and the books that it was given, and keeps the books' order.
  claim if succeeds {
    every issue: Text { result.has_issue(issue) == issues.has(issue) }
  }

  claim if succeeds { result.names() == books.map(book => book.name) }
  claim if succeeds {
    every book in books { result.book(book.name) == book }
  }

  claim if succeeds {
    every name: Text {
      if result.book(name) is some(book) { books.has(book) }
    }
  }

  var by_name = Map<Text, Book>()
  for at, book in books {
    invariant every name, added in by_name { added.name == name }
    invariant by_name.keys() == books[..at].map(added => added.name)
    invariant by_name.values() == books[..at]

    if by_name.has(book.name) { fail :duplicate_book(book.name) }
    by_name[book.name] = book
  }

  listed = Set.of(issues)
  prove every book in books { by_name.get(book.name) == book }
  prove every name: Text { by_name.has(name) == has_book(books, name) }
  for _, book in by_name {
    invariant every name, done in by_name {
      _rest.has(name) or has_known_names(done, issues, books)
    }

    check_names(book, listed, by_name)
  }

  Shelf { issues: listed, books: by_name }
}

pub fn Shelf.book(self, name: Str) -> read Book? { @books.get(name) }

// Returns the books' names, in the order that they were given.
pub fn Shelf.names(self) -> List<Text> { @books.keys() }

internal fn Shelf.has_issue(self, issue: Str) -> Bool { @issues.has(issue) }

fn check_names(book: Book, issues: Set<Text>, books: Map<Text, Book>) fails ShelfError {
  claim if succeeds {
    every name: Text {
      (if points_to(book, name) { books.has(name) })
        and (if mentions_issue(book, name) { issues.has(name) })
    }
  }

  if book.on_circle is :fall_back_to(name) and not books.has(name) {
    fail :unknown_book(book.name, name)
  }

  check_issues(book, book.reserves, issues)
  check_issues(book, book.shields, issues)
  for at, rule in book.rules {
    invariant every done in book.rules[..at] {
      if done.refer_to is :agreed_among(_, allowed) {
        every name in allowed { books.has(name) }
      }
    }

    if rule.refer_to is :book(name) and not books.has(name) { fail :unknown_book(book.name, name) }
    if rule.refer_to is :agreed_among(_, allowed) { check_books(book, allowed, books) }
    if rule.issues is :only(scope) | :all_but(scope) { check_issues(book, scope, issues) }
  }
}

fn check_books(book: Book, mentioned: [Text], books: Map<Text, Book>) fails ShelfError {
  claim succeeds == every name in mentioned { books.has(name) }

  for name in mentioned {
    if not books.has(name) { fail :unknown_book(book.name, name) }
  }
}

fn check_issues(book: Book, mentioned: [Text], issues: Set<Text>) fails ShelfError {
  for issue in mentioned {
    if not issues.has(issue) { fail :unknown_issue(book.name, issue) }
  }
}

// The claims are written in these terms.

// This is `book` for the package's own proofs. proofs/README.md says when to use which, and why.
internal spec fn Shelf.entry(self, name: Str) -> Book? { @books.get(name) }

// Whether the book's circle policy, or one of its rules, points to or allows a book of this name.
spec fn points_to(book: Book, name: Str) -> Bool {
  (book.on_circle is :fall_back_to(fallback) and fallback == name) or any rule in book.rules {
    (rule.refer_to is :book(target) and target == name)
      or (rule.refer_to is :agreed_among(_, allowed) and allowed.has(name))
  }
}

// Whether the book reserves or shields the issue, or lists it in a rule's scope.
spec fn mentions_issue(book: Book, issue: Str) -> Bool {
  book.reserves.has(issue) or book.shields.has(issue) or any rule in book.rules {
    rule.issues is :only(scope) | :all_but(scope) and scope.has(issue)
  }
}

spec fn has_book(books: [Book], name: Str) -> Bool {
  any book in books { book.name == name }
}

spec fn has_known_names(book: Book, issues: [Text], books: [Book]) -> Bool {
  every name: Text {
    (if points_to(book, name) { has_book(books, name) })
      and (if mentions_issue(book, name) { issues.has(name) })
  }
}

spec fn is_fault(error: ShelfError, issues: [Text], books: [Book]) -> Bool {
  match error {
    :duplicate_book(name) => any i in 0..books.size {
      books[i].name == name and has_book(books[..i], name)
    }
    :unknown_book(culprit, name) => {
      not has_book(books, name)
        and any book in books { book.name == culprit and points_to(book, name) }
    }
    :unknown_issue(culprit, issue) => {
      not issues.has(issue)
        and any book in books { book.name == culprit and mentions_issue(book, issue) }
    }
  }
}
