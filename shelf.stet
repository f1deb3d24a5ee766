// A set of rulebooks that have been checked against one another.

import ./book { Book }

pub type Shelf { issues: Set<Text>, books: Map<Text, Book> }
  claim every name, book in @books { book.name == name }
  claim every _, book in @books {
    if book.on_circle is :fall_back_to(name) { @books.has(name) }
  }

// Each case names the book that's at fault, and then the name that isn't known.
pub type ShelfError = duplicate_book(Text) | unknown_book(Text, Text) | unknown_issue(Text, Text)

ShelfError is Shown {
  fn text(self) -> Text {
    match self {
      :duplicate_book(book) => "two books are named \"{book}\""
      :unknown_book(book, name) => "\"{book}\" points to \"{name}\", which isn't on the shelf"
      :unknown_issue(book, issue) => "\"{book}\" mentions \"{issue}\", which isn't a listed issue"
    }
  }
}

// `issues` lists every issue that the books or a case may mention. Without that list, one
// misspelling would be enough to hand a reserved issue away.
pub fn Shelf.new(issues: [Text], books: [Book]) -> Shelf fails ShelfError {
  // The shelf has exactly the books that it was given.
  claim if succeeds {
    every book in books { result.book(book.name) == book }
  }

  claim if succeeds {
    every name: Text {
      if result.book(name) is some(book) { books.has(book) }
    }
  }

  var by_name = Map<Text, Book>()
  for book in books {
    invariant every name, added in by_name { added.name == name }

    if by_name.has(book.name) { fail :duplicate_book(book.name) }
    by_name[book.name] = book
  }

  listed = Set.of(issues)
  for _, book in by_name { check_names(book, listed, by_name) }
  Shelf { issues: listed, books: by_name }
}

pub fn Shelf.book(self, name: Str) -> read Book? { @books.get(name) }

// Returns the books' names, in the order that they were given.
pub fn Shelf.names(self) -> List<Text> { @books.keys() }

internal fn Shelf.has_issue(self, issue: Str) -> Bool { @issues.has(issue) }

fn check_names(book: Book, issues: Set<Text>, books: Map<Text, Book>) fails ShelfError {
  if book.on_circle is :fall_back_to(name) and not books.has(name) {
    fail :unknown_book(book.name, name)
  }

  check_issues(book, book.reserves, issues)
  for rule in book.rules {
    if rule.refer_to is :book(name) and not books.has(name) { fail :unknown_book(book.name, name) }
    if rule.issues is :only(scope) | :all_but(scope) { check_issues(book, scope, issues) }
  }
}

fn check_issues(book: Book, mentioned: [Text], issues: Set<Text>) fails ShelfError {
  for issue in mentioned {
    if not issues.has(issue) { fail :unknown_issue(book.name, issue) }
  }
}
