import random
import rulebook { Alternative, Book, Rule }
import ./helpers { book, by_fact, fees, to, to_if, waits_for }

test "the facts that every branch may need are reported, nearest first" {
  finding = fees([
    book("a", [to_if("b", "far"), to("c")]),
    book("b", [to_if("d", "member")]),
    book("c", [to_if("a", "junior"), to_if("d", "far")]),
    book("d", [to_if("a", "paid")]),
  ])

  expect finding.outcome == waits_for(["far"])
  expect finding.all_missing == ["far", "member", "junior", "paid"]
}

test "the facts that stopped the path come first, even if it stopped at a later book" {
  finding = fees([
    book("a", [to_if("b", "idle"), to("b")]),
    book("c", [to_if("a", "junior"), to_if("a", "far")]),
    book("b", [to_if("c", "paid"), to_if("a", "far")]),
  ])

  expect finding.outcome == waits_for(["paid", "far"])
  expect finding.all_missing == ["paid", "far", "junior"]
}

test "a book that the issue can't reach adds no facts" {
  finding = fees(
    [
      book("a", [to_if("c", "member"), to_if("b", "far"), to("a"), to("c")]),
      Book { ..book("b", [to("c")]), reserves: ["fees"] },
      book("c", [to_if("a", "paid")]),
    ],
    [("member", ["no"])],
  )

  expect finding.all_missing == ["far"]
}

test "a missing fact that a rule takes its book from could name any book" {
  finding = fees([book("a", [by_fact]), book("b", [to_if("a", "paid")])])
  expect finding.all_missing == ["home book", "paid"]
}

test "a decided issue needs no facts, even after a circle" {
  books: List<Book> = [
    book("a", [to("b")], :fall_back_to("c")),
    book("b", [to("a")]),
    book("c", [by_fact]),
  ]

  expect fees(books).all_missing.is_empty()
}

test "the nearest books' facts come first, however the books are linked" (seed: u64) {
  // Each book refers to a few others if a fact of its own name says so, or takes its book from that
  // fact.
  size = 12
  var rng = random.new(seed), books = List<Book>(), targets = List<List<Int>>()
  for n in 0..size {
    if rng.below(size) == 0 {
      targets.push(List.filled_by(size, other => other))
      books.push(book("{n}", [Rule { refer_to: :named_by("{n}") }]))
    } else {
      others = List.filled_by(1 + rng.below(3), _ => (n + 1 + rng.below(size - 1)) % size)
      books.push(book("{n}", others.map(other => to_if("{other}", "{n}"))))
      targets.push(others)
    }
  }

  var distances: Map<Text, Int> = Map.of_pairs([("0", 0)])
  for distance in 0..size {
    for n in 0..size {
      if distances.get("{n}") != distance { continue }
      for target in targets[n] { _ = distances.get_or_insert("{target}", distance + 1) }
    }
  }

  all_missing = fees(books).all_missing
  expect all_missing.sorted() == distances.keys().sorted()
  expect all_missing.map(fact => distances[fact]).is_sorted()
}

test "a fact's values are taken to be all of them" {
  for_members = Rule { when: [:has("member of", "b")], refer_to: :book("b") }
  books: List<Book> = [book("a", [for_members]), book("b")]
  expect fees(books, [("member of", ["c"])]).outcome == :governed("a", :kept)
  expect fees(books, [("member of", ["c", "b"])]).outcome == :governed("b", :kept)
}

test "one round decides the issue, though another start may still wait for facts" {
  books: List<Book> = [book("a", [to_if("b", "far")]), book("b"), book("c", [to_if("b", "paid")])]
  expect fees(books).all_missing == ["far"]

  finding = fees(books, [("far", ["yes"])])
  expect finding.outcome == :governed("b", :kept)
  expect finding.elsewhere == [Alternative { start: "c", outcome: waits_for(["paid"]) }]
}
