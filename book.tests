const by_fact = Rule { refer_to: :named_by("home book") }
const abroad = Rule { when: [:lacks("venue", "home")], refer_to: :book("host") }
const for_members = Rule { when: [:has("member of", "league")], refer_to: :book("league") }

// Returns what a club with these rules does with a dispute over fees.
fn direction(rules: List<Rule>, facts: List<(Text, List<Text>)>) -> Direction {
  book = Book { name: "club", on_circle: :keep, rules }
  book.direction(book.raise(Issue { name: "fees" }), Map.of_pairs(facts))
}

test "the first rule that applies decides" {
  facts: List<(Text, List<Text>)> = [("venue", ["away"]), ("member of", ["union", "league"])]
  expect direction([abroad, for_members], facts) == :refers("host", 0)
  expect direction([for_members, abroad], facts) == :refers("league", 0)
}

test "a book keeps an issue that no rule refers" {
  expect direction([], []) == :stops(:keeps)
  expect direction([abroad, for_members], [("venue", ["home"]), ("member of", [])])
    == :stops(:keeps)
}

test "a rule that points to its own book keeps the issue, and hides the later rules" {
  expect direction([by_fact, abroad], [("home book", ["club"])]) == :stops(:keeps)
}

test "a rule only covers the issues in its scope" {
  expect direction([Rule { ..abroad, issues: :only(["safety"]) }], []) == :stops(:keeps)
  expect direction([Rule { ..abroad, issues: :all_but(["fees"]) }], []) == :stops(:keeps)

  scope: Scope = each(:only(["fees"]), :all_but(["safety"]))
  expect direction([Rule { ..abroad, issues: scope }], [("venue", ["away"])]) == :refers("host", 0)
}

test "a fact that a rule takes its book from has to name one book" {
  expect direction([by_fact], [("home book", ["host"])]) == :refers("host", 0)
  expect direction([by_fact], [("home book", ["host", "host"])]) == :refers("host", 0)
  expect direction([by_fact], [("home book", ["host", "league"])])
    == :stops(:several_books("home book"))
}

test "knowing that a fact names no book isn't the same as not knowing" {
  rules: List<Rule> = [by_fact, abroad]
  expect direction(rules, [("home book", []), ("venue", ["away"])]) == :refers("host", 1)
  expect direction(rules, [("venue", ["away"])]) == :stops(:missing_facts(["home book"]))
}

test "a reserved issue stays, and needs no facts" {
  book = Book { name: "club", on_circle: :keep, rules: [by_fact, abroad], reserves: ["safety"] }
  safety = book.raise(Issue { name: "safety" })

  expect book.direction(safety, Map.of_pairs([("home book", ["host"])])) == :stops(:reserves)
  expect book.direction(safety, Map()) == :stops(:reserves)
}

test "each missing fact is reported once, in the order of the rules" {
  expect direction([abroad, by_fact, for_members, abroad], [])
    == :stops(:missing_facts(["venue", "home book", "member of"]))
}

test "a fact isn't asked for if its rule is ruled out, or comes too late" {
  both = Rule { when: [:has("member of", "league"), :has("venue", "home")], refer_to: :book("x") }
  expect direction([both, abroad, by_fact], [("venue", ["away"])]) == :refers("host", 1)
}

test "a fact isn't asked for if the issue goes to the same book either way" {
  expect direction([abroad, by_fact], [("home book", ["host"])]) == :refers("host", 1)
  expect direction([Rule { ..abroad, refer_to: :book("club") }], []) == :stops(:keeps)
  expect direction([for_members, abroad, by_fact], [("home book", ["host"])])
    == :stops(:missing_facts(["member of"]))
}

test "but it is if its rule could hide one that leads elsewhere" {
  expect direction([abroad, for_members, by_fact], [("home book", ["host"])])
    == :stops(:missing_facts(["venue", "member of"]))
}
