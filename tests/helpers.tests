import rulebook { Alternative, Book, CirclePolicy, Finding, Outcome, Rule, SetAside, Shelf }

// This takes its book from a fact, as an agreement does, but isn't one.
pub const by_fact = Rule { refer_to: :named_by("home book") }

pub const agreement = Rule { refer_to: :agreed("choice") }

pub fn allowing(books: List<Text>) -> Rule { Rule { refer_to: :agreed_among("choice", books) } }

pub fn to(book: Str) -> Rule { Rule { refer_to: :book(book) } }

// Returns a rule that only applies if the fact is "yes".
pub fn to_if(book: Str, fact: Str) -> Rule {
  Rule { when: [:has(fact, "yes")], refer_to: :book(book) }
}

pub fn final(rule: Rule) -> Rule { Rule { ..rule, is_final: true } }

pub fn book(name: Str, rules: List<Rule> = [], on_circle: CirclePolicy = :keep) -> Book {
  Book { name, on_circle, rules }
}

pub fn shielding(book: Book, issue: Text = "fees") -> Book { Book { ..book, shields: [issue] } }

// Returns a club with this first rule, a league that has an agreement, and a host.
pub fn club_league_and_host(first: Rule = agreement) -> List<Book> {
  [
    book("Club", [first, to_if("League", "member")]),
    book("League", [agreement, Rule { when: [:has("venue", "abroad")], refer_to: :book("Host") }]),
    book("Host", [Rule { when: [:has("level", "pro")], refer_to: :book("League") }]),
  ]
}

// Decides the issues, starting from the first of the books. Each tie is an issue and its leader,
// and the costs follow the fees unless other ties are given.
pub fn ask(
  books: List<Book>,
  issues: List<Text>,
  facts: List<(Text, List<Text>)> = [],
  ties: List<(Text, Text)> = [("costs", "fees")],
) -> List<Finding> {
  shelf = Shelf(["fees", "costs", "discipline", "interest"], books)
  rulebook.decide(shelf, books[0].name, issues, Map.of_pairs(facts), Map.of_pairs(ties))
}

// Decides a dispute over fees alone, with no ties.
pub fn fees(books: List<Book>, facts: List<(Text, List<Text>)> = []) -> Finding {
  ask(books, ["fees"], facts, ties: [])[0]
}

pub fn waits_for(facts: List<Text>) -> Outcome { :missing_facts(Frozen.of(facts)) }

// Returns the alternative for a start that keeps the issue.
pub fn keeps(start: Str) -> Alternative { Alternative { start, outcome: :governed(start, :kept) } }

// Returns the entry for a book's first rule, when it's set aside by the shield of the book `by`.
pub fn shielded(book: Str, by: Str) -> SetAside {
  SetAside { book, rule: 0, reason: :shielded(by) }
}

// Returns the books that the issue was referred to, in order.
pub fn stops(finding: Finding) -> List<Text> { finding.path.map(referral => referral.to) }
