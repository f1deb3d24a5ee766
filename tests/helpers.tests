import rulebook { Book, CirclePolicy, Finding, Rule, Shelf }

pub const by_agreement = Rule { refer_to: :named_by("agreed") }

pub fn to(book: Str) -> Rule { Rule { refer_to: :book(book) } }

// Returns a rule that only applies if the fact is "yes".
pub fn to_if(book: Str, fact: Str) -> Rule {
  Rule { when: [:has(fact, "yes")], refer_to: :book(book) }
}

pub fn final(rule: Rule) -> Rule { Rule { ..rule, is_final: true } }

pub fn book(name: Str, rules: List<Rule> = [], on_circle: CirclePolicy = :keep) -> Book {
  Book { name, on_circle, rules }
}

// Decides a dispute over fees, starting from the first of the books.
pub fn fees(books: List<Book>, facts: List<(Text, List<Text>)> = []) -> Finding {
  rulebook.decide(Shelf(["fees"], books), books[0].name, ["fees"], Map.of_pairs(facts))[0]
}

// Returns the books that the issue was referred to, in order.
pub fn stops(finding: Finding) -> List<Text> { finding.path.map(referral => referral.to) }
