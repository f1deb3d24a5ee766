// A player from a club is hurt at a tournament, and three rulebooks have a say in what follows.

import rulebook { Book, Facts, Finding, Objection, Outcome, Rule, Shelf }

const issues: List<Text> = [
  "safety", "fees", "discipline", "eligibility", "transfers", "prizes", "appeals",
]

const club = Book {
  name: "Club",
  on_circle: :keep,
  reserves: ["safety"],
  shields: ["transfers"],
  rules: [
    Rule { issues: :only(["safety", "fees", "transfers"]), refer_to: :agreed("agreed book") },
    Rule { issues: :only(["prizes"]), refer_to: :agreed_among("agreed book", ["Club", "League"]) },
    Rule { when: [:has("member of", "League")], refer_to: :book("League") },
  ],
}

const league = Book {
  name: "League",
  on_circle: :first_referred,
  rules: [
    Rule {
      issues: :only(["eligibility"]),
      when: [:has("age group", "junior")],
      refer_to: :book("Club"),
    },
    Rule { issues: :only(["appeals"]), refer_to: :book("Host"), is_final: true },
    Rule {
      issues: :all_but(["eligibility", "transfers", "prizes"]),
      when: [:has("venue", "abroad")],
      refer_to: :book("Host"),
    },
  ],
}

const host = Book {
  name: "Host",
  on_circle: :keep,
  rules: [
    Rule { issues: :only(["discipline", "eligibility", "appeals"]), refer_to: :book("League") },
  ],
}

fn describe(outcome: Outcome) -> Text {
  match outcome {
    :governed(book, :reserved) => "{book} governs, since it reserves the issue"
    :governed(book, :kept) => "{book} governs"
    :governed(book, :circle) => "{book} governs, after a circle"
    :governed(book, :final_referral) => "{book} governs, by a final referral"
    :missing_facts(facts) => "undecided without {facts.join(", ")}"
    :unknown_book(book) => "undecided, since there's no book named {book}"
    :several_books(fact) => "undecided, since {fact} names several books"
  }
}

fn explain(reason: Objection) -> Text {
  match reason {
    :shielded(book) => "{book} shields the issue"
    :not_allowed(choice) => "it doesn't allow {choice}"
  }
}

fn print_finding(start: Str, finding: Finding) {
  Console.print("{finding.issue}: {describe(finding.outcome)}")
  Console.print("  path: {start}{finding.path.map(referral => " > {referral.to}").join("")}")
  for entry in finding.set_aside {
    Console.print("  set aside: {entry.book}'s rule {entry.rule}, since {explain(entry.reason)}")
  }

  if not finding.all_missing.is_empty() {
    Console.print("  find out: {finding.all_missing.join(", ")}")
  }

  for other in finding.elsewhere {
    Console.print("  starting from {other.start}: {describe(other.outcome)}")
  }
}

fn main() {
  shelf = Shelf(issues, [club, league, host])

  // The player's age group isn't known, so it's left out.
  facts: Facts =
    Map.of_pairs([("agreed book", ["Host"]), ("member of", ["League"]), ("venue", ["abroad"])])

  for finding in rulebook.decide(shelf, "Club", issues, facts) { print_finding("Club", finding) }
}
