// A program that relies on each group of the README's promises, in claims of its own.
// slow/release.sh releases it as a user would.

must not panic

import rulebook { Alternative, Book, Facts, Finding, Shelf, Ties, decide }
import rulebook/proved { Case }

fn shelve(issues: [Text], books: [Book]) -> Shelf {
  claim terminates
  claim if succeeds {
    every book in books { result.book(book.name) == book }
  }

  Shelf(issues, books)
}

fn rule_on(shelf: Shelf, start: Str, issue: Text, facts: Facts, ties: Ties) -> Finding {
  claim terminates
  claim if succeeds { result.issue == issue }

  // The path and the outcome.
  claim if succeeds and result.outcome is :governed(name, _) { shelf.book(name) is not none }
  claim if succeeds and shelf.book(start) is some(first) and first.reserves.has(issue) {
    result.outcome == :governed(start, :reserved)
  }

  // Reservations, agreements and shields, with any ties.
  claim if succeeds {
    every referral in result.path {
      shelf.book(referral.from) is some(from)
        and not from.reserves.has(issue)
        and from.rules.get(referral.rule) is some(rule)
        and not (from.shields.has(issue) and rule.refer_to is :agreed(_) | :agreed_among(_, _))
    }
  }

  claim if succeeds {
    result.followed is none or result.followed == ties.get(issue)
  }

  // Missing facts and other starts.
  claim if succeeds {
    every fact in result.all_missing { not facts.has(fact) }
  }

  claim if succeeds {
    every other in result.elsewhere { other.start != start }
  }

  decide(shelf, start, [issue], facts, ties)[0]
}

// The rest rely on the laws about two calls.

// Returns the first issue's findings before and after more facts are found out.
fn ask_again(shelf: Shelf, case: Case, known: Facts, more: Facts) -> (Finding, Finding) {
  proved require case.issues.size > 0

  spec adds_facts = every fact: Text {
    if known.has(fact) { more.get(fact) == known.get(fact) }
  }

  claim if succeeds and adds_facts and result.0.outcome is :governed(_, _) {
    result.1.outcome == result.0.outcome
  }

  claim if succeeds and adds_facts and (every fact in result.0.all_missing { more.has(fact) }) {
    result.1.outcome is not :missing_facts(_)
  }

  before = decide(shelf, case.start, case.issues, known, case.ties)
  after = decide(shelf, case.start, case.issues, more, case.ties)
  proof if adds_facts {
    proved.answers_stand(shelf, case, 0, known, more)
    proved.one_round_is_enough(shelf, case, 0, known, more)
  }

  (before[0], after[0])
}

// Returns the first issue's findings from the case's start and from another.
fn ask_elsewhere(shelf: Shelf, case: Case, other: Text, facts: Facts) -> (Finding, Finding) {
  proved require case.issues.size > 0, other != case.start

  claim if succeeds and result.1.outcome is not :governed(_, _) {
    result.0.elsewhere.has(Alternative { start: other, outcome: result.1.outcome })
  }

  here = decide(shelf, case.start, case.issues, facts, case.ties)
  there = decide(shelf, other, case.issues, facts, case.ties)
  proof proved.other_starts_are_foretold(shelf, case, other, 0, facts)
  (here[0], there[0])
}

// Returns the findings for the first issue, and for its leader or else itself without ties.
fn ask_untied(shelf: Shelf, case: Case, facts: Facts) -> (Finding, Finding) {
  proved require case.issues.size > 0

  claim if succeeds and result.0.followed is not none { result.0.path == result.1.path }
  claim if succeeds and not case.ties.has(case.issues[0]) { result.0 == result.1 }

  leader: Text = case.ties.get(case.issues[0]) else case.issues[0]
  tied = decide(shelf, case.start, case.issues, facts, case.ties)
  untied = decide(shelf, case.start, [leader], facts)

  // The claims follow from `decide`'s alone, but this has a release prove these two laws as well.
  proof if case.ties.has(case.issues[0]) {
    proved.followers_match_their_leaders(shelf, case, 0, leader, facts)
  } else {
    proved.ties_leave_others_alone(shelf, case, 0, facts)
  }

  (tied[0], untied[0])
}

// Returns the first issue's findings before and after the books' agreements are amended.
fn ask_amended(shelf: Shelf, amended: Shelf, case: Case, facts: Facts) -> (Finding, Finding) {
  proved require case.issues.size > 0

  spec is_shielded = shelf.book(case.start) is some(first)
    and first.shields.has(case.issues[0])
    and proved.differ_in_agreements(shelf, amended)

  claim if succeeds and is_shielded { result.1.path == result.0.path }

  before = decide(shelf, case.start, case.issues, facts, case.ties)
  after = decide(amended, case.start, case.issues, facts, case.ties)
  proof if is_shielded {
    proved.shielded_agreements_do_nothing(shelf, amended, case, 0, facts)
  }

  (before[0], after[0])
}

fn main() {
  club = Book { name: "Club", on_circle: :keep }
  shelf = shelve(["fees"], [club, Book { ..club, name: "League" }])
  case = Case { start: "Club", issues: ["fees"], ties: Ties() }
  _ = ask_again(shelf, case, Facts(), Facts())
  _ = ask_elsewhere(shelf, case, "League", Facts())
  _ = ask_untied(shelf, case, Facts())
  _ = ask_amended(shelf, shelf, case, Facts())
  Console.print(rule_on(shelf, "Club", "fees", Facts(), Ties()).outcome.book() else "undecided")
}
