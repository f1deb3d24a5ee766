// A finding shows every other start, and thousands of them may wait for the same facts.

import random
import rulebook { Alternative, Book, Facts, Finding, Referral, Rule, Shelf, Ties, decide }
import sim
import ./helpers { book, shielding, to, to_if }

const megabyte = 1_000_000

// Returns clubs that refer to a federation, which has a rule and a fact for each. The first club
// reserves the fees.
fn federation_with_a_fact_per_club(count: Size) -> List<Book> {
  var clubs = List.filled_by(count, n => book("club {n}", [to("Federation")]))
  clubs[0].reserves.push("fees")
  clubs + [book("Federation", clubs.map(club => to_if(club.name, "in {club.name}")))]
}

// Returns the finding for one issue, and how many bytes the call asked for.
fn measure(shelf: Shelf, start: Str, issue: Text, facts: Facts, ties: Ties) -> (Finding, Int) {
  var findings = List<Finding>()
  bytes = sim.bytes_allocated(() => findings.append(decide(shelf, start, [issue], facts, ties)))
  (findings[0], bytes)
}

test "an issue takes tens of megabytes where 10,000 starts wait for 10,000 facts" {
  count = 10_000
  shelf = Shelf(["fees", "costs"], federation_with_a_fact_per_club(count))
  wanted: List<Text> = List.filled_by(count, n => "in club {n}")
  ties: Ties = Map.of_pairs([("costs", "fees")])
  issue: Text = each("fees", "costs")

  (reserved, reserved_bytes) = measure(shelf, "club 0", issue, Facts(), ties)
  expect reserved_bytes < 50 * megabyte
  expect reserved.outcome == :governed("club 0", :reserved) and reserved.all_missing.is_empty()
  expect reserved.elsewhere.map(other => other.start) == shelf.names()[1..]
  for at, other in reserved.elsewhere {
    expect other.outcome is :missing_facts(needed)
      and needed.size == count
      and needed[at] == wanted[at]
  }

  (waiting, waiting_bytes) = measure(shelf, "club 1", issue, Facts(), ties)
  expect waiting_bytes < 50 * megabyte
  expect waiting.outcome is :missing_facts(needed) and needed[..] == wanted
  expect waiting.all_missing == wanted
  expect waiting.path == [Referral { from: "club 1", to: "Federation", rule: 0 }]
  expect waiting.elsewhere.size == count
  expect waiting.elsewhere[0]
    == Alternative { start: "club 0", outcome: :governed("club 0", :reserved) }
}

test "starts that wait take little more memory than decided ones, however they're linked" (
  seed: u64,
) {
  // Each club refers to an earlier book, so every path ends at one of a few that read the facts.
  var rng = random.new(seed)
  wanted: List<Text> = List.filled_by(50, n => "fact {n}")
  var books = List<Book>()
  for n in 0..1 + rng.below(3) {
    one_rule = Rule { ..to("host"), when: wanted.map(fact => :has(fact, "yes")) }
    rules: List<Rule> = if rng.below(2) == 0 {
      [one_rule]
    } else {
      wanted.map(fact => to_if("host", fact))
    }

    books.push(book("{n}", rules))
  }

  for n in books.size..500 {
    club = book("{n}", [to("{rng.below(n)}")])
    books.push(if rng.below(3) == 0 { shielding(club) } else { club })
  }

  // The host keeps the issue, and no other start leads to it, so they're all shown either way.
  shelf = Shelf(["fees", "costs"], books + [book("host")])
  ties: Ties = Map.of_pairs([("costs", "fees")])
  issue: Text = if rng.below(2) == 0 { "fees" } else { "costs" }
  (waiting, waiting_bytes) = measure(shelf, "host", issue, Facts(), ties)
  (decided, decided_bytes) = measure(shelf, "host", issue, Map.of(wanted, fact => (fact, [])), ties)
  expect waiting.elsewhere.size == books.size and decided.elsewhere.size == books.size
  expect waiting.elsewhere.all(other => {
    other.outcome is :missing_facts(needed) and needed[..] == wanted
  })

  expect waiting_bytes < decided_bytes * 3 / 2
}
