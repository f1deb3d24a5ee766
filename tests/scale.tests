// These shelves are large enough that a test runs out of time if the work is done afresh for each
// of the other starts.

import rulebook { Book, Rule }
import ./helpers { book, fees, to }

test "a federation with a rule for each of its clubs is decided quickly" {
  clubs = List.filled_by(20_000, n => book("{n}", [to("federation")]))
  rules = clubs.map(club => Rule { when: [:has("club", club.name)], refer_to: :book(club.name) })
  finding = fees([book("federation", rules)] + clubs)
  expect finding.outcome == :missing_facts(["club"])
  expect finding.elsewhere.size == clubs.size
  expect finding.elsewhere.all(other => other.outcome == :missing_facts(["club"]))
}
