// These shelves are large enough that a test runs out of time if the work is done afresh for each
// of the other starts.

import rulebook { Alternative, Book, CirclePolicy, Facts, Finding, Rule, Shelf, Ties, decide }
import ./helpers { agreement, allowing, book, fees, final, shielding, to, waits_for }

const club_count = 40_000
const policies: List<CirclePolicy> = [:keep, :first_referred, :first_repeated, :fall_back_to("7")]

// How the clubs refer to the federation: directly, or along one chain, up or down the shelf.
type Layout = direct | upward | downward

fn club(n: Int, layout: Layout) -> Book {
  next = match layout {
    :direct => none
    :upward => Size.of(n + 1)
    :downward => Size.of(n - 1)
  }

  target = if next is some(other) and other < club_count { "{other}" } else { "federation" }
  book("{n}", [to(target)], policies[n % policies.size])
}

// Returns a federation that refers each case back to the club that one fact names, and then the
// clubs.
fn federation_with_one_fact(layout: Layout) -> List<Book> {
  clubs = List.filled_by(club_count, n => club(n, layout))
  rules = clubs.map(club => Rule { when: [:has("club", club.name)], refer_to: :book(club.name) })
  [book("federation", rules)] + clubs
}

test "a federation with a rule for each of its clubs is decided quickly" {
  finding = fees(federation_with_one_fact(:direct))
  expect finding.outcome == waits_for(["club"])
  expect finding.elsewhere.size == club_count
  expect finding.elsewhere.all(other => other.outcome == waits_for(["club"]))
}

// Checks that each of these starts is shown just as a call from it turns out.
fn check_starts(finding: Finding, starts: [Int], shelf: Shelf, facts: Facts) {
  for n in starts {
    outcome = decide(shelf, "{n}", ["fees"], facts)[0].outcome
    is_same = outcome.book() is not none and outcome.book() == finding.outcome.book()
    expect finding.elsewhere.filter(other => other.start == "{n}")
      == if is_same { [] } else { [Alternative { start: "{n}", outcome }] }
  }
}

test "so is any large shelf, however long its paths are and however they end" {
  shelf = Shelf(["fees"], federation_with_one_fact(each(Layout.all)))

  // The paths stop for a fact, end at the federation, or go round a circle through the middle club.
  middle = club_count / 2
  known: List<(Text, List<Text>)> = each([], [("club", [])], [("club", ["{middle}"])])
  facts: Facts = Map.of_pairs(known)
  finding = decide(shelf, "federation", ["fees"], facts)[0]

  // These starts have each policy, and are on both sides of where a chain joins the circle.
  check_starts(finding, [2, middle - 1, middle, middle + 1, club_count - 2], shelf, facts)
}

test "so is a long chain that ends with an agreement, where only some books shield the issue" {
  layout = each(Layout.upward, Layout.downward)
  clubs = List.filled_by(club_count, n => {
    plain = club(n, layout)
    refusing = Book { ..plain, rules: [allowing(["federation"])] + plain.rules }
    if n % 3 == 0 { shielding(refusing) } else { refusing }
  })

  // The choice closes a circle for the starts on one side of the middle, unless they have a shield.
  middle = club_count / 2
  shelf = Shelf(["fees"], [book("federation", [agreement, final(to("5"))])] + clubs)
  facts: Facts = Map.of_pairs([("choice", ["{middle}"])])
  finding = decide(shelf, "{middle}", ["fees"], facts)[0]
  expect finding.outcome == :governed("{middle}", :circle)
  expect finding.path.size >= middle and finding.set_aside.size == finding.path.size - 1
  check_starts(finding, [3, middle - 2, middle - 1, middle + 1, middle + 2], shelf, facts)
}

test "so is a tied issue, where some books reserve it and some shield it" {
  // The chain's first half has the reservations, so the paths from its second half reach the end.
  middle = club_count / 2
  clubs = List.filled_by(club_count, n => {
    Book {
      ..club(n, :upward),
      reserves: if n < middle and n % 3 == 1 { ["costs"] } else { [] },
      shields: if n % 3 == 2 { ["costs"] } else { [] },
    }
  })

  shelf = Shelf(["fees", "costs"], clubs + [book("federation", [agreement]), book("host")])
  ties: Ties = Map.of_pairs([("costs", "fees")])
  facts: Facts = Map.of_pairs([("choice", ["host"])])
  costs = decide(shelf, "{middle + 1}", ["costs"], facts, ties)[0]
  expect costs.outcome == :governed("host", :final_referral) and costs.followed == "fees"
  expect costs.path.size == club_count - middle

  var expected = List<Alternative>()
  for n in 0..club_count {
    holder = (n + 1) / 3 * 3 + 1
    if holder < middle {
      expected.push(Alternative { start: "{n}", outcome: :governed("{holder}", :reserved) })
    } else if n % 3 == 2 {
      expected.push(Alternative { start: "{n}", outcome: :governed("federation", :kept) })
    }
  }

  expect costs.elsewhere == expected
}
