import rulebook { Alternative, Book, CaseError, Finding, Referral, Rule, SetAside, Shelf, decide }
import ./helpers {
  agreement, allowing, book, keeps, shielded, shielding, stops, to, to_if, waits_for,
}

const all_issues: List<Text> = ["fees", "discipline", "costs", "interest"]

const club = book("Club", [
  Rule { ..allowing(["Club", "Host"]), issues: :only(["fees"]) },
  Rule { ..to_if("League", "member"), issues: :only(["fees", "discipline"]) },
])

const league = book("League", [
  Rule { issues: :only(["discipline"]), when: [:has("venue", "abroad")], refer_to: :book("Host") },
])

const host = book("Host", [Rule { ..to("League"), issues: :only(["discipline"]) }])

// Decides the issues from Club. Each tie is an issue and its leader, and each fact has one value.
fn ask(
  issues: List<Text>,
  ties: List<(Text, Text)>,
  facts: List<(Text, Text)> = [],
  books: List<Book> = [club, league, host],
) -> List<Finding> {
  known: rulebook.Facts = Map.of(facts, ((fact, value)) => (fact, [value]))
  decide(Shelf(all_issues, books), "Club", issues, known, Map.of_pairs(ties))
}

test "a tied issue goes where its leader goes" {
  fees = Finding {
    issue: "fees",
    followed: none,
    outcome: :governed("Host", :final_referral),
    path: [Referral { from: "Club", to: "Host", rule: 0 }],
    set_aside: [],
    all_missing: [],
    elsewhere: [keeps("League")],
  }

  expect ask(["costs", "fees"], [("costs", "fees")], [("choice", "Host")])
    == [Finding { ..fees, issue: "costs", followed: "fees" }, fees]

  untied = ask(["costs"], [], [("choice", "Host")])[0]
  expect untied.outcome == :governed("Club", :kept) and untied.followed is none
  expect untied.elsewhere == [keeps("League"), keeps("Host")]
}

test "several issues may share a leader that isn't asked about" {
  costs = Finding {
    issue: "costs",
    followed: "fees",
    outcome: :governed("League", :kept),
    path: [Referral { from: "Club", to: "League", rule: 1 }],
    set_aside: [SetAside { book: "Club", rule: 0, reason: :not_allowed("League") }],
    all_missing: [],
    elsewhere: [keeps("Host")],
  }

  ties: List<(Text, Text)> = [("costs", "fees"), ("interest", "fees")]
  expect ask(["interest", "costs"], ties, [("choice", "League"), ("member", "yes")])
    == [Finding { ..costs, issue: "interest" }, costs]
}

test "a tied issue waits for its leader's facts" {
  costs = ask(["costs"], [("costs", "discipline")])[0]
  expect costs.outcome == waits_for(["member"]) and costs.path.is_empty()
  expect costs.all_missing == ["member", "venue"] and costs.followed == "discipline"
  expect costs.elsewhere == [
    Alternative { start: "League", outcome: waits_for(["venue"]) },
    Alternative { start: "Host", outcome: waits_for(["venue"]) },
  ]
}

test "each tied issue has its own leader, even round a circle" {
  findings = ask(
    ["costs", "interest"],
    [("costs", "discipline"), ("interest", "fees")],
    [("choice", "Host"), ("member", "yes"), ("venue", "abroad")],
  )

  expect findings.map(finding => finding.outcome)
    == [:governed("Club", :circle), :governed("Host", :final_referral)]
  expect stops(findings[0]) == ["League", "Host", "League"]
  expect findings[0].elsewhere == [
    Alternative { start: "League", outcome: :governed("League", :circle) },
    Alternative { start: "Host", outcome: :governed("Host", :circle) },
  ]
}

test "the rules for a tied issue itself aren't read" {
  fees = ask(["fees"], [("fees", "costs")])[0]
  expect fees.outcome == :governed("Club", :kept) and fees.path.is_empty()
  expect fees.all_missing.is_empty() and fees.followed == "costs"
}

test "every tie has to name listed issues, asked about or not" {
  expect ask(["fees"], [("costs", "feez")]) fails CaseError.unknown_issue("feez")
  expect ask(["fees"], [("kosts", "fees")]) fails CaseError.unknown_issue("kosts")
  expect ask([], [("kosts", "feez"), ("interest", "feez")]) fails CaseError.unknown_issue("kosts")
}

test "a leader can't follow an issue, even itself" {
  expect ask(["fees"], [("interest", "costs"), ("costs", "fees")]) fails :tied_leader("costs")
  expect ask(["fees"], [("costs", "fees"), ("interest", "costs")]) fails :tied_leader("costs")
  expect ask(["fees"], [("costs", "costs")]) fails :tied_leader("costs")
  expect ask([], [("costs", "fees"), ("fees", "costs")]) fails :tied_leader("fees")
}

test "the start is checked first, then the issues, the ties' names and their leaders" {
  ties: List<(Text, Text)> = [("costs", "costs"), ("interest", "feez")]
  expect ask(["z"], ties, books: [book("Union")]) fails :unknown_start("Club")
  expect ask(["z"], ties) fails CaseError.unknown_issue("z")
  expect ask(["fees"], ties) fails CaseError.unknown_issue("feez")
}

expect "{CaseError.tied_leader("costs")}" == `"costs" is a leader, so it can't follow an issue`

// Decides costs, which follow fees.
fn tied_costs(books: List<Book>, facts: List<(Text, Text)> = []) -> Finding {
  ask(["costs"], [("costs", "fees")], facts, books)[0]
}

test "no tie takes away an issue that the starting book reserves" {
  // Fees are undecided, agreed away, referred away or kept.
  facts: List<(Text, Text)> = each(
    [],
    [("choice", "Host")],
    [("choice", "League"), ("member", "yes")],
    [("choice", "League"), ("member", "no")],
  )

  expect tied_costs([Book { ..club, reserves: ["costs"] }, league, host], facts) == Finding {
    issue: "costs",
    followed: none,
    outcome: :governed("Club", :reserved),
    path: [],
    set_aside: [],
    all_missing: [],
    elsewhere: [keeps("League"), keeps("Host")],
  }
}

test "a tied issue follows a leader that the starting book reserves" {
  reserves: List<Text> = each(["fees"], ["fees", "costs"])
  costs = tied_costs([Book { ..club, reserves }, league, host], [("choice", "Host")])
  expect costs.outcome == :governed("Club", :reserved) and costs.followed == "fees"
}

test "another book's reservation of a tied issue counts from each start that leads there" {
  reserving = Book { ..book("League", [to("Host")]), reserves: ["costs"] }
  costs = tied_costs([book("Club", [to("League")]), reserving, host, book("Union", [to("League")])])
  expect costs.outcome == :governed("League", :reserved) and costs.followed is none
  expect costs.elsewhere == [keeps("Host")]
}

test "no leader's agreement moves an issue that the starting book shields" {
  books: List<Book> = [shielding(club, "costs"), league, host]
  findings =
    ask(["costs", "fees"], [("costs", "fees")], [("choice", "Host"), ("member", "yes")], books)
  expect findings[1].outcome == :governed("Host", :final_referral)

  // Costs still go by the other rules for fees.
  expect findings[0] == Finding {
    issue: "costs",
    followed: none,
    outcome: :governed("League", :kept),
    path: [Referral { from: "Club", to: "League", rule: 1 }],
    set_aside: [shielded("Club", by: "Club")],
    all_missing: [],
    elsewhere: [keeps("Host")],
  }
}

test "nor does it make that issue ask for a choice" {
  costs = tied_costs([shielding(club, "costs"), league, host], [("member", "no")])
  expect costs.outcome == :governed("Club", :kept) and costs.followed is none

  // Here the two stop for the same fact, and only fees may need the choice after it.
  waiting = tied_costs([
    shielding(book("Club", [to_if("Host", "far")]), "costs"),
    book("Host", [agreement]),
  ])
  expect waiting.all_missing == ["far"] and waiting.followed is none
}

test "a shielded issue follows its leader where no agreement matters" {
  facts: List<(Text, Text)> = [("choice", "League"), ("member", "yes")]
  costs = tied_costs([shielding(club, "costs"), league, host], facts)
  expect costs == tied_costs([club, league, host], facts) and costs.followed == "fees"
}

test "a tied issue has its leader's shield" {
  costs = tied_costs([shielding(club), league, host], [("choice", "Host"), ("member", "yes")])
  expect costs.outcome == :governed("League", :kept) and costs.followed == "fees"
  expect costs.set_aside == [shielded("Club", by: "Club")]
}

test "another book's shield of a tied issue counts from each start that leads there" {
  books: List<Book> = [
    book("Club", [to("League")]),
    shielding(book("League", [agreement]), "costs"),
    host,
  ]
  costs = tied_costs(books, [("choice", "Host")])
  expect costs.outcome == :governed("League", :kept) and costs.followed is none
  expect costs.elsewhere == [keeps("Host")]
}
