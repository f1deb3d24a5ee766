import rulebook { Alternative, Book, CaseError, Finding, Referral, Rule, SetAside, Shelf, decide }
import ./helpers {
  agreement, allowing, ask, book, keeps, shielded, shielding, stops, to, to_if, waits_for,
}

const club = book("Club", [
  Rule { ..allowing(["Club", "Host"]), issues: :only(["fees"]) },
  Rule { ..to_if("League", "member"), issues: :only(["fees", "discipline"]) },
])

const league = book("League", [
  Rule { issues: :only(["discipline"]), when: [:has("venue", "abroad")], refer_to: :book("Host") },
])

const host = book("Host", [Rule { ..to("League"), issues: :only(["discipline"]) }])
const books: List<Book> = [club, league, host]
const with_shielded_costs: List<Book> = [shielding(club, "costs"), league, host]

test "a tied issue goes where its leader goes" {
  fees = Finding {
    issue: "fees",
    followed: none,
    outcome: :governed("Host", :final_referral),
    path: [Referral { from: "Club", to: "Host", rule: 0 }],
    set_aside: [],
    all_missing: [],
    elsewhere: [keeps("League")],
  }

  expect ask(books, ["costs", "fees"], [("choice", ["Host"])])
    == [Finding { ..fees, issue: "costs", followed: "fees" }, fees]

  untied = ask(books, ["costs"], [("choice", ["Host"])], ties: [])[0]
  expect untied.outcome == :governed("Club", :kept) and untied.followed is none
  expect untied.elsewhere == [keeps("League"), keeps("Host")]
}

test "several issues may share a leader that isn't asked about" {
  costs = Finding {
    issue: "costs",
    followed: "fees",
    outcome: :governed("League", :kept),
    path: [Referral { from: "Club", to: "League", rule: 1 }],
    set_aside: [SetAside { book: "Club", rule: 0, reason: :not_allowed("League") }],
    all_missing: [],
    elsewhere: [keeps("Host")],
  }

  ties: List<(Text, Text)> = [("costs", "fees"), ("interest", "fees")]
  expect ask(books, ["interest", "costs"], [("choice", ["League"]), ("member", ["yes"])], ties)
    == [Finding { ..costs, issue: "interest" }, costs]
}

test "a tied issue waits for its leader's facts" {
  costs = ask(books, ["costs"], ties: [("costs", "discipline")])[0]
  expect costs.outcome == waits_for(["member"]) and costs.path.is_empty()
  expect costs.all_missing == ["member", "venue"] and costs.followed == "discipline"
  expect costs.elsewhere == [
    Alternative { start: "League", outcome: waits_for(["venue"]) },
    Alternative { start: "Host", outcome: waits_for(["venue"]) },
  ]
}

test "each tied issue has its own leader, even round a circle" {
  findings = ask(
    books,
    ["costs", "interest"],
    [("choice", ["Host"]), ("member", ["yes"]), ("venue", ["abroad"])],
    ties: [("costs", "discipline"), ("interest", "fees")],
  )

  expect findings.map(finding => finding.outcome)
    == [:governed("Club", :circle), :governed("Host", :final_referral)]
  expect stops(findings[0]) == ["League", "Host", "League"]
  expect findings[0].elsewhere == [
    Alternative { start: "League", outcome: :governed("League", :circle) },
    Alternative { start: "Host", outcome: :governed("Host", :circle) },
  ]
}

test "the rules for a tied issue itself aren't read" {
  fees = ask(books, ["fees"], ties: [("fees", "costs")])[0]
  expect fees.outcome == :governed("Club", :kept) and fees.path.is_empty()
  expect fees.all_missing.is_empty() and fees.followed == "costs"
}

test "every tie has to name listed issues, asked about or not" {
  expect ask(books, ["fees"], ties: [("costs", "feez")]) fails CaseError.unknown_issue("feez")
  expect ask(books, ["fees"], ties: [("kosts", "fees")]) fails CaseError.unknown_issue("kosts")

  ties: List<(Text, Text)> = [("kosts", "feez"), ("interest", "feez")]
  expect ask(books, [], [], ties) fails CaseError.unknown_issue("kosts")
}

test "a leader can't follow an issue, even itself" {
  ties: List<(Text, Text)> = each(
    [("interest", "costs"), ("costs", "fees")],
    [("costs", "fees"), ("interest", "costs")],
    [("costs", "costs")],
  )

  expect ask(books, ["fees"], [], ties) fails :tied_leader("costs")
  expect ask(books, [], ties: [("costs", "fees"), ("fees", "costs")]) fails :tied_leader("fees")
}

test "the start is checked first, then the issues, the ties' names and their leaders" {
  ties: List<(Text, Text)> = [("costs", "costs"), ("interest", "feez")]
  shelf = Shelf(["costs", "interest"], [book("Union")])
  expect decide(shelf, "Club", ["z"], Map(), Map.of_pairs(ties)) fails :unknown_start("Club")
  expect ask(books, ["z"], [], ties) fails CaseError.unknown_issue("z")
  expect ask(books, ["fees"], [], ties) fails CaseError.unknown_issue("feez")
}

expect "{CaseError.tied_leader("costs")}" == `"costs" is a leader, so it can't follow an issue`

test "no tie takes away an issue that the starting book reserves" {
  // Fees are undecided, agreed away, referred away or kept.
  facts: List<(Text, List<Text>)> = each(
    [],
    [("choice", ["Host"])],
    [("choice", ["League"]), ("member", ["yes"])],
    [("choice", ["League"]), ("member", ["no"])],
  )

  costs = ask([Book { ..club, reserves: ["costs"] }, league, host], ["costs"], facts)[0]
  expect costs == Finding {
    issue: "costs",
    followed: none,
    outcome: :governed("Club", :reserved),
    path: [],
    set_aside: [],
    all_missing: [],
    elsewhere: [keeps("League"), keeps("Host")],
  }
}

test "a tied issue follows a leader that the starting book reserves" {
  reserves: List<Text> = each(["fees"], ["fees", "costs"])
  costs = ask([Book { ..club, reserves }, league, host], ["costs"], [("choice", ["Host"])])[0]
  expect costs.outcome == :governed("Club", :reserved) and costs.followed == "fees"
}

test "no leader's agreement moves an issue that the starting book shields" {
  findings =
    ask(with_shielded_costs, ["costs", "fees"], [("choice", ["Host"]), ("member", ["yes"])])
  expect findings[1].outcome == :governed("Host", :final_referral)

  // Costs still go by the other rules for fees.
  expect findings[0] == Finding {
    issue: "costs",
    followed: none,
    outcome: :governed("League", :kept),
    path: [Referral { from: "Club", to: "League", rule: 1 }],
    set_aside: [shielded("Club", by: "Club")],
    all_missing: [],
    elsewhere: [keeps("Host")],
  }
}

test "nor does it make that issue ask for a choice" {
  costs = ask(with_shielded_costs, ["costs"], [("member", ["no"])])[0]
  expect costs.outcome == :governed("Club", :kept) and costs.followed is none

  // Here the two stop for the same fact, and only fees may need the choice after it.
  shielding_club = shielding(book("Club", [to_if("Host", "far")]), "costs")
  waiting = ask([shielding_club, book("Host", [agreement])], ["costs"])[0]
  expect waiting.all_missing == ["far"] and waiting.followed is none
}

test "a shielded issue follows its leader where no agreement matters" {
  facts: List<(Text, List<Text>)> = [("choice", ["League"]), ("member", ["yes"])]
  costs = ask(with_shielded_costs, ["costs"], facts)[0]
  expect costs == ask(books, ["costs"], facts)[0] and costs.followed == "fees"
}

test "a tied issue has its leader's shield" {
  facts: List<(Text, List<Text>)> = [("choice", ["Host"]), ("member", ["yes"])]
  costs = ask([shielding(club), league, host], ["costs"], facts)[0]
  expect costs.outcome == :governed("League", :kept) and costs.followed == "fees"
  expect costs.set_aside == [shielded("Club", by: "Club")]
}

test "an issue didn't follow a leader that waits for the same facts in another order" {
  rules: List<Rule> = [
    Rule { ..agreement, when: [:has("member", "yes")] },
    Rule { refer_to: :named_by("choice") },
    to_if("Host", "member"),
  ]

  findings = ask([shielding(book("Club", rules), "costs"), book("Host")], ["fees", "costs"])
  expect findings.map(finding => finding.outcome)
    == [waits_for(["member", "choice"]), waits_for(["choice", "member"])]
  expect findings.map(finding => finding.all_missing)
    == [["member", "choice"], ["choice", "member"]]
  expect findings.all(finding => finding.followed is none and finding.path.is_empty())
}
