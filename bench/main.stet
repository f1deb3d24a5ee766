// Decides a case in which every club reads the same facts, for test/memory.py to measure.
//
//     bench federation|copies waiting|decided
//
// The clubs either refer to a federation that reads the facts, or each have a copy of its rule.

import rulebook { Book, Facts, Rule, Shelf }

const club_count = 2_000
const fact_count = 100
const issue_count = 20

fn main() -> u8 {
  [layout, state] = Env.args() else {
    Log.line("usage: bench federation|copies waiting|decided")
    return 2
  }

  names: List<Text> = List.filled_by(fact_count, n => "fact {n}")
  to_host = Rule { when: names.map(fact => :has(fact, "yes")), refer_to: :book("Host") }
  rule = if layout == "copies" { to_host } else { Rule { refer_to: :book("Federation") } }
  var books =
    List.filled_by(club_count, n => Book { name: "club {n}", on_circle: :keep, rules: [rule] })
  books.push(Book { name: "Federation", on_circle: :keep, rules: [to_host] })
  books.push(Book { name: "Host", on_circle: :keep })

  issues: List<Text> = List.filled_by(issue_count, n => "issue {n}")
  facts: Facts = if state == "decided" { Map.of(names, fact => (fact, ["no"])) } else { Facts() }
  findings = rulebook.decide(Shelf(issues, books), "Host", issues, facts)
  waiting = findings.sum(finding => finding.elsewhere.count(other => other.outcome.book() is none))
  Console.print("{findings.sum(finding => finding.elsewhere.size)} shown, {waiting} waiting")
  0
}
