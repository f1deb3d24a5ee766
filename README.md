# rulebook
A Stet package that picks the rulebook that governs each issue in a case, when several books have their own rules for deferring to one another. Starting from one book, it follows the referrals for each issue. It returns the governing book and the path, the agreements that were set aside, any facts that it still needs, and the other starting books that would change the answer.

Add it to your program with `stet add PATH/TO/THIS/FOLDER local/rulebook`.

```stet
import local/rulebook { Book, Facts, Rule, Shelf, Ties }

fn main() {
  club = Book {
    name: "Club",
    on_circle: :keep,
    reserves: ["safety"],
    shields: ["discipline"],
    rules: [
      Rule {
        issues: :all_but(["costs"]),
        refer_to: :agreed_among("agreed book", ["Club", "Host"]),
      },
      Rule { when: [:has("member of", "League")], refer_to: :book("League") },
    ],
  }

  league = Book { name: "League", on_circle: :keep }
  host = Book {
    name: "Host",
    on_circle: :keep,
    rules: [Rule { refer_to: :book("League"), is_final: true }],
  }

  issues: List<Text> = ["fees", "costs", "safety", "discipline"]
  shelf = Shelf(issues, [club, league, host])

  // An empty list would say that nothing was agreed, and leaving the fact out that we don't know.
  facts: Facts = Map.of_pairs([("agreed book", ["Host"]), ("member of", ["League"])])

  // In this case, the costs go with the fees. A call with no ties leaves that argument out.
  ties: Ties = Map.of_pairs([("costs", "fees")])

  for finding in rulebook.decide(shelf, "Club", issues, facts, ties) {
    match finding.outcome {
      :governed(book, _) => Console.print("{finding.issue}: {book}")
      :missing_facts(_) => Console.print("find out: {finding.all_missing.join(", ")}")
      :unknown_book(name) => Console.print("there's no book named {name}")
      :several_books(fact) => Console.print("{fact} names several books")
    }

    if finding.followed is some(leader) { Console.print("  followed {leader}") }
    for entry in finding.set_aside {
      match entry.reason {
        :shielded(book) => Console.print("  {book} shields this from agreement")
        :not_allowed(choice) => Console.print("  {entry.book} doesn't allow {choice}")
      }
    }
  }
}
```

That prints the following. Host governs the fees although its own rule would refer them on, since an agreement is final. Without their tie, the costs would go to League.

```
fees: Host
costs: Host
  followed fees
safety: Club
discipline: League
  Club shields this from agreement
```

demo/main.stet is a longer program, with a final rule, a choice that isn't allowed, a circle, a missing fact and other starts.

## Books
`Shelf(issues, books)` takes every issue that may come up, and the books. It refuses two books with one name, and a book that mentions an unknown book or issue.

A book keeps the issues that it `reserves`, whatever its rules say. For any other issue, the first of its `rules` that applies decides. If none does, or that rule points to the book itself, the book keeps the issue.

| A rule's field | What it holds |
|-|-|
| `issues` | `:all` (the default), `:only([…])` or `:all_but([…])` |
| `when` | Conditions that must all hold, each `:has(fact, value)` or `:lacks(fact, value)`. For "or", write two rules. |
| `refer_to` | `:book(name)`, or `:named_by(fact)` for the book that a fact names. `:agreed(fact)` and `:agreed_among(fact, books)` also take the book from a fact, and make the rule an agreement. If the fact is known to be empty, the rule doesn't apply. |
| `is_final` | If true, the book that the rule points to governs, with no look at that book's rules or reservations. It's false by default, and an agreement is final whatever it says. |

When the referrals return to a book that they've left, even by a final referral, the starting book's `on_circle` decides, whether or not that book is in the circle. The book that it picks governs, with no more referrals.

| `on_circle` | Who governs after A > B > C > D > C |
|-|-|
| `:keep` | A |
| `:first_referred` | B |
| `:first_repeated` | C |
| `:fall_back_to("E")` | E |

## Agreements and shields
An agreement sends the issue to the book that the parties chose, and that book governs. A `:named_by` rule isn't an agreement, so the limits below don't touch it.

- **A list.** `:agreed_among` allows only the books that it lists, so an empty list allows none. If one book was chosen and it isn't listed, the rule is passed over and the next is tried. That goes for the rule's own book too, and for a name that isn't on the shelf. A choice of several books leaves the issue undecided, whatever the list has.
- **A shield.** For the issues that a book `shields`, its agreements are passed over, whatever was chosen, and its other rules work as usual. The starting book's shield holds at every book on the path. Any other book's holds only for its own rules.

## Facts
A fact that's left out is missing. A fact that's given has to list all of its values, so `("member of", ["Union"])` also says that the player isn't in the League. If you may know of one membership and not another, give each a fact of its own, such as "in the League".

## Ties
A tie says that one issue of a case follows another, its leader. `Ties` is a map from each tied issue to its leader, so an issue has one leader at most, and several may share one. A leader can't follow an issue, and needn't be asked about.

A tied issue goes by the rules for its leader, with the leader's reservations and shields. Its own count too, at every book whose rules would be read:

- **A book that reserves it** keeps it, with the reason `:reserved`. No fact is asked for on account of that book's rules, or of books that could only be reached through it.
- **A book that shields it** passes over its own agreements, and its other rules for the leader work as usual. Only the starting book's shield holds at other books.
- **A book that it only comes to by a final referral or a circle policy** isn't read, as for any issue.

It followed its leader if the two have the same `outcome`, `path` and `all_missing`, with the facts in the same order. It then has the leader's `set_aside`. Otherwise `followed` is none, and it has its own. So an issue that a book reserves didn't follow a leader that the same book merely kept, and whether an issue followed may change as facts come in. Each start in `elsewhere` is worked out in the same way.

## Findings
`decide(shelf, start, issues, facts, ties)` returns a finding for each issue, in order, and `ties` may be left out. It fails only for these faults, which it checks in this order. Every tie is checked, whether or not its issue is asked about.

1. `:unknown_start(name)`: the start isn't on the shelf.
2. `:unknown_issue(name)`: the shelf doesn't list an issue that's asked about, or else one that a tie names.
3. `:tied_leader(name)`: this leader follows an issue too, even itself.

| A finding's field | What it holds |
|-|-|
| `followed` | The leader that the issue followed, or none. |
| `outcome` | `:governed(book, reason)`, where the reason is `:reserved`, `:kept`, `:circle` or `:final_referral`. The other cases leave the issue undecided: `:missing_facts(facts)`, `:unknown_book(name)` if a fact names a book that isn't on the shelf, and `:several_books(fact)`. `outcome.book()` is the governing book, or none. |
| `path` | Each referral's `from` and `to`, and the position of a `rule` that makes it, counting from 0. |
| `set_aside` | The agreements that were passed over, each with its `book`, the position of its `rule`, and a `reason`: `:shielded(book)` or `:not_allowed(choice)`. See below. |
| `all_missing` | The facts that stopped the path, and then those that the books beyond it may need. It leaves out those that only other starts need. |
| `elsewhere` | Each other `start` with its `outcome` under its own shields and policy and with the same ties, unless the same book is known to govern from there. An undecided outcome means that it may differ. |

The list in `:missing_facts` is a `Frozen<List<Text>>`, so that outcomes can share it. A loop, an index, a method or a pattern reads straight through it. To compare it with a list, write `.value`, and to make such an outcome yourself, write `:missing_facts(Frozen.of(list))`.

```stet
for other in finding.elsewhere {
  if other.outcome is :missing_facts(facts) {
    Console.print("{other.start} waits for {facts.join(", ")}")
    if facts.value == finding.all_missing { Console.print("  as this start does") }
  }
}
```

A fact isn't asked for if its rule is ruled out or comes too late, or if the rules that are left all point to one book. Keeping the issue counts as a last rule, which points to the book itself. Rules that point to one other book only count as alike if all are final or none is. Nor is a fact asked for on account of a shielded agreement, or of a book that only final referrals could reach. But each rule is judged alone, so a fact may be asked for when rules cancel out, as a `:has` and a `:lacks` with the same target do.

`set_aside` is in path order and then rule order, and covers each book whose rules were read. That leaves out one that reserves the issue, or that the issue only came to by a final referral or a circle policy. An agreement is listed if it comes before the book's first rule that certainly applies, and the known facts show that it would apply but for a shield or its list. A shield is the reason before a list, and the starting book's before another's. No fact is asked for to complete this list, so more facts may change it.

The time for an issue grows with the size of the shelf and of the finding, however long the paths are. With 10,000 books, in one circle or around a federation with a rule for each, it took 5 ms. With an agreement in each and a shield in every other, it took 10 ms. A tied issue takes about half as long again. A condition searches its fact's values one by one, so 10,000 conditions on a fact with 10,000 values took 0.2 s. Starts that wait for the same facts share a list, so with 10,000 starts that each waited for 10,000 facts, an issue took 8 ms and the whole program 17 MB. Each issue reads the shelf afresh.

## What's proved
All of this holds with any ties. A tied issue goes by its leader's rules, and a book's reservation or shield of either issue counts.

Below, a rule is *in play* unless its `issues`, a shield or a known fact rules it out, or an earlier rule of its book certainly applies. A rule *certainly applies* if it applies and reads no missing fact.

**Getting an answer**
- `Shelf` refuses just when two books share a name, or a book mentions an unknown book or issue, and its error names a real fault. Otherwise it has exactly the issues and the books that it was given, with the books in order.
- `decide` returns a finding for each issue, unless the start or an issue is unknown, or a leader follows an issue. Its error then names a real fault, of the kind that's checked first.
- Both always finish, and never panic.
- An issue is decided if every fact that the rules on it read is known, and each fact that picks a book is either empty or names one book that's on the shelf.

**The path and the outcome**
- Each referral in a path is the one that the book's first applicable rule makes, whatever the missing facts turn out to be. So is a book's decision to keep an issue, and whether a referral is final.
- The `rule` that a referral cites is the first that certainly applies, and it points to the book that the issue went to.
- A path that returns to a book ends there, and the starting book's policy picks who governs.
- An issue that the starting book reserves is governed by that book. So is one that a later book on its path reserves, unless it came there by a final referral. No book refers away an issue that it reserves.
- A final referral is the last of its path. The book that it names governs, unless it closes a circle or isn't on the shelf. No other path ends with `:final_referral`.
- Only a book on the shelf can govern.
- `:several_books` is only reported if the deciding rule takes its book from that fact, and the fact names several.
- `elsewhere` leaves out another start just when the issue is decided from both starts, and the same book governs. It lists the rest once each, in the shelf's order, with the outcome that a call from that start gives.

**Agreements and shields**
- No agreement refers an issue to a book that it doesn't allow.
- No agreement refers an issue that the starting book shields, or that the agreement's own book shields.
- If the starting book shields an issue, swapping any agreements for any others leaves its path, its outcome and the facts that are asked for the same. The order of those facts is only tested.
- `set_aside` has exactly the agreements and reasons that [Findings](#findings) describes, each once and in that order.

**Ties**
- A tied issue always follows its leader, unless a book that the leader may reach, by rules that are in play and aren't final, reserves or shields the tied issue. The starting book is one of those.
- `followed` is the issue's own leader or none. It's the leader just when the finding has the outcome, the path and the `all_missing` that the leader has without ties, with the facts in the same order. The finding then has the leader's `set_aside` too.
- No tie lets a book refer away an issue that it reserves, or lets a book's agreement move an issue that it shields.
- No tie lets an agreement change the path, the outcome or the missing facts of an issue that the starting book shields. The leader's other rules may still move it, even to a book that doesn't govern the leader.
- An issue that has no leader gets the very finding that it would get without ties.

**Missing facts**
- A path only stops for a fact that a rule in play at its last book reads. It doesn't stop if the rules in play there are all alike, as [Findings](#findings) describes.
- The facts in `all_missing` are missing, and no other missing fact can change a referral from that start, or whether it's final.
- `all_missing` has just the facts that would stop the path at some book that the issue may reach, by rules that are in play and aren't final. It lists each once, and begins with those that stopped the path. It's empty if the path didn't stop for a fact.
- One round is enough. If you add the facts in an issue's `all_missing`, with any values, and call again, its outcome isn't `:missing_facts`. A start in `elsewhere` may still wait for facts.
- Adding facts that were missing never undoes a referral, and only changes the outcome if it was `:missing_facts`. It may change `set_aside`, `elsewhere` and the `rule` that a referral cites. It may change `followed` too, if a book reserves or shields the tied issue.

## Relying on the proofs
Your program can say `must not panic`, and your own claims can rest on those of `Shelf` and `decide`. Its first release proves them again, which took about two minutes on four cores.

What's proved about two calls, such as that one round is enough, is in proved.stet. To use one of those laws, `import local/rulebook/proved` and name it in a step, as in `proof proved.one_round_is_enough(shelf, case, 0, known, more)`. slow/importer/main.stet uses each of them.

## Where the proofs stop
- It isn't proved, or true, that every fact that's asked for could change a referral, since each rule is judged alone.
- Nor is it true that every start in `elsewhere` could change the answer. If either outcome is undecided, the start is shown even if the two would always agree.
- What a book's rules mean is written out in meaning.stet, and the proofs take that as given.
- The proofs assume that memory doesn't run out, and say nothing about speed.

## What's only tested
- The order of the facts within `:missing_facts`, which is that of the rules, and of the rest of `all_missing`, which has the nearest books' facts first.
- Which fault an error names, if there are several of one kind.
- That large shelves are decided quickly, and that starts that wait for the same facts take little more memory than decided ones.
- That a program that relies on the proofs can be released. slow/release.sh releases three with an empty cache. It takes several minutes, so `stet test` leaves it out. Run it after you change a claim, a lemma or a `proved require`.
- The wording of the errors, `outcome.book()` and the demo.
- That meaning.stet says what's intended. The tests compare random shelves with a separate, plain model that tries each way of filling in the missing facts from a small set of values.

For a tied issue, `followed` is checked on every call, by comparing its answer with its leader's. No other rule relies on a check at run time.
