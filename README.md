# rulebook
A case that touches several organizations raises the question of whose rules apply, and each of them may point to another. This Stet package answers it. You give it each organization's rulebook and the facts that you know, and it follows the referrals from the book that you start with. For each issue in the case, it tells you which book governs, how the issue got there, which facts it still needs, and where starting from another book would change the answer.

## A first example
Add the package to your program with `stet add PATH/TO/THIS/FOLDER local/rulebook`. Then put this in src/main.stet, and run it with `stet run src/main.stet`.

```stet
import local/rulebook { Book, Facts, Rule, Shelf }

fn main() {
  // The club refers every issue to the league, if the player is a member.
  for_members = Rule { when: [:has("member of", "League")], refer_to: :book("League") }

  // The league refers discipline to the host, if the match was abroad.
  abroad = Rule {
    issues: :only(["discipline"]),
    when: [:has("venue", "abroad")],
    refer_to: :book("Host"),
  }

  // `on_circle` says who governs if the referrals go round in a circle. Here they don't.
  issues: List<Text> = ["fees", "discipline"]
  shelf = Shelf(issues, [
    Book { name: "Club", on_circle: :keep, rules: [for_members] },
    Book { name: "League", on_circle: :keep, rules: [abroad] },
    Book { name: "Host", on_circle: :keep },
  ])

  // We know that the player is a member, but not where the match was.
  facts: Facts = Map.of_pairs([("member of", ["League"])])

  for finding in rulebook.decide(shelf, "Club", issues, facts) {
    Console.print("{finding.issue}: {finding.outcome.book() else "undecided"}")
    for step in finding.path { Console.print("  {step.from} refers it to {step.to}") }
    for fact in finding.all_missing { Console.print("  find out: {fact}") }
    for other in finding.elsewhere {
      Console.print("  starting from {other.start}: {other.outcome.book() else "undecided"}")
    }
  }
}
```

It prints this:

```
fees: League
  Club refers it to League
  starting from Host: Host
discipline: undecided
  Club refers it to League
  find out: venue
  starting from League: undecided
  starting from Host: Host
```

League governs the fees, though Host would have kept them if the case had started there. Discipline gets as far as League, which can't tell where it goes without the venue. Add that fact and call `decide` again to settle it.

## Books
`Shelf(issues, books)` takes every issue that may come up, and the books. It refuses them just when two books share a name, or a book mentions an unknown book or issue.

A book keeps the issues that it `reserves`, whatever its rules say. For any other issue, the first of its `rules` that applies decides. If none does, or that rule points to the book itself, the book keeps the issue.

| A rule's field | What it holds |
|-|-|
| `issues` | The issues that it covers: `:all` (the default), `:only([…])` or `:all_but([…])`. |
| `when` | Conditions that must all hold, each `:has(fact, value)` or `:lacks(fact, value)`. For "or", write two rules. |
| `refer_to` | `:book(name)`, or `:named_by(fact)` for the book that a fact names. `:agreed(fact)` and `:agreed_among(fact, books)` also take the book from a fact, and make the rule an [agreement](#agreements-and-shields). If the fact is known to be empty, the rule doesn't apply. |
| `is_final` | Whether its referral is final. It's false by default. |

A final referral is the last of its path. The book that it names governs, unless it closes a circle or isn't on the shelf.

When the referrals return to a book that they've left, the path ends there. The starting book's `on_circle` then picks who governs, whether or not that book is in the circle.

| `on_circle` | Who governs after A > B > C > D > C |
|-|-|
| `:keep` | A |
| `:first_referred` | B |
| `:first_repeated` | C |
| `:fall_back_to("E")` | E |

A book that an issue only comes to by a final referral or a circle policy isn't read, so its rules, reservations and shields play no part.

## Facts
`Facts` is a map from each fact to its values, and a fact that's left out is missing. A fact that's given has to list all of its values, so `("member of", ["Union"])` also says that the player isn't in the League. If you may know of one membership and not another, give each a fact of its own, such as "in the League".

## Agreements and shields
An agreement sends the issue to the book that the parties chose. It's always final, whatever its `is_final` says. Two things can make a book pass over an agreement and try its next rule. Neither touches a `:named_by` rule, which isn't an agreement.

- **A list.** `:agreed_among` allows only the books that it lists, so an empty list allows none. The rule is passed over if one book was chosen and it isn't listed, even if that's the rule's own book, or a name that isn't on the shelf. A choice of several books leaves the issue undecided, whatever the list has.
- **A shield.** For the issues that a book `shields`, its agreements are passed over, whatever was chosen, and its other rules work as usual. The starting book's shield holds at every book on the path. Any other book's holds only for its own rules.

## Ties
A tie says that one issue of a case follows another, its leader. `Ties` is a map from each tied issue to its leader, so an issue has one leader at most, and several may share one. The leader needn't be among the issues that you ask about.

A tied issue goes by the rules for its leader, and a book's reservation or shield of either issue counts. So the two can come apart. A book that reserves the tied issue keeps it, and one that shields it may send it, by the leader's other rules, to a book that doesn't govern the leader.

The issue followed its leader just if it has the `outcome`, `path` and `all_missing` that the leader has without ties, with the facts in the same order. It then has the leader's `set_aside`, and otherwise has its own. So an issue that a book reserves didn't follow a leader that the same book merely kept.

## Findings
`decide(shelf, start, issues, facts, ties)` returns a finding for each issue, in order, and `ties` may be left out.

| A finding's field | What it holds |
|-|-|
| `issue` | The issue's name. |
| `outcome` | `:governed(book, reason)`, where the reason is `:reserved`, `:kept`, `:circle` or `:final_referral`. The other cases leave the issue undecided: `:missing_facts(facts)`, `:unknown_book(name)` if a fact names a book that isn't on the shelf, and `:several_books(fact)` if the deciding rule takes its book from a fact that names several. `outcome.book()` is the governing book, or none. |
| `path` | Each referral's `from` and `to`, and the position of the `rule` that it cites, counting from 0. That's the book's first rule that *certainly applies*, which means that it applies and reads no missing fact. |
| `all_missing` | The [facts to find out](#missing-facts). |
| `set_aside` | The [agreements that were passed over](#agreements-set-aside). |
| `followed` | The leader that the issue followed, or none. |
| `elsewhere` | Each other `start`, in the shelf's order, with the `outcome` that a call from there gives with the same facts and ties. A start is left out just when the issue is decided from both starts, and the same book governs. |

### Missing facts
A rule is *in play* unless its `issues`, a shield or a known fact rules it out, or an earlier rule of its book certainly applies. A path only stops for a fact that a rule in play at its last book reads. It doesn't stop if the rules in play there are all alike, which means that they point to one book. Keeping the issue counts as a last rule, which points to the book itself. Rules that point to another book are only alike if all are final or none is.

`all_missing` is empty if the path didn't stop for a fact. Otherwise it has just the facts that would stop the path at some book that the issue *may reach*, which is the start, or a book that it could come to by rules that are in play and aren't final. A book that reserves the issue asks for no fact, and leads to no other book. The list has each fact once, and begins with those that stopped the path. It leaves out the facts that only other starts need.

The list in `:missing_facts` is a `Frozen<List<Text>>`, so that outcomes can share it. A loop, an index, a method or a pattern reads straight through it. To compare it with a list, write `.value`, and to make such an outcome yourself, write `:missing_facts(Frozen.of(list))`.

```stet
for other in finding.elsewhere {
  if other.outcome is :missing_facts(facts) {
    Console.print("{other.start} waits for {facts.join(", ")}")
    if facts.value == finding.all_missing { Console.print("  as this start does") }
  }
}
```

### Agreements set aside
Each entry has the agreement's `book`, the position of its `rule`, and a `reason`, which is `:shielded(book)` or `:not_allowed(choice)`. A shield is the reason before a list, and the starting book's shield before another's.

The list is in path order and then rule order, and covers each book that was read and doesn't reserve the issue. An agreement is listed once if it comes before the book's first rule that certainly applies, and the known facts show that it would apply but for a shield or its list. No fact is asked for to complete this list.

### Errors
`decide` fails only for these faults, which it checks in this order. Every tie is checked, whether or not its issue is asked about.

1. `:unknown_start(name)`: the start isn't on the shelf.
2. `:unknown_issue(name)`: the shelf doesn't list an issue that's asked about, or else one that a tie names.
3. `:tied_leader(name)`: this leader follows an issue too, even itself.

## An example with a tie
This program has a reservation, a shield, an agreement and a tie, and handles each kind of outcome.

```stet
import local/rulebook { Book, Facts, Rule, Shelf, Ties }

fn main() {
  club = Book {
    name: "Club",
    on_circle: :keep,
    reserves: ["safety"],
    shields: ["discipline"],
    rules: [
      Rule {
        issues: :all_but(["costs"]),
        refer_to: :agreed_among("agreed book", ["Club", "Host"]),
      },
      Rule { when: [:has("member of", "League")], refer_to: :book("League") },
    ],
  }

  league = Book { name: "League", on_circle: :keep }
  host = Book {
    name: "Host",
    on_circle: :keep,
    rules: [Rule { refer_to: :book("League"), is_final: true }],
  }

  issues: List<Text> = ["fees", "costs", "safety", "discipline"]
  shelf = Shelf(issues, [club, league, host])

  facts: Facts = Map.of_pairs([("agreed book", ["Host"]), ("member of", ["League"])])

  // In this case, the costs go with the fees.
  ties: Ties = Map.of_pairs([("costs", "fees")])

  for finding in rulebook.decide(shelf, "Club", issues, facts, ties) {
    match finding.outcome {
      :governed(book, _) => Console.print("{finding.issue}: {book}")
      :missing_facts(_) => Console.print("find out: {finding.all_missing.join(", ")}")
      :unknown_book(name) => Console.print("there's no book named {name}")
      :several_books(fact) => Console.print("{fact} names several books")
    }

    if finding.followed is some(leader) { Console.print("  followed {leader}") }
    for entry in finding.set_aside {
      match entry.reason {
        :shielded(book) => Console.print("  {book} shields this from agreement")
        :not_allowed(choice) => Console.print("  {entry.book} doesn't allow {choice}")
      }
    }
  }
}
```

It prints the following. Host governs the fees although its own rule would refer them on, since an agreement is final. Without their tie, the costs would go to League.

```
fees: Host
costs: Host
  followed fees
safety: Club
discipline: League
  Club shields this from agreement
```

demo/main.stet is a longer program, with a final rule, a choice that isn't allowed, a circle, a missing fact and other starts.

## Speed
The time for an issue grows with the size of the shelf and of the finding, however long the paths are, and each issue reads the shelf afresh. With 10,000 books, in one circle or around a federation with a rule for each, an issue took 5 ms. With an agreement in each and a shield in every other, it took 10 ms. A tied issue takes about half as long again.

A condition searches its fact's values one by one, so 10,000 conditions on a fact with 10,000 values took 0.2 s. With 10,000 starts that each waited for the same 10,000 facts, an issue took 8 ms and the whole program 17 MB.

## What's proved
These are the promises that matter most. Like all that follows, they hold for every shelf, and with any facts and ties.

1. **Every call ends.** `Shelf` and `decide` always finish and never panic, even when the referrals go in a circle.
2. **A reserved issue is never handed away.** No agreement, rule or tie takes an issue from a starting book that reserves it.
3. **A missing fact is never taken to be false.** Adding facts that were missing never undoes a referral, and only changes the outcome if it was `:missing_facts`.
4. **One round of questions is enough.** If you add the facts in an issue's `all_missing`, with any values, and call again, its outcome isn't `:missing_facts`.
5. **Another start holds no surprise.** Either the same book governs from there, or `elsewhere` showed you that start's outcome.

The first two are claims of `decide` and `Shelf.new`. The others are the laws `answers_stand`, `one_round_is_enough` and `other_starts_are_foretold` in proved.stet.

### The rules above
Each of these is proved as its section describes it. The names are those of its exact statement, which the claims of `decide` in rulebook.stet use unless a file is given.

| The rule | Its exact statement |
|-|-|
| [When a shelf is refused](#books) | The claims of `Shelf.new`, in shelf.stet |
| [Where a book sends an issue](#books), whether it keeps it and whether a referral is final, whatever the missing facts turn out to be | `is_path` and `is_ending` |
| [That a book which is read keeps what it reserves](#books) | `honors_reservations` |
| [How a final referral ends a path](#books) | `honors_final_referrals` |
| [Who governs after a circle](#books) | `is_ending` |
| [That no agreement gets past its list or a shield](#agreements-and-shields) | `keeps_to_limits` |
| [When an issue followed its leader](#ties), and its `set_aside` if so | `followers_match_their_leaders`, in proved.stet |
| [Which rule a referral cites, and when the outcome is undecided](#findings) | `is_path` and `is_ending` |
| [Which other starts are shown](#findings), each once and in order | `is_alternative` and `is_in_order` |
| [When a path stops for a fact, and what `all_missing` has](#missing-facts) | `is_ending`, `is_wanted` and `fits_outcome` |
| [Which agreements are set aside](#agreements-set-aside), why and in what order | `lists_set_aside` and `is_in_path_order` |
| [That there's a finding for each issue](#findings), and [when `decide` fails](#errors), with which kind of fault | The first claims of `decide` |

### What else is proved
- A shelf has exactly the issues and the books that it was given, with the books in order.
- An error of `Shelf` or `decide` names a real fault.
- An issue is decided if every fact that the rules on it read is known, and each fact that picks a book is either empty or names one book that's on the shelf (`is_clear_case`).
- Only a book on the shelf can govern, and only a path that ends with a final referral has the reason `:final_referral`.
- The rule that a referral cites points to the book that the issue went to (`is_path`).
- The facts in `all_missing` are missing, and no other missing fact can change a referral from that start, or whether it's final (`settles_routes`).
- If the starting book shields an issue, swapping any agreements for any others leaves its path, its outcome and the facts that are asked for the same, apart from their order (`shielded_agreements_do_nothing`, in proved.stet).
- `followed` is the issue's own leader or none. A tied issue always follows its leader, unless a book that the leader may reach reserves or shields the tied issue (`may_be_held`).
- An issue that has no leader gets the very finding that it would get without ties (`ties_leave_others_alone`, in proved.stet).

### Where the proofs stop
- It isn't proved, or true, that every fact that's asked for could change a referral. Each rule is judged alone, so a fact may be asked for when rules cancel out, as a `:has` and a `:lacks` with the same target do.
- Nor is it true that every start in `elsewhere` could change the answer, since two undecided outcomes might always agree. Such a start may still wait for facts after your one round.
- Adding facts may change `set_aside`, `elsewhere` and the `rule` that a referral cites. It may change `followed` too, if a book reserves or shields the tied issue.
- For a tied issue, `followed` is checked on every call, by comparing its answer with its leader's. No other rule relies on a check at run time.
- What a book's rules mean is written out in meaning.stet, and the proofs take that as given.
- The proofs assume that memory doesn't run out, and say nothing about speed.

### Relying on the proofs
Your program can say `must not panic`, and your own claims can rest on those of `Shelf` and `decide`. Its first release proves them again, which took one to two minutes on four cores.

To use one of the laws in proved.stet, `import local/rulebook/proved` and name it in a step, as in `proof proved.one_round_is_enough(shelf, case, 0, known, more)`. slow/importer/main.stet uses each of them.

## What's only tested
- The facts within `:missing_facts` are in the order of the rules, and the rest of `all_missing` has the nearest books' facts first. No agreement changes either order if the starting book shields the issue.
- If several ties have the same kind of fault, the error is for the first of them, and names its follower before its leader. Which of several other faults an error names is neither proved nor tested.
- Large shelves are decided quickly, and starts that wait for the same facts take little more memory than decided ones.
- A program that relies on the proofs can be released. slow/release.sh releases three with an empty cache, and isn't run by `stet test`.
- meaning.stet says what's intended. The tests compare random shelves with a separate, plain model that tries each way of filling in the missing facts from a small set of values.
- The wording of the errors, `outcome.book()`, the demo and this page's two full examples are only tested too.

## Changing the package
AGENTS.md says where things are, and how to check a change.
