# Reviews

## 2027-01-09, after ties (97a1a44)
**No bug was found.**

### What was tried
All of it went through a separate program that added the package with `stet add`.
- The README's example, and the ticket's six cases.
- 20,000 random shelves of up to 8 books, from every start, against a model written in Python for this review. That's 269,000 findings, with every form of rule, ties, reservations, shields, repeated issues, and names that are blank or differ only in case, spacing or Unicode form. Outcomes, paths, agreements set aside, missing facts and other starts all agreed, and the nearest books' facts came first. `followed` differed on a few, as in 6 below.
- No issues, no books, and choices that are blank, repeated, unknown or of several books.
- Six shapes of 10,000 and 40,000 books, tied and untied. An issue took 6 to 22 ms with 10,000, and 28 to 109 ms with 40,000. A call with 10,000 issues, nearly all tied, took 0.3 s.

### For the owner to decide
These look deliberate, but could hurt a user. The worst is first, and "the ticket's shelf" is the one in the ticket on ties.

1. **A shield and a tie can send an issue to a book that neither would alone.** On the ticket's shelf, Club shields costs, costs follow fees, the choice is Club and member is yes. Club keeps the fees, but League governs the costs, and `followed` is none. Without the tie, or without the shield, Club keeps the costs. So Club loses the issue by shielding it. This is the second open question in NOTES.md.
2. **A tie gets round a later book's reservation or shield.** Club refers everything to League, whose only rule is an agreement. League reserves costs, costs follow fees, and the choice is Host. Host governs the costs by League's own agreement, and `set_aside` is empty. It's the same if League shields costs. Without the tie, League governs them. Only `elsewhere` hints at it. SPEC.md has "issues each refuses to give up", and the ticket doesn't say which wins.
3. **One issue can take 5 GB.** A federation has a rule for each of 10,000 clubs, and each club refers to the federation. Each rule reads a fact of its own, as the README advises for memberships, and no fact is known yet. One issue took 5.6 s and 5.4 GB, tied or not, and two took 10.8 GB. With 3,000 clubs it was 0.4 s and 0.5 GB. The README names this gap, but the tickets ask for milliseconds with 10,000 books, and a caller can't do without `elsewhere`.
4. **A slip in a case's facts or ties gives another answer, with no error.** On the ticket's shelf with no choice, member "Yes" leaves the fees with Club, where "yes" refers them to League. A fact or a tied issue that's listed twice in `Map.of_pairs` keeps only its last entry. So `("member of", ["League"]), ("member of", ["Union"])` says that the player isn't in the League, and of two leaders for one issue the first is dropped.
5. **A circle can overrule an allowed agreement, and `set_aside` doesn't say so.** Club refers to League, and its policy is `:first_referred`. League's agreement picks Club. League governs after a circle, though the parties chose Club. The ticket on agreements asks for this.
6. **`followed` depends on the order of the missing facts.** Club shields costs, which follow fees, and no fact is known. Its rules are an agreement by "choice" if "member" has "yes", then `:named_by("choice")`, then Host if "member" has "yes". Fees wait for "member" and "choice", costs wait for "choice" and "member", and `followed` is none. It only affects undecided issues.

The README's other gaps are as it says. For one, a `:has` and a `:lacks` with the same target leave an issue waiting for a fact that can't matter. The owner has settled those.

## 2027-01-09, a second look (848ab01)
**One bug was found, in importing the package. No finding was wrong.**

### Bug: a program that relies on `decide`'s claims can't be released
**Input.** Make a program with `stet new DIR tool`, remove its sample code and tests, and add this package as the README says. Put either of these in src/main.stet, commit, and run `stet release`.
- The README's example, with `must not panic` as its first line.
- A program with no `must` line, and one claim that rests on `decide`:

```stet
import local/rulebook { Book, Facts, Shelf, decide }

fn count(shelf: Shelf, issues: [Text], facts: Facts) -> Int {
  claim if succeeds { result == issues.size }

  decide(shelf, "Club", issues, facts).size
}

fn main() {
  shelf = Shelf(["fees"], [Book { name: "Club", on_circle: :keep }])
  Console.print("{count(shelf, ["fees"], Facts())}")
}
```

**The right answer.** Both are released. SPEC.md asks for a package that other programs import, and the README calls it proved that `decide` never panics and returns a finding for each issue. These programs ask no more than that.

**What happened.** Each fails after about a minute, on two of the package's own proofs, and no release is built:

```
release: FAILED: 2 claims aren't proved (deps/local.rulebook/proofs/survey.stet:104, deps/local.rulebook/proofs/survey.stet:179).
```

Both fail with an empty cache too, and `--thorough` doesn't help. The gate doesn't show it, since the package proves and releases on its own, and `stet prove deps` passes in the importing program. The README's example is released as it stands, or with `must only panic explicitly`. The same two proofs failed before ties (37a1eb3). Neither claim was shown to be false, and I couldn't tell whether the package or the prover is at fault.

### What else was tried
The first review checked the answers against a model, so this one looked at old callers, other shapes of shelf, and life as an importer.
- The tickets' promise that old calls are unchanged. On 200,000 random shelves, from every start, all 2.1 million findings matched the package as it was before ties (37a1eb3) or before agreements (96a73a7). An untied issue on a circle of 10,000 books took 4 ms in all three versions.
- 19 large cases, most at sizes of 10,000 and 20,000. They included books that all wait for a choice, thousands of small circles, a tree with a final referral back to a leaf, long names, and long lists of rules, conditions, allowed books, reservations and shields. With 10,000, an issue took 40 ms at most, apart from the first point below and a choice that repeats one book 10,000 times (0.2 s).
- 64 tasks deciding on one shelf at once gave the same findings as one at a time, and 1,000 calls on 10,000 books stayed within 13 MB.
- An importer's own test with 10,000 books and a tie, which took a second, and the demo.

### For the owner to decide
1. **The first review's point 3 also hits an issue that's plainly decided.** On that federation of 10,000 clubs, with no fact known, start from a club that reserves the issue. It keeps the issue and needs no fact, but the call took 3 s and 3.8 GB to fill in `elsewhere`. So a caller can't avoid that cost by supplying what `all_missing` asks for, since it asks for nothing.
2. **Each issue reads the whole shelf again.** Three books with a rule for each of 10,000 issues took 3.9 s to decide them all, and 15 s with 20,000. That's within what the README says of the time for one issue.
