# Notes

## Open questions about the spec
None.

## Rules that must always hold
1. My issue goes where each book's first applicable rule sends it, and the path shows every referral. For a tied issue, those are the rules for its leader. An agreement that's passed over doesn't apply, and no rule does after a final referral.
2. A circle of referrals always ends, and my starting book's policy says who governs, even if a final referral closed it.
3. An issue that my starting book reserves stays with it, whatever was agreed and whatever it's tied to.
4. An answer that I've been given can't be overturned by a fact that I hadn't supplied. The list of what was set aside only says what the known facts show, so it may change. So may whether an issue that any book reserves or shields followed its leader.
5. I'm told of every missing fact that could change a referral from my starting book, or whether it's final.
6. If starting from another book, under its own shields and policy and with the same ties, could change the answer, I'm shown that book.
7. If I supply the facts that I was asked for, my issue waits for no more.
8. My issue is decided once every fact that the books read is known, and each choice names one book on the shelf at most.
9. My books are refused just when two share a name, or one mentions an unknown book or issue. That includes a shield, and an agreement's list.
10. If my starting book shields an issue, no book's agreement has any effect on its path, its outcome or the facts that I'm asked for, even through a tie.
11. The book that a final referral names governs, unless it closes a circle or isn't on the shelf.
12. No agreement sends my issue to a book that it doesn't allow.
13. A finding that says it followed an issue has that issue's outcome and path.
14. Ties never change the finding for an issue that has no leader.
15. No book refers away an issue that it reserves, and none of its agreements moves an issue that it shields, whatever that issue is tied to.
16. Many starts that wait for the same facts take little more memory than as many that are decided.
17. My program can import the package, rely on what README.md calls proved, and be released.

## Other rules
The first thirteen were open questions, until the owner settled them.
- A reservation stops every referral from its book, and not just agreements.
- There are four circle policies: the starting book keeps the issue, the first book that it referred to governs, the first book to be reached twice governs, or a named book does.
- An issue is undecided if a missing fact could change its path, even if the same book would govern.
- Each rule is judged alone, so a fact may be asked for that turns out not to matter: when rules cancel out, when a rule's conditions contradict each other, or when only contradictory facts lead to a book.
- A fact can't be partly known. Its list of values is complete.
- `all_missing` leaves out the facts that only other starts need, and `elsewhere` shows just those that stop each start first.
- A start is shown unless the same book is known to govern from there, so an undecided issue shows every other start.
- A fact isn't asked for if it could only change which rule a path cites.
- A shielded agreement is listed as set aside even if its choice names several books.
- A final and an ordinary rule that point to another book aren't alike, even if it isn't on the shelf or the issue has left it. So the fact that picks between them is asked for.
- The starting book's reservation or shield of a tied issue holds, even where a shield sends it to a book that doesn't govern its leader.
- A circle's policy can overrule an agreement, which isn't then listed as set aside.
- The order of the missing facts counts in whether an issue followed its leader.
- Names of books, issues and facts, and facts' values, are compared exactly, including case and spaces.
- A blank choice is a book's name like any other. Only an empty list says that nothing was agreed.
- An agreement's missing choice is asked for even if its list is empty, since a choice of several books would leave the issue undecided.
- Facts and ties are taken as given, so a misspelled value, or an entry that the caller's map dropped, isn't an error.
- If several ties have the same kind of fault, the error is for the first of them, and names its follower before its leader.
