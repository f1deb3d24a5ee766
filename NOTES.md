# Notes

## Open questions about the spec
None.

## Rules that must always hold
1. My books are refused just when two share a name, or one mentions an unknown book or issue. That includes a shield, and an agreement's list.
2. My issue goes where each book's first applicable rule sends it, and the path shows every referral. For a tied issue, those are the rules for its leader. An agreement that's passed over doesn't apply, and none sends my issue to a book that it doesn't allow.
3. No rule applies after a final referral. The book that it names governs, unless it closes a circle or isn't on the shelf.
4. A circle of referrals always ends, and my starting book's policy says who governs, even if a final referral closed it.
5. Whatever was agreed, and whatever an issue is tied to, no book refers it away if that book reserves it, or moves it by agreement if that book shields it. So an issue that my starting book reserves stays with it. If my starting book shields it, no book's agreement has any effect on its path, its outcome or the facts that I'm asked for.
6. A finding that says it followed an issue has that issue's outcome and path, and ties never change the finding for an issue that has no leader.
7. I'm told of every missing fact that could change a referral from my starting book, or whether it's final. If I supply those, my issue waits for no more. It's decided once every fact that the books read is known, and each fact that picks a book names one book on the shelf at most.
8. An answer that I've been given can't be overturned by a fact that I hadn't supplied. The list of what was set aside only says what the known facts show, so it may change. So may whether an issue that any book reserves or shields followed its leader.
9. If starting from another book, under its own shields and policy and with the same ties, could change the answer, I'm shown that book.
10. Many starts that wait for the same facts take little more memory than as many that are decided.
11. My program can import the package, rely on what README.md calls proved, and be released.

## Other rules
- Names of books, issues and facts, and facts' values, are compared exactly, including case and spaces.
- Facts and ties are taken as given, so a misspelled value, or an entry that the caller's map dropped, isn't an error.
- A blank choice is a book's name like any other. Only an empty list says that nothing was agreed.
- An issue is undecided if a missing fact could change its path, even if the same book would govern.
- A fact isn't asked for if it could only change which rule a path cites.
- A fact may be asked for by a rule whose conditions contradict each other, or by a book that only contradictory facts lead to.
- The fact that picks between a final and an ordinary rule to one other book is asked for even if that book isn't on the shelf, or the issue has left it.
- An agreement's missing choice is asked for even if its list is empty, since a choice of several books would leave the issue undecided.
- For another start that waits, `elsewhere` shows just the facts that stop it first.
- A shielded agreement is listed as set aside even if its choice names several books.
- A circle's policy can overrule an agreement, which isn't then listed as set aside.
