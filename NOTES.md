# Notes

## Open questions about the spec
- **Does a reservation stop only agreements, or every referral?** The spec calls these the issues that a book "refuses to give up", and later promises only that they're never handed away "by agreement". We stop every referral, since that makes both sentences true. So a reserved issue doesn't leave by location or membership either, and an agreed choice is a fact like any other.
- **Which circle policies are there?** The spec names none. We offer four: the starting book keeps the issue, the first book that it referred to governs, the first book to be reached twice governs, or a named book does.
- **Is an issue decided if a missing fact could change its path, but not its governing book?** We say no, and ask for the fact, since the spec speaks of changing "the referral" and the path is part of the answer.
- **May we ask for a fact that turns out not to matter?** The spec only says that one that could matter is reported. We judge each rule alone, so if a `:has` and a `:lacks` on one missing fact lead to the same book, we still ask, and the issue is undecided until then. The same goes for a rule whose conditions contradict each other, and `all_missing` may have a fact from a book that only contradictory facts could lead to. The alternative is to try the combinations of the missing facts, which can take exponential time.
- **Can a fact be partly known?** We say no: a fact's list of values is complete. So if you list one club that a player belongs to, a rule about any other club is taken to be false, and nothing is reported. The alternative is a way to mark a list as incomplete.
- **Should the facts that only other starts need be collected too?** We leave them out of `all_missing`, and show in `elsewhere` just those that stop each start first. So settling the other starts may take more rounds. The alternative is one longer list, with facts that can't change your own answer.
- **Is a start shown if we can't yet tell whether it would change the answer?** We say yes, so an undecided issue shows every other start, even one that must give the same answer. The alternative is to show only those that are known to differ, which would hide some that do.
- **Is the rule that a path cites part of "the referral"?** We say no. If an earlier rule needs a missing fact but points to the same book, we cite the later one and don't ask. The alternative is to ask, and leave the issue undecided until then.

## Rules that must always hold
1. My issue goes where each book's first applicable rule sends it, and the path shows every referral.
2. A circle of referrals always ends, and my starting book's policy says who governs.
3. An issue that my starting book reserves stays with it, whatever was agreed.
4. An answer that I've been given can't be overturned by a fact that I hadn't supplied.
5. I'm told of every missing fact that could change a referral from my starting book.
6. If starting from another book could change the answer, I'm shown that book.
7. If I supply the facts that I was asked for, my issue waits for no more.
8. My issue is decided once every fact that the books read is known, and each choice names one book on the shelf at most.
9. My books are refused just when two share a name, or one mentions an unknown book or issue.

## Other rules
- Names of books, issues and facts, and facts' values, are compared exactly, including case and spaces.
- A blank choice is a book's name like any other. Only an empty list says that nothing was agreed.
