# Notes

## Open questions about the spec
- **Does a reservation stop only agreements, or every referral?** The spec calls these the issues that a book "refuses to give up", and later promises only that they're never handed away "by agreement". We stop every referral, since that makes both sentences true. So a reserved issue doesn't leave by location or membership either, and an agreed choice is a fact like any other.
- **Which circle policies are there?** The spec names none. We offer four: the starting book keeps the issue, the first book that it referred to governs, the first book to be reached twice governs, or a named book does.
- **Is an issue decided if a missing fact could change its path, but not its governing book?** We say no, and ask for the fact, since the spec speaks of changing "the referral" and the path is part of the answer.

## Rules that must always hold
1. My issue goes where each book's first applicable rule sends it, and the path shows every referral.
2. A circle of referrals always ends, and my starting book's policy says who governs.
3. An issue that my starting book reserves stays with it, whatever was agreed.
4. An answer that I've been given can't be overturned by a fact that I hadn't supplied.
5. I'm told of every missing fact that could change a referral.
6. If starting from another book could change the answer, I'm shown that book.

## Other rules
- Names of books, issues and facts, and facts' values, are compared exactly, including case and spaces.
