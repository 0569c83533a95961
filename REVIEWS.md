# Reviews

## 2027-01-08, at 900a998
In the examples, `doctorate` is an event, `clinical` a flag and `papers` a number. SEVEN stands for `years since doctorate less breaks <= 7`.

### Bug: `||` in the conditions is accepted, and everything before it is silently left out of them

    PUBLISH grant 2030-10-14 all Starting Grant | clinical || papers >= 3

**Right answer:** `ERR invalid`, as for `&&`, `==` and `OR`. README.md gives the form as `title | conditions`, and `clinical || papers >= 3` isn't a valid condition. A slip shouldn't keep a call from eligible people unseen.

**What it did:** it replied `OK`, and judged everyone by `papers >= 3` alone.
- A subscriber with `clinical yes` and `papers 0` got nothing.
- One with only `papers 0` got nothing either, and wasn't asked about `clinical`.
- One with `papers 5` got `ELIGIBLE grant 2030-10-14 Starting Grant | clinical |`.

### For the owner to decide
Each was seen on the built server. They look deliberate, but could hurt someone.

1. **Should a title be able to hold `|`?** With one bar, `Starting Grant | clinical | papers >= 3` leaves out the same clinician, and `SHOW` gives the line back just as it was typed. A test allows bars in titles, but README.md and NOTES.md don't say that the last bar is the one that counts.
2. **Should an extension be able to exclude someone?** This is NOTES.md's first question. SEVEN is due on 2030-10-14, and I'm `ELIGIBLE` with doctorate 2023-09-04 and breaks `2025-03-01..2025-04-09`. Extending it to 2030-11-01 sends me `DROP starter ineligible`, though the ticket says that each holder gets their notice again. A mistyped year, 2040, also drops someone whose doctorate was in 2026, and can only be undone by withdrawing the call.
3. **Should a list of breaks count as complete for a wider question than the one that it answered?**
   - With doctorate 2023-09-04, I answer plain SEVEN with `breaks none`. Its question doesn't mention part-time work. I then never hear of `SEVEN; deduct all pro rata`, though my year at 40% away makes me eligible.
   - In 2, I was asked for my breaks "by the deadline". Parental leave from 2030-10-15 would keep me eligible after the extension, but I'm dropped without being asked.
4. **Should someone who was away be told that an offer has ended?** I get `ELIGIBLE` and disconnect, and an extension then rules me out. When I log in and subscribe, there's no `DROP`. The call is just missing from my notices, so I may go on with my application.
5. **Should the broker start on a data file that has been cut short?** With the journal cut in half, as by a bad copy, it started with the older data, and a confirmed extension was undone. Its log only spoke of 53 torn bytes. This is how the store recovers from a crash. It refused an emptied journal.

### What was tried, with no other bug found
- About 130,000 generated profiles on calls of up to ten tests, many of them extended, against a separate model written from README.md. They had month ends, a leap day, events, shares, caps and missing kinds. No verdict or line of `DEDUCTED` was wrong, and no question was needless outside README.md's limits. The model can't tell whether a date is needed while the breaks matter too.
- Three staff publishing, extending and withdrawing at once, while eight subscribers edited four profiles. Each ended with the same offers as a fresh subscriber, and the latest confirmed deadline stood.
- A kill and a restart, a second server on the same folder, and the folder reached through a link. Data from before linked times gave the same notices, and a call that's now over the limit on cases was extended twice.
- Strangers, the wrong role, `LEAVE` on another connection, keywords as names, odd Unicode, the years 0000 and 9999, and lines that are too long or too deeply nested.
- 2,000 calls of 500 topics each against 500 interests (under a second), and 7,700 bytes of conditions on 300 choices (8 ms).
- NOTES.md's second question, and the first limit on linked times. Both behave as described.

The clock wasn't moved, so a call that closes and opens again was only checked by reading the code.
