# Reviews

## 2027-01-08, at 900a998
In the examples, `doctorate` is an event, `clinical` a flag and `papers` a number. SEVEN stands for `years since doctorate less breaks <= 7`.

### Bug: `||` in the conditions is accepted, and everything before it is silently left out of them

    PUBLISH grant 2030-10-14 all Starting Grant | clinical || papers >= 3

**Right answer:** `ERR invalid`, as for `&&`, `==` and `OR`. README.md gives the form as `title | conditions`, and `clinical || papers >= 3` isn't a valid condition. A slip shouldn't keep a call from eligible people unseen.

**What it did:** it replied `OK`, and judged everyone by `papers >= 3` alone.
- A subscriber with `clinical yes` and `papers 0` got nothing.
- One with only `papers 0` got nothing either, and wasn't asked about `clinical`.
- One with `papers 5` got `ELIGIBLE grant 2030-10-14 Starting Grant | clinical |`.

### For the owner to decide
Each was seen on the built server. They look deliberate, but could hurt someone.

1. **Should a title be able to hold `|`?** With one bar, `Starting Grant | clinical | papers >= 3` leaves out the same clinician, and `SHOW` gives the line back just as it was typed. A test allows bars in titles, but README.md and NOTES.md don't say that the last bar is the one that counts.
2. **Should an extension be able to exclude someone?** This is NOTES.md's first question. SEVEN is due on 2030-10-14, and I'm `ELIGIBLE` with doctorate 2023-09-04 and breaks `2025-03-01..2025-04-09`. Extending it to 2030-11-01 sends me `DROP starter ineligible`, though the ticket says that each holder gets their notice again. A mistyped year, 2040, also drops someone whose doctorate was in 2026, and can only be undone by withdrawing the call.
3. **Should a list of breaks count as complete for a wider question than the one that it answered?**
   - With doctorate 2023-09-04, I answer plain SEVEN with `breaks none`. Its question doesn't mention part-time work. I then never hear of `SEVEN; deduct all pro rata`, though my year at 40% away makes me eligible.
   - In 2, I was asked for my breaks "by the deadline". Parental leave from 2030-10-15 would keep me eligible after the extension, but I'm dropped without being asked.
4. **Should someone who was away be told that an offer has ended?** I get `ELIGIBLE` and disconnect, and an extension then rules me out. When I log in and subscribe, there's no `DROP`. The call is just missing from my notices, so I may go on with my application.
5. **Should the broker start on a data file that has been cut short?** With the journal cut in half, as by a bad copy, it started with the older data, and a confirmed extension was undone. Its log only spoke of 53 torn bytes. This is how the store recovers from a crash. It refused an emptied journal.

### What was tried, with no other bug found
- About 130,000 generated profiles on calls of up to ten tests, many of them extended, against a separate model written from README.md. They had month ends, a leap day, events, shares, caps and missing kinds. No verdict or line of `DEDUCTED` was wrong, and no question was needless outside README.md's limits. The model can't tell whether a date is needed while the breaks matter too.
- Three staff publishing, extending and withdrawing at once, while eight subscribers edited four profiles. Each ended with the same offers as a fresh subscriber, and the latest confirmed deadline stood.
- A kill and a restart, a second server on the same folder, and the folder reached through a link. Data from before linked times gave the same notices, and a call that's now over the limit on cases was extended twice.
- Strangers, the wrong role, `LEAVE` on another connection, keywords as names, odd Unicode, the years 0000 and 9999, and lines that are too long or too deeply nested.
- 2,000 calls of 500 topics each against 500 interests (under a second), and 7,700 bytes of conditions on 300 choices (8 ms).
- NOTES.md's second question, and the first limit on linked times. Both behave as described.

The clock wasn't moved, so a call that closes and opens again was only checked by reading the code.

## 2027-01-08, at fe094c0
This looked where the review above didn't: the clock, connections, damaged or full storage, and bulk work. The code is the same, so that review's bug and questions stand. Whatever needed the clock moved or the disk filled was run on the real `main` in a simulated scene, and the rest on the built server.

### Bug 1: an offer that has already lapsed is said to be withdrawn
Ann and Bob subscribe, and each gets `ELIGIBLE travel 2030-10-20 Travel Fund`. They stay connected, and the call closes. On 2030-10-22, Bob changes his interests. Staff then send these, since a closed call keeps its name until it's withdrawn:

    WITHDRAW travel
    PUBLISH travel 2031-01-20 all Travel Fund | anyone

**Right answer:** each gets only `ELIGIBLE travel 2031-01-20 Travel Fund`. README.md says that an offer gets a `DROP` unless "the deadline that was offered has passed", and that nothing else does. It lists that as proved. NOTES.md also says that an offer lapses after the deadline in its notice.

**What it did:** Ann first got `DROP travel withdrawn`. If she applied in time, that tells her that the round she's waiting on was cancelled. Bob got no `DROP`. `WITHDRAW` alone does the same. Withdrawing a second closed call straight afterwards sent Ann nothing.

### Bug 2: a batch of 200 calls takes three minutes, even if no subscriber is sent any of them
There are topics `a` and `b`, and 1,800 open calls like this one. 2,000 researchers have sent `INTERESTS b` and `SUBSCRIBE`, and have caught up. Staff send 200 more at once, on one connection:

    PUBLISH call-1800 2030-01-01 a Title | years since doctorate less breaks <= 7

**Right answer:** 200 `OK`s within seconds. With nobody subscribed, the same calls took 0.03 s, and all 2,000 people then subscribed from scratch in 2.3 s.

**What it did:** the last `OK` came after 188 s. With 500 subscribers and 200 open calls it took 9 s. During 20 `WITHDRAW`s at the larger size, a new subscriber took 5 s to catch up. README.md gives about a second for a call to reach 2,000 subscribers, but doesn't say that staff wait that long for each call, including those that reach nobody.

### For the owner to decide
1. **Should `none` fail a test that a date is late enough?** README.md suggests a `date` for a contract's end. Someone with a permanent post would answer `SET contract_end none`, and then never hears of a call for `contract_end >= 2033-01-01`. README.md only says that `none` fails `since` tests, so staff aren't warned to add `or contract_end = none`.
2. **Should `years since birth <= 35` leave out someone who is 35?** Born on 1995-04-01, I heard nothing of such a call due on 2030-10-14. README.md does say that times are exact to the day, but "aged 35 or under" has to be written `< 36`, and the slip silently excludes nearly a year's worth of people.
3. **Should the order of a fact's choices decide whether a call can be published?** `nationality` and `residence` each list 193 country codes, and EU stands for the 27 members' codes in parentheses. With the choices in alphabetical order, these conditions are `ERR invalid`, for making over 1,024 cases. With the members listed first, they're `OK`. README.md doesn't say that order matters, and choices can never be changed.

       ((nationality in EU or residence in EU) and papers >= 3) or (not (nationality in EU or residence in EU) and papers >= 5)

4. **Should subscribers be caught up when a fast clock is put right?** I subscribed while the clock was past a call's deadline. After it was set back, `CALLS` listed that call, but I wasn't offered it until staff published another.
5. **Is it acceptable to lose a write that's made just as the data folder is swapped?** I moved the folder aside under a running broker, and put a copy in its place. A `PUBLISH` sent at once got `OK`, but was only saved in the old folder, so it was missing after a restart. One sent 20 ms later got `ERR later`, as did the first write when I waited 20 s before sending it.

### What was tried, with no other bug found
- The clock: each hour across a deadline's midnight, and a call that closes and opens again twice, with a profile change and a power cut while it's closed. A profile was erased after `LEAVE` within five hours.
- Connections: CRLF, a request cut off by a disconnection, a notice in the middle of a half-sent request, and a request after `LEAVE`. Also 1,000 calls with a bad one in every ten, from a client that had closed its sending side, and a subscriber that stopped reading.
- About 30 slips in conditions, rules, dates and breaks, such as `1,000`, `=>`, `not in` and two rules. Each was refused. A title with an invisible direction mark closes the connection, as a control character does.
- Storage: a changed byte in the journal stopped the start. Removing the folder or replacing the journal while in use made writes fail. A full disk gave `ERR later`, and the retry worked once there was room.
- Full memory, at 64 MB: additions were refused, `EXTEND`, `WITHDRAW`, `FORGET` and `LEAVE` worked, and so did a restart. Too many connections got `BYE full`.
- The 10,001st join from one address and the 200,001st researcher were refused, and `LEAVE` freed a place. A restart with 200,000 empty profiles took 0.2 s.
