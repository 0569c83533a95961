# Notes

## Rules that must always hold
1. I'm never left out of a call because of a fact that I haven't given, and a break's kind is such a fact.
2. If I'm told that I'm eligible, no answer or kind of break that I've yet to give could change that.
3. No day of my career breaks is deducted more than once, however many breaks cover it, and a call never deducts more days than its cap.
4. I'm judged as of the call's deadline, and not as of the day that it's sent. After an extension, that's the new deadline, even if it drops me. An event that's after the deadline gives me the same notice for that call as `none` would.
5. I'm never asked for a fact that I've given, or for the kinds of my breaks by a call that deducts every kind. Nor am I asked about a part of the conditions that's already settled, within the limits that README.md gives for linked times and missing kinds. A part is settled when all possible answers to the missing facts, taken together, give it the same value under the call's rule.
6. What the broker has confirmed survives a crash.
7. I get every open call that's for me, even if I was away when it was published. However fast staff change calls, I end up with the same open offers as a fresh subscriber with my profile.
8. Only I can see or change my profile, and only staff can publish.
9. A break of a kind that a call doesn't deduct makes no difference to anything that I'm told about that call.
10. Only staff can extend a call, and its deadline never moves earlier. An extension changes no other call, and nothing that `SHOW` gives for this one but the date.
11. Once the deadline in my notice has passed, I never get a `DROP` for that offer.
12. The order of a fact's choices never decides whether a call is accepted, who gets it, or which facts they're asked for.

## Other rules

### Topics, facts and calls
- A topic is never removed, and a fact's choices never change. So give a list of choices an `other`.
- A number is from 0 to 1,000,000,000,000.
- A call is of interest if it shares a topic with the researcher, or if either has `all`.
- A call is refused if its deadline has passed, or if it names an unknown topic, fact or choice.
- A call stays open to the end of its deadline's day in UTC, and no notice is sent when it closes. It keeps its name, and `SHOW` finds it, until it's withdrawn.

### Times and breaks
- Every answer is taken to be true at the deadline. Only times since a date move by themselves.
- A time is a whole number of years or months, up to 150 years, and can't be compared with `=` or `!=`.
- Years and months are counted back from the deadline on the calendar. Counting back to a day that the month lacks stops at its last day, so seven years before 29 February 2028 is 28 February 2021.
- A break includes its first and last days. One that hasn't ended is given with its expected last day.
- A rule that names all six kinds is the same as `all`. It can't name a kind twice, and may have spaces around its commas.
- If the date and the breaks are both missing, an open test `less breaks` asks for both at once, so long as breaks within the call's cap could change the verdict for some date. One that no break could change, such as `>= 0`, asks for the date alone.

### Subscriptions
- Each `SUBSCRIBE` sends the open calls again, soonest deadline first, and still drops any offer on that connection that no longer holds. The broker doesn't record who has read what.
- Rewording a question sends no notice. The new words are used in the next one.
- A subscriber that's behind hears only of a call's latest deadline, and nothing if that has passed too. It gets the rest of the notices for its earlier profile before those for a change, or before `BYE left`.

### Joining, leaving and connections
- A `JOIN` that can't be saved still counts towards its address's limit. A restart clears that count.
- A lost token can't be recovered, and its profile stays.
- After `LEAVE`, the profile is erased from the data files within a day.
- A connection that's silent for ten minutes is closed, unless it has subscribed. Blank lines are ignored, and a line with a control character, even a tab, closes the connection.
