# Notes

## Rules that must always hold
1. I'm never left out of a call because of a fact that I haven't given, and a break's kind is such a fact.
2. If I'm told that I'm eligible, no answer or kind of break that I've yet to give could change that.
3. No day of my career breaks is deducted more than once, however many breaks cover it, and a call never deducts more days than its cap.
4. I'm judged as of the call's deadline, and not as of the day that it's sent. After an extension, that's the new deadline, even if it drops me.
5. I'm never asked for a fact that I've given, or about a part of the conditions that's already settled, within the limits that README.md gives for linked times and missing kinds. A part is settled when all possible answers to the missing facts, taken together, give it the same value under the call's rule.
6. What the broker has confirmed survives a crash, and I get every open call that's for me, even if I was away when it was published.
7. Only I can see or change my profile, and only staff can publish.
8. An event that's after a call's deadline gives me the same notice for that call as `none` would.
9. A break of a kind that a call doesn't deduct makes no difference to anything that I'm told about that call.
10. I'm never asked for the kinds of my breaks by a call that deducts every kind.
11. Only staff can extend a call, and its deadline never moves earlier.
12. An extension changes no other call, and nothing that `SHOW` gives for this one but the date.
13. Once the deadline in my notice has passed, I never get a `DROP` for that offer.
14. The order of a fact's choices never decides whether a call is accepted, who gets it, or which facts they're asked for.
15. However fast staff change calls, I end up with the same open offers as a fresh subscriber with my profile.

## Other rules
- Anyone who can reach the port may join. Only its secret token opens a profile, and staff can't remove one.
- A deadline is a date, and the call stays open to the end of that day in UTC.
- The date moves forward by the days that the call's rule deducts. For "7 years", that date is compared with the deadline less 7 calendar years.
- A break that hasn't ended is given with its expected last day.
- A break includes its first and last days. The day of the doctorate itself isn't counted, and the deadline is.
- A rule that names all six kinds is the same as `all`. It can't name a kind twice, and may have spaces around its commas.
- A list of breaks is taken to be complete, and every answer is taken to be true at the deadline. Only times since a date move by themselves.
- Counting back to a day that the month lacks stops at its last day, so seven years before 29 February 2028 is 28 February 2021.
- A call is of interest if it shares a topic with the researcher, or if either has `all`.
- If the date and the breaks are both missing, an open test `less breaks` asks for both at once, so long as breaks within the call's cap could change the verdict for some date. One that no break could change, such as `>= 0`, asks for the date alone.
- A call is refused if its deadline has passed, if it names an unknown topic, fact or choice, or if nobody could meet it under its rule, within the same limits as rule 5.
- `EXTEND` is refused if nobody could meet the conditions at the new deadline, or if they'd then make too many cases.
- A break that was saved before breaks had kinds is full-time, with no kind. A call that was saved before calls had rules means `; deduct all`.
- A call that was saved with a `|` in its title keeps it, even when it's extended.
- A time is a whole number of years or months, up to 150 years, and can't be compared with `=` or `!=`. A number is from 0 to 1,000,000,000,000.
- Topics and facts are never removed, and a fact's kind and choices never change. So give a list of choices an `other`.
- Rewording a question sends no notice. The new words are used in the next one.
- No notice is sent when a call closes. It keeps its name, and `SHOW` finds it, until it's withdrawn.
- There's no `DROP` for an offer from an earlier connection.
- A subscriber that's behind hears only of a call's latest deadline, and nothing if that has passed too.
- Each `SUBSCRIBE` sends the open calls again, soonest deadline first, and still drops any offer on that connection that no longer holds. The broker doesn't record who has read what.
- A subscriber that's behind gets the rest of the notices for its earlier profile before those for a change, or before `BYE left`.
- A `JOIN` that can't be saved still counts towards its address's limit. A restart clears that count.
- A lost token can't be recovered, and its profile stays. Staff can't see profiles or verdicts.
- After `LEAVE`, the profile is erased from the data files within a day.
- A connection that's silent for ten minutes is closed, unless it has subscribed. Blank lines are ignored, and a line with a control character, even a tab, closes the connection.
