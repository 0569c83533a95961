# Notes

## Open questions about the spec
- **Is a part settled if only the link between two times settles it?** Here it isn't, since each time `less breaks` is weighed apart from other such times, and from other tests on its date. Take `years since degree less breaks >= 10 and years since doctorate less breaks <= 3`. Someone whose doctorate came four years after their degree can't meet it, yet they're called uncertain and asked for their breaks. That never excludes anyone, and answering settles it. Weighing the times together would spare the question, but needs a new way to decide and new proofs.
- **Is a date after the deadline the same as `none`?** Here it isn't, since a date such as a contract's end is meant to be in the future. So a student who gives the date that they expect their doctorate is left out of a call for `doctorate = none`, and passes `doctorate != none`, even if that date is after the deadline. README.md says what staff can write instead. The alternative is a second kind of date, for an event, which counts as `none` until it has happened.
- **Who may subscribe?** The spec doesn't say. Here anyone who can reach the port may create a profile, which only its secret token opens. Staff have tokens of their own. So one machine on the campus network can take every connection, delay others by seconds if some calls are hard to assess, and over days use up the profiles or the memory, after which answers and calls can't be saved. Staff can't remove a profile. The alternative is for staff to issue the tokens, with a limit on each one's connections.
- **When does a deadline pass?** It's a date, and the call stays open to the end of that day in UTC. An office far from UTC may want its own time zone.
- **How do breaks count towards "7 years"?** Funders differ. Here the date is moved forward by the days on a break, and compared with the deadline less 7 calendar years.
- **What about a break that hasn't ended?** The researcher gives the day that they expect to be its last.

## Rules that must always hold
1. I'm never left out of a call because of a fact that I haven't given.
2. If I'm told that I'm eligible, no answer that I've yet to give could change that.
3. A day of my career breaks is deducted once, however many breaks cover it.
4. I'm judged as of the call's deadline, and not as of the day that it's sent.
5. I'm never asked for a fact that I've given, or about a part of the conditions that's already settled, as far as the first question above allows.
6. What the broker has confirmed survives a crash, and I get every open call that's for me, even if I was away when it was published.
7. Only I can see or change my profile, and only staff can publish.

## Other rules
- A break includes its first and last days. The day of the doctorate itself isn't counted, and the deadline is.
- A list of breaks is taken to be complete, and every answer is taken to be true at the deadline. Only times since a date move by themselves.
- Counting back to a day that the month lacks stops at its last day, so seven years before 29 February 2028 is 28 February 2021.
- A call is of interest if it shares a topic with the researcher, or if either has `all`.
- If the date and the breaks are both missing, an open test `less breaks` asks for both. That's so even for one such as `>= 0`, which no break could change.
- A call is refused if its deadline has passed, if it names an unknown topic, fact or choice, or if its tests plainly contradict each other.
- A time is a whole number of years or months, up to 150 years, and can't be compared with `=` or `!=`. A number is from 0 to 1,000,000,000,000.
- Topics and facts are never removed, and a fact's kind and choices never change. So give a list of choices an `other`.
- Rewording a question sends no notice. The new words are used in the next one.
- No notice is sent when a call closes. It keeps its name, and `SHOW` finds it, until it's withdrawn.
- Each `SUBSCRIBE` sends the open calls again, soonest deadline first, and still drops any offer on that connection that no longer holds. The broker doesn't record who has read what.
- A subscriber that's behind gets the rest of the notices for its earlier profile before those for a change, or before `BYE left`.
- A `JOIN` that can't be saved still counts towards its address's limit. A restart clears that count.
- A lost token can't be recovered, and its profile stays. Staff can't see profiles or verdicts.
- After `LEAVE`, the profile is erased from the data files within a day.
- A connection that's silent for ten minutes is closed, unless it has subscribed. Blank lines are ignored, and a line with a control character, even a tab, closes the connection.
