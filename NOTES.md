# Notes

## Open questions about the spec
- **Who may subscribe?** The spec doesn't say. Here anyone who can reach the port may create a profile, which only its secret token opens. Staff have tokens of their own.
- **When does a deadline pass?** It's a date, and the call stays open to the end of that day in UTC. An office far from UTC may want its own time zone.
- **How do breaks count towards "7 years"?** Funders differ. Here the date is moved forward by the days on a break, and compared with the deadline less 7 calendar years.
- **What about a break that hasn't ended?** The researcher gives the day that they expect to be its last.

## Rules that must always hold
1. I'm never left out of a call because of a fact that I haven't given.
2. If I'm told that I'm eligible, no answer that I've yet to give could change that.
3. A day of my career breaks is deducted once, however many breaks cover it.
4. I'm judged as of the call's deadline, and not as of the day that it's sent.
5. I'm never asked for a fact that I've given, or about a part of the conditions that's already settled.
6. What the broker has confirmed survives a crash, and I get every open call that's for me, even if I was away when it was published.
7. Only I can see or change my profile, and only staff can publish.
