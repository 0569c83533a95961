# Funding call eligibility broker

A TCP server that sends each funding call only to the researchers who may be eligible for it. Staff publish calls with conditions, and researchers subscribe with their interests and as much of a profile as they like. Each call is judged true, false or unknown at its own deadline. Eligible people get the call, and uncertain ones get it with the questions that are still open.

## Running it

    stet build
    TOKEN=$(openssl rand -hex 16)
    STAFF_TOKENS=office:$TOKEN DATA=data tmp/main --listen 127.0.0.1:7000

The broker is for a trusted network. Anyone who can reach the port may join, so one client can take every connection or fill the store.

`STAFF_TOKENS` is a list of `name:token` with commas between them, and `DATA` is the folder that it saves to. It doesn't encrypt connections, so put a TLS tunnel in front of it before other machines use it. Clients of a tunnel share its address, so they share one limit on joins, and wrong staff tokens from a local address aren't slowed down. Make each staff token from 16 random bytes.

**Cutting a data file short, or swapping the folder under a running broker, can lose confirmed writes.** Stop the broker before you move or restore its data.

Connect with any line client, such as `nc 127.0.0.1 7000`. Here `>` marks what you type. First, as staff:

    > STAFF your-token
    OK
    > TOPIC biology
    OK
    > DEFINE doctorate event When was your doctorate awarded, or when do you expect it?
    OK
    > DEFINE clinical flag Are you a clinician?
    OK
    > DEFINE papers number How many papers have you published?
    OK
    > PUBLISH starter 2030-10-14 biology Starting Grant | (clinical or papers >= 3) and years since doctorate less breaks <= 7
    OK

Then, on another connection, as a researcher. Keep the token that `JOIN` gives you, for `LOGIN`.

    > JOIN
    OK 6f1c0d0e5b7a49c2a3d8e4f19b20c7d5
    > SET papers 5
    OK
    > SUBSCRIBE
    OK
    UNCERTAIN starter 2030-10-14 2 Starting Grant
    ASK starter doctorate event When was your doctorate awarded, or when do you expect it?
    ASK starter breaks periods Which career breaks have you had, or do you expect? Include part-time work, with the share of time away.
    > SET doctorate 2023-09-04
    OK
    UNCERTAIN starter 2030-10-14 1 Starting Grant
    ASK starter breaks periods Which career breaks have you had, or do you expect? Include part-time work, with the share of time away.
    > SET breaks 2025-03-01..2025-03-31,2025-03-20..2025-04-09
    OK
    ELIGIBLE starter 2030-10-14 Starting Grant

Five papers settle the first part, so nobody asks whether they're a clinician. The two breaks cover 40 days, which is just enough.

## The protocol
A request is one line of UTF-8. A name is 1 to 40 of `a-z`, `0-9`, `-` and `_`. `TOPICS` in an argument means names with commas between them, or `all`.

| Who | Request | What it does |
|-|-|-|
| Anyone | `PING` | Replies `OK` |
| | `STAFF token`, `LOGIN token` | Signs in, once for each connection |
| | `JOIN` | Creates an empty profile, signs in to it, and replies `OK token` |
| Signed in | `TOPICS`, `FACTS`, `CALLS` | Lists the topics, the facts or the open calls |
| | `SHOW call` | Lists one call, with its conditions |
| Staff | `TOPIC name` | Adds a topic |
| | `DEFINE fact kind question` | Adds a fact, or rewords its question. The kind is `flag`, `number`, `date`, `event` or `choice:a,b,c` |
| | `PUBLISH call deadline TOPICS title \| conditions` | Publishes a call. A second `\|` is refused, so a title can't hold one, and conditions use `or` |
| | `EXTEND call deadline` | Gives it a later deadline |
| | `WITHDRAW call` | Removes it. To amend anything else, withdraw it and publish it again |
| Researcher | `INTERESTS TOPICS` | Replaces your interests, which begin as `all` |
| | `SET fact answer` | Gives `yes` or `no`, a whole number, a choice, or a date or an event as `YYYY-MM-DD` or `none` |
| | `SET breaks break,break` | Gives all of your career breaks, each as `first..last[:kind][:N%]`, or `none` |
| | `FORGET fact`, `FORGET breaks` | Makes it unknown again |
| | `PROFILE` | Lists what you've given |
| | `DEDUCTED call` | Lists the days that a call could deduct for your breaks |
| | `SUBSCRIBE` | Sends every open call that's for you, and from then on each change |
| | `LEAVE` | Deletes your profile |

The reply is `OK`, or for a list `OK n` and n lines, or `ERR code message`. An `OK` to a write means that it's on disk. After `ERR unsure` or no reply, it may or may not be, and any other `ERR` changes nothing. src/rejection.stet explains the other codes. The server closes the connection after `ERR command`, `ERR token` and `BYE reason`.

A subscriber gets these notices between replies. Each replaces what was said before about that call. Those that your own request causes come before the next reply, so a `PING` shows where they end.

| Notice | Meaning |
|-|-|
| `ELIGIBLE call deadline title` | You meet the conditions |
| `UNCERTAIN call deadline n title` | You might. n lines of `ASK call fact kind question` follow, which you answer with `SET` |
| `DROP call reason` | A call that you were sent is now `withdrawn`, or you're `ineligible` or `uninterested` |

An offer lapses after the deadline in its notice, and gets no `DROP` then or later. Nor is there a `DROP` for an offer from an earlier connection.

**After the broker's clock is set back, subscribe again.** Otherwise you may not hear of the calls that it had taken to be closed.

## Extending a deadline
`EXTEND` changes only a call's date. Everyone is then judged at the new deadline, and each subscriber whom the call is for gets its notice once, with the new date. Nobody is told that it was withdrawn. But **an extension can change who is eligible**: someone who passes seven years in the added weeks gets `DROP call ineligible`, and someone whose doctorate falls in them may get the call for the first time.

- The deadline that the call already has is `OK`, and changes and sends nothing. So it's safe to repeat the request after `ERR unsure`.
- Any other date is `ERR invalid` if it's earlier or has passed. So is one at which nobody could meet the conditions, or they'd make too many cases (see Limits).
- A closed call can be extended too, which opens it again. That's `ERR full` if 2,000 are open.

## Conditions
Write `anyone`, or join tests with `and`, `or`, `not` and parentheses. Mixing `and` with `or` takes parentheses.

| Kind of fact | Tests |
|-|-|
| flag | `clinical`, `clinical = no` |
| number | `papers >= 3`, and likewise `<`, `<=`, `>`, `=` and `!=` |
| choice | `post = lecturer`, `post != student`, `post in (postdoc, lecturer)` |
| date, event | `doctorate >= 2020-01-01`, `doctorate = none`, `years since birth < 40`, `months since doctorate less breaks <= 84` |

Times are exact to the day, so seven years and one day fails `<= 7`. A date that's `none` or after the deadline fails every `since` test. So for "no grant in the last three years", write `not years since last_grant < 3`.

Two slips leave people out without a word:
- **"Aged 35 or under" is `years since birth < 36`.** `<= 35` fails from the day after the 35th birthday.
- **`none` fails `contract_end >= 2033-01-01`,** as it does any `<`, `<=`, `>` or `>=`. To include permanent posts, add `or contract_end = none`.

A time less breaks is *linked* to every other test on its date, and to the other times that share the breaks. Linked tests are weighed together. So `years since doctorate > 7 and years since doctorate less breaks <= 7` isn't offered to someone who has said `breaks none`, and `PUBLISH` refuses a call that nobody could meet. There are limits on that, under Limits.

Choose `event` for something that has to have happened, such as a doctorate. One that's after a call's deadline counts as `none` in every test of that call, and one on the deadline has happened. Choose `date` where a day in the future matters, such as a contract's end. That's compared as it's given, and is `!= none` even after the deadline. A fact never changes its kind, so to replace a date with an event, define it under a new name.

## Career breaks
A break's kind is `parental`, `caring`, `illness`, `service`, `training` or `other`. `N%` is the share of working time spent away, from 1 to 100, as in `2025-01-01..2025-06-30:caring:40%`. It's 100 if it's left out, and below that the break is part-time.

**Researchers should keep their list of breaks up to date,** with part-time work and any leave that they expect. One list serves every call, so every call asks for it in the same words. Once given, even as `none`, it counts as complete, and a break that's left out can lose you a call without your being asked.

A call's conditions may end with its funder's rule, which governs all of their `less breaks` tests:

    years since doctorate less breaks <= 7; deduct parental,illness pro rata up to 730 days

The rule is `; deduct KINDS [pro rata] [up to N days]`. KINDS is `all`, or kinds with commas between them, and N is from 1 to 50,000. A call with no rule means `; deduct all`, and one with no `less breaks` test can't have a rule.
- A break counts only if its kind is named. A part-time one also needs `pro rata`.
- Each day after the test's date, up to the deadline, is worth the largest share among the counted breaks that cover it.
- Those are added up, rounded up once to whole days, and then capped. The date moves forward by that many days.

A break with no kind is a missing fact, and each of its days may be of any kind. If that could change the verdict, the notice has this question, which is answered with `SET breaks`:

    ASK call breaks kinds:parental,caring,illness,service,training,other What kind was each of your career breaks?

A call that deducts every kind never asks it. Someone who has given no list is only asked for their breaks. Nobody is asked about a part that no breaks within the cap could change, apart from the cases under Limits.

`DEDUCTED call` has a line `fact least most` for each fact that the call tests `less breaks`, in order of name. Those are the fewest and the most days that it could deduct, given your profile. A missing date gives `fact unknown`, and one that's `none` or after the deadline gives `fact 0 0`. It works on any call that `SHOW` finds.

## What's proved, and what's tested
The proofs cover calls that return, so they don't rule out a panic. They take Stet's store, calendar and token check on trust.

### Verdicts
These are proved for any conditions and any rule on breaks, once their text has been read (src/requirements.stet, src/eligibility.stet, src/deductions.stet, src/calls.stet):
- Nobody is found ineligible if the facts that they haven't given could meet the conditions, and nobody is found eligible if those facts could fail them. That covers each comparison, `in`, `not`, `and`, `or`, counting years and months back from the deadline, an event after the deadline, a missing date that turns out to be `none`, and a break with no kind that turns out to be several.
- The days deducted are exactly those that the rule gives, as under Career breaks. No day is deducted more than once, and never more days than the cap.
- While the breaks or their kinds are missing, the broker allows for every number of days that could really be deducted, and no other.
- Adding or removing breaks of kinds that a call doesn't deduct, in a list that has been given, changes neither its verdict, its questions nor its lines of `DEDUCTED`.
- A flag, number, date, event or choice is read as it was written, and no valid one is refused.

A new call's title is proved to hold no `|`. Otherwise, reading the text is only tested: that a second `|` is refused, and what the conditions, a rule or a list of breaks say. It's also only tested that valid conditions are accepted, that a request saves the call, the new deadline or the answer that was sent, and that `DEDUCTED` puts the right facts and numbers in its lines.

### Questions
- Nobody is asked for a fact that they've given, or about a part of the conditions that's settled when each test is taken by itself. A test is settled if no missing answer could change its result.
- An uncertain verdict has at least one question, and answering them all gives a definite verdict, whatever else is missing. For that, an answer about breaks has to give each one's kind, and earlier answers have to stand.
- A call that deducts every kind never asks for kinds, and doesn't need them for a definite verdict.
- A question's words don't depend on the call that asks it.

The finer rule, that nothing is asked for unless its answer could change the verdict, is only tested, against a model that tries every date, every break and both outcomes of each missing kind over a few days. That's what spares a question about a part that's only settled by several tests together, or by linked times, within the limits below. It's also only tested that an event after the deadline gives the same questions as `none`, and that the order of a fact's choices never decides whether a call is accepted, who gets it or what they're asked.

### Notices
A subscriber is brought up to date in rounds. These are proved of each round (src/feed.stet, src/talk.stet):
- It looks at every open call, unless it has already judged that call for the same profile. It also looks at each call that it has judged and that has since been withdrawn or has closed. That holds however many changes staff have made since the last round, given that the last one left the subscriber up to date.
- An open call of interest with an eligible or uncertain verdict gets its `ELIGIBLE` line, or its `UNCERTAIN` line and an `ASK` for each question, unless the same notice already stands. No other call is offered.
- An offer that was sent on this connection gets a `DROP` if it no longer holds, unless the call has simply closed, or the deadline in its notice has passed. Nothing else does, so there's no `DROP` for an offer from an earlier connection. No request makes the connection forget an offer.
- Once the deadline in its notice has passed, no `DROP` is made for an offer, whatever becomes of its call. One that was made in time may still be waiting for a slow client to read it.
- A call that has only been extended is never said to be withdrawn.
- Each notice is handed to the connection.

It's only tested that a round begins whenever one is needed and uses today's date, that subscribers hear of an extension or of a new call under an old name, that a second `SUBSCRIBE` repeats the offers, and that a client is right after many rounds, with changes in the middle of them. So are the reason in any other `DROP`, the order of notices, and how a fact's kind is spelled.

### Privacy and access
- What a profile holds makes no difference to anyone else's reply, refusal or notice, or to what their writes save (src/privacy.stet). The proof covers the functions that make those, and a test compares what the running server sends. Neither covers timing. Nor is it hidden that all 200,000 places are taken, or that memory is full.
- A connection becomes staff only by a staff token, and a researcher only by that profile's token or by creating it (src/session.stet).
- Only staff add topics, define facts, and publish, extend or withdraw calls. A profile is only shown, added up, changed, removed or subscribed to for its owner.

It's only tested that those who may do something succeed, that tokens stay out of the log and the files, and that a profile is erased after `LEAVE`.

### Saved data
These are proved for every change, and checked again on each write (src/state.stet):
- No fact is removed or changes its kind, and each answer that's saved is of its fact's kind.
- A call is judged at the deadline that it's listed with.
- Each change to a call gets a new version, which is what subscribers watch for.

It's also proved that no changed call is left out of the recent changes, by which most rounds find their calls. Those aren't saved. A subscriber that's over 2,000 changes behind looks at every open call instead.

An extension is proved never to move a deadline earlier, and to change no other call, nor this one's topics, title or written conditions. Those conditions are read again for the new deadline. A refusal, or a repeat of the same date, changes nothing. It's only tested that a valid extension is accepted, and which error the others get.

Surviving crashes and disk faults is only tested, as are parsing requests and the limits below. That an earlier build's data gives the same notices was only tried by hand.

## Limits
A line has up to 8,192 bytes, and a title or a question 500. There can be 1,000 topics, 1,000 facts, 300 choices in a fact, 2,000 open calls, 200,000 researchers and 100 breaks in a profile. One address may join 10,000 times a day. A call's conditions can have 64 tests, nested 32 deep, and the facts that they test more than once can make 1,024 cases. Choices that all of a call's tests treat alike count as one case, wherever they're listed.

Linked times have two limits. Either can leave a needless question, but neither excludes or admits anyone:
- While both the breaks and a date are missing, that date's times aren't weighed against another date's times. That also goes for `PUBLISH`, which knows neither.
- Linked tests count towards the 1,024 cases, as tests of one fact do. The links of an older call that's over the limit aren't weighed (see Older data).

There are two more while a break's kind is missing, unless the call deducts every kind. These too can only leave a needless question:
- Times on different dates aren't fully weighed against each other, since a day with no kind may be taken to count for one and not for the other.
- If an open test's date is missing too, the kinds may be asked for with it, even if no date would make them matter. They aren't if no day's worth depends on them.

Connections get half of the memory limit, which is `STET_MEMORY` or else the machine's, at 1.5 MB each. That's enough for a subscriber at all of the limits above. So 2,000 connections need a limit of 6 GB, and any more get `BYE full`. The saved data should stay under a quarter of the limit.

On one core, with 2,000 open calls, a subscriber caught up in about 30 ms, and a new call reached 2,000 subscribers in about 0.1 s, in 750 MB. Typical conditions take microseconds to assess, and the hardest that we could write about 30 ms.

A change to a call takes time for each subscriber, but hardly any for each open call. With 2,000 subscribers, and calls that were for none of them, test/batch.py measured these times:

| Sent at once | With no calls open | With 1,800 open |
|-|-|-|
| 200 `PUBLISH` | 4.0 s | 4.2 s |
| 20 `EXTEND` | 0.40 s | 0.47 s |
| 20 `WITHDRAW` | 0.39 s | 0.44 s |

The 200 calls took 6.6 s when they were for all 2,000. Large profiles cost more: with 1,000 answers in each, a call took about 0.1 s.

## Older data
Data that an earlier build saved still opens.
- Data from before breaks had kinds gives the same notices as it did. Its breaks are full-time, with no kind, and its calls mean `; deduct all`. **To go back to a build from before then, you need a backup.**
- A call that was saved before linked tests counted towards the 1,024 cases may now be over that limit. It stays open and can be extended, but its links aren't weighed.
- A call that was saved with a `|` in its title keeps it, even when it's extended.
