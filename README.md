# Funding call eligibility broker

When a grants office sends every funding call to everyone, few people read them. This broker is a TCP server that sends each call only to the researchers who may be eligible for it.

Staff publish calls with conditions, such as "at most seven years since a doctorate, less career breaks". Researchers subscribe with their interests and as much of a profile as they like. The broker judges each call at its own deadline. Those who are eligible get the call, and those who might be get it with the questions that would settle it. A missing fact never leaves anyone out.

## Trying it
Build the broker, make a secret token for staff, and start it. It saves its data in the folder `data`.

    stet build
    TOKEN=$(openssl rand -hex 16)
    echo $TOKEN
    STAFF_TOKENS=office:$TOKEN DATA=data tmp/main --listen 127.0.0.1:7000

In another terminal, connect with any line client, such as `nc 127.0.0.1 7000`. Below, `>` marks the lines that you type, and isn't part of them. First sign in as staff and publish a call. In place of `your-token`, type the token that `echo` printed.

    > STAFF your-token
    OK
    > TOPIC biology
    OK
    > DEFINE doctorate event When was your doctorate awarded, or when do you expect it?
    OK
    > DEFINE clinical flag Are you a clinician?
    OK
    > DEFINE papers number How many papers have you published?
    OK
    > PUBLISH starter 2030-10-14 biology Starting Grant | (clinical or papers >= 3) and years since doctorate less breaks <= 7
    OK

Then open a second connection, and join as a researcher. `JOIN` gives a different token each time, so yours won't be the one shown. Keep it, since `LOGIN` needs it to open your profile again.

    > JOIN
    OK 6f1c0d0e5b7a49c2a3d8e4f19b20c7d5
    > SET papers 5
    OK
    > SUBSCRIBE
    OK
    UNCERTAIN starter 2030-10-14 2 Starting Grant
    ASK starter doctorate event When was your doctorate awarded, or when do you expect it?
    ASK starter breaks periods Which career breaks have you had, or do you expect? Include part-time work, with the share of time away.
    > SET doctorate 2023-09-04
    OK
    UNCERTAIN starter 2030-10-14 1 Starting Grant
    ASK starter breaks periods Which career breaks have you had, or do you expect? Include part-time work, with the share of time away.
    > SET breaks 2025-03-01..2025-03-31,2025-03-20..2025-04-09
    OK
    ELIGIBLE starter 2030-10-14 Starting Grant

Five papers settle the first part, so nobody asks whether they're a clinician. The two breaks cover 40 days, which is just enough.

## Running it for real
`STAFF_TOKENS` is a list of `name:token` with commas between them. Make each token from 16 random bytes, as above. `DATA` is the folder that the broker saves to.

- **The broker is for a trusted network.** Anyone who can reach the port may join, so one client can take every connection or fill the store.
- **It doesn't encrypt connections,** so put a TLS tunnel in front of it before other machines use it. Clients of a tunnel share its address, so they share one limit on joins, and wrong staff tokens from a local address aren't slowed down.
- **Cutting a data file short, or swapping the folder under a running broker, can lose confirmed writes.** Stop the broker before you move or restore its data.

## The protocol
A request is one line of UTF-8. A name is 1 to 40 of `a-z`, `0-9`, `-` and `_`. `TOPICS` in an argument means names with commas between them, or `all`.

| Who | Request | What it does |
|-|-|-|
| Anyone | `PING` | Replies `OK` |
| | `STAFF token`, `LOGIN token` | Signs in, once for each connection |
| | `JOIN` | Creates an empty profile, signs in to it, and replies `OK token` |
| Signed in | `TOPICS`, `FACTS`, `CALLS` | Lists the topics, the facts or the open calls |
| | `SHOW call` | Lists one call, with its conditions |
| Staff | `TOPIC name` | Adds a topic |
| | `DEFINE fact kind question` | Adds a fact, or rewords its question. The kind is `flag`, `number`, `date`, `event` or `choice:a,b,c` |
| | `PUBLISH call deadline TOPICS title \| conditions` | Publishes a call. A second `\|` is refused, so a title can't hold one, and conditions use `or` |
| | `EXTEND call deadline` | Gives it a later deadline |
| | `WITHDRAW call` | Removes it. To amend anything else, withdraw it and publish it again |
| Researcher | `INTERESTS TOPICS` | Replaces your interests, which begin as `all` |
| | `SET fact answer` | Gives `yes` or `no`, a whole number, a choice, or a date or an event as `YYYY-MM-DD` or `none` |
| | `SET breaks break,break` | Gives all of your career breaks, each as `first..last[:kind][:N%]`, or `none` |
| | `FORGET fact`, `FORGET breaks` | Makes it unknown again |
| | `PROFILE` | Lists what you've given |
| | `DEDUCTED call` | Lists the days that a call could deduct for your breaks |
| | `SUBSCRIBE` | Sends every open call that's for you, and from then on each change |
| | `LEAVE` | Deletes your profile |

The reply is `OK`, or for a list `OK n` and n lines, or `ERR code message`. An `OK` to a write means that it's on disk. After `ERR unsure` or no reply, it may or may not be, and any other `ERR` changes nothing. src/rejection.stet explains the other codes. The server closes the connection after `ERR command`, `ERR token` and `BYE reason`.

A subscriber gets these notices between replies. Each replaces what was said before about that call. Those that your own request causes come before the next reply, so a `PING` shows where they end.

| Notice | Meaning |
|-|-|
| `ELIGIBLE call deadline title` | You meet the conditions |
| `UNCERTAIN call deadline n title` | You might. n lines of `ASK call fact kind question` follow, which you answer with `SET` |
| `DROP call reason` | A call that you were sent is now `withdrawn`, or you're `ineligible` or `uninterested` |

An offer lapses after the deadline in its notice, and gets no `DROP` then or later, though one that was made in time may still be waiting for a slow client to read it. There's no `DROP` for an offer from an earlier connection.

**After the broker's clock is set back, subscribe again.** Otherwise you may not hear of the calls that it had taken to be closed.

## Extending a deadline
`EXTEND` changes only a call's date. Everyone is then judged at the new deadline, and each subscriber whom the call is for gets its notice once, with the new date. Nobody is told that it was withdrawn. But **an extension can change who is eligible**: someone who passes seven years in the added weeks gets `DROP call ineligible`, and someone whose doctorate falls in them may get the call for the first time.

- The deadline that the call already has is `OK`, and changes and sends nothing. So it's safe to repeat the request after `ERR unsure`.
- Any other date is `ERR invalid` if it's earlier or has passed. So is one at which nobody could meet the conditions, or they'd make too many cases (see Limits).
- A closed call can be extended too, which opens it again. That's `ERR full` if 2,000 are open.

## Conditions
Write `anyone`, or join tests with `and`, `or`, `not` and parentheses. Mixing `and` with `or` takes parentheses.

| Kind of fact | Tests |
|-|-|
| flag | `clinical`, `clinical = no` |
| number | `papers >= 3`, and likewise `<`, `<=`, `>`, `=` and `!=` |
| choice | `post = lecturer`, `post != student`, `post in (postdoc, lecturer)` |
| date, event | `doctorate >= 2020-01-01`, `doctorate = none`, `years since birth < 40`, `months since doctorate less breaks <= 84` |

Times are exact to the day, so seven years and one day fails `<= 7`. A date that's `none` or after the deadline fails every `since` test. So for "no grant in the last three years", write `not years since last_grant < 3`.

Two slips leave people out without a word:
- **"Aged 35 or under" is `years since birth < 36`.** `<= 35` fails from the day after the 35th birthday.
- **`none` fails `contract_end >= 2033-01-01`,** as it does any `<`, `<=`, `>` or `>=`. To include permanent posts, add `or contract_end = none`.

A time less breaks is *linked* to every other test on its date, and to the other times that share the breaks. Linked tests are weighed together. So `years since doctorate > 7 and years since doctorate less breaks <= 7` isn't offered to someone who has said `breaks none`, and `PUBLISH` refuses a call that nobody could meet. There are limits on that, under Limits.

Choose `event` for something that has to have happened, such as a doctorate. One that's after a call's deadline counts as `none` in every test of that call, and one on the deadline has happened. Choose `date` where a day in the future matters, such as a contract's end. That's compared as it's given, and is `!= none` even after the deadline. A fact never changes its kind, so to replace a date with an event, define it under a new name.

## Career breaks
A break's kind is `parental`, `caring`, `illness`, `service`, `training` or `other`. `N%` is the share of working time spent away, from 1 to 100, as in `2025-01-01..2025-06-30:caring:40%`. It's 100 if it's left out, and below that the break is part-time.

**Researchers should keep their list of breaks up to date,** with part-time work and any leave that they expect. One list serves every call, so every call asks for it in the same words. Once given, even as `none`, it counts as complete, and a break that's left out can lose you a call without your being asked.

A call's conditions may end with its funder's rule, which governs all of their `less breaks` tests:

    years since doctorate less breaks <= 7; deduct parental,illness pro rata up to 730 days

The rule is `; deduct KINDS [pro rata] [up to N days]`. KINDS is `all`, or kinds with commas between them, and N is from 1 to 50,000. A call with no rule means `; deduct all`, and one with no `less breaks` test can't have a rule.
- A break counts only if its kind is named. A part-time one also needs `pro rata`.
- Each day after the test's date, up to the deadline, is worth the largest share among the counted breaks that cover it.
- Those are added up, rounded up once to whole days, and then capped. The date moves forward by that many days.

A break with no kind is a missing fact, and each of its days may be of any kind. If that could change the verdict, the notice has this question, which is answered with `SET breaks`:

    ASK call breaks kinds:parental,caring,illness,service,training,other What kind was each of your career breaks?

A call that deducts every kind never asks it. Someone who has given no list is only asked for their breaks. Nobody is asked about a part that no breaks within the cap could change, apart from the cases under Limits.

`DEDUCTED call` has a line `fact least most` for each fact that the call tests `less breaks`, in order of name. Those are the fewest and the most days that it could deduct, given your profile. A missing date gives `fact unknown`, and one that's `none` or after the deadline gives `fact 0 0`. It works on any call that `SHOW` finds.

## What's proved, and what's only tested
`stet prove --thorough` checks the proofs, and `stet test --thorough --scripts` runs the tests.

### Proved
These hold for every input. The proofs don't rule out an internal error that stops a request, and they take Stet's library on trust for storage, sorting, the calendar and checking tokens.

**Verdicts,** once a call's conditions have been read:
- You're never found ineligible if the facts that you haven't given could meet the conditions, or eligible if they could fail them.
- You're judged at the deadline that the call is listed with.
- The days deducted are exactly those described under Career breaks, so no day counts twice, and the cap is kept. While your breaks or their kinds are missing, the broker allows for just the numbers of days that are possible.
- Once you've listed your breaks, those of a kind that a call doesn't deduct don't affect its verdict, its questions or `DEDUCTED`.

**Questions:**
- You're never asked for a fact that you've given, or about a part of the conditions that's settled when each test is taken by itself.
- An uncertain verdict has at least one question. Answering them all gives a definite verdict, if your earlier answers stand and you give each break's kind. A call that deducts every kind never asks for kinds, or needs them.
- Every call asks a question in the same words.

**Notices,** each time that the broker updates a subscriber, provided that its last update left them up to date:
- You're sent each open call of interest that you are or might be eligible for, with all its questions, unless you already have that notice. You're offered no other call.
- You get a `DROP` just when an offer on this connection no longer holds, unless its call has simply closed or the deadline in its notice has passed.
- A call that has only been extended is never said to be withdrawn.

**Access and privacy:**
- Only a staff token lets anyone change topics, facts or calls. Only the connection that created a profile, or one that gave its token, can see, change, remove or subscribe to it.
- What your profile holds makes no difference to the replies and notices worked out for anyone else, even staff, or to what their requests save. That doesn't cover timing, or hide that memory is full or that all 200,000 places are taken.

**Saved data:**
- No fact is removed or changes its kind, and each saved answer is of its fact's kind. A valid flag, number, date, event or choice is always read as it was written.
- An extension never moves a deadline earlier, and changes no other call, nor this one's topics, title or written conditions. One that's refused or repeated changes nothing.
- A new call's title holds no `|`.

### Only tested
- **Requests.** Commands, conditions, rules and lists of breaks are read correctly, and a second `|` is refused. A valid request from someone who may make it succeeds and saves what was sent, and any other gets the right error. `DEDUCTED` lists the right facts and numbers.
- **Needless questions.** Nothing is asked unless its answer could change the verdict, even where only several tests together settle a part, apart from the cases under Limits. An event after the deadline gives the same questions as `none`.
- **Choices.** Their order never decides whether a call is accepted, who gets it or what they're asked.
- **Staying up to date.** An update begins whenever one is needed, and uses today's date. You hear of an extension or of a new call under an old name, and a second `SUBSCRIBE` repeats your offers. However fast calls change, you end up with the offers that a fresh subscriber would get.
- **The details of notices.** They come in the right order, give the right reason for a `DROP` and spell a fact's kind correctly.
- **Secrets.** What the running server sends to others doesn't depend on your profile. Tokens stay out of the log and the files, and a profile is erased after `LEAVE`.
- **Failures and limits.** Confirmed writes survive crashes and disk faults, and the limits below are kept.
- **Older data.** One earlier build's files give the same answers, and the older calls described below can be extended. Files from before breaks had kinds were only tried by hand.

## Limits
A line has up to 8,192 bytes, and a title or a question 500. There can be 1,000 topics, 1,000 facts, 300 choices in a fact, 2,000 open calls, 200,000 researchers and 100 breaks in a profile. One address may join 10,000 times a day. A call's conditions can have 64 tests, nested 32 deep, and the facts that they test more than once can make 1,024 cases. Choices that all of a call's tests treat alike count as one case, wherever they're listed.

Linked times have two limits. Either can leave a needless question, but neither excludes or admits anyone:
- While both the breaks and a date are missing, that date's times aren't weighed against another date's times. That also goes for `PUBLISH`, which knows neither.
- Linked tests count towards the 1,024 cases, as tests of one fact do. The links of an older call that's over the limit aren't weighed (see Older data).

There are two more while a break's kind is missing, unless the call deducts every kind. These too can only leave a needless question:
- Times on different dates aren't fully weighed against each other, since a day with no kind may be taken to count for one and not for the other.
- If an open test's date is missing too, the kinds may be asked for with it, even if no date would make them matter. They aren't if no day's worth depends on them.

Connections get half of the memory limit, which is `STET_MEMORY` or else the machine's, at 1.5 MB each. That's enough for a subscriber at all of the limits above. So 2,000 connections need a limit of 6 GB, and any more get `BYE full`. The saved data should stay under a quarter of the limit.

On one core, with 2,000 open calls, a subscriber caught up in about 30 ms, and a new call reached 2,000 subscribers in about 0.1 s, in 750 MB. Typical conditions take microseconds to assess, and the hardest that we could write about 30 ms.

A change to a call takes time for each subscriber, but hardly any for each open call, unless the subscriber is over 2,000 changes behind. With 2,000 subscribers, and calls that were for none of them, test/batch.py measured these times:

| Sent at once | With no calls open | With 1,800 open |
|-|-|-|
| 200 `PUBLISH` | 4.0 s | 4.2 s |
| 20 `EXTEND` | 0.40 s | 0.47 s |
| 20 `WITHDRAW` | 0.39 s | 0.44 s |

The 200 calls took 6.6 s when they were for all 2,000. Large profiles cost more: with 1,000 answers in each, a call took about 0.1 s.

## Older data
Data that an earlier build saved still opens.
- Data from before breaks had kinds gives the same notices as it did. Its breaks are full-time, with no kind, and its calls mean `; deduct all`. **To go back to a build from before then, you need a backup.**
- A call that was saved before linked tests counted towards the 1,024 cases may now be over that limit. It stays open and can be extended, but its links aren't weighed.
- A call that was saved with a `|` in its title keeps it, even when it's extended.
