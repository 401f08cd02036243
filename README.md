# Hackathon Matching Pot

This HTTP service shares a sponsor's prize pot among a hackathon's projects. An organizer opens a
*round*, issues tokens to its attendees and enters the projects. Attendees privately pledge their
tokens to the projects that they want continued. Broad support earns more than a few large pledges do,
and people who always back the same projects count for less.

When the organizer closes the round, it's counted in five steps:

1. Withdrawn projects are left out, and each project and its duplicates are taken as one. Pledges to
   one's own team are set aside.
2. Each pair of backers who pledged `a` and `b` tokens to a project earns it `√a × √b`, divided by the
   number of projects that both of them back, and rounded down to a millionth of a token. The sum is the
   project's *match*. A project with no match gets nothing.
3. Each project with a match is paid the round's starter *grant*. If the pot can't cover them all, each
   is paid the pot divided by their number, rounded down.
4. The rest of the pot is shared in proportion to the matches. Anything that puts a project above the
   round's *cap*, with its grant, is shared among the others in the same way, until none is over. Money
   is left unspent only if every project with a match is at the cap.
5. Shares are rounded down. The odd units go to the largest remainders, and in a tie to the project
   whose own number is lower.

Money is a whole number of the currency's smallest unit, such as pesewas. NOTES.md has the finer rules
and the limits.

## Running a round

Paste these examples in order into one shell, in the project's folder. They need curl 7.82 or later.
Before you run a real round, read [Trust and privacy](#trust-and-privacy) and
[Operating the service](#operating-the-service).

Build the service, and start it on a throwaway folder:

```sh
stet build
DATA=$(mktemp -d) tmp/main >tmp/example.log 2>&1 &
server=$!
url=http://127.0.0.1:${PORT:-8080}
curl -s --retry 10 --retry-connrefused $url/healthz; echo
```

Everyone signs up, and gets a bearer token for their later calls:

```sh
field() { sed "s/.*\"$1\":\"\([^\"]*\)\".*/\1/"; }
join() { curl -s $url/join --json "{\"name\":\"$1\",\"password\":\"a long password\"}" | field token; }
call() { curl -s -H "Authorization: Bearer $1" -X $2 $url$3 ${4:+--json} ${4:+"$4"}; echo; }

org=$(join org) ama=$(join ama) esi=$(join esi) yaw=$(join yaw)
```

The organizer opens a round, issues the tokens, and enters the projects, which are numbered from 1:

```sh
terms='{"name":"Accra","pot":500000,"cap":300000,"grant":50000}'
round=/rounds/$(call $org POST /rounds "$terms" | field id)
for name in ama esi yaw; do call $org PUT $round/attendees/$name '{"tokens":100}'; done
call $org POST $round/projects '{"name":"Solar lamp","team":["ama"]}'
call $org POST $round/projects '{"name":"Trotro map","team":["esi"]}'
call $org POST $round/projects '{"name":"Solar lamp","team":["ama"]}'
call $org POST $round/projects '{"name":"Clinic queue","team":["yaw"]}'
```

The attendees pledge:

```sh
call $ama PUT $round/pledges '{"pledges":[{"project":2,"tokens":4},{"project":4,"tokens":25}]}'
call $esi PUT $round/pledges '{"pledges":[{"project":3,"tokens":36}]}'
call $yaw PUT $round/pledges '{"pledges":[{"project":1,"tokens":16},{"project":2,"tokens":9}]}'
```

Solar lamp was entered twice, so the organizer merges the two. Clinic queue broke the rules, so it's
withdrawn:

```sh
call $org POST $round/projects/3/merge '{"into":1}'
call $org POST $round/projects/4/withdraw '{"reason":"Built before the weekend"}'
call $ama GET $round/pledges
```

Ama's pledge to it is now suspended, and she may spend those tokens again:

```json
{"issued":100,"left":96,"pledges":[{"project":2,"tokens":4}],"suspended":[{"project":4,"tokens":25}]}
```

The organizer closes the round. Once it's counted, every attendee can read the awards, and each team can
read its own breakdown. The last line stops the service.

```sh
call $org POST $round/close
while call $org GET $round | grep -q counting; do sleep 1; done
call $yaw GET $round/results
call $ama GET $round/projects/1/breakdown
kill $server
```

Solar lamp's match is 24, and Trotro map's is 6. Each is paid 50,000, and their shares of the other
400,000 are 320,000 and 80,000. The cap then moves 70,000 from the first to the second:

```json
{"pot":500000,"cap":300000,"grant":50000,"unspent":0,"awards":[{"project":1,"name":"Solar lamp","award":300000},{"project":2,"name":"Trotro map","award":200000}]}
{"project":1,"name":"Solar lamp","backers":2,"tokens":52,"match_before_discount":24,"overlap_discount":0,"match":24,"all_matches":30,"grant":50000,"share_of_pot":320000,"redistributed":-70000,"award":300000}
```

### Reading a breakdown

`grant`, `share_of_pot` and `redistributed` add up to the `award`. `share_of_pot` is what the project
would get on top of its grant if there were no cap.

Matches are shown in whole tokens. `match_before_discount` and `match` are each rounded up, so 0 means
that no match was earned, and `overlap_discount` is the first less the second. `all_matches` is the
exact sum of the round's matches, rounded up once. The count uses the exact figures, so a team can check
its share only roughly.

### Choosing a grant

A grant lets a small match win enough to keep a project going. It's from 0 up to the cap, and is 0 if
it's left out. The round and its results show the grant that was set, and a breakdown shows the one that
was paid.

**Two pledges of one token from outside its team earn a project a whole grant.** And if the grants use
up the pot, the matches decide only the few units that are left. Nothing warns you of that, so **choose a
grant well below the pot divided by the number of teams.**

### Withdrawing, merging and reinstating

A project's `status` starts as `active`. Until closing, the organizer can make it `withdrawn`, with a
`reason` that every attendee can read, or `merged` `into` another as its duplicate. Reinstating undoes
either. Every project stays listed and can be corrected, but only those that are active at closing have
an award or a breakdown.

A project and its duplicates are counted under its number and name, with one cap, one grant, and all
their teams as its team. Pledges are still made and shown by each number, and someone's are added into
one for the count. Only an active project can be withdrawn, merged or merged into (409 `not_active`),
and one that has duplicates can't be merged (409 `has_duplicates`).

### Suspended pledges

Pledges to a withdrawn project, or to its duplicates, are suspended, and count for nothing until it's
reinstated. Their backers see them under `suspended`, with the tokens counted as `left`. A new one is
refused (409 `project_withdrawn`).

When someone sends new pledges, their suspended ones are kept if they all fit, with the new ones, within
the tokens that they were issued. They then come after the new ones, in their earlier order. Otherwise
they're all discarded, even if some would fit. An empty list discards them too.

## Routes

| Route | Who | What it does |
|-|-|-|
| `POST /join`, `POST /login` | Anyone | Takes a `name`, which can't be an email address, and a `password`, and returns a bearer `token` |
| `POST /logout` | A member | Ends the session |
| `POST /rounds` | A member, with the `organizer-key` if one is set | Opens a round with a `name`, a `pot`, a `cap` and an optional `grant`, as its organizer |
| `GET /rounds` | A member | Lists their rounds, `limit` at a time. Pass `next` as `from` for more |
| `GET /rounds/:round_id` | An attendee | Shows its terms and its `status`: `open`, `counting` or `closed` |
| `GET /rounds/:round_id/attendees` | The organizer | Lists who was issued how many tokens |
| `PUT /rounds/:round_id/attendees/:name` | The organizer | Admits a member with `tokens`, or raises their total to that |
| `DELETE /rounds/:round_id/attendees/:name/tokens` | The organizer | Takes back all their tokens, and discards their pledges, even suspended ones |
| `GET /rounds/:round_id/projects` | An attendee | Lists the projects, with their teams and statuses |
| `POST /rounds/:round_id/projects` | The organizer | Enters a project with a `name` and a `team` |
| `PUT /rounds/:round_id/projects/:number` | The organizer | Corrects its `name` and `team` |
| `POST /rounds/:round_id/projects/:number/withdraw` | The organizer | Withdraws it, with a `reason` of 1 to 100 characters |
| `POST /rounds/:round_id/projects/:number/merge` | The organizer | Makes it a duplicate of the project numbered `into` |
| `POST /rounds/:round_id/projects/:number/reinstate` | The organizer | Makes it active, if it isn't already |
| `GET /rounds/:round_id/pledges` | An attendee | Shows their own `pledges`, those that are `suspended`, and the tokens they have `left` |
| `PUT /rounds/:round_id/pledges` | An attendee | Replaces their `pledges`, and keeps the suspended ones if they all fit |
| `POST /rounds/:round_id/close` | The organizer | Closes the round. With enough memory, the largest is counted in a second or two |
| `GET /rounds/:round_id/results` | An attendee | Shows each active project's award, and what's `unspent` |
| `GET /rounds/:round_id/projects/:number/breakdown` | Its team, or an organizer who has no pledges, even suspended ones | Shows how an active project's award came about |
| `GET /healthz` | Anyone | Says that the server is up |

A refusal looks like `{"error":"round_closed","message":"The round has closed."}`.

A change to a round may carry an `idempotency-key` header, so that it's safe to send again. A member may
save changes under 5,000 different keys in 24 hours, across all rounds. Past that, a new key gets 429
`too_many`, and nothing is saved. Repeats under their earlier keys and changes with no key still work.

## Trust and privacy

**A round's organizer is trusted.** A dishonest one could rig the round, as by giving a project a new
name and team, since its pledges stay with it. Nothing checks a `reason`, or that two projects are the
same, so they could shut a rival out, or hand its pledges to a favourite. They could also learn whether
a named person backed a project, by putting everyone else on its team just before closing. With a second
account or a friend's help, they could learn the amount too.

**The service knows accounts, and not people.** Someone with two accounts in a round can be both of a
project's backers, or back it from one and read its breakdown from the other. Nothing checks whose a
name is, and two names can look alike. It's up to the organizer to admit each person once, and to list
each team in full. Someone who was admitted by mistake can't be removed, and can still read the teams
and the results after their tokens are taken back.

**The sums of money are exact, and can give pledges away, above all where backers are few or don't
overlap.** Shares are in proportion to the exact matches, so someone who can work out one match can work
out the others. A test finds a pledge in that way. With two or three backers, a breakdown's `tokens` and
rounded match may be enough by themselves. No reply says whose pledge it was, though in a small round
that may be plain.

**The operator can read every pledge,** in the data folder.

## Operating the service

It listens on `HOST` and `PORT` (127.0.0.1:8080), and keeps its data in the folder `DATA` (data/).

### The organizer key

**Set `ORGANIZER_KEY` before strangers can reach the service.** Without it, anyone who signs up can
open rounds until the server is full, and then no round can close. While it's set, opening a round
takes that key in an `organizer-key` header, so give it only to those who may organize. It has 16 to
200 visible ASCII characters and no spaces, and should be random, as from `openssl rand -hex 16`. With
any other value, even an empty one, the service exits with 2.

Strangers can still make accounts and sessions, which take up room too. And whoever has opened a
round goes on running it, even after the key is set or changed.

### A shared address

A venue's attendees usually share one address. Someone there can use up its 2,000 sign-ups an hour, or
hold off a person's login from there by guessing at their password. Both get 429. Other addresses still
work, and so do sessions that have already begun.

### Memory

`STET_MEMORY` sets the server's memory limit, as in `STET_MEMORY=512M`. Otherwise that's the container's
limit, or the machine's memory. Every round is kept in memory for good, so **allow 64 MB, and this much
more for each round,** which is at least twice what it was measured to take:

| A round of | Takes | Allow |
|-|-|-|
| 120 people who each back 5 of 24 projects | 0.08 MB | 0.2 MB |
| 1,000 people who each back 5 of 200 projects | 0.7 MB | 2 MB |
| 1,000 people who each back all 200, which is the largest | 11 MB | 24 MB |

A count needs room of its own while it runs, about 25 MB for the largest round, so a server can accept a
round that it can't count. One of the largest was counted with a limit of 56 MB but not 48, and ten with
200 MB but not 180. Once three quarters of the limit is in use, changes that add data get 507.

Each idempotency key's reply is kept in memory for 24 hours, so a member's 5,000 take about 8 MB with 24
pledges in each, and 36 MB with 200. **Many members together can fill a small server,** and then
sign-ups get 503.

**If a round stays `counting`, restart the service with more memory.** `/healthz` may still say ok. The
log says that its count "ran out of memory", or that "a result is waiting to be saved", which can also
mean that the disk is full. Nothing is lost, however long that takes. The service never gives up on a
count, and goes on counting other rounds. At each start, it counts every closed round that has no
awards, even one that an earlier build gave up on. On four cores, twelve of the largest took about 7
seconds.

### Upgrading

**Take a backup before upgrading,** since you may not be able to go back:
- A build from before projects had statuses may refuse the data once this one has saved a project. The
  projects that it saved are active.
- A build from before there were grants may refuse the data once this one has opened, closed or counted
  a round. The rounds that it saved have a grant of 0.

## What's proved, and what's only tested

`stet prove --thorough` checks the proofs, and `stet test --thorough --scripts` runs the tests.

### Proved

**Of the count:**
- It follows the five steps at the top of this page. It takes each attendee's saved pledges and each
  active project exactly once, and nothing from another round.
- The awards and the unspent remainder add up to the pot exactly, and no award is over the cap.
- A project and its duplicates fare just as if they had been entered once, in that project's place.
- A project earns no match and gets nothing unless two attendees from outside its team back it.
- What someone pledges to their own team makes no difference to any figure. Apart from that, it makes
  no difference who a backer is.

**Of every route,** and checked again as each change is saved:
- Nobody's saved pledges add up to more than they were issued.
- Nobody can set another person's pledges. The organizer can discard them only by taking back all that
  person's tokens.
- Only a round's organizer issues its tokens, sets its teams and its projects' statuses, and closes it.
- A project is merged only if it has no duplicates, and only into an active one.
- A round's pot, cap and grant never change. After closing, nor do its tokens, teams, statuses or
  pledges, and its awards are saved at most once.

**Of particular requests:**
- While an organizer key is set, only exactly that key passes the check for opening a round. With none
  set, every member passes.
- An attendee's pledges are accepted if the round is open, and they're to different projects of that
  round, wouldn't be suspended, and are within their tokens. Any others are refused. They're saved as
  they were sent, and read back in that order, and nothing else in any round changes.
- Suspended pledges are shown, kept and discarded as [their section](#suspended-pledges) says.
- Straight after a project is withdrawn or merged, reinstating it succeeds, and leaves every round's
  data as it was.
- A counted round's results and breakdowns are shown to just the people that [Routes](#routes) names. So
  nobody is shown the breakdown of a project that counted a pledge of theirs.
- The results and a breakdown have the figures of the saved count, and agree on the award. A breakdown's
  figures are as [its section](#reading-a-breakdown) says.

**Of what the replies give away:**
- Other people's pledges make no difference to any reply or refusal, or to what a request saves, except
  through the count.
- Of the count, an attendee is told only the awards and what's unspent. A breakdown adds only that
  project's `backers`, its `tokens` (unless there's one backer), its `grant`, its `share_of_pot` and the
  rounded matches. [Trust and privacy](#trust-and-privacy) says what can still be deduced from those.

### Where the proofs stop
- They go by the terms, tokens, teams and statuses that are saved, and not by those that were sent.
- A proof of a reply is about the function that its handler calls, and not about HTTP or JSON.
- The proofs of what's given away cover the routes that src/privacy.stet lists, which today are all
  that touch a round. They say nothing of timing.
- A round is counted in the background after it closes. It isn't proved that this happens, or that
  what's saved is what was counted.
- They're about calls that don't panic. Signing in, the job queue and the store are the library's, and
  are taken on trust.

### Checked
The compiler checks that saved pledges are opened only for their owner, for the store's rules and for
the count, and that only the counting job counts a round. It also checks that the function which opens
a round can't be called without passing the key's check, and that only src/organizer_key.stet reads
the operator's key.

At run time, every count checks that its round has closed. Before it's saved, its projects, and each
one's backers and tokens, are compared with the round's saved pledges. The matches and awards aren't
worked out again. Arithmetic is checked for overflow.

### Only tested
- The whole server gives a plain model's HTTP statuses, awards and breakdowns, on generated rounds and
  on every way to merge three projects and withdraw one.
- Each handler passes on the real caller and inputs, and sends the right JSON or the right refusal.
- An organizer's valid changes are accepted, saved as they were sent, and shown. A correction keeps a
  project's status, and a bad grant gets 400.
- A round's terms, projects and attendees are shown to the right people, and an attendee can always
  read their own pledges.
- Whoever can join can be admitted and put on a team, whatever their name.
- A larger match never gets a smaller award, whatever the grant.
- The order of the ballots makes no difference to the count, and the size of a lone backer's pledge
  shows only in the `tokens` that's withheld.
- The organizer key is read from its setting and its header. While one is set, no route lets a stranger
  store anything but accounts and sessions. It's never saved, logged or sent back, and a bad one stops
  the service before it opens its data.
- A repeat under an idempotency key gets its first reply, and a member's keys are limited.
- Requests that race get consistent answers, and a round is still counted after a crash or a disk fault.
- A count that runs out of memory holds up no other, and is done within a minute of a start with enough.
- Data from before there were statuses or grants still opens.
- Nothing overflows in the largest match or the largest round.
- The examples on this page print what it shows.
