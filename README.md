# Hackathon Matching Pot

An HTTP service that shares a sponsor's prize pot among a hackathon's projects, by its attendees'
sealed pledges. An organizer opens a round, issues tokens and enters the projects. Attendees pledge
their tokens in private. At closing:

1. Withdrawn projects are left out, and each project and its duplicates are taken as one. Pledges to
   one's own team are set aside.
2. Each pair of backers who pledged `a` and `b` tokens to a project earns it `√a × √b`, divided by
   the number of projects that both of them back. The sum is the project's *match*.
3. Each project that earned a match gets the round's starter *grant*, if it has one.
4. The matches are scaled to the rest of the pot. Anything that puts a project above the cap, with its
   grant, is shared among the others in the same way, until none is over. What no project can take is
   left unspent.

Money is a whole number of the currency's smallest unit, such as pesewas. NOTES.md has the choices
that SPEC.md left open, and the limits.

**A round's organizer is trusted,** and can correct its teams until closing. A dishonest one could rig
the round, as by giving a project a new name and team, since its pledges stay with it. They could also
learn whether a named person backed a project, by putting everyone else on its team just before closing.
With a second account or a friend's help, they could learn the amount too. They're trusted with
withdrawing, merging and reinstating projects as well. Nothing checks a `reason`, or that two projects
are the same, so they could shut a rival out, or hand its pledges to a favourite.

## Running it

    stet build
    tmp/main

It listens on `HOST` and `PORT` (127.0.0.1:8080), and keeps its data in the folder `DATA` (data/).
Its operator can read the pledges there.

**Set `ORGANIZER_KEY` before strangers can reach the service.** Without it, anyone who signs up can
open rounds until the server is full, and then no round can close. While it's set, opening a round
takes that key in an `organizer-key` header, so give it only to those who may organize. It has 16 to
200 visible ASCII characters and no spaces, and should be random, as from `openssl rand -hex 16`. With
any other value, even an empty one, the service exits with 2.

Strangers can still make accounts and sessions, which take up room too. And whoever has opened a
round goes on running it, even after the key is set or changed.

A venue's attendees usually share one address. Someone there can use up its 2,000 sign-ups an hour, or
hold off a person's login from there by guessing at their password. Both get 429. Other addresses still
work, and so do sessions that have already begun.

To try it with no key set, run this in another shell:

```sh
url=http://127.0.0.1:8080
field() { sed "s/.*\"$1\":\"\([^\"]*\)\".*/\1/"; }
join() { curl -s $url/join --json "{\"name\":\"$1\",\"password\":\"a long password\"}" | field token; }
call() { curl -s -H "Authorization: Bearer $1" -X $2 $url$3 ${4:+--json} ${4:+"$4"}; echo; }

org=$(join org) ama=$(join ama) esi=$(join esi) yaw=$(join yaw)
round=/rounds/$(call $org POST /rounds '{"name":"Accra","pot":500000,"cap":300000}' | field id)
for name in ama esi yaw; do call $org PUT $round/attendees/$name '{"tokens":100}'; done
call $org POST $round/projects '{"name":"Solar lamp","team":["ama"]}'
call $org POST $round/projects '{"name":"Trotro map","team":["esi"]}'

call $ama PUT $round/pledges '{"pledges":[{"project":2,"tokens":4}]}'
call $esi PUT $round/pledges '{"pledges":[{"project":1,"tokens":36}]}'
call $yaw PUT $round/pledges '{"pledges":[{"project":1,"tokens":16},{"project":2,"tokens":9}]}'

call $org POST $round/close; sleep 1
call $yaw GET $round/results
call $ama GET $round/projects/1/breakdown
```

Solar lamp earns 24 and Trotro map earns 6, so their shares are 400,000 and 100,000. The cap moves
100,000 from the first to the second, and the last call prints:

```json
{"project":1,"name":"Solar lamp","backers":2,"tokens":52,"match_before_discount":24,"overlap_discount":0,"match":24,"all_matches":30,"grant":0,"share_of_pot":400000,"redistributed":-100000,"award":300000}
```

A breakdown shows matches in whole tokens. `match_before_discount` and `match` are each rounded up,
so 0 means that no match was earned, and `overlap_discount` is the first less the second.
`all_matches` is the exact sum of the round's matches, rounded up once. The count uses the exact
figures, so a team can check its share only roughly.

## Memory, and a round that stays `counting`

`STET_MEMORY` sets the server's memory limit, as in `STET_MEMORY=512M`. Otherwise that's the container's
limit, or the machine's memory. Every round is kept in memory for good, so **allow 64 MB, and this much
more for each round,** which is at least twice what it was measured to take:

| A round of | Takes | Allow |
|-|-|-|
| 120 people who each back 5 of 24 projects | 0.08 MB | 0.2 MB |
| 1,000 people who each back 5 of 200 projects | 0.7 MB | 2 MB |
| 1,000 people who each back all 200, which is the largest | 11 MB | 24 MB |

A count needs room of its own while it runs, about 25 MB for the largest round, so a server can accept a
round that it can't count. One of the largest was counted with a limit of 56 MB but not 48, and ten with
200 MB but not 180. Once three quarters of the limit is in use, changes that add data get 507.

**If a round stays `counting`, restart the service with more memory.** The log says that its count "ran
out of memory", or that "a result is waiting to be saved", which can also mean that the disk is full.
Nothing is lost, however long that takes. The service never gives up on a count, and goes on counting
other rounds. At each start, it counts every closed round that has no awards, even one that an earlier
build gave up on. On four cores, twelve of the largest took about 7 seconds.

## Giving each matched project a starter grant

So that a small match still wins enough to keep a project going, open the round above with a `grant`:

```sh
round=/rounds/$(call $org POST /rounds '{"name":"Accra","pot":500000,"cap":300000,"grant":50000}' | field id)
```

Each project first gets 50,000, and their shares of the other 400,000 are 320,000 and 80,000. The grant
counts toward the cap, which now moves 70,000, and the last call prints:

```json
{"project":1,"name":"Solar lamp","backers":2,"tokens":52,"match_before_discount":24,"overlap_discount":0,"match":24,"all_matches":30,"grant":50000,"share_of_pot":320000,"redistributed":-70000,"award":300000}
```

A breakdown's `grant`, `share_of_pot` and `redistributed` add up to its `award`. A round's grant is from
0 up to its cap, is 0 if it's left out, and can't be changed. A project that earned no match gets
nothing, and a project and its duplicates get one grant between them. Any match is enough, so **two pledges
of one token from outside its team earn a project a whole grant.**

**If the pot can't cover every grant, they're all cut equally,** to the pot divided by the number of
projects that earned a match, rounded down. The matches then decide only the few units that are left, so
choose a grant well below the pot divided by the number of teams. The round and its results show the
grant that was set, and a breakdown shows the one that was paid.

Rounds that were saved before there were grants have a grant of 0. A build from before then may refuse
the data once this one has opened, closed or counted a round, so take a backup before upgrading.

## Disqualifying a project, and repairing a double entry

Until a round closes, its organizer can change a project's `status`, which starts as `active`:

```sh
# Disqualify project 2. It becomes `withdrawn`, and every attendee can read the `reason`.
call $org POST $round/projects/2/withdraw '{"reason":"Built before the weekend"}'

# Solar lamp is entered again, as project 3. Merging makes that a duplicate, `merged` `into` 1.
call $org POST $round/projects '{"name":"Solar lamp","team":["ama"]}'
call $org POST $round/projects/3/merge '{"into":1}'

# Undo either.
call $org POST $round/projects/2/reinstate
```

Every project stays listed, can still be corrected, and counts toward the limit of 200. The count goes
by the statuses at closing, and only active projects have an award or a breakdown.

**Pledges to a withdrawn project, or to its duplicates, are suspended,** and count for nothing. Their
backers see them under `suspended`, with the tokens counted as `left`, and a new one gets 409
`project_withdrawn`. They count again on reinstatement, unless they've been discarded.

**Sending pledges keeps my suspended ones if they all fit,** with the new ones, within the tokens that I
was issued. They then come after the new ones, in their earlier order. Otherwise they're all discarded,
even if some would fit. An empty list discards them too, and so does taking back my tokens.

**A project and its duplicates are counted as one,** with its number and name, one cap, and all their
teams as its team. Pledges are still made and shown by each number, and someone's are added into one
for the count. Only an active project can be withdrawn, merged or merged into (409 `not_active`), and
one that has duplicates can't be merged (409 `has_duplicates`).

Projects that were saved before there were statuses are active. A build from before then may refuse
the data once this one has saved a project, so take a backup before upgrading.

## Routes

| Route | Who | What it does |
|-|-|-|
| `POST /join`, `POST /login` | Anyone | Takes a `name`, which can't be an email address, and a `password`, and returns a bearer `token` |
| `POST /logout` | A member | Ends the session |
| `POST /rounds` | A member, with the `organizer-key` if one is set | Opens a round with a `name`, a `pot`, a `cap` and an optional `grant`, as its organizer |
| `GET /rounds` | A member | Lists their rounds, `limit` at a time. Pass `next` as `from` for more |
| `GET /rounds/:round_id` | An attendee | Shows its terms and its `status`: `open`, `counting` or `closed` |
| `GET /rounds/:round_id/attendees` | The organizer | Lists who was issued how many tokens |
| `PUT /rounds/:round_id/attendees/:name` | The organizer | Admits a member with `tokens`, or raises their total to that |
| `DELETE /rounds/:round_id/attendees/:name/tokens` | The organizer | Takes back all their tokens, and discards their pledges |
| `GET /rounds/:round_id/projects` | An attendee | Lists the projects, with their teams and statuses |
| `POST /rounds/:round_id/projects` | The organizer | Enters a project with a `name` and a `team` |
| `PUT /rounds/:round_id/projects/:number` | The organizer | Corrects its `name` and `team` |
| `POST /rounds/:round_id/projects/:number/withdraw` | The organizer | Withdraws it, with a `reason` of 1 to 100 characters |
| `POST /rounds/:round_id/projects/:number/merge` | The organizer | Makes it a duplicate of the project numbered `into` |
| `POST /rounds/:round_id/projects/:number/reinstate` | The organizer | Makes it active, if it isn't already |
| `GET /rounds/:round_id/pledges` | An attendee | Shows their own `pledges`, those that are `suspended`, and the tokens they have `left` |
| `PUT /rounds/:round_id/pledges` | An attendee | Replaces their `pledges`, and keeps the suspended ones if they all fit |
| `POST /rounds/:round_id/close` | The organizer | Closes the round. With enough memory, the largest is counted in a second or two |
| `GET /rounds/:round_id/results` | An attendee | Shows each active project's award, and what's `unspent` |
| `GET /rounds/:round_id/projects/:number/breakdown` | Its team, or an organizer who has no pledges, even suspended ones | Shows how an active project's award came about |
| `GET /healthz` | Anyone | Says that the server is up |

A refusal looks like `{"error":"round_closed","message":"The round has closed."}`. A change to a
round may carry an `idempotency-key` header, so that it's safe to send again.

**A member may save changes under 5,000 different keys in 24 hours,** across all rounds. Past that, a new
key gets 429 `too_many`, and nothing is saved. Repeats under their earlier keys and changes with no key
still work. Each key's reply is kept in memory for those 24 hours, so 5,000 take about 8 MB with 24
pledges in each, and 36 MB with 200. **Many members together can still fill a small server,** and then
sign-ups get 503.

## What's proved, and what's tested

### Proved

**Of the count:**
- Each attendee's saved pledges and each active project are counted exactly once, and nothing from
  another round is.
- A project that's withdrawn or merged gets no award. The count goes as if a withdrawn project, and its
  duplicates, had never been entered.
- A project and its duplicates fare just as if they had been entered once, with all their teams as one
  team, and each person's pledges to them added up. Below, a project's team means that whole team.
- A project's backers, its tokens, and its match before and after the discount are as in steps 1 and
  2 at the top of this page, with each pair's part rounded down to a millionth of a token.
- A project earns no match and gets nothing unless two attendees from outside its team back it.
- What someone pledges to their own team makes no difference to any figure. Apart from that, it makes
  no difference who a backer is.
- The awards and the unspent remainder add up to the pot exactly, and no award is over the cap.
- Each project that earned a match gets the grant. If the pot can't cover every grant, they're cut
  equally, and by no more than they have to be. A project with no match gets nothing, whatever the grant.
- A project that would go over the cap gets the cap. The others get their grants, and share the rest in
  proportion to their matches.
- Shares are rounded down. The odd units go to the largest remainders, and in a tie to the project that
  was entered first.
- `share_of_pot` is what a project would get on top of its grant if there were no cap.
- With a grant of 0, the whole pot is shared by the matches alone, by the same rule as before there
  were grants.
- Money is left unspent only if every project that earned a match is at the cap.

**Of every route,** and checked again as each change is saved:
- Nobody's saved pledges add up to more than they were issued.
- Nobody can set another person's pledges. The organizer can discard them only by taking back all that
  person's tokens.
- Only a round's organizer issues its tokens, sets its teams and its projects' statuses, and closes it.
- A project is merged only if it has no duplicates, and only into an active one.
- A round's pot, cap and grant never change. After closing, nor do its tokens, teams, statuses or
  pledges, and its awards are saved at most once.

**Of reinstating:**
- Straight after a project is withdrawn or merged, reinstating it succeeds, and leaves every round's
  data as it was.

**Of the organizer key:**
- While a key is set, only exactly that key passes the check for opening a round. With none set, every
  member passes. Reading the setting and the header is only tested, and so is that no other route opens
  a round for a stranger.

**Of the replies:**
- An attendee's pledges are accepted if the round is open, and they're to different projects of that
  round, wouldn't be suspended, and are within their tokens. Any others are refused. They're saved as
  they were sent, and nothing changes but that attendee's pledges in that round.
- Their suspended pledges are all kept, after the new ones and in their earlier order, unless they sent
  none or the two together would be over their tokens. Then they're all discarded.
- They're read back as they were saved and in that order, with just the suspended ones under
  `suspended`. `left` is the tokens issued, less the pledges that aren't suspended.
- Once a round is counted, its results are shown to its attendees and nobody else. A breakdown is
  shown to the project's team, to an organizer who has no pledges, and to nobody else. So it's never
  shown to someone whose pledge that project counted.
- The results and a breakdown have the figures of the saved count, and agree on the award. A
  breakdown's matches are rounded up to whole tokens, and its steps add up to its match and its award.

**Of what the replies give away:**
- Other people's pledges make no difference to any reply or refusal, or to what a request saves, except
  through the count.
- Of the count, an attendee is told only the awards and what's unspent. A breakdown adds only that
  project's `backers`, its `tokens` (unless there's one backer), its `grant` and its `share_of_pot`. It
  also gives its match before and after the discount, and `all_matches`, but only in whole tokens.

That doesn't mean that nothing can be deduced. **The sums of money are exact, and can still give
amounts away, above all where backers are few or don't overlap.** Shares are in proportion to the
exact matches, so someone who can work out one match can work out the others. A test finds a pledge
in that way. With two or three backers, `tokens` and a rounded match may be enough by themselves. No
reply says whose pledge it was, though in a small round that may be plain, and a dishonest organizer
can find out, as the top of this page says.

### Where the proofs stop
- The proofs are about accounts, and not people. Someone with two accounts in a round can be both of a
  project's backers, or back it from one and read its breakdown from the other. It's up to the organizer
  to admit each person once, and to list each team in full.
- The proofs go by the terms, tokens, teams and statuses that are saved. Saving those as the organizer
  sent them is only tested.
- A proof of a reply is about the function that its handler calls. That the handler passes it the real
  caller and inputs, and sends its answer as the right JSON, is only tested.
- The proofs of what's given away cover the routes that src/privacy.stet lists, which today are all
  that touch a round. They say nothing of timing, panics or the operator, who can read the data.
- A round is counted in the background after it closes. That this happens, and that what's saved is
  what was counted, isn't proved. The next two sections say what's checked and tested.
- The proofs are about calls that don't panic. Signing in, the job queue and the store are the
  library's, and are taken on trust.

### Checked
The compiler checks that saved pledges are opened only for their owner, for the store's rules and for
the count, and that only the counting job counts a round. It also checks that the function which opens
a round can't be called without passing the key's check, and that only src/organizer_key.stet reads
the operator's key.

At run time, every count checks that its round has closed. Before it's saved, its projects, and each
one's backers and tokens, are compared with the round's saved pledges. The matches and awards aren't
worked out again. Arithmetic is checked for overflow.

### Only tested
- The whole server gives a plain model's HTTP statuses, awards and breakdowns, on generated rounds and
  on every way to merge three projects and withdraw one.
- How a project's status is shown, that a correction keeps it, which refusal comes first, and that data
  from before there were statuses still opens.
- That a round is opened with the grant that was sent and is shown with it, that a bad grant gets 400,
  and that data from before there were grants opens with a grant of 0.
- A larger match never gets a smaller award, whatever the grant.
- The order of the ballots makes no difference to the count, and the size of a lone backer's pledge
  shows only in the `tokens` that's withheld.
- Who may read a round's terms, its projects and its attendees, and that an attendee can always read
  their own pledges.
- That an organizer's valid changes are accepted, and saved as they were sent.
- While a key is set, no route lets a stranger store anything but accounts and sessions. The key is
  never saved, logged or sent back, and a bad one stops the service before it opens its data.
- The limit on a member's idempotency keys.
- Whoever can join can be admitted and put on a team, whatever their name.
- Requests that race, and that a round still gets counted after a crash or a disk fault.
- That a count which runs out of memory is never given up and holds up no other, and that a start with
  enough memory counts every closed round within a minute, even one that an earlier build gave up on.
- Nothing overflows in the largest match, or in the largest round, which test/run.stet counts.
