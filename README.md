# Hackathon Matching Pot

An HTTP service that shares a sponsor's prize pot among a hackathon's projects, by its attendees'
sealed pledges. An organizer opens a round, issues tokens and enters the projects. Attendees pledge
their tokens in private. At closing:

1. Pledges to one's own team are set aside.
2. Each pair of backers who pledged `a` and `b` tokens to a project earns it `√a × √b`, divided by
   the number of projects that both of them back. The sum is the project's *match*.
3. The matches are scaled to the pot. Anything above the cap is shared among the other projects in
   the same way, until none is over. What no project can take is left unspent.

Money is a whole number of the currency's smallest unit, such as pesewas. NOTES.md has the choices
that SPEC.md left open, and the limits.

## Running it

    stet build
    tmp/main

It listens on `HOST` and `PORT` (127.0.0.1:8080), and keeps its data in the folder `DATA` (data/).
Its operator can read the pledges there. In another shell:

```sh
url=http://127.0.0.1:8080
field() { sed "s/.*\"$1\":\"\([^\"]*\)\".*/\1/"; }
join() { curl -s $url/join --json "{\"name\":\"$1\",\"password\":\"a long password\"}" | field token; }
call() { curl -s -H "Authorization: Bearer $1" -X $2 $url$3 ${4:+--json} ${4:+"$4"}; echo; }

org=$(join org) ama=$(join ama) esi=$(join esi) yaw=$(join yaw)
round=/rounds/$(call $org POST /rounds '{"name":"Accra","pot":500000,"cap":300000}' | field id)
for name in ama esi yaw; do call $org PUT $round/attendees/$name '{"tokens":100}'; done
call $org POST $round/projects '{"name":"Solar lamp","team":["ama"]}'
call $org POST $round/projects '{"name":"Trotro map","team":["esi"]}'

call $ama PUT $round/pledges '{"pledges":[{"project":2,"tokens":4}]}'
call $esi PUT $round/pledges '{"pledges":[{"project":1,"tokens":36}]}'
call $yaw PUT $round/pledges '{"pledges":[{"project":1,"tokens":16},{"project":2,"tokens":9}]}'

call $org POST $round/close; sleep 1
call $yaw GET $round/results
call $ama GET $round/projects/1/breakdown
```

Solar lamp earns 24 and Trotro map earns 6, so their shares are 400,000 and 100,000. The cap moves
100,000 from the first to the second, and the last call prints:

```json
{"project":1,"name":"Solar lamp","backers":2,"tokens":52,"match_before_discount":24.000000,"overlap_discount":0.000000,"match":24.000000,"all_matches":30.000000,"share_of_pot":400000,"redistributed":-100000,"award":300000}
```

## Routes

| Route | Who | What it does |
|-|-|-|
| `POST /join`, `POST /login` | Anyone | Takes a `name` and a `password`, and returns a bearer `token` |
| `POST /logout` | A member | Ends the session |
| `POST /rounds` | A member | Opens a round with a `name`, a `pot` and a `cap`, as its organizer |
| `GET /rounds` | A member | Lists their rounds, `limit` at a time. Pass `next` as `from` for more |
| `GET /rounds/:round` | An attendee | Shows its terms and its `status`: `open`, `counting` or `closed` |
| `GET /rounds/:round/attendees` | The organizer | Lists who was issued how many tokens |
| `PUT /rounds/:round/attendees/:name` | The organizer | Admits a member with `tokens`, or raises their total to that |
| `DELETE /rounds/:round/attendees/:name/tokens` | The organizer | Takes back all their tokens, and discards their pledges |
| `GET /rounds/:round/projects` | An attendee | Lists the projects and their teams |
| `POST /rounds/:round/projects` | The organizer | Enters a project with a `name` and a `team` |
| `PUT /rounds/:round/projects/:number` | The organizer | Corrects its `name` and `team` |
| `GET /rounds/:round/pledges` | An attendee | Shows their own pledges, and the tokens they have `left` |
| `PUT /rounds/:round/pledges` | An attendee | Replaces all their `pledges` |
| `POST /rounds/:round/close` | The organizer | Closes the round. Counting takes about a second at most |
| `GET /rounds/:round/results` | An attendee | Shows every award, and what's `unspent` |
| `GET /rounds/:round/projects/:number/breakdown` | Its team, or an organizer who has no pledges | Shows how its award came about |
| `GET /healthz` | Anyone | Says that the server is up |

A refusal looks like `{"error":"round_closed","message":"The round has closed."}`. A change to a
round may carry an `idempotency-key` header, so that it's safe to send again.

## What's proved, and what's tested

**Proved of the count,** for any pledges and teams that it's given:
- The awards and the unspent remainder add up to the pot exactly, and no award is over the cap.
- A project's match is the sum in step 2, with each pair's part rounded down and with pledges to
  one's own team taken as 0.
- A project gets nothing unless two people from outside its team back it.
- Money is left unspent only if every project that earned a match is at the cap.
- A project below the cap gets as much for its match as any other, give or take a unit each.

**Proved of every route,** and checked again as each change is saved:
- Nobody's saved pledges add up to more than they were issued.
- Only their owner can set someone's pledges. They're discarded only along with all their tokens.
- Only a round's organizer issues its tokens, sets its teams and closes it.
- A round's pot and cap never change. After closing, nor do its tokens, teams or pledges, and its
  awards are saved at most once.

The compiler checks that saved pledges are opened only for their owner, for those checks and for the
count. That the round has closed is checked on every count.

**Only tested:** gathering a round's pledges and teams for the count, the figures in a breakdown, who
may read what, that replies don't give a pledge away, requests that race, and that a round still gets
counted after a crash or a disk fault. So is that the arithmetic doesn't overflow, which is also
checked at run time: test/run.stet counts a round of the largest size. Signing in and the store are
the library's, and are taken on trust.
