# Reviews

## 2027-01-08, at 8d7d77f: no bug found

### What I tried, on the built server
- **The count:** 600 random rounds against a model of my own, with ties, merges, withdrawals, pots from
  1 to 10^12, and grants at 0, at the cap and more than the pot can cover. Every award and breakdown
  agreed. README.md's two example rounds print what it says.
- **The largest round** (1,000 attendees who back all 200 projects) was counted in 0.5 s. Eight of them,
  closed together and killed while counting, were all done within 2 s.
- **Strangers and repeats:** a round's routes with no session, as an outsider and as a plain attendee;
  good and bad organizer keys; an `idempotency-key` reused by another caller, round or body; odd grants,
  bodies, cursors and names.
- **Callers at once:** 25 rounds in which 30 people pledged while the organizer withdrew, merged and
  closed from three connections. Each count was of just the last pledges that had been accepted.
- **The upgrade:** 20 rounds saved by the last build without grants kept all their figures.
- **The data folder:** damaged, cut short, replaced while in use, behind a link, and opened twice. Each
  either worked or was refused. After a kill, a file that's cut short loses its last writes, and the
  server starts with a line about it in the log.

I didn't try timing leaks.

### For the owner to decide
README.md or NOTES.md names each of these gaps, so none is a bug. I saw each one, and it could hurt
someone.

1. **Should two tokens earn a whole grant?** With a pot and a cap of 1,000, twenty people gave one
   project 100 tokens each, and two gave another 1 each. With no grant, the awards were 1,000 and 0.
   With a grant of 400, they were 600 and 400. A team needs only two friends for that.
2. **Should a grant that's too large wipe out the pledges?** With 120 people, 24 teams and a pot of
   5,000,000, awards ran from 2,393 to 1,000,000. With a grant of 250,000, they were all from 208,333 to
   208,338. Nothing warns the organizer, and the grant can't be changed. The results still said `grant`
   250,000, which nobody got. This is NOTES.md's open question.
3. **Should an organizer be able to unseal a ballot?** It takes no friend, though README.md said so. Kofi
   admitted a second account of his own, which pledged 1 to each project. Just before closing, he put
   everyone but it and Esi on every team. The breakdowns' `tokens` gave her whole ballot: 37, 11 and 52.
   With no second account, `backers` still told him which projects she had backed. It spoils the awards,
   and attendees can see the changed teams, but only once it's too late.
4. **Are the exact awards private enough?** Ama pledged 1 to each of two projects, and each had one other
   backer. From the results alone, of the 10,000 pairs of pledges that those two could have made, just
   36 and 37 (the real one) or 72 and 74 fitted. In ten rounds of 120 people, 21 of the 240 projects had
   two backers, and a breakdown's `tokens` and match left from 1 to 7 possible pairs of amounts.
5. **Should sending pledges discard suspended ones?** In the ticket's trial round, project 3 was withdrawn
   by mistake, and Esi sent her other two pledges again unchanged. That discarded her 25 for it, so once
   it was reinstated it had a lone backer, and got 0 where it would have got 526.
6. **Should the service run with no `ORGANIZER_KEY`?** With none set and 128 MB of memory, strangers
   filled it in 5 s, within the quotas. Another organizer's close then got 507.
7. **Should names that look alike be refused?** `аma`, with a Cyrillic а, joined beside `ama`, and was
   issued tokens. An organizer who copies a name from a message can't tell them apart.

## 2027-01-08, at e6127f2: one bug

This review looked where the one above didn't.

### Bug: a round that closes while memory is short can be left uncounted for good
**Input.** Start the built server with `STET_MEMORY=64M` and a key, and sign up 1,000 people. Run three
rounds, each after the last has been counted. Each has all 1,000 attendees with 1,000 tokens, and 200
projects with teams of one, and everyone pledges 5 to every project. Every request succeeds, with no 507,
and the third close gets 202. Let 80 hours pass, and then restart with `STET_MEMORY=2G`. (I moved the date
that the server saw forward, 4 hours at a time. The build was unchanged.)

**The right answer.** The third round gets its awards, at the latest once there's memory to count it.
SPEC.md shares the pot at closing, and README.md says that counting takes about a second at most.

**What it did.**
- The round stayed `counting`. Its results got 409 `counting`, "Try again in a moment", and `/healthz`
  said ok. The log said that each try "ran out of memory". A restart with 64 MB didn't help, though the
  server then reported only 32 MB in use.
- After 72 hours, the log said "gave up on … in counts after 26 tries".
- **With 2 GB it was never counted,** in ten more days or after another restart, while a new round was
  counted. Closing it again got 409 `round_closed`. No route gets its teams their awards or breakdowns.
- On a copy of the same data, restarting with 2 GB after 48 hours did get it counted.

It doesn't need the largest round, or so small a server. Each of these rounds was accepted in full, and
was still `counting` two minutes after its close. A plain restart then got it counted.

| `STET_MEMORY` | Projects that each of the 1,000 backs | The round that stuck |
|-|-|-|
| 128M | 5 | 123rd |
| 128M | 200 | 6th |
| 256M | 200 | 15th |
| 512M | 200 | 34th |

Rounds of 120 people and 24 projects didn't stick. With 64 MB, 670 were counted, and the next got 507.

### What else I tried, and found no bug in
- **A disk that fills just after a close,** for four days, in a simulation. The round was counted once
  there was room.
- **Timing leaks:** six of an organizer's requests, 1,500 times each, while Ama had 0, 3 or 200 pledges.
  The medians differed by 45 µs at most, which is well within the spread of single calls. The largest was
  for taking back her tokens, which an organizer can time only once for a ballot.
- **Leaks from a full server:** issuing and taking back tokens got the same status whatever was pledged.
- **Names:** about 50 with dots, escapes, invisible characters, combining accents, or letters whose size
  changes with their case. Whoever could join could log in, be admitted and be put on a team.
- **Sessions, repeats and lists:** 1,000 sign-ups from 300 connections; a repeat from a session that had
  logged out before a kill; repeats of the largest ballot; and 501 rounds in pages of four sizes.
- **Strangers, with a key set:** 2,248 accounts with 20 sessions each didn't fill a server of 64 MB.

### For the owner to decide
These are the library's ways of holding off callers, or gaps that NOTES.md names, so none is a bug. I saw
each one, with a key set.

8. **Should someone at the venue be able to stop a person from logging in?** While four connections
   guessed Kofi's password, his right one got 429 from the same address, three times out of three. His
   session still worked, and so did another address. A rival's backer could be kept from pledging that way.
9. **Should one person be able to hold up sign-ups?** A stranger used an address's 2,000 in 7 s, and Ama
   then got 429 from it. One comes back every 2 s, to whoever asks first. And with 128 MB, an attendee
   saved her 24 pledges 73,540 times in 80 s, each under a new `idempotency-key`. Sign-ups from another
   address then got 503, for the minute that I watched. Others could still log in, pledge and close.
10. **Should an organizer be able to remove someone who was admitted by mistake?** Kofi admitted `amma`, a
    stranger, and then took the tokens back. She could still read the teams and the results.
