# Reviews

## 2027-01-08, at 8d7d77f: no bug found

### What I tried, on the built server
- **The count:** 600 random rounds against a model of my own, with ties, merges, withdrawals, pots from
  1 to 10^12, and grants at 0, at the cap and more than the pot can cover. Every award and breakdown
  agreed. README.md's two example rounds print what it says.
- **The largest round** (1,000 attendees who back all 200 projects) was counted in 0.5 s. Eight of them,
  closed together and killed while counting, were all done within 2 s.
- **Strangers and repeats:** a round's routes with no session, as an outsider and as a plain attendee;
  good and bad organizer keys; an `idempotency-key` reused by another caller, round or body; odd grants,
  bodies, cursors and names.
- **Callers at once:** 25 rounds in which 30 people pledged while the organizer withdrew, merged and
  closed from three connections. Each count was of just the last pledges that had been accepted.
- **The upgrade:** 20 rounds saved by the last build without grants kept all their figures.
- **The data folder:** damaged, cut short, replaced while in use, behind a link, and opened twice. Each
  either worked or was refused. After a kill, a file that's cut short loses its last writes, and the
  server starts with a line about it in the log.

I didn't try timing leaks.

### For the owner to decide
README.md or NOTES.md names each of these gaps, so none is a bug. I saw each one, and it could hurt
someone.

1. **Should two tokens earn a whole grant?** With a pot and a cap of 1,000, twenty people gave one
   project 100 tokens each, and two gave another 1 each. With no grant, the awards were 1,000 and 0.
   With a grant of 400, they were 600 and 400. A team needs only two friends for that.
2. **Should a grant that's too large wipe out the pledges?** With 120 people, 24 teams and a pot of
   5,000,000, awards ran from 2,393 to 1,000,000. With a grant of 250,000, they were all from 208,333 to
   208,338. Nothing warns the organizer, and the grant can't be changed. The results still said `grant`
   250,000, which nobody got. This is NOTES.md's open question.
3. **Should an organizer be able to unseal a ballot?** It takes no friend, though README.md said so. Kofi
   admitted a second account of his own, which pledged 1 to each project. Just before closing, he put
   everyone but it and Esi on every team. The breakdowns' `tokens` gave her whole ballot: 37, 11 and 52.
   With no second account, `backers` still told him which projects she had backed. It spoils the awards,
   and attendees can see the changed teams, but only once it's too late.
4. **Are the exact awards private enough?** Ama pledged 1 to each of two projects, and each had one other
   backer. From the results alone, of the 10,000 pairs of pledges that those two could have made, just
   36 and 37 (the real one) or 72 and 74 fitted. In ten rounds of 120 people, 21 of the 240 projects had
   two backers, and a breakdown's `tokens` and match left from 1 to 7 possible pairs of amounts.
5. **Should sending pledges discard suspended ones?** In the ticket's trial round, project 3 was withdrawn
   by mistake, and Esi sent her other two pledges again unchanged. That discarded her 25 for it, so once
   it was reinstated it had a lone backer, and got 0 where it would have got 526.
6. **Should the service run with no `ORGANIZER_KEY`?** With none set and 128 MB of memory, strangers
   filled it in 5 s, within the quotas. Another organizer's close then got 507.
7. **Should names that look alike be refused?** `аma`, with a Cyrillic а, joined beside `ama`, and was
   issued tokens. An organizer who copies a name from a message can't tell them apart.
