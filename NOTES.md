# Notes

## What must always hold
1. The awards and the unspent remainder add up to the pot exactly.
2. A project with no match gets nothing. Every other is paid the same grant, and its award, with that
   grant, is at most the cap. That grant is the round's, which is at most the cap, unless the pot can't
   cover them all. Then it's the pot divided by their number, rounded down.
3. A project earns no match from a lone backer, or from its own team, which includes its duplicates' teams.
4. A round's count takes each of its ballots and active projects once, and none from another round. Apart
   from project numbers, every award and breakdown is just what it would be if withdrawn projects and
   their duplicates had never been entered, and each other project and its duplicates had been entered once.
5. Every closed round gets its awards once there's memory to count it, just once, and the same as if it
   had been counted straight away.
6. A round's pot, cap and grant never change. Once it closes, nor do its pledges, its teams, its projects'
   statuses or its awards.
7. A breakdown has the figures that were counted, with its matches rounded up and the grant that was paid,
   and the same award as the results. Its steps add up to its match and to its award. How it's shown never
   alters an award.
8. Nobody pledges more tokens than they were issued, whatever is withdrawn, merged, kept or reinstated.
9. My pledges in an open round are accepted, and saved as I sent them, if they're to different projects of
   that round, none would be suspended, and they're within my tokens. Sending them loses my suspended ones
   only if I send none, or need their tokens.
10. Nobody else can read or set my pledges. The organizer can only discard them, with all my tokens.
11. Before the count, no reply depends on anyone else's pledges. After it, an attendee is told only the
    awards and what's unspent. A breakdown adds only that project's number of backers, its tokens (unless
    there's one backer), its match before and after the discount, its grant, its share before the cap, and
    the sum of all the matches. Of any match, it shows only whole tokens. Nobody is shown the breakdown of
    a project that counted a pledge of theirs.
12. Withdrawing or merging a project and then reinstating it, with nothing between, leaves everything as
    it was.
13. Whoever can join can be admitted to a round, and put on a team, by the name that they joined with.
14. While `ORGANIZER_KEY` is set, nobody opens a round without it. It's never saved, logged or sent back.

## Other rules

### Accounts and keys
- A member's name has up to 64 bytes, and its case is ignored. It can't have a slash, or an @ after its
  first character.
- An account can't be renamed or deleted, and a forgotten password can't be reset.
- While a key is set, a member whose `organizer-key` is missing, wrong or sent twice gets 403
  `organizer_key_needed` from `POST /rounds`. That comes before any fault in the body, and goes for a
  repeat under an `idempotency-key` too. Wrong guesses aren't limited. With no key set, the header is ignored.
- Only a change that's saved uses up one of a member's idempotency keys, and each comes back 24 hours
  later. Signing up, and logging in or out, ignore the key.

### Rounds and attendees
- A round has no deadline, and can't be opened again once it has closed.
- A cap may be more than the pot, and then limits nothing. A grant within such a cap may be too.
- To someone who isn't in a round, it gets 404.
- An organizer may admit any other member without asking them.
- The organizer is an attendee from the start, with no tokens until they issue themselves some.
- Lowering an attendee's tokens is refused, whatever they've pledged. A refusal that depended on their
  pledges would tell the organizer how much those came to.
- Tokens aren't money. They only steer the pot, and an award is all that a project gets.

### Projects
- Everyone on a team is an attendee, perhaps with 0 tokens, and may be on several teams. The count goes by
  the teams as they are at closing.
- A project that's entered twice, as by a retry without an `idempotency-key`, is two projects until the
  organizer merges them: its backers are split between them, and each has its own cap and grant.
- To change a `reason` or an `into`, reinstate the project first. Nothing is kept of an earlier status.

### The count
- A pledge to one's own team spends tokens. It doesn't stop another backer from being alone, or add to the
  projects that a pair share.
- A pair who share just one project count in full, so two friends who each give it 100 tokens earn more
  than eight people who each give another 3.
- Matches are scaled up as well as down. So if nobody else pledges, two pledges of one token win all that
  the cap allows.
- A count that fails is tried again after a second, and then less often, down to every ten minutes. While
  the store is full, a count's awards wait for room.
- The 409 `counting` has the same message for every round, whether or not its count has failed.

### Breakdowns
- A breakdown leaves out the team's own pledges, and its `tokens` is null if there's one backer.
- Its `redistributed` includes any change in the odd units.
- A small discount may show as an `overlap_discount` of 0, and the matches that teams are shown may add up
  to more than `all_matches`.
- An attendee who may not see a breakdown gets 403. The 409 `not_active` comes before that, and even while
  the round is open or is being counted.

### Limits
- A member organizes up to 100 rounds.
- A round has up to 1,000 attendees, counting its organizer, and 200 projects, whatever their statuses.
- A team has 1 to 50 members, and a round's or a project's name has 1 to 100 characters.
- An attendee has up to 1,000 tokens, and a pledge is a whole number of them from 1 up.
- A pot or a cap is 1 to 1,000,000,000,000.

### The data folder
- If a data file is cut short after a kill, its last writes are lost. The service still starts, and says so
  in its log.
