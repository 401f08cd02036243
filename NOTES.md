# Notes

## What must always hold
1. The awards and the unspent remainder add up to the pot exactly.
2. No award, with its grant, is more than the cap.
3. A pledge to my own team earns it no match. A project's team includes its duplicates' teams.
4. A project's lone backer earns it no match.
5. Nobody pledges more tokens than they were issued, whatever is withdrawn, merged, kept or reinstated.
6. Nobody else can read or set my pledges. The organizer can only discard them, with all my tokens.
7. Once a round closes, its pledges, its teams, its projects' statuses and its awards never change.
8. Before the count, no reply depends on anyone else's pledges. After it, an attendee is told only the
   awards and what's unspent. A breakdown adds only that project's number of backers, its tokens
   (unless there's one backer), its match before and after the discount, its grant, its share before
   the cap, and the sum of all the matches. Of any match, it shows only whole tokens, rounded up.
9. Nobody is shown the breakdown of a project that counted a pledge of theirs.
10. A round's count takes each of its ballots and active projects once, and none from another round.
11. A breakdown has the figures that were counted, apart from that rounding, and the same award as the
    results. Its steps add up to its match and to its award. How it's shown never alters an award.
12. An attendee's pledges in an open round are accepted, and saved as they were sent, if they're to
    different projects of that round, none would be suspended, and they're within their tokens.
13. Whoever can join can be admitted to a round, and put on a team, by the name that they joined with.
14. While `ORGANIZER_KEY` is set, nobody opens a round without it.
15. That key is never saved, logged or sent back.
16. Apart from project numbers, every award and breakdown is just what it would be if withdrawn
    projects and their duplicates had never been entered, and each other project and its duplicates
    had been entered once.
17. Withdrawing or merging a project and then reinstating it, with nothing between, leaves everything
    as it was.
18. With a grant of 0, every award and every figure in a breakdown is as it was before there were grants.
19. A project that earned no match gets nothing, whatever the grant.
20. A round's grant is at most its cap, and never changes.
21. Every closed round gets its awards once there's memory to count it, just once, and the same as if it
    had been counted straight away.
22. Sending pledges loses my suspended ones only if I send none, or need their tokens.
23. If the pot can't cover every grant, each project that earned a match gets the same smaller one: the
    pot divided by their number, rounded down. The round and its results show the grant that was set,
    and a breakdown shows the one that was paid.

## Other rules
- While a key is set, a member whose `organizer-key` is missing, wrong or sent twice gets 403
  `organizer_key_needed` from `POST /rounds`. That comes before any fault in the body, and goes for a
  repeat under an `idempotency-key` too. Wrong guesses aren't limited.
- While no key is set, any member may organize rounds, and the header is ignored.
- An organizer may admit any other member without asking them.
- The organizer is an attendee from the start, with no tokens until they issue themselves some.
- To someone who isn't in a round, it gets 404. An attendee or a project is never removed.
- An attendee's tokens can't be lowered, only taken back in full. A refusal that depended on their
  pledges would tell the organizer how much they had pledged.
- Everyone on a team is an attendee, perhaps with 0 tokens, and may be on several teams. The count
  goes by the teams as they are at closing.
- The organizer is trusted to say who attended and who is on a team, and can correct a project's name
  and team until closing. Its pledges stay with it. The service can't tell that two accounts are one
  person, or that a team has an unlisted member. Nor does it check whose a name is, and two names can
  look alike.
- A project that's entered twice, as by a retry without an `idempotency-key`, is two projects until
  the organizer merges them: its backers are split between them, and each has its own cap and grant.
- Correcting a project leaves its status as it is. To change a `reason` or an `into`, reinstate the
  project first. Nothing is kept of an earlier status.
- The 409 `not_active` for a breakdown comes before any 403, and even while the round is open or is
  being counted.
- A round has no deadline. It closes when its organizer says so, and can't be opened again.
- A count that fails is tried again after a second, and then less often, down to every ten minutes. It
  delays no other round's count. While the store is full, a count's awards wait for room.
- The 409 `counting` has the same message for every round, whether or not its count has failed.
- A cap may be more than the pot, and then limits nothing. A grant within such a cap may be too.
- Tokens aren't money. They only steer the pot, and an award is all that a project gets.
- A pledge to one's own team spends tokens, and counts for nothing. It doesn't stop another backer
  from being alone, or add to the projects that a pair share.
- What a pair earns a project is divided by the number of projects that both of them back, and rounded
  down to a millionth of a token. So a pair who share one project count in full, and two friends who
  each give it 100 tokens earn more than eight people who each give another 3.
- Matches are scaled up as well as down. Money is left unspent only when every project that earned a
  match is at the cap, or none earned one. So if nobody else pledges, two pledges of one token win all
  that the cap allows.
- Shares are rounded down to whole units. The odd units go to the largest remainders, and in a tie to
  the project that was entered first. That goes by its own number, even if a duplicate's is lower. A
  breakdown's `redistributed` includes any change in the odd units.
- A breakdown leaves out the team's own pledges, and its `tokens` is null if there's one backer.
- A small discount may show as an `overlap_discount` of 0, and the matches that teams are shown may add
  up to more than `all_matches`.
- An organizer who has pledges in a round gets 403 for the breakdowns of teams that they aren't on.
- A member's name has up to 64 bytes, and its case is ignored. It can't have a slash, or an @ after
  its first character, so it's never an email address.
- Only a change that's saved uses up one of a member's 5,000 idempotency keys, and each comes back 24
  hours later. Signing up, and logging in or out, ignore the key.
- An account can't be renamed or deleted, and a forgotten password can't be reset.
- Limits: a member organizes 100 rounds. A round has 1,000 attendees, counting its organizer, and 200
  projects. A team has 1 to 50 members, and a round's or a project's name has 1 to 100 characters. An
  attendee has up to 1,000 tokens, and a pledge is a whole number of them from 1 up. A pot or a cap
  is 1 to 1,000,000,000,000. One address may make 2,000 sign-ups an hour.
