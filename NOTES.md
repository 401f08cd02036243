# Notes

## Open questions
SPEC.md leaves these open. Each has the answer that the service gives today.

- **How much less does a pair count?** What a pair earns a project is divided by the number of
  projects that both of them back. So a pair who share one project count in full.
- **Does a pledge to one's own team count as backing?** No. It spends tokens, and is otherwise left
  out. It doesn't stop another backer from being alone, or add to the projects that a pair share.
- **Are tokens money?** No. They only steer the pot, and an award is all that a project gets.
- **Are matches scaled up, as well as down?** Yes. Money is left unspent only when every project
  that earned a match is at the cap, or none earned one.
- **Who says who attended, and who is on a team?** The round's organizer, who is trusted with both.
  The service can't tell that two accounts are one person, or that a team has an unlisted member.
- **Are pledges unsealed at closing?** No. A team sees its totals, and never who pledged. If a
  project has very few backers, its totals may still let someone work out what one of them pledged.

## What must always hold
1. The awards and the unspent remainder add up to the pot exactly.
2. No award is more than the cap.
3. A pledge to my own team earns it no match.
4. A project's lone backer earns it no match.
5. Nobody pledges more tokens than they were issued.
6. Nobody else can read or change my pledges, not even the organizer.
7. Once a round closes, its pledges, its teams and its awards never change.
