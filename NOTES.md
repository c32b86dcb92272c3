# Notes

## Open questions
SPEC.md is a short brief. These are the guesses that would most change the results.

- **What happens to the queue at closing time?** It's turned away. A resort that loads everyone who is already in line would strand fewer guests than this reports.
- **Must a guest get back to the station where they arrived?** Yes. There's no ski bus, so a guest who can only reach another village is stranded.
- **How is a party that's larger than a chair loaded?** It takes whole chairs at the front of the main lane, and the rest of it rides together on one more. That needs no agreement.

## Rules that must always hold
1. A chair never carries more skiers than it has seats.
2. A party that fits on one chair is split only if it agreed to use the singles lane.
3. Nobody takes a run above their ability, even if it's the only way home.
4. Every skier is in exactly one place at all times, and ends the day either at home or stranded.
5. Nobody is reported as stranded while they could still get home.
6. Gate plans are compared on the same guests, and the same file and seed always give the same report.
