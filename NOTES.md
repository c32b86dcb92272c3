# Notes

## Open questions
SPEC.md is a short brief. These are the guesses that would most change the results.

- **What happens to the queue at closing time?** It's turned away. A resort that loads everyone who is already in line would strand fewer guests than this reports. In the example's first 10 days under `today`, every stranded guest had been turned away from a queue.
- **Must a guest get back to the station where they arrived?** Yes. There's no ski bus, so a guest who can only reach another village is stranded.
- **Is a strong skier stranded with their friends?** Yes. A party stays together, so rule 5 is read for the party: all of it is stranded if its weakest skier has no way home, even where the others could ski home alone.
- **How is a party that's larger than a chair loaded?** It takes whole chairs at the front of the main lane, and the rest of it rides together on one more. That needs no agreement.
- **On the singles lane's turn, may the main lane's first party take the seats that are left?** Not at `look_ahead` 0, so one single can have a six-seater while a pair waits. That counts against such plans: with a turn on every third chair the example fills 63% of its seats, and would fill 66% if the pair could board.
- **Do guests know when a lift's last chair leaves?** No, they only know when it closes. That suits a chairlift, but a cable car that leaves every 30 minutes strands guests who come after its last trip, unless `margin_minutes` covers the gap.
- **Should a verdict warn of any rise in stranded guests?** It only names one that passes the t-test. Strandings come in bursts on a few days, so a large change can go unnamed, as the example's fall from 64.2 a day to 0.0 does. And its `singles` plan, which strands nobody in 10 days, strands 3.5 a day over 1,000.

## Rules that must always hold
1. A chair never carries more skiers than it has seats.
2. A party that fits on one chair is split only if it agreed to use the singles lane.
3. Nobody takes a run above their ability, even if it's the only way home.
4. Every skier is in exactly one place at all times, and ends the day either at home or stranded.
5. Nobody is reported as stranded while they could still get home.
6. Gate plans are compared on the same guests, and the same file and seed always give the same report.

## Other rules
**Guests**
- A wave brings exactly its number of guests, so its last party may be smaller than any listed size.
- Someone who skis alone always agrees to the singles lane.
- A party regroups at every station, and only takes runs that its weakest skier can.
- A skier's speed on a descent is the mean of their own speed and a fresh random one.

**Choosing**
- At each station, a party picks the lift with the shortest posted wait, plus a random whim, among those that it can ski to. It takes any suitable run that leads there.
- It only picks a lift if, by the signs, it would board before its stay ends and could still get home, with its margin to spare at each lift. If no lift will do, it heads home, perhaps with no ride at all.
- A lift that goes downhill is only used to get home.
- A party heads home by the way that the signs make quickest, among those with its margin to spare at each lift. If there's none, it takes the one with the most to spare.
- If the signs rule out every way home, a party chooses again as the fastest skier would, meeting no queues. It's stranded once even that skier couldn't get there on runs within the party's ability.
- Signs show the main lane's wait, estimated from its length and the last 30 chairs. They show no wait until the first reading, which is taken at midnight.
- A party that agreed takes the singles lane only if that looks quicker for all of it, judging by both lanes as they are. Nobody changes lanes or gives up on a queue.

**Lifts**
- Guests may queue before a lift opens. Its first chair leaves as it opens, and its last one before it closes.
- With `singles_first_every` at 10, the singles lane loads first on the 10th chair, the 20th and so on. If anyone boards from it, the main lane only gets the other seats by `look_ahead`.
- A lift runs on after closing for the rest of a party that has begun to board.

**Reports**
- Waits are counted for each skier, from joining the queue or from the opening if that's later, until boarding or being turned away.
- A chair's wasted seats are its empty ones, up to the number of skiers that it left waiting.
- `compare` shows 0.0 stranded only if nobody was on any of its days. A mean that would round to that is shown as `<0.1`.
- `compare` uses consecutive seeds, so `day --seed` shows any one of its days.
- A verdict only names a change that passes a paired t-test over the days, at 99%. A wait also has to change by 10% and 15 seconds, and "fills chairs" takes 2% more riders.

**The file**
- An unknown key is refused.
- The clock ticks in seconds, so a lift has at most 3,600 chairs an hour. A ride or a run takes from 0.1 minutes to a day, and a count is at most 4,000,000,000.
