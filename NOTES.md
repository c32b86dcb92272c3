# Notes

## Rules that must always hold
1. A chair never carries more skiers than it has seats. Nor does it carry more than the `riders_per_chair` of the gate in force, except for one party, alone on it, that rule 2 keeps together.
2. A party that fits on one chair is split only if it agreed to use the singles lane.
3. Nobody takes a run above their ability, even if it's the only way home.
4. Every skier is in exactly one place at all times, and ends the day either at home or stranded.
5. Nobody is reported as stranded while their party could still get home.
6. No party rides for fun in a circle without skiing.
7. Everyone who joins a lane rides that lift. Nobody joins a lane at or after its closing time, or a singles lane that's shut.
8. An attendant is never at two lifts at once, and a lift never has two attendants.
9. A shift's gate is in force for exactly the time reported for it.
10. A chair's wasted seats are its empty ones, up to the number of skiers that it left waiting. A seat that's kept free counts like any other empty one.
11. Gate plans are compared on the same guests, and the same file and seed always give the same report.
12. A verdict never says that chairs are fuller or emptier unless "Filled" shows it. That column has to move by at least one percentage point, before rounding, and each day's share of seats filled has to pass the test for luck in the same direction.
13. Whenever two plans strand different totals over all the days, a verdict that compares them ends by saying so. If the change fails the test for luck, it gives both totals, this plan's first, and says that it may be luck. The "Stranded" column shows 0.0 only if nobody was stranded on any day, and `<0.1` for a mean that would round to that.

## Other rules
**Guests**
- A party regroups at every station, and only takes runs that its weakest skier can. So a strong skier is stranded with a weaker friend.
- A skier's speed on a descent is the mean of their own speed and a fresh random one.

**Choosing**
- Guests know when a lift closes and that it carries its last queue, but not its timetable.
- A party's time to spare at a lift runs from joining the lane until closing, even if the lift hasn't opened yet. It has its margin if that's more than `margin_minutes`. The posted wait counts toward when it reaches the far end, and so toward its time to spare at later lifts.
- At each station, a party picks the lift with the shortest posted wait, plus a random whim, among those that it can ski to. It takes any suitable run that leads there.
- It only picks a lift if, by the signs, it would board before its stay ends and could still get home, with its margin to spare at each lift. If no lift will do, it heads home, perhaps with no ride at all.
- A lift that it picks has to lead to skiing. A run within its ability starts at the far end, or can be reached from there by more lifts, with its margin to spare at each, by the signs. None of those may go downhill, or back to this lift's start. Its stay may end before it boards them.
- Unless it skis to the lift, that mustn't end at a station where it has been since its last run ended, or since arriving if it hasn't skied. That includes the foot of that run, and stations that it passed while heading home.
- Only a party that's heading home takes a lift that goes downhill. It may pick a lift again afterwards, even at its home station.
- A party heads home by the way that the signs make quickest, among those with its margin to spare at each lift. If there's none, it takes the one with the most to spare.
- If the signs rule out every way home, a party chooses again as the fastest skier would, meeting no queues. It's stranded once even that skier couldn't get there on runs within the party's ability.
- Signs show the main lane's wait, estimated from its length and the last 30 chairs. They show no wait until the first reading, which is taken at midnight.
- A party that agreed takes the singles lane only if it's open and looks quicker for all of it, judging by both lanes as they are. Nobody gives up on a queue.
- It judges the singles lane by the seats that the main lane left on each of the last 30 chairs, less those that were kept free on that chair. A chair that went over its limit left none. Before the first chair, parties and signs assume that every real seat is filled.

**Lifts**
- Guests may queue before a lift opens. Its first chair leaves as it opens.
- After closing, a lift keeps to the same timetable and the gate in force, however long its lanes take to empty.
- A chair's limit is its seats, or the `riders_per_chair` of the gate in force if that's less. Whether a party fits beside others, and how many singles board, go by the limit.
- A party that's larger than the lift's seats fills chairs to their limit at the front of the main lane, and the rest of it rides together on one more. That needs no agreement.
- A party that's over the limit but fits the seats is split in the same way if it agreed to use the singles lane, even at a lift that has none. Otherwise it waits until it's at the front and has an empty chair, and rides whole, with nobody else.
- With `singles_first_every` at 10, the singles lane loads first on the day's 10th chair, its 20th and so on, even in a shift that started later. If anyone boards from it, the main lane's first party only joins them if all of it that's still waiting fits. The parties behind only board by `look_ahead`, so at 0 none does.

**Shifts**
- Shifts go by the clock, whether or not the lift is open. They start and end before anything else in that second.
- The singles lane is shut while the gate in force has none, and during overtime. Those already in it stay, and still fill the seats that are left.
- A shift ends at `until`, unless someone is in the singles lane and the usual gate has none. Then it runs into overtime, and its gate loads on until one second after the last of them boards. That goes for singles left by an earlier shift too, even if this one's gate has no singles lane.
- A shift starts at `from`, or as soon after as its attendant isn't working at another lift. Moving takes no time. If it can't start before its `until`, it's missed.
- Starting a shift ends any overtime at that lift, and frees that attendant in the same second. Two attendants on overtime who are due to swap lifts both stay until one of them is free, and so does a ring of three or more.
- Guests don't know the roster.

**Reports**
- Waits are counted for each skier, from joining the queue or from the opening if that's later, until boarding.
- Chairs and rides after closing count like any others. "After closing" is how many skiers boarded from that lane at or after closing time.
- `compare` uses consecutive seeds, so `day --seed` shows any one of its days.
- A verdict's test for luck is a paired t-test over the days, at 99%. A wait has to pass it, and also to change by 10% and 15 seconds.
- A verdict's line on guests with no ride has no test for luck. It gives the totals over all the days, this plan's first, and follows the lines on waits.
- With no verdict, as after one day, only the "Stranded" column shows a difference in stranded guests, and only `day` shows who got no ride.
- A shift is late from `from` until it starts, and its overtime runs from `until` until it ends. A missed one is late by its whole length. Its riders are those who boarded from either lane while it was on.
- In `compare`, "Hours", "Late" and "Overtime" are a day's totals over all of a plan's shifts, averaged over the days. Hours are those really worked, overtime included.
- "Extra rides per hour" is the plan's rides less the first plan's, divided by its hours less the first plan's, from unrounded totals over all the days. It's `-` unless the plan worked longer than the first. A loss that rounds to nothing is `0.0`. Hours play no part in a verdict.

**The file**
- An unknown key is refused.
- `riders_per_chair` is a whole number from 1 to 4,000,000,000. Anything else, even `null`, is refused by a message that names the key.
- A shift needs a known lift, and an `until` that's after its `from`.
- The clock ticks in seconds, so a lift has at most 3,600 chairs an hour. A ride or a run takes from 0.1 minutes to a day, and any count but the guests is at most 4,000,000,000.
