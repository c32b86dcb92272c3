# Reviews

Each review describes the program at the commit that it names. Both bugs below have since been fixed, and the owner has decided every question, as README.md and NOTES.md now say.

## 2027-01-07, at 2e904db
One bug was found. The program wasn't changed.

### Bug: a verdict can say "Fills chairs" of the plan whose chairs are emptier
**Input.** Copy test/data/limit-four-of-six.json. Set the wave's `guests` to 100 and the run's `minutes` to 2, add this plan after `held`, and run `compare`:

    { "name": "staffed", "shifts": [
      { "attendant": "A", "lift": "East", "from": "09:00", "until": "09:10", "gate": { "look_ahead": 4 } }
    ] }

**What it did,** leaving out the tables between:

    Plan     Filled  Empty seats  Wasted seats  Wait  Rides per guest  Stranded
    held        67%           56            54  12.6              1.1       0.0
    staffed     50%          116           110  12.9              1.2       0.0

    staffed: Fills chairs. Makes no clear difference to the queues.

With the plans in the other order, it says `held: Leaves chairs emptier.`

**The right answer** doesn't say that `staffed` fills chairs, or that `held` leaves them emptier. `staffed` carries 118 riders on 39 chairs and `held` 112 on 28, so it has twice the empty seats and twice the wasted ones. Whether a rule fills chairs is the question that SPEC.md asks, and the verdict is the opposite of the table above it. NOTES.md says that "fills chairs" takes 2% more riders, which is met here, but no owner would call these chairs fuller.

**Other cases:**
- It needs no `riders_per_chair`. At one crowded six-seater, a plan that took "Filled" from 94% to 36% got "Fills chairs". Of 4,000 verdicts at small random resorts, 14 went against the table. None did at 150 variants of the example.
- A sure change can be missed too. In the same file, change only the plans, to `{ "name": "today" }` and `{ "name": "share", "gate": { "look_ahead": 4 } }`. "Filled" goes from 33% to 73% and wasted seats from 82 to 0, with no luck involved, yet it says "Doesn't clearly fill chairs".

### For the owner to decide
These follow README.md or NOTES.md, but could mislead a manager. Each was seen at the example resort, with seed 1.

1. **Should a guest stand in the singles lane all day?** Nobody changes lanes, even if theirs gets no seats. With only pairs, twice the guests and the gate `{ "singles_lane": true, "look_ahead": 4 }`, the median wait at Dorfbahn is 438 minutes for singles and 13 in the main lane. With the example's own guests and `"riders_per_chair": 1` in that gate, all 77 of its singles board after closing. As a shift there from 10:00 to 11:00, that gate runs 295 minutes over and holds the lift back until 15:55. At 2 riders it runs 35 minutes over, and at 4, 18.
2. **Should a report say how many chairs went over `riders_per_chair`?** That they may is NOTES.md's open question, but no table shows it. With only that key in the gate, 846 of the 3,376 chairs that carried anyone at Dorfbahn go over a limit of 2, and 154 of 3,290 over a limit of 4.
3. **Should `compare` itself warn that a usual gate counts no hours?** Give a plan the usual gate `{ "singles_lane": true, "look_ahead": 4 }` and one shift from 05:00 to 06:00, when every lift is shut. That hour is credited with 15,299.9 extra rides over `today`.
4. **Should attendants' names that look alike be refused?** `"Alpha"` and `"Alpha "`, or Unicode's two spellings of `"Zoë"`, may work two lifts in the same hours. `day` then shows what looks like one person at both.

### What else was tried, with no fault found
- The 22 given cases, through the built program.
- 2,000 random resorts with shifts, limits and downhill lifts. A separate script replayed `moves` and checked who boarded each chair, seats, abilities, each guest's chain of places, shut lanes, attendants' overlaps, that no stranded party had a way home, and `day`'s counts of chairs, riders, empty seats and stranded guests.
- Files that are empty, cut short, doubled, deeply nested, not UTF-8, or have a byte order mark or CR LF; a link, a pipe and a folder; repeated and misspelled keys; odd names and times; 14 values for `riders_per_chair`; and bad options.
- Size. 50,000 guests at 60 lifts take 1 to 2 seconds for `day` or `moves`, and 12 seconds and 270 MB to compare two plans on ten days. 50,000 in one lane with the largest `look_ahead` take under a second, and 1,000 days of the example 17 seconds. Crowds near the file's limit of four billion weren't tried.

## 2027-01-07, second review, at 35857da
This one looked mostly at where guests choose to go, and at the reported waits. One new bug was found. The program wasn't changed, so the bug above is still open too.

### Bug: guests ride laps on a downhill lift, which is only for getting home
**Input.** Add this to the end of `lifts` in examples/alp-sura.json, and run `moves` and `day`:

    { "name": "Horn down", "from": "Horn", "to": "Sattel", "seats": 4,
      "chairs_per_hour": 240, "minutes": 6.5, "opens": "09:00", "closes": "16:00" }

**What it did.** Guest 921, a blue skier, goes up Hornlift and back by "Horn down" five times in a row from 09:14 to 10:27, without skiing, and doesn't go home until 15:57. Of that lift's 1,518 rides, 1,374 are by guests who later go up again. All count as rides, so blue skiers go from the fewest rides per guest (9.2) to the most (11.2), though they have no new run. Hornlift's mean wait rises from 10.5 to 12.6 minutes. Nothing warns of it.

**The right answer** has guests on "Horn down" only on their way home. NOTES.md says, "A lift that goes downhill is only used to get home."

**A worse case** is a valley lift that runs both ways. In the example, keep only Dorfbahn, the red Talabfahrt, the plan `today` and a tenth of each wave. Blue skiers rightly get no ride. Add a copy of Dorfbahn that goes from Mittelalp to Dorf, and they average 43.1 rides, with no run that they can ski. The mean for all guests goes from 10.8 to 30.0.

### For the owner to decide
These break no written rule, but could mislead a manager. Each was seen at the example resort, from seed 1.

1. **Should `compare` say when a plan shortens the queues by sending guests home?** Triple each wave, and compare the gate `{ "singles_lane": true, "look_ahead": 4 }` with the same gate plus `"singles_first_every": 1`. The second "Leaves chairs emptier. Shortens the queues", at all four lifts. Only `day` shows that 916 of its 7,500 guests leave with no ride, against none under the first.
2. **Should small waves make up parties that the file doesn't list?** Set `party_sizes` to fours only and `singles_percent` to 0, with 2,500 guests from 08:15 to 11:00. As one wave, the plan `singles` changes nothing. As 100 waves of 25, it "Fills chairs. Shortens the queues", and "Filled" goes from 61% to 68%. Each wave ends with one guest alone, who always agrees to the singles lane. A manager who enters turnstile counts by the minute would meet this.
3. **Should a level link be ridden for fun?** A test says so, but README.md and NOTES.md don't. Add a station at Mittelalp's altitude with no runs, and a lift each way between them (8 seats, 300 chairs an hour, 4 minutes, 09:00 to 16:00). Guests shuttle to and fro for 10,962 rides, which takes rides per guest from 10.1 to 14.1 and the mean wait from 15.2 to 10.0 minutes.
4. **Should the order of `lifts` decide where people ski?** With `whim_minutes` at 0 and a tenth of each wave, Seelift has 70 riders and Dorfbahn 2,897. With the list reversed, they have 1,893 and 397. The verdicts stayed the same, and with the full crowd no lift's riders moved by more than 13%.

### What else was tried, with no fault found
- 4,000 verdicts on queues, at 2,000 random resorts, some open until midnight. None went against its table of waits. A lift that nobody rode under one plan can be named for shorter or longer waits, where the table shows `-`.
- At 150 of those resorts, a separate script worked out from `moves` both of `day`'s tables of waits, and `compare`'s waits, rides per guest and stranded guests over ten days.
- The example's `compare` prints the same on one core as on four, and from `stet build` as from `stet release`.
- Two lifts side by side, a 100-seat cable car, margins of 0 to 20 minutes, and the largest seed.
- Size, in a release build. A `day` with 450 lifts, 1,350 runs and about 50,000 guests takes 7 seconds, and a million guests at the example take under a second.
