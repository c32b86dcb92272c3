# Filling the Chairlifts

At a ski resort, chairs often leave half empty because friends wait to ride together. This command helps an operations manager to find out whether a singles lane or another way of loading would fill those chairs, or merely move the queues.

You describe the resort in a file, and the command simulates its day. It loads every passing chair, sends parties of skiers down the runs at varied speeds, and lets them pick their next lift from delayed queue signs. The guests' behavior is a model, and hasn't been fitted to a real resort's counts.

This page says [how to run it](#comparing-plans), what goes in [the resort file](#the-resort-file), [what is proved](#what-is-proved) and [what is only tested](#what-is-only-tested).

## The words it uses
- A **party** is a group of guests who ski together, or one guest alone. Its **home** is the station where it arrived.
- Each lift has a **main lane**, where parties queue. It may also have a **singles lane**, for guests who agree to be split up to fill spare seats.
- A **gate** is the set of rules by which a lift's chairs are loaded. It says whether parties share a chair, whether there is a singles lane, and whether any seats are kept free.
- A **plan** is one way to run the whole resort. It gives each lift a **usual gate**, and it may have shifts.
- A **shift** puts an attendant at one lift for part of the day, with a gate that replaces the usual one.
- A **wasted seat** is one that goes up empty while someone who could have had it is left waiting. A chair that leaves with three empty seats and one skier still in line wastes one.
- A guest is **stranded** if their party can no longer get home, as when a lift that it needs has closed.

## Comparing plans
The main job is `compare`, which tries every plan in a file on the same guests, and judges each against the first. To build the program and compare the example's five plans over ten days, run this in the project's folder:

    stet release -o out/chairlifts
    out/chairlifts compare examples/alp-sura.json --days 10

Under the plan `today`, parties never share a chair. The next two plans add a singles lane, at one lift and at all four. The last two use shifts, at every lift all day and at two lifts from 10:00 to 14:00. The second command prints:

    Alp Sura: 10 days from seed 1, with the same guests under each plan

    An average day (a wasted seat left empty while someone was waiting)
    Plan               Filled  Empty seats  Wasted seats  Wait  Rides per guest  Stranded
    today                 49%       26,139        24,184  14.9             10.1       0.0
    singles-at-sattel     58%       21,168        17,530  10.4             11.8       0.0
    singles               72%       14,321         8,710   4.8             14.6       0.0
    attendants            80%        9,969         1,196   2.3             16.2       0.0
    peak                  67%       16,866        12,951   6.0             13.8       0.0

    Mean wait, in minutes
    Lift            today  singles-at-sattel  singles  attendants  peak
    Dorfbahn         15.3               12.7      2.9         1.5   4.7
    Sattel-Express   15.7                5.6      3.8         2.3   5.4
    Hornlift         10.1                8.5      3.1         1.3   4.3
    Seelift          16.5               23.0     16.2         7.2  14.1

    Shifts on an average day (late and overtime in minutes)
    Plan        Hours  Late  Overtime  Extra rides per hour
    attendants   28.5   0.0       0.0                 534.4
    peak          8.1   0.0       3.2                1146.7

    Compared with "today"
    singles-at-sattel: Fills chairs. Shortens the queues overall, but moves some of them.
      Shorter waits at Dorfbahn, Sattel-Express, Hornlift
      Longer waits at Seelift
    singles: Fills chairs. Shortens the queues.
      Shorter waits at Dorfbahn, Sattel-Express, Hornlift
    attendants: Fills chairs. Shortens the queues.
      Shorter waits at Dorfbahn, Sattel-Express, Hornlift, Seelift
    peak: Fills chairs. Shortens the queues.
      Shorter waits at Dorfbahn, Sattel-Express, Hornlift, Seelift

### Reading the answer
The first table shows an average day under each plan. "Filled" is the share of all seats that carried someone, "Wait" is the mean wait for a ride in minutes, and "Stranded" counts guests. Here, a singles lane at every lift takes "Filled" from 49% to 72%, and cuts the wait from 14.9 minutes to 4.8.

The second table shows where the queues are. With a singles lane at Sattel-Express alone, the wait there falls from 15.7 minutes to 5.6, but the wait at Seelift rises from 16.5 to 23.0.

The third table lists the plans that have shifts. It gives the hours that their attendants worked, and the minutes by which they started late or worked on. "Extra rides per hour" is how many more rides than the first plan's each extra hour of work buys. An hour of `peak` buys about twice as many as an hour of `attendants`.

Last comes a **verdict** on each plan but the first, which says whether it fills chairs and what it does to the queues. A verdict takes at least two days, since it has to tell a real change from luck. It only calls chairs fuller or emptier if "Filled" moves by at least one percentage point, and the days show that it's more than luck.

If a plan strands a different total of guests than the first, its verdict says so, even when the change may be luck. It does the same for guests who never ride, since a plan can shorten the queues by putting people off:

      More guests got no ride (9,341 against 0 in all)

## Other commands, and limits
    out/chairlifts day examples/alp-sura.json --plan singles --seed 3
    out/chairlifts moves examples/alp-sura.json
    out/chairlifts check examples/alp-sura.json

- `day` reports on one day: empty seats, waits by lift, lane and hour, who boarded after closing, rides per guest, who was stranded where, and when each shift really started and ended.
- `moves` lists every move of every guest in one day, as CSV.
- `check` only looks for mistakes in the file. A bad file or option makes any command exit with 2.

`day` and `moves` use the file's first plan, unless `--plan` names another. `--seed` picks the day's guests and their luck, and is 1 by default. `compare` takes it too, for its first day, and its `--days` is 10 by default and at most 10,000.

A day with 60 lifts and 50,000 guests takes about a second. Time and memory grow with the number of rides: a million guests who ride 20 times each take about 20 seconds and 1.4 GB, and `compare` runs a day on each core.

## The resort file
The file is JSON, so start from a copy of [examples/alp-sura.json](examples/alp-sura.json). Times are written as `"08:30"`, and fall within one day.

| Key | What it holds |
|-|-|
| `name` | The resort's name. |
| `stations` | The places where lifts and runs meet: `name`, `altitude`. |
| `lifts` | `name`, `from`, `to`, `seats`, `chairs_per_hour`, `minutes`, `opens`, `closes`. The lanes shut at `closes`, and whoever is in them is still carried. |
| `runs` | `name`, `from`, `to`, `level` (`blue`, `red` or `black`), and `minutes` for an average skier. A run has to go downhill. |
| `arrivals` | Waves of `guests` who reach a `station` at random times between `from` and `until`. Overlap them to make a peak. Together they may bring at most 1,000,000 guests. |
| `guests` | What the guests are like, as below. |
| `signs` | The queues are measured every `refresh_minutes` (1 by default), and reach the signs `delay_minutes` later (5). |
| `plans` | Each has a `name`, a usual `gate` for every lift, and in `lifts` one to use in its place at any lift that you name. It may have a list of `shifts`, as below. |

| In `guests` | Default | Meaning |
|-|-|-|
| `party_sizes` | | Each `size`, with its `share` of the parties. |
| `abilities` | | The shares of guests whose hardest run is `blue`, `red` and `black`. |
| `mixed_percent` | 20 | How many guests have an ability of their own, and don't just match their party. |
| `singles_percent` | 30 | How many parties agree to be split up by a singles lane. |
| `stay_minutes` | 240 to 480 | The `shortest` and `longest` time before a party heads home. |
| `speed_spread_percent` | 30 | How far a skier's speed can be from the average. |
| `whim_minutes` | 6 | The most extra waiting that a party will accept for a lift that it fancies. At 0, everyone follows the signs. |
| `margin_minutes` | 10 | How long before a lift closes a party wants to have joined its lane, on the way home too. |

| In a gate | Default | Meaning |
|-|-|-|
| `look_ahead` | 0 | At 0, parties in the main lane don't share a chair with each other. At 1, the parties behind join the first until one doesn't fit. At 4, an attendant calls forward those that fit, until four have been passed over. |
| `singles_lane` | false | A second lane fills the seats that are left. |
| `singles_first_every` | never | The singles lane loads first on one chair in this many. The main lane's first party takes the seats that are left, if it fits. |
| `riders_per_chair` | every seat | Each chair is loaded up to this many riders, from both lanes. The seats that are kept free count as empty, and as wasted if someone is left waiting. At or above a lift's `seats`, it changes nothing. |

**A chair can go over `riders_per_chair`.** A party that fits the lift's seats is never split unless it agreed to use the singles lane. So at a six-seater that's held to four, five friends who didn't agree ride together, with nobody else. A party of eight doesn't fit anyway, and goes up as four and four.

A shift puts an attendant at a lift, and its gate replaces the whole of that lift's usual gate while it's on. It needs all five keys:

    { "attendant": "Alpha", "lift": "Dorfbahn", "from": "10:00", "until": "14:00", "gate": { "singles_lane": true } }

A plan's shifts may touch, but not overlap for one lift or one attendant. If the usual gate has no singles lane, the attendant shuts that lane at `until` and works overtime until it's empty, or until the next shift there starts. That can make them late for their own next shift, or miss it.

**A usual gate counts no hours,** even if it would take an attendant to run it. So in `compare` the rides that it adds look free. To see what a gate costs, give it by shifts, as the example's `attendants` and `peak` do.

**"Extra rides per hour" is `-` if a plan's usual gate differs from the first plan's at any lift,** since its shifts would be credited with that gate's rides. A key that's left out counts as its default, and so does a `riders_per_chair` at or above that lift's seats. To get the figure, put a copy of the plan first in the file, with another name and no `shifts`.

**Nobody changes lanes,** so a singles lane that gets no seats can hold guests for hours. That happens if the main lane fills every chair, as pairs who share do, and `singles_first_every` isn't set.

**Many small waves make parties smaller than those listed.** A wave brings exactly its number of guests, so its last party is cut down to fit. With only fours listed, each wave of 25 ends with a lone skier, who always agrees to the singles lane.

**A tie between lifts goes to the first listed,** which matters without a whim. With `whim_minutes` at 0 on a quiet day, the order of `lifts` can decide where people ski.

[NOTES.md](NOTES.md) has the finer rules, such as what happens at closing time.

## What is proved
Each proof covers one step, such as loading a chair or starting a shift, for whatever that step is handed. How the steps fit together into a day is [only tested](#what-is-only-tested).

These hold for chairs and lanes:
- No chair is sent up with more skiers than its lift has seats.
- A party that fits on one of that lift's chairs is split only if it agreed to use the singles lane.
- No chair is loaded with more than its gate's `riders_per_chair`, unless it holds just one whole party that didn't agree to use the singles lane.
- As many skiers board a chair as leave its lanes, and at least one boards if anyone is waiting.
- If anyone is left in the singles lane, the chair is full, apart from the seats that its gate keeps free.
- When the singles lane loads first, and the main lane's first party fits in the room that's left, at least that many skiers board from the main lane.
- Nobody joins a lane at or after its closing time.
- A chair that's due is always sent up before closing. From closing time on, it's sent if anyone is waiting, and otherwise isn't.

These hold for shifts:
- An attendant is never at two lifts at once, and a shift only starts at a lift that has no attendant. Two spellings of a name count as two attendants.
- A shift only starts at its own lift and within its planned hours, and never ends early.
- The gate in force for each chair is that of the shift that's on at its lift, or the usual gate if none is.
- Nobody joins a singles lane while the gate in force has none, or during overtime.

These hold for guests:
- Nobody is sent down a run above their ability.
- A party only takes a lift that goes downhill, or to a station that it's recorded as having visited since its last run, if it's away from home and its search for a way home chose that lift.
- A party whose day ends away from home ends it as stranded, and never as home.
- A party is only stranded if one of its skiers has no way home from where it then stands: no chain of lifts that they could join before closing and of runs within their ability, even at top speed and with no queues. [src/journey.stet](src/journey.stet) defines that.
- The guests who are drawn for a day depend on the file and the seed, and not on which plan is tried.
- If a verdict is handed different stranded totals for its two plans, it ends with a line about stranded guests.

The compiler enforces two more rules:
- A skier can't be copied or dropped, and none is made once the day has begun. So each is held by exactly one queue, chair, run or station until their day ends.
- The simulation and the reports can't read the clock or draw a random number that doesn't come from a seed.

## What is only tested
Nothing else is proved, and that includes the record of what happened and every figure in the reports. One rule is checked on every run: no skier is left over at the end of the day, in a lane or anywhere else.

Independent audits follow every event at 400 generated resorts without shifts, 400 with them, 400 with both shifts and `riders_per_chair`, and 400 with level and two-way lifts. They test these rules:
- Each guest becomes just one skier, a party moves on together, and every move starts where the last one ended and takes the right time. The recorded events keep the rules about seats, parties, ability and stranding too.
- Everyone who joins a lane rides that lift, and after closing its chairs keep to the timetable until the lanes are empty.
- Each shift starts and ends in just the second that the rules call for, or is missed.
- Each chair takes just the parties that its gate calls for, as by `look_ahead` and `singles_first_every`. That gate is a shift's for exactly the time reported for it, and otherwise the plan's usual one.
- The signs are measured and posted on time, and show the main lane's wait.
- Each choice of lane, lift, run or way home is one that the rules in NOTES.md allow. So a party keeps track of where it has been, picks lifts that lead to skiing, and takes a safe way home while it still has one.

Other tests cover the rest:
- Each step is handed the right party, home and station, and each lift the shifts and usual gate that the file gives it.
- A day is run with just the guests who were drawn, and `compare` gives each plan the same seeds.
- Nobody is stranded at 400 generated resorts that have no queues, and a margin that covers the slowest skier.
- At the resorts with level and two-way lifts, nobody rides if no run is within their ability, or rides from home to the same station twice without skiing.
- Every figure in the tables of `day` is worked out again from the events, at 100 generated resorts of each of the first three kinds. That includes the stranded guests, and counting the seats that were kept free as empty or wasted.
- Shifts that keep the usual gates give the same day as no shifts, and a `riders_per_chair` at or above the seats gives the same day as none.
- A verdict on chairs agrees with the "Filled" column in 2,000 drawn comparisons.
- The figures, thresholds and verdicts of `compare` are tested mostly by examples. That includes its totals of stranded guests and of guests with no ride, and whether a verdict says more or fewer.
- Reading the file, drawing the guests and their speeds, and the rows of `moves` are also tested mostly by examples.
