# Filling the Chairlifts

A command that circulates parties of skiers around a resort, to test whether singles lanes and gate rules fill chairs or merely move the queues. It loads every passing chair, sends skiers down at varied speeds, and lets them pick their next lift from delayed queue signs.

## Running it
Build it with `stet release -o out/chairlifts`. Then:

    out/chairlifts compare examples/alp-sura.json --days 10
    out/chairlifts day examples/alp-sura.json --plan singles --seed 3
    out/chairlifts moves examples/alp-sura.json
    out/chairlifts check examples/alp-sura.json

- `compare` tries every gate plan in the file on the same guests, and judges each against the first.
- `day` reports on one day: empty seats, waits by lift, lane and hour, rides per guest, and who was stranded where.
- `moves` lists every move of every guest in that day, as CSV.
- `check` only looks for mistakes in the file. A bad file or option makes any command exit with 2.

The first of those prints:

    Alp Sura: 10 days from seed 1, with the same guests under each plan

    An average day (a wasted seat left empty while someone was waiting)
    Plan               Filled  Empty seats  Wasted seats  Wait  Rides per guest  Stranded
    today                 48%       26,105        23,236  14.6              9.8      64.2
    singles-at-sattel     57%       21,838        17,256  10.4             11.5      46.8
    singles               71%       14,850         8,572   4.7             14.3       0.0
    attendants            79%       10,389         1,145   2.2             16.1       0.0

    Mean wait, in minutes
    Lift            today  singles-at-sattel  singles  attendants
    Dorfbahn         15.5               12.8      2.9         1.6
    Sattel-Express   14.7                5.3      3.4         2.1
    Hornlift         10.2                8.4      3.1         1.3
    Seelift          16.4               23.0     16.2         7.0

    Compared with "today"
    singles-at-sattel: Fills chairs. Shortens the queues overall, but moves some of them.
      Shorter waits at Dorfbahn, Sattel-Express, Hornlift
      Longer waits at Seelift
    singles: Fills chairs. Shortens the queues.
      Shorter waits at Dorfbahn, Sattel-Express, Hornlift
    attendants: Fills chairs. Shortens the queues.
      Shorter waits at Dorfbahn, Sattel-Express, Hornlift, Seelift

A day with 60 lifts and 50,000 guests takes about two seconds.

## The resort file
It's JSON, so start from a copy of [examples/alp-sura.json](examples/alp-sura.json). Times are written as `"08:30"`, and fall within one day.

| Key | What it holds |
|-|-|
| `name` | The resort's name. |
| `stations` | The places where lifts and runs meet: `name`, `altitude`. |
| `lifts` | `name`, `from`, `to`, `seats`, `chairs_per_hour`, `minutes`, `opens`, `closes`. |
| `runs` | `name`, `from`, `to`, `level` (`blue`, `red` or `black`), and `minutes` for an average skier. A run has to go downhill. |
| `arrivals` | Waves of `guests` who reach a `station` at random times between `from` and `until`. Overlap them to make a peak. |
| `guests` | What the guests are like, as below. |
| `signs` | The queues are measured every `refresh_minutes` (1 by default), and reach the signs `delay_minutes` later (5). |
| `plans` | Each has a `name`, a `gate` for every lift, and in `lifts` a gate to use in its place at any lift that you name. |

| In `guests` | Default | Meaning |
|-|-|-|
| `party_sizes` | | Each `size`, with its `share` of the parties. |
| `abilities` | | The shares of guests whose hardest run is `blue`, `red` and `black`. |
| `mixed_percent` | 20 | How many guests have an ability of their own, and don't just match their party. |
| `singles_percent` | 30 | How many parties agree to be split up by a singles lane. |
| `stay_minutes` | 240 to 480 | The `shortest` and `longest` time before a party heads home. |
| `speed_spread_percent` | 30 | How far a skier's speed can be from the average. |
| `whim_minutes` | 6 | The most extra waiting that a party will accept for a lift that it fancies. At 0, everyone follows the signs. |
| `margin_minutes` | 10 | How long before a lift closes a party wants to be on it, on the way home too. |

| In a gate | Default | Meaning |
|-|-|-|
| `look_ahead` | 0 | At 0, each party in the main lane has its own chair. At 1, the parties behind join it until one doesn't fit. At 4, an attendant calls forward those that fit, until four have been passed over. |
| `singles_lane` | false | A second lane fills the seats that are left. |
| `singles_first_every` | never | The singles lane loads first on one chair in this many. |

[NOTES.md](NOTES.md) has the finer rules, such as what happens at closing time.

## What's proved, and what's tested
**Proved:**
- No chair is sent up with more skiers than its own lift has seats.
- A party that fits on one of that lift's chairs is split only if it agreed to use the singles lane.
- Loading a chair or closing a lift loses nobody from the count. No chair is loaded empty while anyone waits, or with a free seat while the singles lane waits.
- Nobody is sent down a run above their ability.
- A party whose day ends away from home is counted as stranded, and never as home.
- A party is only stranded if one of its skiers has no way home: no chain of open lifts and of runs within their ability, even at top speed and with no queues. [src/journey.stet](src/journey.stet) defines that.
- The guests who are drawn for a day depend on the file and the seed, and not on the plan.

**Where the proofs stop:** they cover the steps that load a chair, send a party down a run and end its day. They take the party, its home and its station as they're handed to those steps, and say nothing about the events that are then recorded, or the reports that are made from those. Nor do they show that a run or a lift starts where the party is, that a party picks a safe way home while it still has one, or that `compare` gives each plan the same seeds. All of that is tested.

**Enforced by the compiler:**
- A skier can't be copied or dropped, and none is made once the day has begun. So each is held by exactly one queue, chair, run or station until their day ends.
- The simulation and the reports can't read the clock or draw a random number that doesn't come from a seed.

**Checked on every run:** that no skier is left over at the end of the day.

**Only tested,** by independent audits that follow every event at 400 generated resorts:
- Each guest becomes just one skier, a party moves on together, and every move starts where the last one ended and takes the right time. The recorded events keep the rules about seats, parties, ability and stranding too.
- Each chair takes just the parties that the plan's gate rules call for.
- The signs are measured and posted on time, and show the main lane's wait.
- Each choice of lane, lift, run or way home is one that the rules in NOTES.md allow.

**Also only tested:**
- Nobody is stranded at 400 generated resorts that have no queues, and a margin that covers the slowest skier.
- Every figure in the tables of `day`, which is worked out again from the events at 100 generated resorts.
- Reading the file, drawing the guests and their speeds, the rows of `moves`, and the figures, thresholds and verdicts of `compare`, mostly by examples.

The guests' behavior is a model, and hasn't been fitted to a real resort's counts.
