# Detours around open bridges

Simulates a canal city whose road signs say whether waiting for a drawbridge beats driving around.
Bridges announce, extend, shorten and cancel openings over a network that loses, repeats and
reorders messages. Junctions trade tables of arrival time against departure time with their
neighbors. The command prints each sign's advice through the day, beside the best route under full
knowledge. It can also send drivers through the city, and say what the signs save them.

    stet build
    tmp/main examples/canal.txt
    tmp/main examples/canal.txt --loss 60 --max-delay 30s --from 07:50 --until 08:20

Part of what the first run prints:

    Sign at Market, for Hospital
    from      to        advice  trip             route                                with full knowledge
    00:00:00  07:59:19  clear   takes 2m30s      [Lock] Quay Hospital                 same
    07:59:20  08:10:34  detour  takes 7m15s      Mill [Swing] Park Quay Hospital      same
    08:10:35  08:15:19  wait    arrive 08:17:50  [Lock] Quay Hospital                 same
    17:19:20  17:24:00  clear   takes 2m30s      [Lock] Quay Hospital                 up to 5m15s faster by Mill [Swing] Park Quay Hospital

Each line is for drivers who pass the sign between those times. In the last one, Market's link was
down and it hadn't heard of an opening. The report also says how long it was from each announcement
until all news in the city had settled, and totals the right and wrong readings. `--help` lists the
options. The same `--seed` gives the same day.

Signs are read every second, unless you pass a longer step such as `--every 1m`. That's much quicker,
but a line then holds only for the seconds that were read, and misses whatever came and went between
two of them.

The exit code is 2 for a bad option or scenario, 3 if the report or the help couldn't be written, 141
if its reader went away, and 1 if a sign was wrong after news had settled, which would be a bug.

## Scenarios

A scenario has these lines in any order, and `#` starts a comment. Names are single words. A time is
`08:05` or `08:05:30`, and a length is like `45s` or `1h2m3s`.

| Line | Meaning |
|-|-|
| `road FROM TO LENGTH [oneway]` | A street, which also names its junctions |
| `bridge NAME FROM TO LENGTH LENGTH [oneway]` | A street over a drawbridge: the time from FROM to the bridge, and from there to TO |
| `destination JUNCTION` | A place that every junction keeps a table for |
| `sign JUNCTION` | A sign to report on. With no such line, every junction has one |
| `TIME announce BRIDGE OPENING START END` | The bridge will be open to boats. OPENING is a name of your choice |
| `TIME extend BRIDGE OPENING END` | The opening will end later |
| `TIME shorten BRIDGE OPENING END` | The opening will end sooner, which may be at TIME itself. It keeps its start |
| `TIME cancel BRIDGE OPENING` | The opening is called off, or stops at once if it has begun |
| `outage NAME START END` | A junction or a bridge can't send or receive |
| `drivers FROM TO FIRST LAST GAP` | A driver leaves for the destination TO at the time FIRST, and another after each length GAP, up to and including LAST |

## Drivers

With `drivers Station Hospital 07:00 18:00 1m` added to the example, its report ends with:

    Drivers
    from     to        drivers  helped  harmed  with signs   no signs  hindsight  worst harm
    Station  Hospital      661      39       0   57h11m30s  65h41m30s  56h58m35s           -
    all      -             661      39       0   57h11m30s  65h41m30s  56h58m35s           -

Only those who leave at or after `--from`, and before `--until`, take part. Each has three trip
lengths, which all include the waits for what the bridges really do:

- **With signs:** the driver starts on the usual route, and takes the whole route of each sign that
  they pass. From `--until` on the signs are dark, and drivers finish the route that they have.
- **No signs:** the driver keeps to the usual route.
- **Hindsight:** the quickest trip for someone who knows all that the bridges will do.

A driver is helped or harmed if the signs get them there sooner or later than no signs would, and
"worst harm" is the most that they cost any one driver. `--trips` adds a row for each driver, with
the route that they drove and any wait beside its bridge, as in `Market [Lock 2m30s] Quay`.

Drivers change nothing in the rest of the report, and `--every` makes no difference to them.

## What a run costs

These days were all measured on one machine, so go by how they compare. Each city is a square grid
from test/days.sh. Unless its row says otherwise, a day has one sign, three destinations and the
default network, and its openings last 5 minutes and are announced 30 minutes ahead.

| Junctions | Openings | What else is different | `--every` | Time | Memory |
|-|-|-|-|-|-|
| 400 | 300 | Nothing | 1m | 0.6 s | 5 MB |
| 400 | 300 | 50,000 drivers | 1m | 0.7 s | 12 MB |
| 400 | 300 | 20 signs | 1s | 2 s | 7 MB |
| 400 | 15 | 20 signs, and all 15 bridges open for 10 hours | 1s | 32 s | 14 MB |
| 400 | 300 | A sign at every junction | 1s | 36 s | 67 MB |
| 400 | 300 | A sign at every junction | 1m | 1.4 s | 59 MB |
| 400 | 15 | Every junction is a destination | 1m | 39 s | 280 MB |
| 400 | 300 | `--max-delay 24h` | 1m | 3 s | 770 MB |
| 400 | 900 | Nothing | 1m | 1.7 s | 6 MB |
| 400 | 900 | Openings are announced in the night | 1m | 7 s | 58 MB |
| 3,969 | 960 | Nothing | 1m | 6 s | 57 MB |
| 3,969 | 960 | 23,814 outages of 30 s | 1m | 6 s | 58 MB |
| 3,969 | 960 | Openings are announced in the night | 1m | 18 s | 390 MB |
| 3,969 | 1,920 | Openings are announced in the night | 1m | 56 s | 650 MB |

Drivers and outages cost little. Four things cost a lot:
- **Many signs, or long openings,** make for many searches of the map, since each reading that an
  opening delays is checked by one. `--every 1m` saves most of that time.
- **Many destinations** are costly whatever `--every` is, since every junction keeps and sends a table
  for each one.
- **Early notice** gives each table rows for the rest of the day.
- **A very slow network** holds all the copies of each message that's sent again.

## How the nodes work

- A **bridge** (src/bridge.stet) tells the junctions at its ends about each change to an opening,
  and numbers those revisions.
- A **junction** (src/junction.stet) keeps, of all that it hears about an opening, the latest
  revision or the cancellation. For each destination it builds a table (src/routing.stet) that takes
  the best road for each second of departure, given the openings on it and the table at its far end.
  It leaves out routes that come back to itself, and sends its table on only if that has changed.
- A **sign** (src/advice.stet) shows what its junction's table says, with one exception. Each junction
  begins the day knowing its quickest route with no bridge to each destination (src/land.stet), where
  a tie goes to the street that's first in the file. If the table has a later arrival than that route
  gives, or no route, the sign shows that route and its driving time. Until news has settled, a sign
  can still miss a way around that has a bridge of its own, or show too long a wait on it.
- Bridges and junctions send each message again until it's acknowledged (src/messages.stet).

## What's proved, and what's only tested

Proved, for every city and whatever the network loses, repeats or delays.

At all times:
- No table says that leaving later gets you there earlier.
- A sign's route leads to the destination by real roads, and passes no junction twice.
- If there's a route with no bridge, a sign shows an arrival that's no later than that route's.
- A sign never shows a wait on a route that has no bridge, but just the time that its roads take.
- A junction at a bridge's end never forgets a cancellation that it has heard of. It keeps an
  extension or a shortening until it hears of a change that the bridge made after that.
- A junction ignores a neighbor's table if it already has a newer one from that neighbor.
- A bridge accepts a shortening just when the opening is planned, and the new end is after its
  start, before its current end and not in the past. The opening keeps its start, and stops no
  traffic from its new end on. No other opening changes.
- A bridge or a junction keeps its latest message on each subject until it's acknowledged.
- A driver's trip with signs leads to the destination by real roads, and its length is just its
  driving and its waits. It never crosses a bridge that's open to boats, or waits at one that isn't.

Once news has settled, which is when every message in the whole city has been acknowledged and
worked in:
- No route beats a sign's, and its own route arrives in the very second that it says, including
  waits. If there's any route, the sign has one.
- A tie goes to less driving, and then to the street that's first in the file.
- "Detour" means that there's a shorter route. "Clear" and "wait" mean that there's none, and that
  you won't or will be held up at a bridge.
- For a given time of departure, news changes your route only if it delays the route that you had,
  or lifts a delay from the new one. That compares any two settled moments, whatever was announced,
  extended, shortened or canceled between them.
- If you're on time for the arrival that one sign gave, a later sign gives the same arrival and a
  route that makes it, provided that news is still settled and no bridge has changed its plans.

What the proofs leave out:
- A sign goes by what the bridges have announced so far, so later news can still delay you.
- While any news is spreading, or waiting for a link that's down, any sign's advice may be wrong. It
  may even allow for an opening that has been canceled. It's the arrival on the sign that's no later
  than with no bridge: one that hasn't heard of an opening can still send you to wait there.
- The proofs start from the map and the bridges' plans, and end at a sign's advice or a driver's
  trip. Reading the scenario, working out from it when each bridge is really open, and printing the
  report are only tested.
- No proof shows that news ever settles, or that a run ends or never panics. Trips of billions of
  years are left out.

Most of the statements are in src/promises.stet, and are about the very calls by which the report
reads a sign and asks whether news has settled. The one on shortening is in src/bridge.stet, and the
one on trips is in src/trips.stet and is claimed of `survey.run`.

Checked on every run:
- The roads join junctions and bridges that exist, which the proofs need.
- Each reading's route and arrival are compared with a direct search of the map for the earliest
  arrival with the least driving.
- No trip, with signs or without, beats hindsight. The program would stop with a panic if one did.

Only tested, most of it on random cities and faults against a slow model that tries every route:
- Messages are sent again in time, and news does settle, even after a node is cut off for hours.
- While news is still spreading, it changes no advice for a driver whom it doesn't delay, and
  "detour" still means that there's a shorter route.
- On a day with just one opening:
  - Once a junction has the bridge's notice of a cancellation, no neighbor's late table brings the
    opening back to its sign.
  - Junctions that aren't at the bridge learn of a cancellation only from tables. Once they've all
    heard of the opening, no arrival slips back while its cancellation spreads.
  - Once news of the opening has settled, its shortening only moves each sign's arrival toward the
    new one. The opening never seems to vanish, as it can if it's canceled and announced again.
- No driver waits for the part of an opening that was taken off, unless an extension puts it back.
- While news is spreading, a sign leaves its table only for a route with no bridge that's strictly
  sooner, and of two such routes that tie, it takes the street that's first in the file.
- A junction replaces its table only if the new one says something different.
- A large day takes about as long with tens of thousands of outages as with none, and a few times as
  long if its openings are announced hours ahead, in whatever order.
- A day with 2,000 openings of one bridge is quick, whether they're apart, touch or overlap, and
  even if they're all shortened.
- Just the right drivers take part, start on the usual route and read each sign in the right second.
  Their lengths with no signs and with hindsight are right, and they change nothing else.
- A driver who reads a settled sign does arrive when it said, if there's no more news until then.
- A study of 50,000 drivers in 400 junctions is quick.
- The reading of scenarios, which announcements, extensions and cancellations are refused, and that
  each order reaches its bridge at its time.
- The network's outages and rates of faults, the direct search and its grades, the grouping of
  readings into periods, the printed report, and the exit code when output is lost.
