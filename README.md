# Detours around open bridges

This program is for the engineers of a canal city, who want road signs to say whether waiting for a
drawbridge beats driving around. You describe a city and its day in a text file, and the program
simulates that day and tells you what each sign said and how good its advice was. It can also send
drivers through the city, and say what the signs save them.

In the simulation, bridges announce, extend, shorten and cancel their openings to boats, over a
network that loses, repeats and reorders messages. Each junction keeps a *table* of arrival time
against departure time for each destination, and builds it from its neighbors' tables. A *sign* is
what a driver sees at a junction. News has *settled* when every message in the whole city has been
acknowledged and worked in.

## Running it

Build the program, and run it on the example city:

    stet build
    tmp/main examples/canal.txt

The report begins with each announcement, and how long it was from then until news had settled. Next
comes each sign's day, and last the totals of right and wrong readings. This command picks out one
sign, late in the afternoon:

    tmp/main examples/canal.txt --from 17:15 --until 17:35 | grep -A 6 'Market, for Hospital'

It prints:

    Sign at Market, for Hospital
    from      to        advice  trip             route                            with full knowledge
    17:15:00  17:19:19  clear   takes 2m30s      [Lock] Quay Hospital             same
    17:19:20  17:24:00  clear   takes 2m30s      [Lock] Quay Hospital             up to 5m15s faster by Mill [Swing] Park Quay Hospital
    17:24:01  17:24:34  detour  takes 7m15s      Mill [Swing] Park Quay Hospital  same
    17:24:35  17:29:19  wait    arrive 17:31:50  [Lock] Quay Hospital             same
    17:29:20  17:34:59  clear   takes 2m30s      [Lock] Quay Hospital             same

Each line is for drivers who pass the sign between those times, and a route has its bridges in
brackets. The last column compares the advice with the best route under *full knowledge*, which is
all that the bridges have announced so far, whether or not the network has delivered it. Here the
bridge Lock opens at 17:20, but Market's link is down until 17:24, so the sign is wrong until it
hears. It then sends drivers around, until waiting is at least as quick.

The network's faults are random, and the same `--seed` gives the same day. `--help` lists the
options. This command tries the morning on a much worse network:

    tmp/main examples/canal.txt --loss 60 --max-delay 30s --from 07:50 --until 08:20

Signs are read every second, unless you pass a longer step such as `--every 1m`. That's much
quicker, but a line then holds only for the seconds that were read, and misses whatever came and
went between two of them.

The exit code is 2 for a bad option or scenario, 3 if the report or the help couldn't be written,
141 if its reader went away, and 1 if a sign was wrong after news had settled, which would be a bug.

## Scenarios

A scenario has these lines in any order, and `#` starts a comment. Names are single words. A time is
`08:05` or `08:05:30`, and a length is like `45s` or `1h2m3s`.

| Line | Meaning |
|-|-|
| `road FROM TO LENGTH [oneway]` | A street, which also names its junctions |
| `bridge NAME FROM TO LENGTH LENGTH [oneway]` | A street over a drawbridge: the time from FROM to the bridge, and from there to TO |
| `destination JUNCTION` | A place that every junction keeps a table for |
| `sign JUNCTION` | A sign to report on. With no such line, every junction has one |
| `TIME announce BRIDGE OPENING START END` | The bridge will be open to boats. OPENING is a name of your choice |
| `TIME extend BRIDGE OPENING END` | The opening will end later |
| `TIME shorten BRIDGE OPENING END` | The opening will end sooner, which may be at TIME itself. It keeps its start |
| `TIME cancel BRIDGE OPENING` | The opening is called off, or stops at once if it has begun |
| `outage NAME START END` | A junction or a bridge can't send or receive |
| `drivers FROM TO FIRST LAST GAP` | A driver leaves for the destination TO at the time FIRST, and another after each length GAP, up to and including LAST |

## Drivers

A `drivers` line sends drivers through the city. This command adds one to the example, passes the
result on standard input, and shows the end of the report:

    (cat examples/canal.txt; echo 'drivers Station Hospital 07:00 18:00 1m') | tmp/main - | tail -n 4

It prints:

    Drivers
    from     to        drivers  helped  harmed  with signs   no signs  hindsight  worst harm
    Station  Hospital      661      39       0   57h11m30s  65h41m30s  56h58m35s           -
    all      -             661      39       0   57h11m30s  65h41m30s  56h58m35s           -

Only those who leave at or after `--from`, and before `--until`, take part. Each has three trip
lengths, which all include the waits for what the bridges really do:

- **With signs:** the driver starts on the usual route, and takes the whole route of each sign that
  they pass. From `--until` on the signs are dark, and drivers finish the route that they have.
- **No signs:** the driver keeps to the usual route.
- **Hindsight:** the quickest trip for someone who knows all that the bridges will do.

A driver is helped or harmed if the signs get them there sooner or later than no signs would, and
"worst harm" is the most that they cost any one driver. `--trips` adds a row for each driver, with
the route that they drove and any wait beside its bridge, as in `Market [Lock 2m30s] Quay`.

Drivers change nothing in the rest of the report, and `--every` makes no difference to them.

## What a run costs

These days were all measured on one machine, so go by how they compare. Each city is a square grid
from test/days.sh. Unless its row says otherwise, a day has one sign, three destinations and the
default network, and its openings last 5 minutes and are announced 30 minutes ahead.

| Junctions | Openings | What else is different | `--every` | Time | Memory |
|-|-|-|-|-|-|
| 400 | 300 | Nothing | 1m | 0.6 s | 5 MB |
| 400 | 300 | 50,000 drivers | 1m | 0.7 s | 12 MB |
| 400 | 300 | 20 signs | 1s | 2 s | 7 MB |
| 400 | 15 | 20 signs, and all 15 bridges open for 10 hours | 1s | 32 s | 14 MB |
| 400 | 300 | A sign at every junction | 1s | 36 s | 67 MB |
| 400 | 300 | A sign at every junction | 1m | 1.4 s | 59 MB |
| 400 | 15 | Every junction is a destination | 1m | 39 s | 280 MB |
| 400 | 300 | `--max-delay 24h` | 1m | 3 s | 770 MB |
| 400 | 900 | Nothing | 1m | 1.7 s | 6 MB |
| 400 | 900 | Openings are announced in the night | 1m | 7 s | 58 MB |
| 3,969 | 960 | Nothing | 1m | 6 s | 57 MB |
| 3,969 | 960 | 23,814 outages of 30 s | 1m | 6 s | 58 MB |
| 3,969 | 960 | Openings are announced in the night | 1m | 18 s | 390 MB |
| 3,969 | 1,920 | Openings are announced in the night | 1m | 56 s | 650 MB |

Drivers and outages cost little. Four things cost a lot:
- **Many signs, or long openings,** make for many searches of the map, since each reading that an
  opening delays is checked by one. `--every 1m` saves most of that time.
- **Many destinations** are costly whatever `--every` is, since every junction keeps and sends a
  table for each one.
- **Early notice** gives each table rows for the rest of the day.
- **A very slow network** holds all the copies of each message that's sent again.

## How the nodes work

- A **bridge** (src/bridge.stet) tells the junctions at its ends about each change to an opening,
  and numbers those revisions.
- A **junction** (src/junction.stet) keeps, of all that it hears about an opening, the latest
  revision or the cancellation. For each destination it keeps a table (src/guide.stet) that takes
  the best road for each second of departure, given the openings on it and the table at its far end
  (src/routing.stet). It leaves out routes that come back to itself, and sends its table on only if
  that has changed.
- A **sign** (src/advice.stet) shows what its junction's table says, with one exception. Each
  junction begins the day knowing its quickest route with no bridge to each destination
  (src/land.stet), where a tie goes to the street that's first in the file. If the table has a later
  arrival than that route gives, or no route, the sign shows that route and its driving time. Until
  news has settled, a sign can still miss a way around that has a bridge of its own, or show too
  long a wait on it.
- Bridges and junctions send each message again until it's acknowledged (src/messages.stet).

## What's proved, and what's only tested

What's proved holds for every city, whatever the network loses, repeats or delays. What's only
tested is mostly tried on random cities and faults, against a slow model that tries every route. To
check it all, run `stet prove --thorough` and then `stet test --thorough --scripts`.

The proofs start from the map and the bridges' plans, and end at a sign's advice or a driver's trip.
They don't show that a run ends or never panics, and they leave out trips of billions of years. Most
of the statements are in src/promises.stet, and are about the very calls by which the report reads a
sign and asks whether news has settled.

### Is a sign right once news has settled?

These are proved:
- No route beats a sign's, and its own route arrives in the very second that it says, including
  waits. If there's any route, the sign has one.
- A tie goes to less driving, and then to the street that's first in the file.
- "Detour" means that there's a shorter route, and it may have a wait of its own. "Clear" and "wait"
  mean that there's none, and that you won't or will be held up at a bridge.
- For a given time of departure, news changes your route only if it delays the route that you had,
  or lifts a delay from the new one. That compares any two settled moments, whatever was announced,
  extended, shortened or canceled between them.
- If you're on time for the arrival that one sign gave, a later sign gives the same arrival and a
  route that makes it, provided that news is still settled and no bridge has changed its plans.

A sign goes by what the bridges have announced so far, so later news can still delay you.

### What can I rely on while news is spreading?

While any news is spreading, or waiting for a link that's down, any sign's advice may be wrong. It
may even allow for an opening that has been canceled. But these are proved to hold at all times:
- No table says that leaving later gets you there earlier.
- A sign's route leads to the destination by real roads, and passes no junction twice.
- If there's a route with no bridge, a sign shows an arrival that's no later than that route's. A
  sign that hasn't heard of an opening can still send you to wait there.
- A sign never shows a wait on a route that has no bridge, but just the time that its roads take.

These are only tested:
- A sign leaves its table only for a route with no bridge that's strictly sooner. Of two such routes
  that tie, it takes the street that's first in the file.
- On a sign, "detour" still means that there's a shorter route.
- News changes no table's advice for a driver whom it doesn't delay.

### Does news get through?

It's proved that a bridge or a junction keeps its latest message on each subject until it's
acknowledged, and that a junction ignores a neighbor's table if it already has a newer one.

It's only tested that messages are sent again in time, and that news does settle, even after a node
is cut off for hours. It's also only tested that a junction replaces its table only if the new one
says something different.

### Does a cancellation or a shortening hold?

These are proved, in src/junction.stet and src/bridge.stet:
- A junction at a bridge's end never forgets a cancellation that it has heard of. It keeps an
  extension or a shortening until it hears of a change that the bridge made after that.
- A bridge accepts a shortening just when the opening is planned, and the new end is after its
  start, before its current end and not in the past. The opening keeps its start, and stops no
  traffic from its new end on. No other opening changes.

These are only tested, on the tables behind the signs, and on days with just one opening:
- Once a junction has the bridge's notice of a cancellation, no neighbor's late table brings the
  opening back into its own table.
- Junctions that aren't at the bridge learn of a cancellation only from tables. Once they've all
  heard of the opening, no arrival slips back while its cancellation spreads.
- Once news of the opening has settled, its shortening only moves each arrival toward the new one.
  The opening never seems to vanish, as it can if it's canceled and announced again.

### Are the drivers' trips right?

It's proved that a trip with signs leads to the destination by real roads, and that its length is
just its driving and its waits. It never crosses a bridge that's open to boats, or waits at one that
isn't. That statement is in src/trips.stet, and is claimed of `survey.run`.

Every run checks that no trip, with signs or without, beats hindsight, and would stop with a panic
if one did.

These are only tested:
- The times at which each bridge is really open are worked out rightly from the scenario. No driver
  waits for the part of an opening that was taken off, unless an extension puts it back.
- Just the right drivers take part, start on the usual route and read each sign in the right second.
  Their lengths with no signs and with hindsight are right, and they change nothing else.
- A driver who reads a settled sign does arrive when it said, if there's no more news until then.

### Is the report true to my scenario?

Nothing here is proved. Every run checks that the roads join junctions and bridges that exist, which
the proofs need. It also compares each reading's route and arrival with a direct search of the map
for the earliest arrival with the least driving.

These are only tested:
- A scenario is read as it's written, the right announcements, extensions and cancellations are
  refused, and each order reaches its bridge at its time.
- The network has the outages and the rates of faults that you ask for.
- The direct search and its grades are right, readings are grouped into the right periods, and the
  report prints them rightly.
- The exit code says so if output is lost.

### Does it stay quick?

Speed is only tested, by the scripts in test/, and memory is only measured by hand.
- A large day takes about as long with tens of thousands of outages as with none, and a few times as
  long if its openings are announced hours ahead, in whatever order.
- A day with 2,000 openings of one bridge is quick, whether they're apart, touch or overlap, and
  even if they're all shortened.
- A study of 50,000 drivers in 400 junctions is quick.
