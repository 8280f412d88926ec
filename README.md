# Detours around open bridges

Simulates a canal city whose road signs say whether waiting for a drawbridge beats driving around.
Bridges announce, extend and cancel openings over a network that loses, repeats and reorders
messages. Junctions trade tables of arrival time against departure time with their neighbors. The
command prints each sign's advice through the day, beside the best route under full knowledge.

    stet build
    tmp/main examples/canal.txt
    tmp/main examples/canal.txt --loss 60 --max-delay 30s --from 07:50 --until 08:20

Part of what the first run prints:

    Sign at Market, for Hospital
    from      to        advice  trip             route                                with full knowledge
    00:00:00  07:59:19  clear   takes 2m30s      [Lock] Quay Hospital                 same
    07:59:20  08:10:34  detour  takes 7m15s      Mill [Swing] Park Quay Hospital      same
    08:10:35  08:15:19  wait    arrive 08:17:50  [Lock] Quay Hospital                 same
    17:19:20  17:24:00  clear   takes 2m30s      [Lock] Quay Hospital                 up to 5m15s faster by Mill [Swing] Park Quay Hospital

Each line is for drivers who pass the sign between those times. In the last one, Market's link was
down and it hadn't heard of an opening. The report also says how long each announcement took to
settle, and totals the right and wrong readings. `--help` lists the options. The same `--seed` gives
the same day.

Signs are read every second, which takes about 10 s for 20 signs in a city of 400 junctions. For
more than that, pass `--every 1m`. A day of 4,000 junctions and 1,000 openings then takes about 30 s.

The exit code is 2 for a bad option or scenario, 3 if output was lost, and 1 if a sign was wrong after
news had settled, which would be a bug.

## Scenarios

A scenario has these lines in any order, and `#` starts a comment. Names are single words. A time is
`08:05` or `08:05:30`, and a length is like `45s` or `1h2m3s`.

| Line | Meaning |
|-|-|
| `road FROM TO LENGTH [oneway]` | A street, which also names its junctions |
| `bridge NAME FROM TO LENGTH LENGTH [oneway]` | A street over a drawbridge: the time from FROM to the bridge, and from there to TO |
| `destination JUNCTION` | A place that every junction keeps a table for |
| `sign JUNCTION` | A sign to report on. With no such line, every junction has one |
| `TIME announce BRIDGE OPENING START END` | The bridge will be open to boats. OPENING is a name of your choice |
| `TIME extend BRIDGE OPENING END` | The opening will end later |
| `TIME cancel BRIDGE OPENING` | The opening is called off, or stops at once if it has begun |
| `outage NAME START END` | A junction or a bridge can't send or receive |

## How the nodes work

- A **bridge** (src/bridge.stet) tells the junctions at its ends about each change to an opening.
- A **junction** (src/junction.stet) keeps, of all that it hears about an opening, the latest end or
  the cancellation. For each destination it builds a table (src/routing.stet) that takes the best
  road for each second of departure, given the openings on it and the table at its far end. It
  leaves out routes that come back to itself, and sends its table on only if that has changed.
- Both send each message again until it's acknowledged (src/messages.stet).

## What's proved, and what's only tested

Proved, for every city and every order of messages:
- No table says that leaving later gets you there earlier, whether or not news has settled.
- Once every junction holds its bridges' current openings and its neighbors' current tables, and has
  worked them in, no route beats a sign's. The sign's own route arrives in the very second that it
  says, including waits (src/settled.stet).
- A junction that has received a cancellation treats that opening as canceled, whatever it receives
  later.

Checked on every run: each reading of a sign is compared with a direct search of the map.

Only tested, most of it on random cities and faults against a slow model:
- News does settle, and once everything is acknowledged the junctions do hold the current openings
  and tables, as the proof above supposes.
- An opening that's announced in a settled city changes no directions for a driver whom it wouldn't
  delay, even while the news is spreading.
- The route on a sign never passes a junction twice.
- The choice among "clear", "wait" and "detour", the reading of scenarios, the simulated network,
  the direct search and the printed report.
