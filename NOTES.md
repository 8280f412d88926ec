# Notes

## Open questions about the spec
None.

## Rules that must always hold
1. No table says that leaving later gets me there earlier.
2. Once news has settled, a sign gives me the earliest arrival that's possible, to the second and
   including waits. If no bridge changes its plans before I'm there, I do arrive then, whether I
   keep to that sign's route or follow the later signs that I pass.
3. A junction that has had a bridge's notice goes by the newest change that it has heard, so no late
   message brings back a canceled opening, or undoes an extension or a shortening. The other
   junctions see only tables, which don't name openings. Until news has settled, one of those can
   show the wait, then a way around, and then the wait again, even after a cancellation.
4. News of an opening changes my directions only if that opening would have delayed me. For a
   cancellation or a shortening, the delay may have been on a better route than the one that I had.
5. The route on a sign is a real one and has no circle in it, even while news is still spreading.
6. However many messages are lost, repeated or overtaken, news settles once some get through.
7. Every driver arrives, by real roads, and never crosses a bridge that's open to boats or waits at
   one that isn't, whatever the network does.
8. No trip, with signs or without, beats hindsight.
9. No driver waits for the part of an opening that was taken off, unless an extension puts it back.
10. Shortening one opening changes no other, even one that overlaps it.
11. Whatever the network does, no sign shows a later arrival than the quickest route with no bridge
    would give me, or a wait on a route that has no bridge.

## Other rules

### The network
- Junctions begin the day with correct tables for a city with no openings. The messages that it took
  to build those aren't counted.
- A message takes at least a second, and is sent again every 5 s until it's acknowledged, however
  slow the network is.
- A junction or a bridge whose link goes down never loses its memory.
- There's no limit on how long news takes to settle. When a bridge with no way around it opens,
  junctions try each other's outdated routes in turn, and signs can show detours that lead to the
  same bridge. In a grid of 400 junctions that lasts about 2 minutes for an opening of 10 minutes,
  and 12 for one of 10 hours.

### Scenarios
- A junction and a bridge can't share a name.
- A length is at most 24h. Times go up to 99:59:59, so that an opening can run past midnight, but
  the run stops at 24:00 unless `--until` says otherwise.
- Lines with the same time take effect in the order of the file.
- An opening's name is used once per bridge, even if it's canceled.
- An opening can't be announced after its start. It can be extended, shortened or canceled up to and
  including the second of its current end, but not once it has been canceled.
- A `drivers` line is refused if TO isn't a destination, FROM is TO, no route leads there, LAST is
  before FIRST or GAP is zero, even if none of its drivers would take part.

### The report
- A destination has no sign for itself.
- The report ranks routes by arrival and then by driving, so it shows a detour that gains nothing.
  It calls a route the same as the best if it ties in both. It gives the error in a sign's time only
  for such a route.

### Drivers
- A driver's usual route is the one that a sign at their start would show in a city with no
  openings.
- A driver takes a sign's route even if that means turning back, and keeps their own if the sign has
  none. Between signs that disagree, they go back and forth until those agree or go dark.
- Drivers wait for what a bridge really does, whoever has heard of it, and even after `--until`. An
  opening stops them from its start until the end that it was last given, or until it's canceled. In
  each second, the bridges act before the drivers do.
- A driver who reaches a bridge in an opening's first second waits, and one who reaches it at its
  end time crosses. Crossing takes no time of its own, and there are no queues.
