# Notes

## Open questions about the spec
None.

## Rules that must always hold
1. No table says that leaving later gets me there earlier.
2. Once announcements have settled, the sign gives me the earliest arrival that's possible, to the
   second and including waits, and I do arrive then if I follow it.
3. Once a junction knows that an opening is canceled, no late message brings the opening back. Nor
   does one undo an extension or a shortening: a junction goes by the newest change it has heard.
4. News of an opening changes my directions only if it would have delayed me.
5. The route on a sign is a real one and has no circle in it, even while news is still spreading.
6. However many messages are lost, repeated or overtaken, announcements settle once some get through.
7. Every driver arrives, by real roads, and never crosses a bridge that's open to boats or waits at
   one that isn't, whatever the network does.
8. No trip, with signs or without, beats hindsight.
9. If I read a sign when news has settled, and no bridge announces, extends, shortens or cancels
   anything more until I've arrived, I arrive in the second that it said, whichever signs I pass.
10. No driver waits for the part of an opening that was taken off.
11. Shortening one opening changes no other, even one that overlaps it.
12. Whatever the network does, no sign shows a later arrival than the quickest route with no bridge
    would give me.
13. A sign never shows a wait on a route that has no bridge.

## Other rules
- "Full knowledge" is everything that the bridges have announced so far, whether or not the network
  has delivered it. It isn't hindsight, which also knows what they'll announce later.
- Announcements have "settled" when every announcement and every table has been acknowledged, and no
  junction has news left to work in.
- When waiting and driving around arrive in the same second, a sign picks the one with less driving,
  so it says to wait.
- A junction "knows" that an opening is canceled once it has had the bridge's notice. The others see
  only tables, which don't name openings. Until news has settled, one of those can show the wait,
  then a way around, and then the wait again, even if the bridge has canceled in the meantime.
- There's no limit on how long news takes to settle. When a bridge with no way around it opens,
  junctions try each other's outdated routes in turn, and signs can show detours that lead to the
  same bridge. In a grid of 400 junctions that lasts about 2 minutes for an opening of 10 minutes,
  and 12 for one of 10 hours.
- A junction's or a bridge's link can go down for a while, but it never loses its memory.
- A driver who reaches a bridge in an opening's first second waits, and one who reaches it at its
  end time crosses. Crossing takes no time of its own, and there are no queues.
- Of routes that tie in both arrival and driving, a sign takes the street that's first in the file.
- The report ranks routes by arrival and then by driving, so it shows a detour that gains nothing.
  It calls a route the same as the best if it ties in both. It gives the error in a sign's time only
  for such a route.
- A cancellation or a shortening changes my directions if the opening would have delayed me on a
  better route, even though it didn't touch the detour that I had.
- "Detour" means more driving than the usual route, with or without a wait. A different route that's
  just as short is "clear", or "wait" if it has one.
- While news is spreading, neighboring signs can disagree, and a sign can show a longer wait than it
  will once its neighbors have caught up, though only on a route that has a bridge.
- A sign falls back on its quickest route with no bridge only if that's strictly sooner than what its
  table says. The table doesn't change, so its neighbors aren't told and no message is sent.
- Junctions begin the day with correct tables for a city with no openings. The messages that it took
  to build those aren't counted.
- A message takes at least a second, and is sent again every 5 s until it's acknowledged, however
  slow the network is. With `--max-delay 24h`, a busy city of 400 junctions needs about 900 MB.
- An opening's name is used once per bridge, even if it's canceled. An opening can't be announced
  after its start, or be extended, shortened or canceled after its current end or its cancellation.
- A `shorten` line is refused unless END is at or after TIME, after the opening's start and before
  its current end. So only `cancel` takes off the whole of an opening.
- An extension can put back what a shortening took off, and then drivers wait for it again. That's
  allowed up to and including the second of the shortened end.
- Lines with the same time take effect in the order of the file.
- A length is at most 24h. Times go up to 99:59:59, so that an opening can run past midnight, but
  the run stops at 24:00 unless `--until` says otherwise.
- A junction and a bridge can't share a name. A destination has no sign for itself.
- A driver starts with the route that a sign there would show in a city with no openings, and takes
  the whole route of each sign that has one, even if that means turning back. Between signs that
  disagree, a driver goes back and forth until they agree or go dark at `--until`.
- Drivers wait for what a bridge really does, whoever has heard of it, and even after `--until`. An
  opening stops them from its start until the end that it was last given, or until it's canceled. In
  each second, the bridges act before the drivers do.
- A `drivers` line is refused if TO isn't a destination, FROM is TO, no route leads there, LAST is
  before FIRST or GAP is zero, even if none of its drivers would take part.
- Drivers change nothing in the rest of the report, and `--every` changes nothing for drivers.
