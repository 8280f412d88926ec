# Notes

## Open questions about the spec
- **What is "full knowledge"?** Here it's everything that the bridges have announced so far,
  whether or not the network has delivered it. It isn't hindsight: no sign could match an opening
  that's announced after the driver has left.
- **When have announcements "settled"?** Here it's when every announcement and every table has been
  acknowledged, and no junction has news left to work in.
- **What should a sign say when waiting and driving around arrive in the same second?** Here it
  picks the one with less driving, so it says to wait.
- **Who "knows" that an opening is canceled?** Here it's a junction that has had the bridge's
  notice. The others see only tables, which don't name openings. One of those can show the wait,
  then a way around from a neighbor that hasn't heard of the opening yet, and then the wait again,
  even if the bridge has canceled in the meantime. It's right once news has settled. The alternative
  is for tables to name the openings and cancellations that they allow for, which makes messages
  larger.
- **How soon does news have to settle?** Here there's no limit. When a bridge with no way around it
  opens, junctions try each other's outdated routes in turn, and signs can show detours that lead to
  the same bridge. In a grid of 400 junctions that lasts about 2 minutes for an opening of 10
  minutes, and 12 for one of 10 hours. Tables that named their openings could avoid this too.
- **Should a node resend less often on a slow network?** Here it's always every 5 s, so with long
  delays most messages are copies. With `--max-delay 24h`, a busy city of 400 junctions needs about
  900 MB, and not 70. Backing off would save that, but signs would recover later from an outage.
- **Can a junction or a bridge crash?** Here its link can go down for a while, but it never loses
  its memory.

## Rules that must always hold
1. No table says that leaving later gets me there earlier.
2. Once announcements have settled, the sign gives me the earliest arrival that's possible, to the
   second and including waits, and I do arrive then if I follow it.
3. Once a junction knows that an opening is canceled, no late message brings the opening back. Nor
   does one undo an extension.
4. News of an opening changes my directions only if it would have delayed me.
5. The route on a sign is a real one and has no circle in it, even while news is still spreading.
6. However many messages are lost, repeated or overtaken, announcements settle once some get through.

## Other rules
- A driver who reaches a bridge in an opening's first second waits, and one who reaches it at its
  end time crosses. Crossing takes no time of its own, and there are no queues.
- Of routes that tie in both arrival and driving, a sign takes the street that's first in the file.
- The report ranks routes by arrival and then by driving, so it shows a detour that gains nothing.
  It calls a route the same as the best if it ties in both. It gives the error in a sign's time only
  for such a route.
- A cancellation changes my directions if the opening would have delayed me on a better route, even
  though it didn't touch the detour that I had.
- "Detour" means more driving than the usual route, with or without a wait. A different route that's
  just as short is "clear", or "wait" if it has one.
- While news is spreading, neighboring signs can disagree, and a sign can show a longer wait than it
  will once its neighbors have caught up.
- Junctions begin the day with correct tables for a city with no openings. The messages that it took
  to build those aren't counted.
- A message takes at least a second, and is sent again every 5 s until it's acknowledged.
- An opening's name is used once per bridge, even if it's canceled. An opening can't be announced
  after its start, or be extended or canceled after its end or its cancellation.
- Lines with the same time take effect in the order of the file.
- A length is at most 24h. Times go up to 99:59:59, so that an opening can run past midnight, but
  the run stops at 24:00 unless `--until` says otherwise.
- A junction and a bridge can't share a name. A destination has no sign for itself.
