# Notes

## Open questions about the spec
- **What is "full knowledge"?** Here it's everything that the bridges have announced so far,
  whether or not the network has delivered it. It isn't hindsight: no sign could match an opening
  that's announced after the driver has left.
- **When have announcements "settled"?** Here it's when every announcement and every table has been
  acknowledged, and no junction has news left to work in.
- **What should a sign say when waiting and driving around arrive in the same second?** Here it
  picks the one with less driving, so it says to wait.
- **Can a junction or a bridge crash?** Here its link can go down for a while, but it never loses
  its memory.

## Rules that must always hold
1. No table says that leaving later gets me there earlier.
2. Once announcements have settled, the sign gives me the earliest arrival that's possible, to the
   second and including waits, and I do arrive then if I follow it.
3. Once a junction knows that an opening is canceled, no late message brings the opening back.
4. News of an opening changes my directions only if it would have delayed me.
5. A sign never sends me in a circle, even while news is still spreading.
6. However many messages are lost, repeated or overtaken, announcements settle once some get through.
