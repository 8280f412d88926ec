# Reviews

## 2027-01-07, of 493dfc0

I found one bug, which is about speed and memory. I found no wrong answer and no panic.

### What I tried
- About 28,000 random small days, against a model of my own that tries every route. They had one-way
  and parallel streets, ties, outages, bad networks, and all four kinds of order, often in the same
  second or in an opening's last. Every settled sign, every comparison with full knowledge and every
  driver's three trip lengths agreed.
- Odd files and options: empty, CR LF, a byte order mark, control characters, names in other scripts,
  huge numbers, times past midnight, `--loss 100`, a folder, a full disk, and the report as input.
- Large days: grids of up to 3,969 junctions, a street of 4,000, a bridge with no way around it, 400
  destinations, 4,000 outages, and openings announced early or late.

### Bug: a day takes minutes and gigabytes if its openings are announced hours ahead
Save this as city.sh. It prints a grid with one sign and three destinations, whose bridges open for
5 minutes at a time from 07:00 to 23:00. If its third argument is 0, each opening is announced 30
minutes ahead. If it's 1, the same openings are announced between 01:45 and 05:45.

    awk -v n="$1" -v boats="$2" -v early="$3" '
    function c(t) { return sprintf("%d:%02d:%02d", t/3600, t/60%60, t%60) }
    BEGIN {
      for (y = 0; y < n; y++) for (x = 0; x < n; x++) {
        a = x "_" y; b = x "_" y+1; l = 20 + (x*37 + y*53 + x*y) % 70 "s"
        if (x < n-1) print "road", a, x+1 "_" y, l
        if (y == n-1) continue
        if (y%5 < 4) print "road", a, b, l
        else if (x%4 == 0) {
          print "bridge B" a, a, b, "20s 20s"
          for (i = 0; i < boats; i++) {
            s = 25200 + int(i*57600/boats) + (x*811 + y*277) % int(57600/boats)
            print c(early ? s/4 : s-1800), "announce B" a, i, c(s), c(s+300)
          }
        }
      }
      print "destination 0_0\ndestination 10_10\ndestination " n-1 "_" n-1 "\nsign 3_7"
    }'

Run it as `sh city.sh 63 5 1 | tmp/main - --every 1m`.

**The right answer** is a report in well under a minute. README.md says that with `--every 1m`, "a
day of 4,000 junctions and 1,000 openings then takes about 30 s", and sets no condition on when
they're announced. Boats that book their openings hours ahead are an ordinary thing to study.

**The program** took 6 to 7 minutes and 3.4 GB, which is about 30 times as long as with short notice.
A city of only 400 junctions took about 3 minutes. Every run exited with 0.

| Arguments | Junctions | Openings | Announced | Time, in two runs | Memory | Messages |
|-|-|-|-|-|-|-|
| `63 5 0` | 3,969 | 960 | 30 minutes ahead | 12 s, 15 s | 177 MB | 5.8 million |
| `63 5 1` | 3,969 | 960 | in the night | 353 s, 427 s | 3,412 MB | 9.4 million |
| `20 60 0` | 400 | 900 | 30 minutes ahead | 6 s, 7 s | 14 MB | 3.4 million |
| `20 60 1` | 400 | 900 | in the night | 153 s, 206 s | 337 MB | 3.3 million |

### For the owner to decide
README.md or NOTES.md already allows each of these. I tried them, and they could hurt a user.

1. **A sign away from a bridge can show an opening after it's canceled.** Take `bridge Lock Near Quay
   5s 5s`, 10 s roads between each two of Near, Far and Side, `destination Quay`, `08:00:00 announce
   Lock barge 08:00 08:30` and `08:00:04 cancel Lock barge`. Far says "clear" until 08:00:03, then
   "detour", and at 08:00:07 "wait, arrive 08:30:05". It's clear again a second later. The spec's
   rule on canceled openings is kept only for the junctions at the bridge's ends.
2. **Signs show useless detours when a bridge has no way around it.** In a grid of 400 junctions, with
   a 10-minute opening announced as it began, one sign showed nine different detours in 21 s. All
   led to that bridge, with up to 4m25s more driving. None of 4,505 drivers arrived later for it.
3. **Two cut-off signs can send a driver back and forth.** A and B are 10 s apart, and each has its own
   bridge to the destination. Both links go down just after each hears of its own bridge's 10-minute
   opening. A driver then drives that street 59 times. The Drivers section counts no harm, since the
   arrival is the same.
4. **An extension undoes a shortening.** Announce 08:00 to 08:20, shorten to 08:10 and extend to 08:20,
   and a driver who leaves at 08:15 waits. That seems right, but rule 10 in NOTES.md has no exception.
5. **`--every` prints spans that it didn't read.** With `--every 1h`, the example says that Market is
   "clear" and "same" for Hospital from 15:00 to 23:00, though it's wrong and then says "detour" and
   "wait" between 17:19 and 17:29. Nothing in the report says that it was sampled.
6. **Some runs are costly.** For 400 junctions and 300 openings, a sign everywhere takes 50 s without
   `--every`, and `--max-delay 24h` needs 760 MB. With `--every 1m`, 15 openings and every junction a
   destination, a day takes 86 s and 560 MB, which neither file mentions.

## 2027-01-07, second review, of a085a88

I looked where the first review didn't. I found one more bug, again in speed, and no panic. The only
wrong advice came while news was spreading, which README.md allows. Some of it is listed below.

### What I tried
- What signs say while news is spreading, on about 58,000 random small days with up to five openings,
  outages and slow messages. In every second, "detour" meant that there was a shorter route, and no
  sign lost its route. Totals agreed with a model of my own, and `--from` and `--every` changed no
  reading.
- On 24,000 of those days, no announcement or extension changed the advice for a driver whom it didn't
  delay, and no sign that knew of a cancellation showed a wait at the bridge for that opening.
- About 2,400 days with no `shorten` line, against a build of 7302378. The reports were identical.
- The example cut short at every byte, doubled, reversed, in UTF-16, and read by a link or a pipe.
  Also control characters in an opening's name, and a run to 99:59:59 with a driver every second.
- A hub with 2,000 streets, 60 junctions all joined to each other, a one-way grid, a grid of 19,600
  junctions, boats that open a canal's bridges in turn, and large cities with many outages.

### Bug: many short outages make a day take minutes
Save this as outages.sh, beside city.sh from the first review. It takes each junction's link down for
30 s, as many times in the day as its argument says.

    awk -v k="$1" '
    function c(t) { return sprintf("%d:%02d:%02d", t/3600, t/60%60, t%60) }
    BEGIN {
      for (y = 0; y < 63; y++) for (x = 0; x < 63; x++) for (i = 0; i < k; i++) {
        s = i*86400/k + (x*811 + y*277) % (86400/k)
        print "outage", x "_" y, c(s), c(s+30)
      }
    }'

Run it as `(sh city.sh 63 5 0; sh outages.sh 6) | tmp/main - --every 1m`. The openings are announced
30 minutes ahead, so this isn't the first review's case.

**The right answer** is a report in the "about 30 s" that README.md gives for 4,000 junctions and
1,000 openings. Links that drop now and then are an ordinary thing to study. These are up 99.8% of the
time, and the day has no more messages than without them.

**The program** took 3 minutes, or 19 times as long as with no outages. Every run exited with 0, sent
about 5.8 million messages and used about 180 MB. Up to four jobs ran at once, on four cores.

| Argument | Outages | Time |
|-|-|-|
| 0 | none | 9 s, 10 s |
| 1 | 3,969 | 38 s |
| 6 | 23,814 | 176 s, 181 s |
| 12 | 47,628 | 338 s |

### For the owner to decide
README.md or NOTES.md allows the first five. In the first three, the wrong sign's own link is up, and
it stays wrong for about 20 minutes because a neighbor's is down.

1. **A sign can show a wait on a route that has no bridge.** Take this scenario:

       bridge Lock Near Quay 10s 10s
       road Near Side 30s
       road Side Quay 2m
       destination Quay
       sign Near
       07:00 announce Lock tug 08:20 08:30
       07:55 announce Lock barge 08:00 08:25
       outage Side 07:50 08:30
       drivers Near Quay 08:00 08:30 1m

   From 07:59:50 to 08:18:49, Near says "detour, arrive 08:21:20, Side Quay". That route always takes
   2m30s, so the sign is up to 19 minutes out, and no opening could make it right. It says the same
   with `07:52 cancel Lock tug` added, though that time comes from the tug's opening. This is the
   nearest thing to a wrong answer that I found. NOTES.md says only that a sign can show "a longer wait".
2. **A sign that knows of the opening can miss the way around it.** Take the tug's line out of that
   scenario. Near then says to wait until 08:25, although going by Side is up to 22m50s faster. The
   signs help none of the 31 drivers, and without the outage they help 23.
3. **A junction that's cut off draws drivers toward the open bridge.** Take `bridge Lock Near Quay 10s
   10s`, the roads `Home Near 1m`, `Home Side 3m`, `Side Near 3m` and `Home Quay 8m`, `destination
   Quay`, `07:30 announce Lock barge 08:00 08:30`, `outage Side 07:00 09:00` and `drivers Home Quay
   08:00 08:30 1m`. To avoid the wait at Lock, Home says "detour, takes 6m20s", by Side and then over
   Lock. The first driver takes 30m10s where 8m would do. In all, 24 drive 5 minutes more to the same
   bridge, and the Drivers section counts no harm.
4. **One dead link can hide every later settling time.** Add `road Docks Shed 10s` and `outage Shed
   00:00 24:00` to the example. Shed is a dead end with no sign. Yet all announcements from 13:00 on
   settle "not by the end", and 46% of the readings count as "news spreading", up from 1%.
5. **A misspelled junction in a `road` line gives no warning.** With `road Mill Dock 3m` for `Docks` in
   the example, the way to the tunnel is lost, and Station says to wait from 14:05 to 14:37.
6. **Long openings make signs slow to read.** README.md says "about 10 s for 20 signs in a city of 400
   junctions". That took 18 s with 5 of the 15 bridges open for 10 hours, and 48 s with all of them.
