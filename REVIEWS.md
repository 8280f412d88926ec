# Reviews

## 2027-01-07, of 493dfc0

I found one bug, which is about speed and memory. I found no wrong answer and no panic.

### What I tried
- About 28,000 random small days, against a model of my own that tries every route. They had one-way
  and parallel streets, ties, outages, bad networks, and all four kinds of order, often in the same
  second or in an opening's last. Every settled sign, every comparison with full knowledge and every
  driver's three trip lengths agreed.
- Odd files and options: empty, CR LF, a byte order mark, control characters, names in other scripts,
  huge numbers, times past midnight, `--loss 100`, a folder, a full disk, and the report as input.
- Large days: grids of up to 3,969 junctions, a street of 4,000, a bridge with no way around it, 400
  destinations, 4,000 outages, and openings announced early or late.

### Bug: a day takes minutes and gigabytes if its openings are announced hours ahead
Save this as city.sh. It prints a grid with one sign and three destinations, whose bridges open for
5 minutes at a time from 07:00 to 23:00. If its third argument is 0, each opening is announced 30
minutes ahead. If it's 1, the same openings are announced between 01:45 and 05:45.

    awk -v n="$1" -v boats="$2" -v early="$3" '
    function c(t) { return sprintf("%d:%02d:%02d", t/3600, t/60%60, t%60) }
    BEGIN {
      for (y = 0; y < n; y++) for (x = 0; x < n; x++) {
        a = x "_" y; b = x "_" y+1; l = 20 + (x*37 + y*53 + x*y) % 70 "s"
        if (x < n-1) print "road", a, x+1 "_" y, l
        if (y == n-1) continue
        if (y%5 < 4) print "road", a, b, l
        else if (x%4 == 0) {
          print "bridge B" a, a, b, "20s 20s"
          for (i = 0; i < boats; i++) {
            s = 25200 + int(i*57600/boats) + (x*811 + y*277) % int(57600/boats)
            print c(early ? s/4 : s-1800), "announce B" a, i, c(s), c(s+300)
          }
        }
      }
      print "destination 0_0\ndestination 10_10\ndestination " n-1 "_" n-1 "\nsign 3_7"
    }'

Run it as `sh city.sh 63 5 1 | tmp/main - --every 1m`.

**The right answer** is a report in well under a minute. README.md says that with `--every 1m`, "a
day of 4,000 junctions and 1,000 openings then takes about 30 s", and sets no condition on when
they're announced. Boats that book their openings hours ahead are an ordinary thing to study.

**The program** took 6 to 7 minutes and 3.4 GB, which is about 30 times as long as with short notice.
A city of only 400 junctions took about 3 minutes. Every run exited with 0.

| Arguments | Junctions | Openings | Announced | Time, in two runs | Memory | Messages |
|-|-|-|-|-|-|-|
| `63 5 0` | 3,969 | 960 | 30 minutes ahead | 12 s, 15 s | 177 MB | 5.8 million |
| `63 5 1` | 3,969 | 960 | in the night | 353 s, 427 s | 3,412 MB | 9.4 million |
| `20 60 0` | 400 | 900 | 30 minutes ahead | 6 s, 7 s | 14 MB | 3.4 million |
| `20 60 1` | 400 | 900 | in the night | 153 s, 206 s | 337 MB | 3.3 million |

### For the owner to decide
README.md or NOTES.md already allows each of these. I tried them, and they could hurt a user.

1. **A sign away from a bridge can show an opening after it's canceled.** Take `bridge Lock Near Quay
   5s 5s`, 10 s roads between each two of Near, Far and Side, `destination Quay`, `08:00:00 announce
   Lock barge 08:00 08:30` and `08:00:04 cancel Lock barge`. Far says "clear" until 08:00:03, then
   "detour", and at 08:00:07 "wait, arrive 08:30:05". It's clear again a second later. The spec's
   rule on canceled openings is kept only for the junctions at the bridge's ends.
2. **Signs show useless detours when a bridge has no way around it.** In a grid of 400 junctions, with
   a 10-minute opening announced as it began, one sign showed nine different detours in 21 s. All
   led to that bridge, with up to 4m25s more driving. None of 4,505 drivers arrived later for it.
3. **Two cut-off signs can send a driver back and forth.** A and B are 10 s apart, and each has its own
   bridge to the destination. Both links go down just after each hears of its own bridge's 10-minute
   opening. A driver then drives that street 59 times. The Drivers section counts no harm, since the
   arrival is the same.
4. **An extension undoes a shortening.** Announce 08:00 to 08:20, shorten to 08:10 and extend to 08:20,
   and a driver who leaves at 08:15 waits. That seems right, but rule 10 in NOTES.md has no exception.
5. **`--every` prints spans that it didn't read.** With `--every 1h`, the example says that Market is
   "clear" and "same" for Hospital from 15:00 to 23:00, though it's wrong and then says "detour" and
   "wait" between 17:19 and 17:29. Nothing in the report says that it was sampled.
6. **Some runs are costly.** For 400 junctions and 300 openings, a sign everywhere takes 50 s without
   `--every`, and `--max-delay 24h` needs 760 MB. With `--every 1m`, 15 openings and every junction a
   destination, a day takes 86 s and 560 MB, which neither file mentions.
