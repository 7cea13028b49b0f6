# Reviews

## 2027-01-09, at b51a280

I found no wrong answer, lost mail or panic. There's one bug, and it's about speed.

### What I tried
- 5,000 random plans with `switch=`, chains of aliases, ties, loss, repeats and outages, stopped at
  random times. A separate model checked the ends of arrivals, the blame for the last answer to expire,
  the outage lines, and that no switch came before its time or its sites. All agreed.
- 5,000 more with no loss or outage, with each site at its latest move or just under. All were off by TIME.
- 1,000 plans with no `switch=`, on this build and the one before that ticket. They printed the same.
- Odd times and options, a byte-order mark, CRLF, accents, Latin-1, an empty plan, a plan given twice,
  a link, a pipe, and the program's own output as a plan.
- Up to 1,000 sites, with distant moves and with stuck ones.

### Bug: a stuck move with a distant `--by` takes minutes
A hundred sites with the default traffic, a year left on the contract, and a new machine that's lost:

    awk 'BEGIN { print "name-server ns\ncrash new-machine at=0s"
      for (n = 0; n < 100; n++) print "address s" n " lifetime=1d on=ns\nsite s" n " web=s" n " mail=s" n " move=1d" }' > stuck.plan
    tmp/main stuck.plan --by 365d

- **It should** answer in seconds. README.md tells you to run the faults that you fear with the real
  TIME. The same year takes 5 s with `cut ns at=0s` as the fault, and 11 s with no `mail=`.
- **It took** 227 s, printing nothing until the end. The answer was right. Twice the time takes about four
  times as long: 16 s with `--by 90d`, and 60 s with `--by 180d`. A thousand sites with three names each
  took 5 minutes with `--by 90d`. README.md warns of heavy mail, but this is one message an hour per site.

### For the owner to decide
These follow README.md and NOTES.md, but could hurt. The first three use this plan:

    name-server ns
    address shop.ie lifetime=1d on=ns switch=2d3h
    site shop web=shop.ie move=5d

1. **An agreed time is missed with no warning.** The switch is confirmed at day 5 00:13:05, and the run
   exits with 0 without mentioning the agreed time. Even `move=2d3h` is 13 minutes late. Should such a
   plan be refused, or warned about? (NOTES.md asks this too.)
2. **`--by` advises a move that breaks the agreed time.** With `move=1d`, which keeps it, `--by 10d` says
   `shop: move=9d23h40m`. Take that, and the switch is over a week late, but the rerun looks fine and has
   no timeline to check. Should the latest move keep the `switch=`, or say that it doesn't?
3. **A run that stops early shows a switch time that can't be kept.** `--until 1d` says "Its switch is
   planned for day 2 03:00:00". With shop at `move=20d`, and a second site at `move=3d` on its own address,
   it blames the second, though shop ends 17 days later. The ticket asks for this ranking, and NOTES.md
   asks whether to keep it.
4. **A server that's left out of `on=` isn't noticed.** Declare `ns1` and `ns2 lag=2d`, and give a
   one-hour address `on=ns1`. The old machine goes off at day 0 01:02, where `on=ns1,ns2` needs day 2 01:01.
   Should a name server that publishes nothing be refused, as an unused name is?
5. **A name that's left out of a site isn't noticed if another site uses it.** If sites a and b share a
   mail host that only a lists, it's switched at day 0 00:12, and b only moves on day 2. The plan gives no
   way to tell, so check shared names by hand.
6. **The old machine goes off even if the new one has been lost.** With one web site, `lifetime=1h`,
   `move=0s` and `crash new-machine at=30m`, it shuts down at day 0 01:02 and exits with 0. Only the
   timeline names the crash, and `--by` leaves that out. Should the last lines say so?
