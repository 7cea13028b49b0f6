# Reviews

## 2027-01-09, at b51a280

I found no wrong answer, lost mail or panic. There's one bug, and it's about speed.

### What I tried
- 5,000 random plans with `switch=`, chains of aliases, ties, loss, repeats and outages, stopped at
  random times. A separate model checked the ends of arrivals, the blame for the last answer to expire,
  the outage lines, and that no switch came before its time or its sites. All agreed.
- 5,000 more with no loss or outage, with each site at its latest move or just under. All were off by TIME.
- 1,000 plans with no `switch=`, on this build and the one before that ticket. They printed the same.
- Odd times and options, a byte-order mark, CRLF, accents, Latin-1, an empty plan, a plan given twice,
  a link, a pipe, and the program's own output as a plan.
- Up to 1,000 sites, with distant moves and with stuck ones.

### Bug: a stuck move with a distant `--by` takes minutes
A hundred sites with the default traffic, a year left on the contract, and a new machine that's lost:

    awk 'BEGIN { print "name-server ns\ncrash new-machine at=0s"
      for (n = 0; n < 100; n++) print "address s" n " lifetime=1d on=ns\nsite s" n " web=s" n " mail=s" n " move=1d" }' > stuck.plan
    tmp/main stuck.plan --by 365d

- **It should** answer in seconds. README.md tells you to run the faults that you fear with the real
  TIME. The same year takes 5 s with `cut ns at=0s` as the fault, and 11 s with no `mail=`.
- **It took** 227 s, printing nothing until the end. The answer was right. Twice the time takes about four
  times as long: 16 s with `--by 90d`, and 60 s with `--by 180d`. A thousand sites with three names each
  took 5 minutes with `--by 90d`. README.md warns of heavy mail, but this is one message an hour per site.

### For the owner to decide
These follow README.md and NOTES.md, but could hurt. The first three use this plan:

    name-server ns
    address shop.ie lifetime=1d on=ns switch=2d3h
    site shop web=shop.ie move=5d

1. **An agreed time is missed with no warning.** The switch is confirmed at day 5 00:13:05, and the run
   exits with 0 without mentioning the agreed time. Even `move=2d3h` is 13 minutes late. Should such a
   plan be refused, or warned about? (NOTES.md asks this too.)
2. **`--by` advises a move that breaks the agreed time.** With `move=1d`, which keeps it, `--by 10d` says
   `shop: move=9d23h40m`. Take that, and the switch is over a week late, but the rerun looks fine and has
   no timeline to check. Should the latest move keep the `switch=`, or say that it doesn't?
3. **A run that stops early shows a switch time that can't be kept.** `--until 1d` says "Its switch is
   planned for day 2 03:00:00". With shop at `move=20d`, and a second site at `move=3d` on its own address,
   it blames the second, though shop ends 17 days later. The ticket asks for this ranking, and NOTES.md
   asks whether to keep it.
4. **A server that's left out of `on=` isn't noticed.** Declare `ns1` and `ns2 lag=2d`, and give a
   one-hour address `on=ns1`. The old machine goes off at day 0 01:02, where `on=ns1,ns2` needs day 2 01:01.
   Should a name server that publishes nothing be refused, as an unused name is?
5. **A name that's left out of a site isn't noticed if another site uses it.** If sites a and b share a
   mail host that only a lists, it's switched at day 0 00:12, and b only moves on day 2. The plan gives no
   way to tell, so check shared names by hand.
6. **The old machine goes off even if the new one has been lost.** With one web site, `lifetime=1h`,
   `move=0s` and `crash new-machine at=30m`, it shuts down at day 0 01:02 and exits with 0. Only the
   timeline names the crash, and `--by` leaves that out. Should the last lines say so?

## 2027-01-09, at d2988c8

I looked where the review above didn't, and found no new bug. Its bug about speed is still open.

### What I tried
- **Timelines.** 10,000 random plans with no delay, and up to eight outages that overlap, last no time, or
  fall a second either side of a turn. A separate model of the nodes gave each event but the last forwarded
  arrival, each site's safe time and blame, and the shutdown. All agreed to the second.
- **Mail and totals.** 3,000 plans with frequent mail, outages, up to 85% loss and up to 30 minutes' delay.
  The totals added up, nothing was forwarded after its site's safe time, and `--by` didn't change the run.
  No safe time that was printed with an early `--until` turned out too soon.
- **The earliest end.** 3,000 plans with up to an hour's delay, moved at their latest for the earliest end or
  soon after. All were off by TIME, and a second before the earliest end always left a site too late. In the
  600 with no delay, moving one site a second later always missed the cutoff.
- **Size.** 10,000 sites on one address, 2,000 name servers, nightly crashes, a day's delay, total loss,
  a visit every 10 seconds, and a 68-year lifetime. None took over 20 s. A thousand sites with the new machine
  lost took 52 s with `move=1d`, and 91 s with `move=30d`, which looks like the bug above.
- **Files.** The example cut short at every byte, a plan replaced during a run, a folder as the plan, a full
  disk for the output, and times written as in a zone file (`3600`, `1D`, `1M`), which are refused.

### For the owner to decide
These can be read as following README.md and NOTES.md, but could hurt. All but the first add to this plan:

    name-server ns
    address a.ie lifetime=1h on=ns
    site a web=a.ie mail=a.ie move=1h

1. **A flat alias's server is never waited for, even if it has confirmed nothing.**

       name-server ns
       name-server reg
       address h.ie lifetime=1h on=ns
       flat-alias a.ie to=h.ie lifetime=1h on=reg
       site a web=a.ie move=1d
       cut reg at=0s

   This shuts down at day 1 01:19:01, and exits with 0. It allows for a.ie's unshortened lifetime, but trusts
   that reg, cut off for good, still looks h.ie up. If reg kept giving the last address that it had, every
   visitor would find the old machine gone. NOTES.md says of any server that hasn't confirmed that
   "forwarding goes on for good", while README.md says that it only holds up addresses. Which do you want?
2. **A deadline that's missed through an outage has no reason given.** Add
   `crash coordinator at=1h17m for=9d`, and run with `--by 5d`. The machine goes off on day 9, with exit
   code 4. But the report lists no late record, has no complaint about the move, and blames a.ie, which ended
   on day 0. It never mentions the coordinator, or says that TIME was missed. Should it say both?
3. **A copy that keeps starting again looks like one that's only slow.** Give the site `copy=30h`, and add a
   nightly `crash old-machine at=0d3h for=2m`, `at=1d3h` and so on, up to day 30. The copy never ends. On day 30
   the only reason is "It can't be switched until a has moved, which is planned for day 0 01:00:00", as it is
   with `network lose=100%`. The timeline lists the crashes, but has one "copying begins". An earlier ticket
   objected to that reason for a dead new machine. Should it say that the move is overdue, and why?
4. **A run can succeed with nearly all of its mail undelivered.** Add `crash old-machine at=0s for=3d`. It exits
   with 0 and "71 written, 1 accepted, 1 delivered once", and 5 pages for 453 visits. The other 70 messages are
   with their senders, who never give up here, though real ones do after a few days. Should the last lines say
   how many are waiting?
5. **The totals and the last lines can disagree about held mail.** Add `network delay=30s`,
   `traffic mail-every=1m` and `cut old-machine at=1h13m`, and run with `--until 1d`. It prints "0 still on the
   old one", and then "It still has mail to pass on". The mail was delivered, but the old machine hasn't heard
   so. Nothing is at risk, though you can't tell which line to believe. Should it say that?
