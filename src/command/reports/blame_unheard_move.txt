a
  day 0 00:01:00  ns confirms that a.ie is shortened from 1h to 5m
  day 0 01:00:00  copying begins
  day 0 01:05:00  the coordinator crashes, for good
  day 0 01:10:00  the site is on the new machine, and forwarding begins
  Forwarding has no safe end yet, because of a.ie.

Network: 12 sent, 0 lost, 0 repeated.
Visits: 0 made, 0 pages received.
Mail: 0 written, 0 accepted, 0 delivered once on the new machine, 0 still on the old one.

Record delaying shutdown: a.ie
  It can't be switched until the coordinator hears that a has moved.
Forwarding has no safe end yet.
The old machine has not shut down by day 30 01:00:00.
  The coordinator is down or cut off.
