s
  day 0 00:01:00  a confirms that x.ie is shortened from 1d to 5m
  day 0 00:05:00  the new machine crashes, for good
  day 0 01:00:00  copying begins
  Forwarding has no safe end yet, because of x.ie.

Network: 236 sent, 0 lost, 0 repeated.
Visits: 0 made, 0 pages received.
Mail: 0 written, 0 accepted, 0 delivered once on the new machine, 0 still on the old one.

Record delaying shutdown: x.ie
  It can't be switched until s has moved, which is planned for day 0 01:00:00.
Forwarding has no safe end yet.
The old machine has not shut down by day 0 03:00:00.
  The new machine is down or cut off.
