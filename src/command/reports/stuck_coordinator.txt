s
  day 0 00:01:00  a confirms that x.ie is shortened from 1d to 5m
  day 0 01:00:00  copying begins
  day 0 01:10:00  the site is on the new machine, and forwarding begins
  day 0 01:12:00  a confirms that x.ie is switched
  day 0 02:00:00  the coordinator is cut off, for good
  day 1 00:01:00  the last old answer for x.ie expires
  Forwarding can safely stop at day 1 00:01:01, because of x.ie.

Network: 22 sent, 0 lost, 0 repeated.
Visits: 0 made, 0 pages received.
Mail: 0 written, 0 accepted, 0 delivered once on the new machine, 0 still on the old one.

Record delaying shutdown: x.ie
  At day 0 00:01:00, a could give the old address for x.ie, to keep for its unshortened 1d.
Forwarding can safely stop at day 1 00:01:01.
The old machine has not shut down by day 2 00:00:00.
  It's waiting for the coordinator's order.
  The coordinator is down or cut off.
