a
  day 0 00:00:00  reg is cut off, for good
  day 0 00:01:00  ns confirms that h.ie is shortened from 1h to 5m
  day 0 02:00:00  copying begins
  day 0 02:10:00  the site is on the new machine, and forwarding begins
  day 0 02:12:00  ns confirms that h.ie is switched
  day 0 02:17:00  the last old answer for h.ie expires
  day 0 03:17:00  the last old answer for a.ie expires
  Forwarding can safely stop at day 0 03:17:01, because of a.ie.

Network: 222 sent, 0 lost, 0 repeated.
Visits: 0 made, 0 pages received.
Mail: 0 written, 0 accepted, 0 delivered once on the new machine, 0 still on the old one.

Record delaying shutdown: a.ie
  At day 0 02:12:00, ns could give the old address for h.ie, to keep for 5m.
  At day 0 02:17:00, reg could give the old address for a.ie, to keep for its unshortened 1h.
Forwarding can safely stop at day 0 03:17:01.
The old machine shut down at day 0 03:18:00.
