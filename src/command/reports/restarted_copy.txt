a
  day 0 00:30:00  ns confirms that a.ie is shortened from 1h to 5m
  day 0 01:00:00  copying begins
  day 0 01:10:00  the old machine crashes, for 5m
  day 0 01:35:00  the site is on the new machine, and forwarding begins
  day 0 01:50:00  ns crashes, for 1m
  day 0 02:21:00  ns confirms that a.ie is switched
  day 0 02:26:00  the last old answer for a.ie expires
  Forwarding can safely stop at day 0 02:26:01, because of a.ie.

Network: 121 sent, 0 lost, 0 repeated.
Visits: 0 made, 0 pages received.
Mail: 0 written, 0 accepted, 0 delivered once on the new machine, 0 still on the old one.

Record delaying shutdown: a.ie
  At day 0 02:21:00, ns could give the old address for a.ie, to keep for 5m.
Forwarding can safely stop at day 0 02:26:01.
The old machine shut down at day 0 02:27:00.
