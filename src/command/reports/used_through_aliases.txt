club
  day 0 00:01:00  ns confirms that club.ie is shortened from 1h to 5m
  day 0 02:00:00  copying begins
  day 0 02:10:00  the site is on the new machine, and forwarding begins
  day 0 02:12:00  ns confirms that club.ie is switched
  day 0 02:15:00  the new machine crashes, for good
  day 0 02:17:00  the last old answer for club.ie expires
  Forwarding can safely stop at day 0 02:17:01, because of club.ie.

shop
  day 0 00:01:00  ns confirms that host.ie is shortened from 1h to 5m
  day 0 00:01:00  ns confirms that shop.ie is shortened from 10m to 5m
  day 0 02:00:00  copying begins
  day 0 02:10:00  the site is on the new machine, and forwarding begins
  day 0 02:12:00  ns confirms that host.ie is switched
  day 0 02:15:00  the new machine crashes, for good
  day 0 02:17:00  the last old answer for host.ie expires
  day 0 02:22:00  the last old answer for shop.ie expires
  Forwarding can safely stop at day 0 02:22:01, because of shop.ie.

Network: 37 sent, 0 lost, 0 repeated.
Visits: 0 made, 0 pages received.
Mail: 0 written, 0 accepted, 0 delivered once on the new machine, 0 still on the old one.

Record delaying shutdown: shop.ie
  At day 0 02:12:00, ns could give the old address for host.ie, to keep for 5m.
  At day 0 02:17:00, ns could give the old address for shop.ie, to keep for 5m.
Forwarding can safely stop at day 0 02:22:01.
The old machine shut down at day 0 02:23:00.
  The new machine is down or cut off.
