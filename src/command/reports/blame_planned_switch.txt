choir
  day 0 00:01:00  ns confirms that choir.ie is shortened from 1h to 5m
  Forwarding has no safe end yet, because of choir.ie.

shop
  day 0 00:01:00  ns confirms that shop.ie is shortened from 1h to 5m
  day 1 00:00:00  copying begins
  day 1 00:10:00  the site is on the new machine, and forwarding begins
  Forwarding has no safe end yet, because of shop.ie.

pub
  day 0 00:01:00  ns confirms that pub.ie is shortened from 1h to 5m
  day 1 00:00:00  copying begins
  day 1 00:10:00  the site is on the new machine, and forwarding begins
  Forwarding has no safe end yet, because of pub.ie.

Network: 32 sent, 0 lost, 0 repeated.
Visits: 0 made, 0 pages received.
Mail: 0 written, 0 accepted, 0 delivered once on the new machine, 0 still on the old one.

Record delaying shutdown: shop.ie
  Its switch is planned for day 3 00:00:00.
Forwarding has no safe end yet.
The old machine has not shut down by day 1 12:00:00.
