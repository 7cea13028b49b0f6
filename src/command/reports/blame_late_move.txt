shop
  day 0 00:01:00  ns confirms that shop.ie is shortened from 1d to 5m
  Forwarding has no safe end yet, because of shop.ie.

pub
  day 0 00:01:00  ns confirms that pub.ie is shortened from 1h to 5m
  Forwarding has no safe end yet, because of pub.ie.

Network: 4 sent, 0 lost, 0 repeated.
Visits: 0 made, 0 pages received.
Mail: 0 written, 0 accepted, 0 delivered once on the new machine, 0 still on the old one.

Record delaying shutdown: shop.ie
  It can't be switched until shop has moved, which is planned for day 20 00:00:00.
Forwarding has no safe end yet.
The old machine has not shut down by day 1 00:00:00.
