shop
  day 0 00:00:00  copying begins
  day 0 00:10:00  the site is on the new machine, and forwarding begins
  day 0 00:12:00  ns confirms that shop.ie is switched
  day 0 00:14:00  the last old answer for shop.ie expires
  Forwarding can safely stop at day 0 00:14:01, because of shop.ie.

Network: 23 sent, 0 lost, 0 repeated.
Visits: 0 made, 0 pages received.
Mail: 0 written, 0 accepted, 0 delivered once on the new machine, 0 still on the old one.

Record delaying shutdown: shop.ie
  At day 0 00:12:00, ns could give the old address for shop.ie, to keep for 2m.
Forwarding can safely stop at day 0 00:14:01.
The old machine shut down at day 0 00:15:00.
