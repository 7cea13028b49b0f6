To be off by day 3 00:00:00, late arrivals have to end by day 2 23:59:00.

Records that run past that:
  shop.ie: until day 3 02:06:01

Latest moves, with nothing lost and no outage:
  shop: 2h7m1s too late even if moved at once, because of shop.ie
  choir: move=2d23h41m
The earliest end to plan for is day 3 02:07:01.

Network: 41 sent, 0 lost, 0 repeated.
Visits: 0 made, 0 pages received.
Mail: 0 written, 0 accepted, 0 delivered once on the new machine, 0 still on the old one.

Record delaying shutdown: shop.ie
  At day 3 02:01:00, ns could give the old address for shop.ie, to keep for 5m.
Forwarding can safely stop at day 3 02:06:01.
The old machine shut down at day 3 02:07:00.
  That's 2h7m late.
