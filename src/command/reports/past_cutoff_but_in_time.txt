To be off by day 0 02:18:00, late arrivals have to end by day 0 02:17:00.

Records that run past that:
  shop.ie: until day 0 02:17:01

Latest moves, with nothing lost and no outage:
  shop: move=1h59m, but it's planned for 2h
The earliest end to plan for is day 0 01:02:01.

Network: 23 sent, 0 lost, 0 repeated.
Visits: 0 made, 0 pages received.
Mail: 0 written, 0 accepted, 0 delivered once on the new machine, 0 still on the old one.

Record delaying shutdown: shop.ie
  At day 0 02:12:00, ns could give the old address for shop.ie, to keep for 5m.
Forwarding can safely stop at day 0 02:17:01.
The old machine shut down at day 0 02:18:00.
