To be off by day 2 00:00:00, late arrivals have to end by day 1 23:59:00.

Records that run past that:
  ferries.ie: until day 2 01:17:01
  host.ie: until day 2 00:17:01

Latest moves, with nothing lost and no outage:
  club: move=1d22h41m, but it's planned for 2d
  bakery: move=1d19h42m
  ferries: move=1d21h51m
  choir: move=1d23h41m
The earliest end to plan for is day 1 04:01:01.

Network: 609 sent, 0 lost, 0 repeated.
Visits: 0 made, 0 pages received.
Mail: 0 written, 0 accepted, 0 delivered once on the new machine, 0 still on the old one.

Record delaying shutdown: ferries.ie
  At day 2 00:12:00, ns could give the old address for host.ie, to keep for 5m.
  At day 2 00:17:00, registrar could give the old address for ferries.ie, to keep for 1h.
Forwarding can safely stop at day 2 01:17:01.
The old machine shut down at day 2 01:18:00.
  That's 1h18m late.
