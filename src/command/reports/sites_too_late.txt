To be off by day 2 00:00:00, late arrivals have to end by day 1 23:59:00.

Records that run past that:
  gaa.ie: until day 7 00:01:01
  mail.gaa.ie: until day 7 00:01:01
  pub.ie: until day 3 00:01:01

Latest moves, with nothing lost and no outage:
  gaa: 5d2m1s too late even if moved at once, because of gaa.ie
  hotel: 1d2m1s too late even if moved at once, because of pub.ie
  pub: 1d2m1s too late even if moved at once, because of pub.ie
  shop: move=1d23h41m
The earliest end to plan for is day 7 00:02:01.

Network: 65 sent, 0 lost, 0 repeated.
Visits: 0 made, 0 pages received.
Mail: 0 written, 0 accepted, 0 delivered once on the new machine, 0 still on the old one.

Record delaying shutdown: gaa.ie
  At day 0 00:01:00, ns could give the old address for gaa.ie, to keep for its unshortened 7d.
Forwarding can safely stop at day 7 00:01:01.
The old machine shut down at day 7 00:02:00.
  That's 5d2m late.
