To be off by day 6 00:00:00, late arrivals have to end by day 5 23:59:00.

Records that run past that:
  club.ie: no safe end yet
  www.club.ie: no safe end yet
  gaa.ie: until day 7 00:01:01

Latest moves, with nothing lost and no outage:
  gaa: 1d2m1s too late even if moved at once, because of gaa.ie
  club: move=5d23h36m
  shop: move=5d23h41m
The earliest end to plan for is day 7 00:02:01.

Network: 763 sent, 0 lost, 0 repeated.
Visits: 0 made, 0 pages received.
Mail: 0 written, 0 accepted, 0 delivered once on the new machine, 0 still on the old one.

Record delaying shutdown: club.ie
  Its switch isn't confirmed by lost, so it counts as still giving the old address.
Forwarding has no safe end yet.
The old machine has not shut down by day 2 00:00:00.
  The coordinator is down or cut off.
