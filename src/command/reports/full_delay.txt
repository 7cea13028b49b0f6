To be off by day 0 01:08:06, late arrivals have to end by day 0 01:05:51.

Records that run past that:
  a.ie: no safe end yet
  b.ie: no safe end yet
  www.b.ie: no safe end yet

Latest moves, with nothing lost and no outage:
  a: move=0s, but it's planned for 30m
  b: move=50m
The earliest end to plan for is day 0 01:08:06.

Network: 1 sent, 0 lost, 0 repeated.
Visits: 0 made, 0 pages received.
Mail: 0 written, 0 accepted, 0 delivered once on the new machine, 0 still on the old one.

Record delaying shutdown: a.ie
  It can't be switched until a has moved, which is planned for day 0 00:30:00.
Forwarding has no safe end yet.
The old machine has not shut down by day 0 00:00:00.
