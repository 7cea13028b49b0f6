To be off by day 1 00:00:00, late arrivals have to end by day 0 23:59:00.

Records that run past that:
  club.ie: no safe end yet

Latest moves, with nothing lost and no outage:
  gaa: move=22h42m
  edge: move=23h41m
  choir: move=23h41m
  pub: move=22h42m
  club: move=23h41m
The earliest end to plan for is day 0 06:06:01.

Network: 764 sent, 0 lost, 0 repeated.
Visits: 0 made, 0 pages received.
Mail: 0 written, 0 accepted, 0 delivered once on the new machine, 0 still on the old one.
Missed switch: over.ie was agreed for day 0 02:09:59, and confirmed at day 0 02:12:00.
Missed switch: club.ie was agreed for day 0 04:00:00, and isn't confirmed yet.
Missed switch: gaa.ie was agreed for day 0 03:00:00, and confirmed at day 0 04:11:00.

Record delaying shutdown: club.ie
  Its switch isn't confirmed by lost, so it counts as still giving the old address.
Forwarding has no safe end yet.
The old machine has not shut down by day 0 12:00:00.
