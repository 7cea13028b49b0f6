To be off by day 1 00:00:00, late arrivals have to end by day 0 23:59:00.

Records that run past that:
  none

Latest moves, with nothing lost and no outage:
  a: move=23h41m
The earliest end to plan for is day 0 01:02:01.

Network: 23 sent, 0 lost, 0 repeated.
Visits: 0 made, 0 pages received.
Mail: 0 written, 0 accepted, 0 delivered once on the new machine, 0 still on the old one.

Record delaying shutdown: a.ie
  At day 0 00:01:00, ns could give the old address for a.ie, to keep for its unshortened 1h.
Forwarding can safely stop at day 0 01:01:01.
The old machine shut down at day 0 01:02:00.
  The new machine is down or cut off.
