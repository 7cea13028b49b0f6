To be off by day 5 00:00:00, late arrivals have to end by day 4 23:59:00.

Records that run past that:
  none

Latest moves, with nothing lost and no outage:
  a: move=4d23h41m
The earliest end to plan for is day 0 01:02:01.

Network: 23 sent, 0 lost, 0 repeated.
Visits: 0 made, 0 pages received.
Mail: 0 written, 0 accepted, 0 delivered once on the new machine, 0 still on the old one.

Record delaying shutdown: a.ie
  At day 0 01:12:00, ns could give the old address for a.ie, to keep for 5m.
Forwarding can safely stop at day 0 01:17:01.
The old machine shut down at day 9 01:17:00.
  That's 4d1h17m late.
  day 0 00:30:00  ns is cut off, for 1m
  day 0 01:17:00  the coordinator crashes, for 9d
  day 9 00:00:00  the new machine is cut off, for 1h17m
