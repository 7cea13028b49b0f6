To be off by day 2 00:00:00, late arrivals have to end by day 1 23:58:45.

Records that run past that:
  a.ie: until day 3 00:18:08

Latest moves, with nothing lost and no outage:
  a: move=1d23h40m
The earliest end to plan for is day 1 00:07:26.

Network: 5370 sent, 0 lost, 0 repeated.
Visits: 453 made, 4 pages received.
Mail: 71 written, 1 accepted, 1 delivered once on the new machine, 0 still on the old one.
Missed switch: a.ie was agreed for day 1 00:00:00, and confirmed at day 3 00:13:02.

Record delaying shutdown: a.ie
  At day 3 00:13:02, ns could give the old address for a.ie, to keep for 5m.
Forwarding can safely stop at day 3 00:18:08.
The old machine shut down at day 3 00:19:01.
  That's 1d19m1s late.
  day 0 00:00:00  the old machine crashes, for 3d
  day 3 00:15:00  the new machine is cut off, for good
  Messages still with their senders: 70.
  The new machine is down or cut off.
