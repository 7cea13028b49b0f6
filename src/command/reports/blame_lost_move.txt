a
  Forwarding has no safe end yet, because of a.ie.

Network: 92 sent, 92 lost, 0 repeated.
Visits: 0 made, 0 pages received.
Mail: 0 written, 0 accepted, 0 delivered once on the new machine, 0 still on the old one.

Record delaying shutdown: a.ie
  It can't be switched until a has moved, which is planned for day 0 00:30:00.
Forwarding has no safe end yet.
The old machine has not shut down by day 0 01:00:00.
