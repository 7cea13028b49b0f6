shop
  day 0 00:01:00  ns confirms that shop.ie is shortened from 1h to 5m
  day 1 00:00:00  copying begins
  day 1 00:10:00  the site is on the new machine, and forwarding begins
  Forwarding has no safe end yet, because of shop.ie.

club
  day 0 00:01:00  lost confirms that club.ie is shortened from 1h to 5m
  day 1 00:00:00  copying begins
  day 1 00:10:00  the site is on the new machine, and forwarding begins
  day 1 06:00:00  lost crashes, for good
  Forwarding has no safe end yet, because of club.ie.

Network: 757 sent, 0 lost, 0 repeated.
Visits: 0 made, 0 pages received.
Mail: 0 written, 0 accepted, 0 delivered once on the new machine, 0 still on the old one.
Missed switch: club.ie was agreed for day 1 12:00:00, and isn't confirmed yet.

Record delaying shutdown: club.ie
  Its switch isn't confirmed by lost, so it counts as still giving the old address.
Forwarding has no safe end yet.
The old machine has not shut down by day 2 00:00:00.
