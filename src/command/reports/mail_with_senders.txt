a
  day 0 00:00:00  the old machine crashes, for 3d
  day 0 00:01:05  ns confirms that a.ie is shortened from 1h to 5m
  day 3 00:00:01  copying begins
  day 3 00:11:07  the site is on the new machine, and forwarding begins
  day 3 00:11:33  the latest arrival to be forwarded (1 visit and 0 messages in all)
  day 3 00:13:02  ns confirms that a.ie is switched
  day 3 00:18:02  the last old answer for a.ie expires
  Forwarding can safely stop at day 3 00:18:08, because of a.ie.

Network: 5371 sent, 0 lost, 0 repeated.
Visits: 453 made, 5 pages received.
Mail: 71 written, 1 accepted, 1 delivered once on the new machine, 0 still on the old one.

Record delaying shutdown: a.ie
  At day 3 00:13:02, ns could give the old address for a.ie, to keep for 5m.
Forwarding can safely stop at day 3 00:18:08.
The old machine shut down at day 3 00:19:01.
  Messages still with their senders: 70.
