m
  day 0 00:00:00  copying begins
  day 0 00:01:00  the site is on the new machine, and forwarding begins
  day 0 00:02:00  the new machine is cut off, for 10m
  day 0 00:03:00  ns confirms that m.ie is switched
  day 0 00:05:00  the latest arrival to be forwarded (0 visits and 241 messages in all)
  day 0 00:08:00  the last old answer for m.ie expires
  Late arrivals end at day 0 00:08:01, because of m.ie.
  Forwarding has to go on until then, and until all mail is passed on.

Network: 1224 sent, 0 lost, 0 repeated.
Visits: 0 made, 0 pages received.
Mail: 600 written, 300 accepted, 119 delivered once on the new machine, 181 still on the old one.

Record delaying shutdown: m.ie
  At day 0 00:03:00, ns could give the old address for m.ie, to keep for 5m.
Late arrivals end at day 0 00:08:01.
Forwarding has to go on until then, and until all mail is passed on.
The old machine has not shut down by day 0 00:10:00.
  It still has mail to pass on.
  The new machine is down or cut off.
