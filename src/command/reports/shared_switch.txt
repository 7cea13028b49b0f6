club
  day 0 00:01:00  ns confirms that host.ie is shortened from 6h to 5m
  day 0 04:00:00  registrar confirms that host.ie is shortened from 6h to 5m
  day 2 00:00:00  copying begins
  day 2 00:10:00  the site is on the new machine, and forwarding begins
  day 3 00:02:00  ns confirms that host.ie is switched
  day 3 04:01:00  registrar confirms that host.ie is switched
  day 3 04:06:00  the last old answer for host.ie expires
  Forwarding can safely stop at day 3 04:06:01, because of host.ie.

ferries
  day 0 00:01:00  ns confirms that host.ie is shortened from 6h to 5m
  day 0 00:01:00  ns confirms that ferries.ie is shortened from 12h to 1h
  day 0 00:01:00  ns confirms that mail.ferries.ie is shortened from 1h to 5m
  day 0 04:00:00  registrar confirms that host.ie is shortened from 6h to 5m
  day 1 00:00:00  copying begins
  day 1 01:00:00  the site is on the new machine, and forwarding begins
  day 1 01:02:00  ns confirms that mail.ferries.ie is switched
  day 1 01:07:00  the last old answer for mail.ferries.ie expires
  day 3 00:02:00  ns confirms that host.ie is switched
  day 3 04:01:00  registrar confirms that host.ie is switched
  day 3 04:06:00  the last old answer for host.ie expires
  day 3 05:06:00  the last old answer for ferries.ie expires
  Forwarding can safely stop at day 3 05:06:01, because of ferries.ie.

Network: 577 sent, 0 lost, 0 repeated.
Visits: 0 made, 0 pages received.
Mail: 0 written, 0 accepted, 0 delivered once on the new machine, 0 still on the old one.

Record delaying shutdown: ferries.ie
  At day 3 04:01:00, registrar could give the old address for host.ie, to keep for 5m.
  At day 3 04:06:00, ns could give the old address for ferries.ie, to keep for 1h.
Forwarding can safely stop at day 3 05:06:01.
The old machine shut down at day 3 05:07:00.
