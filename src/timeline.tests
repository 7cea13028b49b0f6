import ./runs { outlooks_of, printed, run_text }
import ./times { day, hour }

const text = """
  network delay=0s
  traffic visit-every=9d
  name-server ns lag=1h
  name-server unrelated
  address host lifetime=1d on=ns
  alias www to=host lifetime=7d on=ns
  site shop web=www move=2h
  crash unrelated at=1h
  cut ns at=5h
  crash new-machine at=9h for=90s
  """

fn lines_at(limit: Time, plan_text: Str) -> List<Text> {
  run = run_text(plan_text, limit)
  outlooks = outlooks_of(run)
  of_site(run, 0, outlooks, limit).map(event => "{times.time_text(event.at)} {event.text}")
}

test "a timeline has the site's own events in order, and the expiry to come" {
  expect lines_at(6 * hour, text) == [
    "day 0 01:00:00 ns confirms that host is shortened from 1d to 5m",
    "day 0 02:00:00 copying begins",
    "day 0 02:10:00 the site is on the new machine, and forwarding begins",
    "day 0 03:11:00 ns confirms that host is switched",
    "day 0 05:00:00 ns is cut off, for good",
    "day 1 01:00:00 the last old answer for host will expire",
  ]

  expect lines_at(2 * day, text).last_items(2) == [
    "day 0 09:00:00 the new machine crashes, for 1m30s",
    "day 1 01:00:00 the last old answer for host expires",
  ]
}

test "late arrivals are counted from the handover" {
  // A visit in each second from 02:10:00 to 02:11:00.
  busy = text.replace("visit-every=9d", "visit-every=1s")
  expect lines_at(2 * hour + 660, busy).last()
    == "day 0 02:11:00 the latest arrival to be forwarded (61 visits and 0 messages in all)"
}

test "the handover is dated by when it happened, however often it's reported" {
  run = run_text("{text}\ncut coordinator at=2h5m for=1h", 4 * hour)
  expect run.coordinator.moved.get(0) == 3 * hour + 300
  expect move_events(run, 0).map(event => event.at) == [2 * hour, 2 * hour + 600]
}

test "each site's timeline has its own move, and each server of each of its records" {
  plan_text = """
    network delay=0s
    traffic visit-every=1000d mail-every=1000d
    name-server quick
    name-server slow lag=30m
    address a lifetime=1m on=quick
    address b lifetime=2h on=quick,slow
    address c lifetime=1h on=quick
    site first web=a move=10m
    site second web=b mail=c move=20m copy=5m
    """

  expect printed(plan_text, day).cut_text("Network").0 == """
    first
      day 0 00:10:00  copying begins
      day 0 00:20:00  the site is on the new machine, and forwarding begins
      day 0 00:22:00  quick confirms that a is switched
      day 0 00:23:00  the last old answer for a expires
      Forwarding can safely stop at day 0 00:23:01, because of a.

    second
      day 0 00:01:00  quick confirms that b is shortened from 2h to 5m
      day 0 00:01:00  quick confirms that c is shortened from 1h to 5m
      day 0 00:20:00  copying begins
      day 0 00:25:00  the site is on the new machine, and forwarding begins
      day 0 00:27:00  quick confirms that b is switched
      day 0 00:27:00  quick confirms that c is switched
      day 0 00:30:00  slow confirms that b is shortened from 2h to 5m
      day 0 00:56:00  slow confirms that b is switched
      day 0 01:01:00  the last old answer for c expires
      day 0 02:30:00  the last old answer for b expires
      Forwarding can safely stop at day 0 02:30:01, because of b.


    """
}
