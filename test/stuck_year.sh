#!/bin/sh
# Runs the built program for a year with the new machine lost. Each run gets a minute of CPU time.
set -e
ulimit -t 60

run_year() {
  code=0
  "$PROGRAM" "$1" --by 365d > out || code=$?
  [ $code = 1 ]
}

awk 'BEGIN {
  print "name-server ns\ncrash new-machine at=0s"
  for (n = 0; n < 100; n++) {
    print "address s" n " lifetime=1d on=ns"
    print "site s" n " web=s" n " mail=s" n " move=1d"
  }
}' > hundred.plan
run_year hundred.plan
grep -qx 'Network: 117093255 sent, 0 lost, 0 repeated.' out
grep -qx 'Visits: 5256406 made, 5256406 pages received.' out
grep -q '^Mail: 874662 written, 874661 accepted, 0 delivered .*, 874661 still on the old one.$' out

cat > one.plan <<'END'
traffic mail-every=5m
name-server ns
address a.ie lifetime=1d on=ns
site a web=a.ie mail=a.ie move=1d
crash new-machine at=0s
END
run_year one.plan
diff - out <<'END'
To be off by day 365 00:00:00, late arrivals have to end by day 364 23:58:45.

Records that run past that:
  a.ie: no safe end yet

Latest moves, with nothing lost and no outage:
  a: move=364d23h40m
The earliest end to plan for is day 1 00:02:26.

Network: 1363483 sent, 0 lost, 0 repeated.
Visits: 52594 made, 52594 pages received.
Mail: 104990 written, 104990 accepted, 0 delivered once on the new machine, 104990 still on the old one.

Record delaying shutdown: a.ie
  It can't be switched until a has moved, which is planned for day 1 00:00:00.
Forwarding has no safe end yet.
The old machine has not shut down by day 365 00:00:00.
  The new machine is down or cut off.
END
