#!/bin/sh
# However a move is stuck, a day of it costs about as much as the day before.
#
# Each run is a year of a message a minute. That takes a few seconds at most. If each turn did any
# work for each message that's waiting, it would take minutes.
set -e
ulimit -t 40

# Takes the network's delay, and the outages.
stuck() {
  echo "delay=$1: $2"
  cat > stuck.plan <<END
network delay=$1 lose=10% repeat=10%
traffic mail-every=1m
name-server ns
address a lifetime=1d on=ns
site a mail=a move=30d copy=1d
$2
END
  code=0
  "$PROGRAM" stuck.plan --until 365d > out || code=$?
  [ $code = 1 ]
}

# With the longer delay, earlier transfers are still on the way whenever a message comes in.
for delay in 5s 10m; do
  # These begin while the site is being copied, with a month's mail in its mailbox.
  for node in new-machine old-machine coordinator ns; do
    stuck $delay "crash $node at=30d12h"
    stuck $delay "cut $node at=30d12h"
  done

  # The site has moved and passed some mail on, but it's never switched, so more keeps coming.
  stuck $delay "cut ns at=1d
crash new-machine at=40d"
done
