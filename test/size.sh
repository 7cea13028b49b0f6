#!/bin/sh
# Runs the built program on a full server, and on a very long chain of names.
set -e

awk 'BEGIN {
  print "network lose=10% repeat=2%"
  print "name-server ns1\nname-server ns2 lag=4h"
  print "crash old-machine at=1d for=2h\ncut ns2 at=1d for=1d"
  print "address shared lifetime=1d on=ns1,ns2"
  for (n = 0; n < 1000; n++) {
    print "flat-alias s" n " to=shared lifetime=1h on=ns1,ns2"
    print "alias www.s" n " to=s" n " lifetime=1d on=ns1,ns2"
    print "address mail.s" n " lifetime=1d on=ns1,ns2"
    print "site s" n " web=www.s" n " mail=mail.s" n " move=" 2 * n "m"
  }
}' > full.plan
"$PROGRAM" full.plan > out
[ "$(grep -c '^  Forwarding can safely stop' out)" = 1000 ]

# Each site has its own copy time, which is the most work for the latest moves. The shared address
# lasts into day 1, whenever its sites move.
awk '/^site/ { $0 = $0 " copy=" n++ "m" } { print }' full.plan > varied.plan
"$PROGRAM" varied.plan --by 5d > out
[ "$(grep -c '^  s[0-9]*: move=' out)" = 1000 ]
code=0
"$PROGRAM" varied.plan --by 1d > out || code=$?
[ $code = 4 ]
[ "$(grep -c 'too late even if moved at once, because of s0$' out)" = 1000 ]
[ "$(grep -c ': until day' out)" = 2001 ]

# Each mail address has its own agreed time, and the last is at day 2 16:39:00.
awk '/^address mail/ { $0 = $0 " switch=2d" n++ "m" } { print }' varied.plan > agreed.plan
"$PROGRAM" agreed.plan > out
grep -qx 'Record delaying shutdown: mail.s999' out
code=0
"$PROGRAM" agreed.plan --by 2d --until 1d23h > out || code=$?
[ $code = 1 ]
[ "$(grep -c 'too late even if moved at once' out)" = 1000 ]
grep -qx '  Its switch is planned for day 2 16:39:00.' out

# A coordinator that's out for three days misses all of those times, and the deadline.
echo 'crash coordinator at=1d23h for=3d' >> agreed.plan
code=0
"$PROGRAM" agreed.plan --by 4d > out || code=$?
[ $code = 4 ]
[ "$(grep -c '^Missed switch: mail.s[0-9]* was agreed for day 2 .*, and confirmed at' out)" = 1000 ]
grep -qx '  day 1 23:00:00  the coordinator crashes, for 3d' out

awk 'BEGIN {
  print "name-server ns\naddress n0 lifetime=1s on=ns"
  for (n = 1; n <= 20000; n++) print "flat-alias n" n " to=n" n - 1 " lifetime=1s on=ns"
  print "site deep web=n20000 move=0s"
}' > chain.plan
"$PROGRAM" chain.plan > out
grep -qx 'Record delaying shutdown: n20000' out
"$PROGRAM" chain.plan --by 1d > out
grep -qx '  deep: move=18h12m' out

# Without its last link, the chain's site leaves one name unused.
sed 's/web=n20000/web=n19999/' chain.plan > short.plan
code=0
"$PROGRAM" short.plan > out 2> err || code=$?
[ $code = 2 ]
[ ! -s out ]
grep -q 'line 20002: no site uses the name n20000$' err
