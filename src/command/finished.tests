// The report of a move that finishes: its timelines, its totals and its safe time.

import server/scenarios { CommandResult }
import ../main { move_sites }
import ./common { shop }

with scenarios

test "a finished move gives the timeline, the totals and the record to blame" {
  expect move_sites(shop) == CommandResult {
    stdout: """
      shop
        day 0 00:01:00  copying begins
        day 0 00:02:00  the site is on the new machine, and forwarding begins
        day 0 00:02:00  ns confirms that shop.example is shortened from 10m to 1m
        day 0 00:05:00  ns confirms that shop.example is switched
        day 0 00:10:00  the latest arrival to be forwarded (481 visits and 481 messages in all)
        day 0 00:12:00  the last old answer for shop.example expires
        Forwarding can safely stop at day 0 00:12:01, because of shop.example.

      Network: 4575 sent, 0 lost, 0 repeated.
      Visits: 779 made, 779 pages received.
      Mail: 779 written, 779 accepted, 779 delivered once on the new machine, 0 still on the old one.

      Record delaying shutdown: shop.example
        At day 0 00:02:00, ns could give the old address for shop.example, to keep for its unshortened 10m.
      Forwarding can safely stop at day 0 00:12:01.
      The old machine shut down at day 0 00:13:00.

      """,
  }
}

test "a seed repeats its run, and another gives a different one" {
  lossy = shop.replace("delay=0s", "lose=30%")
  expect move_sites(lossy, "--seed 7") == move_sites(lossy, "--seed 7")
  expect move_sites(lossy, "--seed 7") != move_sites(lossy, "--seed 8")
}
