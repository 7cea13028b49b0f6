// What `--by` prints in place of the timelines, and how it changes the exit code. The lines about a
// late shutdown are in after_shutdown.tests.

import server/scenarios
import ../main { move_sites }
import ../report_lines { lines_from }
import ./common { quiet, saved, shop, small_shop }

with scenarios

test "a shutdown after --by exits with 4, and one at that very time is in time" {
  expect move_sites(quiet + small_shop, "--by 2h18m").exit_code == 0
  expect move_sites(quiet + small_shop, "--by 2h17m59s").exit_code == 4
  expect move_sites(quiet + small_shop, "--by {each("1h", "3h")} --until 2h").exit_code == 1
}

test "--by doesn't change the run, even if it's missed" {
  lossy = shop.replace("delay=0s", "lose=30%")
  off = "The old machine shut down at day 0 00:15:02.\n"
  (by, late) = each(("5m", "  That's 10m2s late.\n"), ("1d", ""))
  expect move_sites(lossy, "--by {by}").stdout.cut_text("Network:").1
    == move_sites(lossy).stdout.replace(off, off + late).cut_text("Network:").1
}

test "by default, a run lasts until the deadline" {
  plan_text = """
    name-server ns
    address slow.ie lifetime=40d on=ns
    site slow web=slow.ie move=1h
    """

  ran = move_sites(quiet + plan_text, "--by 45d")
  expect lines_from(ran.stdout, "The old machine")
    == ["The old machine shut down at day 40 00:02:00."]

  expect ran == saved("distant_deadline")
}

test "a deadline that's met gives the latest move, and no record" {
  plan_text = """
    name-server ns
    address shop.ie lifetime=1d on=ns
    site shop web=shop.ie mail=shop.ie move=2d
    """

  ran = move_sites(quiet + plan_text, "--by 3d")
  expect lines_from(ran.stdout, "To be off")
    == ["To be off by day 3 00:00:00, late arrivals have to end by day 2 23:59:00."]

  expect lines_from(ran.stdout, "Records that") == ["Records that run past that:", "  none"]

  expect lines_from(ran.stdout, "Latest moves") == [
    "Latest moves, with nothing lost and no outage:",
    "  shop: move=2d23h41m",
    "The earliest end to plan for is day 1 00:02:01.",
  ]

  expect ran == saved("deadline_met")
}

test "a move that runs past the cutoff may still be off in time" {
  ran = move_sites(quiet + small_shop, "--by 2h18m")
  expect lines_from(ran.stdout, "To be off")
    == ["To be off by day 0 02:18:00, late arrivals have to end by day 0 02:17:00."]

  expect lines_from(ran.stdout, "Records that")
    == ["Records that run past that:", "  shop.ie: until day 0 02:17:01"]

  expect lines_from(ran.stdout, "The old machine")
    == ["The old machine shut down at day 0 02:18:00."]

  expect ran == saved("past_cutoff_but_in_time")
}

test "records go by what's confirmed when the run stops, and latest moves ignore outages" {
  plan_text = """
    name-server ns
    name-server lost
    address gaa.ie lifetime=1w on=ns
    address club.ie lifetime=1h on=ns,lost
    flat-alias www.club.ie to=club.ie lifetime=1h on=ns
    address shop.ie lifetime=1h on=ns
    site club web=www.club.ie move=1d
    site shop web=shop.ie move=1d
    site gaa web=gaa.ie move=1d
    crash lost at=2h
    cut coordinator at=1d12h
    """

  ran = move_sites(quiet + plan_text, "--by 6d --until 2d")
  expect lines_from(ran.stdout, "Records that") == [
    "Records that run past that:",
    "  club.ie: no safe end yet",
    "  www.club.ie: no safe end yet",
    "  gaa.ie: until day 7 00:01:01",
  ]

  expect lines_from(ran.stdout, "Latest moves") == [
    "Latest moves, with nothing lost and no outage:",
    "  gaa: 1d2m1s too late even if moved at once, because of gaa.ie",
    "  club: move=5d23h36m",
    "  shop: move=5d23h41m",
    "The earliest end to plan for is day 7 00:02:01.",
  ]

  expect ran == saved("deadline_with_outages", exit_code: 1)
}

test "a shared address holds a site to other sites' names, and the tightest site is first" {
  plan_text = """
    name-server ns
    name-server registrar lag=4h
    address host.ie lifetime=6h on=ns
    alias www.club.ie to=host.ie lifetime=1w on=registrar
    flat-alias ferries.ie to=host.ie lifetime=12h short=1h on=registrar
    address mail.bakery.ie lifetime=1d on=ns,registrar
    address choir.ie lifetime=1h on=ns
    site choir web=choir.ie move=1d
    site ferries web=ferries.ie move=1d copy=1h
    site club web=www.club.ie move=2d
    site bakery mail=mail.bakery.ie move=1d19h41m1s
    """

  ran = move_sites(quiet + plan_text, "--by 2d")
  expect lines_from(ran.stdout, "Latest moves") == [
    "Latest moves, with nothing lost and no outage:",
    "  club: move=1d22h41m, but it's planned for 2d",
    "  bakery: move=1d19h42m",
    "  ferries: move=1d21h51m",
    "  choir: move=1d23h41m",
    "The earliest end to plan for is day 1 04:01:01.",
  ]

  expect ran == saved("deadline_with_shared_address", exit_code: 4)
}

test "sites that can't make it come first, with the name to blame" {
  plan_text = """
    name-server ns
    address host.ie lifetime=1h on=ns
    flat-alias pub.ie to=host.ie lifetime=3d on=ns
    address gaa.ie lifetime=1w on=ns
    address mail.gaa.ie lifetime=1w on=ns
    address shop.ie lifetime=1h on=ns
    site shop web=shop.ie move=1d
    site hotel web=host.ie move=1d
    site pub web=pub.ie move=1h
    site gaa web=mail.gaa.ie,gaa.ie move=1d
    """

  ran = move_sites(quiet + plan_text, "--by 2d")
  expect lines_from(ran.stdout, "Latest moves") == [
    "Latest moves, with nothing lost and no outage:",
    "  gaa: 5d2m1s too late even if moved at once, because of gaa.ie",
    "  hotel: 1d2m1s too late even if moved at once, because of pub.ie",
    "  pub: 1d2m1s too late even if moved at once, because of pub.ie",
    "  shop: move=1d23h41m",
    "The earliest end to plan for is day 7 00:02:01.",
  ]

  expect ran == saved("sites_too_late", exit_code: 4)
}

test "a switch that's too late for the cutoff leaves its site no move" {
  plan_text = """
    name-server ns
    address shop.ie lifetime=1h on=ns switch=3d2h
    address choir.ie lifetime=1h on=ns
    site choir web=choir.ie move=1d
    site shop web=shop.ie move=1d
    """

  ran = move_sites(quiet + plan_text, "--by 3d")
  expect lines_from(ran.stdout, "Latest moves") == [
    "Latest moves, with nothing lost and no outage:",
    "  shop: 2h7m1s too late even if moved at once, because of shop.ie",
    "  choir: move=2d23h41m",
    "The earliest end to plan for is day 3 02:07:01.",
  ]

  expect ran == saved("switch_too_late", exit_code: 4)
}

test "latest moves suppose the full delay, whatever the seed, the losses and --until" {
  plan_text = """
    network delay=25s lose=50% repeat=10%
    traffic visit-every=1000d mail-every=1000d
    name-server ns lag=40s
    address a.ie lifetime=1h on=ns
    address b.ie lifetime=10m on=ns
    flat-alias www.b.ie to=b.ie lifetime=10m on=ns
    site b web=www.b.ie move=30m copy=0s
    site a web=a.ie move=30m copy=55m
    """

  ran = move_sites(plan_text, "--by 1h8m6s --until 0s --seed 7")
  expect lines_from(ran.stdout, "Latest moves") == [
    "Latest moves, with nothing lost and no outage:",
    "  a: move=0s, but it's planned for 30m",
    "  b: move=50m",
    "The earliest end to plan for is day 0 01:08:06.",
  ]

  expect ran == saved("full_delay", exit_code: 1)
}
