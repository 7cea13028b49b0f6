// Which record is said to be delaying the shutdown, if several could be.

import server/scenarios
import ../main { move_sites }
import ../report_lines { lines_from }
import ./common { quiet, saved }

with scenarios

test "an overdue switch is blamed before one that's still to come" {
  plan_text = """
    name-server ns
    name-server lost
    address shop.ie lifetime=1h on=ns switch=5d
    address club.ie lifetime=1h on=lost switch=1d12h
    site shop web=shop.ie move=1d
    site club web=club.ie move=1d
    crash lost at=1d6h
    """

  ran = move_sites(quiet + plan_text, "--until 2d")
  expect lines_from(ran.stdout, "Record delaying")[..2] == [
    "Record delaying shutdown: club.ie",
    "  Its switch isn't confirmed by lost, so it counts as still giving the old address.",
  ]

  expect ran == saved("blame_overdue_switch", exit_code: 1)
}

test "the switch that's planned last is blamed, if it's after the last move" {
  plan_text = """
    name-server ns
    address choir.ie lifetime=1h on=ns
    address shop.ie lifetime=1h on=ns switch=3d
    address pub.ie lifetime=1h on=ns switch=2d
    site choir web=choir.ie move=2d12h
    site shop web=shop.ie move=1d
    site pub web=pub.ie move=1d
    """

  ran = move_sites(quiet + plan_text, "--until 1d12h")
  expect lines_from(ran.stdout, "Record delaying")[..2]
    == ["Record delaying shutdown: shop.ie", "  Its switch is planned for day 3 00:00:00."]

  expect ran == saved("blame_planned_switch", exit_code: 1)
}

test "a switch that can't be kept is put down to the site's move" {
  plan_text = """
    name-server ns
    address shop.ie lifetime=1d on=ns switch=2d3h
    address pub.ie lifetime=1h on=ns
    site shop web=shop.ie move=20d
    site pub web=pub.ie move=3d
    """

  ran = move_sites(quiet + plan_text, "--until 1d")
  expect lines_from(ran.stdout, "Record delaying")[..2] == [
    "Record delaying shutdown: shop.ie",
    "  It can't be switched until shop has moved, which is planned for day 20 00:00:00.",
  ]

  expect ran == saved("blame_late_move", exit_code: 1)
}

test "the blame goes by when the run stops, even between turns" {
  plan_text = """
    name-server ns
    address soon.ie lifetime=1h on=ns switch=1h30s
    address later.ie lifetime=1h on=ns switch=2h
    site shop web=soon.ie,later.ie move=0s
    """

  (until, blamed) = each(("1h29s", "later.ie"), ("1h30s", "soon.ie"))
  lines = move_sites(quiet + plan_text, "--until {until}").stdout.lines().map(line => Text(line))
  expect lines.has("  Forwarding has no safe end yet, because of {blamed}.")
  expect lines.has("Record delaying shutdown: {blamed}")
  expect lines.has("  Its switch is planned for day 0 02:00:00.") == (blamed == "later.ie")
}

test "a site that has moved unheard is put down to the coordinator" {
  plan_text = """
    name-server ns
    address a.ie lifetime=1h on=ns
    site a web=a.ie move=1h
    crash coordinator at=1h5m
    """

  ran = move_sites(quiet + plan_text)
  expect lines_from(ran.stdout, "Record delaying")[..2] == [
    "Record delaying shutdown: a.ie",
    "  It can't be switched until the coordinator hears that a has moved.",
  ]

  expect ran == saved("blame_unheard_move", exit_code: 1)
}

test "a move that never began is blamed with its planned time, even once that's past" {
  plan_text = """
    network delay=0s lose=100%
    traffic visit-every=1000d mail-every=1000d
    name-server ns
    address a.ie lifetime=1h on=ns
    site a web=a.ie move=30m
    """

  ran = move_sites(plan_text, "--until 1h")
  expect lines_from(ran.stdout, "Record delaying")[..2] == [
    "Record delaying shutdown: a.ie",
    "  It can't be switched until a has moved, which is planned for day 0 00:30:00.",
  ]

  expect ran == saved("blame_lost_move", exit_code: 1)
}
