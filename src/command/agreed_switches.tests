// When an address with a `switch=` is switched, and what's said if that time is missed.

import server/scenarios
import ../main { move_sites }
import ../report_lines { lines_with }
import ./common { quiet, saved }

with scenarios

test "an address is switched at the time that was agreed" {
  plan_text = """
    name-server ns
    address shop.ie lifetime=1d on=ns switch=2d3h
    site shop web=shop.ie mail=shop.ie move=1d
    """

  ran = move_sites(quiet + plan_text)
  expect lines_with(ran.stdout, "is switched")
    == ["day 2 03:01:00  ns confirms that shop.ie is switched"]

  expect ran == saved("switch_kept")
}

test "a shared address is switched at the next turn, and its servers still lag" {
  plan_text = """
    name-server ns
    name-server registrar lag=4h
    address host.ie lifetime=6h on=ns,registrar switch=3d30s
    alias www.club.ie to=host.ie lifetime=1w on=ns
    flat-alias ferries.ie to=host.ie lifetime=12h short=1h on=ns
    address mail.ferries.ie lifetime=1h on=ns
    site club web=www.club.ie move=2d
    site ferries web=ferries.ie mail=mail.ferries.ie move=1d copy=1h
    """

  ran = move_sites(quiet + plan_text)
  expect lines_with(ran.stdout, "host.ie is switched")[..2] == [
    "day 3 00:02:00  ns confirms that host.ie is switched",
    "day 3 04:01:00  registrar confirms that host.ie is switched",
  ]

  expect ran == saved("shared_switch")
}

test "a run lasts until a distant switch, which waits for the coordinator" {
  plan_text = """
    name-server ns
    address shop.ie lifetime=1d on=ns switch=45d
    site shop web=shop.ie move=1h
    crash coordinator at=44d23h for=1h30m
    """

  ran = move_sites(quiet + plan_text)
  expect lines_with(ran.stdout, "is switched")
    == ["day 45 00:31:00  ns confirms that shop.ie is switched"]

  expect ran == saved("distant_switch")
}

test "a switch that waited for its site is reported as missed" {
  plan_text = """
    name-server ns
    address shop.ie lifetime=1d on=ns switch=2d3h
    site shop web=shop.ie move=5d
    """

  ran = move_sites(quiet + plan_text)
  expect lines_with(ran.stdout, "Missed switch")
    == ["Missed switch: shop.ie was agreed for day 2 03:00:00, and confirmed at day 5 00:12:00."]

  expect ran == saved("switch_missed")
}

test "each missed switch is listed in declared order, also with --by" {
  plan_text = """
    name-server ns
    name-server slow lag=1h
    name-server lost
    address pub.ie lifetime=1h on=ns,slow switch=5h
    address edge.ie lifetime=1h on=ns switch=2h10m
    address over.ie lifetime=1h on=ns switch=2h9m59s
    address club.ie lifetime=1h on=ns,lost switch=4h
    address choir.ie lifetime=1h on=ns switch=0s
    address gaa.ie lifetime=1h on=slow,ns switch=3h
    site pub web=pub.ie move=1h
    site edge web=edge.ie,over.ie move=2h
    site club web=club.ie move=1h
    site choir web=choir.ie move=2h
    site gaa web=gaa.ie move=3h
    crash lost at=3h
    """

  ran = move_sites(quiet + plan_text, "--by 1d --until 12h")
  expect lines_with(ran.stdout, "Missed switch") == [
    "Missed switch: over.ie was agreed for day 0 02:09:59, and confirmed at day 0 02:12:00.",
    "Missed switch: club.ie was agreed for day 0 04:00:00, and isn't confirmed yet.",
    "Missed switch: gaa.ie was agreed for day 0 03:00:00, and confirmed at day 0 04:11:00.",
  ]

  expect ran == saved("several_switches_missed", exit_code: 1)
}
