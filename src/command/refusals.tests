// Which plans and options the command refuses, and what it says.

import random
import server/scenarios { CommandResult }
import ../main { move_sites }
import ../plan_file
import ../random_moves { random_plan, records_used }
import ./common { quiet, saved, shop, small_shop }

with scenarios

fn refusal(message: Str) -> CommandResult {
  CommandResult { exit_code: 2, stderr: "move-sites: plan: {message}\n" }
}

test "a bad plan or option exits with 2" {
  expect move_sites("site") == refusal("line 1: site needs a name")
  expect move_sites(shop, each("--until soon", "--until=-1h", "--seed x")).exit_code == 2
}

test "a time with no unit, as in a zone file, is a bad plan" {
  ran = move_sites("name-server ns\naddress a.ie lifetime=3600 on=ns\nsite a web=a.ie move=1h\n")
  expect ran.exit_code == 2 and ran.stdout == ""
  expect ran.stderr.contains("line 2: lifetime= takes whole seconds")
}

test "a plan may have a byte-order mark, CR LF, capitals and final dots" {
  plan_text = """
    name-server NS.  # Ours.
    address Shop.IE. lifetime=2m on=ns
    site Shop web=shop.ie move=0s

    """

  ran = move_sites("\u{feff}{quiet}{plan_text}".replace("\n", "\r\n"))
  expect ran.stdout.starts_with("shop\n") and ran.stdout.contains("ns confirms that shop.ie")
  expect ran == saved("odd_spelling")
}

test "a flat alias with switch= is a bad plan" {
  plan_text = """
    name-server ns
    address host.ie lifetime=1d on=ns switch=2d
    flat-alias pub.ie to=host.ie lifetime=1d on=ns switch=2d
    site pub web=pub.ie move=1h
    """

  expect move_sites(plan_text) == refusal("line 3: flat-alias has no setting switch=")
}

test "an unreadable time is put down to its own option" {
  option = each("--until", "--by")
  expect move_sites(shop, "{option} soon") == CommandResult {
    exit_code: 2,
    stderr: "move-sites: {option} takes whole seconds, as in 90s or 2d6h (see --help)\n",
  }
}

test "a --by that's unreadable, or puts the cutoff before the start, is refused" {
  // The delay is 5s. The unused name is only reported once the options are right.
  plan_text = "{small_shop}address spare.ie lifetime=1h on=ns"
  ran = move_sites(plan_text, "--by={each("1m14s", "0s", "soon", "", "-1h", "90500ms", "25000d")}")
  expect ran.exit_code == 2 and ran.stdout == "" and ran.stderr.contains("--by")

  expect move_sites(plan_text, "--by 1m14s").stderr.contains("--by has to be at least 1m15s")
  expect move_sites(plan_text, "--by 1m15s") == refusal("line 4: no site uses the name spare.ie")
  expect move_sites(plan_text, "--by soon --until soon") == move_sites(shop, "--until soon")
}

// Site two's website is left out, so the address that it shares would be switched two days early.
const forgotten = """
  name-server ns
  address shared.ie lifetime=1h on=ns
  alias www.one.ie to=shared.ie lifetime=1h on=ns
  alias www.two.ie to=shared.ie lifetime=1h on=ns
  address mail.two.ie lifetime=1h on=ns
  site one web=www.one.ie move=1d
  site two mail=mail.two.ie move=3d

  """

test "a plan is refused for the first name that no site uses" {
  expect move_sites(forgotten) == refusal("line 4: no site uses the name www.two.ie")

  several = """
    name-server ns

    # The shop
    address shop.ie lifetime=1h on=ns
    address Spare.IE. lifetime=1h on=ns
    flat-alias www.spare.ie to=spare.ie lifetime=1h on=ns
    site shop web=shop.ie move=2d
    address mail.shop.ie lifetime=1h on=ns
    """

  expect move_sites(several) == refusal("line 5: no site uses the name spare.ie")
}

test "every other mistake is reported before an unused name" {
  expect move_sites("{forgotten}site") == refusal("line 8: site needs a name")
  expect move_sites(forgotten.cut_text("site").0) == refusal("there's no site to move")
  expect move_sites(forgotten, "--until soon") == move_sites(shop, "--until soon")
}

test "a name may be used only through aliases, and a name server may be idle" {
  plan_text = """
    name-server ns
    name-server idle
    address host.ie lifetime=1h on=ns
    flat-alias shop.ie to=host.ie lifetime=10m on=ns
    alias mx.shop.ie to=shop.ie lifetime=1d on=ns
    address club.ie lifetime=1h on=ns
    site club web=club.ie move=2h
    site shop mail=mx.shop.ie move=2h
    crash new-machine at=2h15m
    """

  ran = move_sites(quiet + plan_text)
  expect ran.exit_code == 0 and ran.stderr == ""
  expect ran == saved("used_through_aliases")
}

test "a random plan runs just when its sites use every name" (seed: u64) {
  var rng = random.new(seed)
  plan_text = random_plan(edit rng)
    .lines()
    .map(line => if rng.chance(0.3) { "# A note.\n\n{line}" } else { Text(line) })
    .join("\n")

  // A random plan calls its names n0, n1 and so on.
  plan = plan_file.parse(plan_text)
  used = plan.sites.flat_map(site => records_used(plan, site)).map(id => "n{id}")
  unused = plan.names.records.map(record => record.name).filter(name => not used.has(name))

  ran = move_sites(plan_text, "--until 0s")
  if unused.first() is some(name) {
    at = plan_text.lines().find_where(line => line.contains(" {name} ")) else panic("it's declared")
    expect ran == refusal("line {at + 1}: no site uses the name {name}")
  } else {
    expect ran.exit_code == 1 and ran.stderr == ""
  }
}
