// The safe times that are printed are what an owner acts on, so these tests read the text itself.

import ./plan_file
import ./times { day, hour }

// Each site is held up by a different name, and `spare`, which none uses, outlasts them all. Every
// lifetime is shortened at 00:01:00, and the three sites' addresses are switched within the hour.
const three_sites = """
  network delay=0s
  traffic visit-every=1d mail-every=1d
  name-server ns
  address web lifetime=2h on=ns
  address post lifetime=5h on=ns
  address blog lifetime=3h on=ns
  address spare lifetime=9h on=ns
  alias mx to=post lifetime=7d on=ns
  flat-alias apex to=blog lifetime=1h short=20m on=ns
  site plain web=web move=10m
  site mailer web=web mail=mx move=10m
  site chained web=web,apex mail=web move=10m
  """

fn printed(plan_text: Str, limit: Time) -> Text {
  var run = Simulation(plan_file.parse(plan_text), 1)
  run.run(limit)
  text(run, Audit.of(run), limit)
}

// Returns the line for each site, and then the one for the whole machine.
fn forwarding_lines(report: Str) -> List<Text> {
  report.lines().map(line => Text(line.trim())).filter(line => line.starts_with("Forwarding"))
}

test "a site's safe time follows all of its own names, and no others" {
  expect forwarding_lines(printed(three_sites, each(hour, day))) == [
    "Forwarding can safely stop at day 0 02:01:01, because of web.",
    "Forwarding can safely stop at day 0 05:01:01, because of post.",
    "Forwarding can safely stop at day 0 03:21:01, because of apex.",
    "Forwarding can safely stop at day 0 09:01:01.",
  ]
}

test "a silent name server only takes the safe time from the sites that rely on it" {
  plan_text = three_sites
    .replace("name-server ns", "name-server ns\nname-server silent\ncut silent at=5m")
    .replace("lifetime=5h on=ns", "lifetime=5h on=ns,silent")

  expect forwarding_lines(printed(plan_text, day)) == [
    "Forwarding can safely stop at day 0 02:01:01, because of web.",
    "Forwarding has no safe end yet, because of post.",
    "Forwarding can safely stop at day 0 03:21:01, because of apex.",
    "Forwarding has no safe end yet.",
  ]
}

test "of records that expire together, the first declared is blamed" {
  report = printed(three_sites.replace("lifetime=2h", "lifetime=9h").replace("=5h", "=9h"), day)
  expect forwarding_lines(report)[1]
    == "Forwarding can safely stop at day 0 09:01:01, because of web."
  expect report.lines().has("Record delaying shutdown: web")
}
