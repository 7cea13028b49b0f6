// The totals and the line about harm. The report's other parts are tested beside their own modules.

import random
import ./random_moves { random_plan }
import ./runs { printed, run_text }
import ./safe_time { three_sites }
import ./times { day, hour }

test "the totals tell delivered mail from accepted mail, and pages from visits" {
  lossy = three_sites.replace("delay=0s", "lose=30%").replace("every=1d", "every=1m")
  run = run_text(lossy, hour)
  (network, outside) = (run.network, run.outside)
  expect network.lost > 0 and outside.pages() < outside.visits()
  expect totals(run, Audit { accepted: 5, delivered: 3, held: 2 }).lines() == [
    "Network: {network.sent} sent, {network.lost} lost, 0 repeated.",
    "Visits: {outside.visits()} made, {outside.pages()} pages received.",
    "Mail: {outside.written} written, 5 accepted, 3 delivered once on the new machine, 2 still on the old one.",
  ]
}

test "a run that did harm says so" {
  run = run_text(three_sites, day)
  expect not text(run, Audit {}, day).contains("harm")
  expect text(run, Audit { doubled: 1 }, day).contains("This run did harm, which is a bug")
}

test "a visit counts once, however often the network repeats it" {
  plan_text = """
    network delay=0s repeat=100%
    traffic visit-every=1s
    name-server ns
    address host lifetime=1h on=ns
    site shop web=host move=0s copy=1m
    """

  // There's a visit in each second, and forwarding begins at 00:01:00.
  report = printed(plan_text, 100)
  expect report.lines().has("Visits: 100 made, 100 pages received.")
  expect report.contains("(41 visits and 0 messages in all)")
}

fn without_network(report: Str) -> Text {
  report.lines().filter(line => not line.starts_with("Network:")).join("\n")
}

test "on a network with no delay or loss, repeats only change the line about the network" (
  seed: u64,
) {
  set_time_limit(120s)
  var rng = random.new(seed)
  plan_text = random_plan(edit rng) + "network delay=0s"
  limit = rng.below(30_000)
  repeating = printed("{plan_text} repeat={rng.between(1, 100)}%", limit)
  expect without_network(repeating) == without_network(printed(plan_text, limit))
}
