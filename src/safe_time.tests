// The safe times that are printed are what an owner acts on, so these tests read the text itself.

import random
import ./audit { Audit }
import ./plan_file
import ./random_moves {
  LastUses, lasting_fault, latest, mail_fault, random_faults, random_plan, records_used,
  run_with_model,
}
import ./runs { printed, report_of }
import ./simulation { Simulation }
import ./times { day, hour }

// Each site is held up by a different name, and `spare`, which none uses, outlasts them all. Every
// lifetime is shortened at 00:01:00, and the three sites' addresses are switched within the hour.
// The command would refuse `spare`, but the nodes and the report have to be right for any plan.
pub const three_sites = """
  network delay=0s
  traffic visit-every=1d mail-every=1d
  name-server ns
  address web lifetime=2h on=ns
  address post lifetime=5h on=ns
  address blog lifetime=3h on=ns
  address spare lifetime=9h on=ns
  alias mx to=post lifetime=7d on=ns
  flat-alias apex to=blog lifetime=1h short=20m on=ns
  site plain web=web move=10m
  site mailer web=web mail=mx move=10m
  site chained web=web,apex mail=web move=10m
  """

// Returns the line for each site, and then the one for the whole machine.
fn forwarding_lines(report: Str) -> List<Text> {
  report.lines().map(line => Text(line.trim())).filter(line => line.starts_with("Forwarding"))
}

// The same, but where mail has a line of its own, returns the one about the end of arrivals.
fn arrival_lines(report: Str) -> List<Text> {
  lines = report.lines().map(line => Text(line.trim()))
  var found = List<Text>()
  for at, line in lines {
    if not line.starts_with("Forwarding") { continue }
    found.push(if lines[at - 1].starts_with("Late arrivals") { lines[at - 1] } else { line })
  }

  found
}

// Reads the time back from one of `forwarding_lines` or `arrival_lines`.
fn printed_time(line: Str) -> Time? {
  time = line.strip_prefix("Forwarding can safely stop at day ")
    else line.strip_prefix("Late arrivals end at day ")
  words = (try time).words().list()
  parts = [words[0]] + words[1].trim_chars(ascii_set(",.")).split(':').list()
  [days, hours, minutes, seconds] =
    parts.filter_map(part => part.to_int()) else panic("it's a time")
  Time(((days * 24 + hours) * 60 + minutes) * 60 + seconds)
}

test "a site's safe time follows all of its own names, and no others" {
  expect forwarding_lines(printed(three_sites, day)) == [
    "Forwarding can safely stop at day 0 02:01:01, because of web.",
    "Forwarding can safely stop at day 0 05:01:01, because of post.",
    "Forwarding can safely stop at day 0 03:21:01, because of apex.",
    "Forwarding can safely stop at day 0 09:01:01.",
  ]
}

test "until arrivals end, only a site that takes no mail is promised a safe time" {
  report = printed(three_sites, hour)
  expect arrival_lines(report) == [
    "Forwarding can safely stop at day 0 02:01:01, because of web.",
    "Late arrivals end at day 0 05:01:01, because of post.",
    "Late arrivals end at day 0 03:21:01, because of apex.",
    "Late arrivals end at day 0 09:01:01.",
  ]

  expect forwarding_lines(report)[1..]
    .all(line => line == "Forwarding has to go on until then, and until all mail is passed on.")
}

test "a silent name server only takes the safe time from the sites that rely on it" {
  plan_text = three_sites
    .replace("name-server ns", "name-server ns\nname-server silent\ncut silent at=5m")
    .replace("lifetime=5h on=ns", "lifetime=5h on=ns,silent")

  expect forwarding_lines(printed(plan_text, day)) == [
    "Forwarding can safely stop at day 0 02:01:01, because of web.",
    "Forwarding has no safe end yet, because of post.",
    "Forwarding can safely stop at day 0 03:21:01, because of apex.",
    "Forwarding has no safe end yet.",
  ]
}

test "of records that expire together, the first declared is blamed" {
  report = printed(three_sites.replace("lifetime=2h", "lifetime=9h").replace("=5h", "=9h"), day)
  expect forwarding_lines(report)[1]
    == "Forwarding can safely stop at day 0 09:01:01, because of web."
  expect report.lines().has("Record delaying shutdown: web")
}

// The new machine is down from before the last message arrives, at 00:58, until day 2 00:25.
const held_mail = """
  network delay=0s
  traffic mail-every=1m
  name-server ns
  address host lifetime=1h on=ns
  site shop web=host mail=host move=10m
  crash new-machine at=25m for=2d
  """

test "forwarding isn't safe to stop until the mail that was accepted has been passed on" {
  expect forwarding_lines(printed(held_mail, each(hour, day))).map(line => printed_time(line))
    == [none, none]

  passed_on = 2 * day + 25 * times.minute
  expect forwarding_lines(printed(held_mail, 3 * day)).map(line => printed_time(line))
    == [passed_on, passed_on]
  expect printed(held_mail, 3 * day).lines().last_items(4) == [
    "Late arrivals end at day 0 01:01:01.",
    "Forwarding can safely stop at day 2 00:25:00, when the last mail was passed on.",
    "The old machine shut down at day 2 00:26:00.",
    "  Messages still with their senders: 2862.",
  ]
}

// The records behind each of `forwarding_lines`.
fn records_by_line(plan: Plan) -> List<List<RecordId>> {
  everything = List.filled_by(plan.names.records.size, id => RecordId(id))
  plan.sites.map(site => records_used(plan, site)) + [everything]
}

// The last time at which the old machine held mail, for each of `forwarding_lines`.
fn held_by_line(uses: LastUses) -> List<Time> { uses.held + [latest(uses.held)] }

test "through any faults, each safe time and each record to blame is the model's" (seed: u64) {
  set_time_limit(120s)
  var rng = random.new(seed)
  plan = plan_file.parse(random_plan(edit rng) + random_faults(edit rng) + mail_fault(edit rng))
  var run = Simulation(plan, seed)
  uses = run_with_model(edit run, 30 * day)
  report = report_of(run, 30 * day)

  (lines, safe_lines) = (arrival_lines(report), forwarding_lines(report))
  expect lines.size == plan.sites.size + 1
  for at, records in records_by_line(plan) {
    last_use = latest(records.map(id => uses.heard[id]))
    arrivals_end = last_use + plan.network.delay + 1
    expect printed_time(lines[at]) == arrivals_end
    expect printed_time(safe_lines[at]) == max(arrivals_end, held_by_line(uses)[at])

    blamed = plan.names.records[records.filter(id => uses.heard[id] == last_use)[0]].name
    if at < plan.sites.size {
      expect lines[at].ends_with(", because of {blamed}.")
    } else {
      expect report.lines().has("Record delaying shutdown: {blamed}")
    }
  }
}

test "a safe time that's printed partway through a move turns out to be safe" (seed: u64) {
  set_time_limit(120s)
  var rng = random.new(seed)
  plan = plan_file.parse(random_plan(edit rng) + random_faults(edit rng) + mail_fault(edit rng))
  var whole = Simulation(plan, seed), partway = Simulation(plan, seed)
  uses = run_with_model(edit whole, 30 * day)
  end = whole.shut_down_at else panic("a move ends once its faults do")

  for tenths in 0..=10 {
    limit = end * tenths / 10
    partway.run(limit)
    report = report_of(partway, limit)
    (arrivals, lines) = (arrival_lines(report), forwarding_lines(report))
    for at, records in records_by_line(plan) {
      if printed_time(arrivals[at]) is some(arrivals_end) {
        expect records.all(id => arrivals_end > uses.published[id] + plan.network.delay)
      }

      if printed_time(lines[at]) is some(safe) {
        expect records.all(id => safe > uses.published[id] + plan.network.delay)
        expect safe >= held_by_line(uses)[at]
      }
    }
  }
}

test "a name server that's lost for good holds up just the addresses it hadn't confirmed" (
  seed: u64,
) {
  set_time_limit(120s)
  var rng = random.new(seed)
  plan = plan_file.parse(
    random_plan(edit rng) + random_faults(edit rng) + lasting_fault(edit rng, "ns0")
  )
  var run = Simulation(plan, seed)
  uses = run_with_model(edit run, 3 * day)
  report = report_of(run, 3 * day)

  records = plan.names.records
  stuck = List.filled_by(records.size, id => RecordId(id)).filter(id => {
    records[id].kind is :address
      and records[id].servers.has(0)
      and run.coordinator.ledger.confirmed(id, 0).switched is none
  })

  // The sites still move, and the old machine forwards them for as long as it has to.
  expect not Audit.of(run).found_harm()
  for site in 0..plan.sites.size { expect run.old_machine.is_forwarding(site) }
  expect run.old_machine.is_off == stuck.is_empty()

  lines = forwarding_lines(report)
  for at, used in records_by_line(plan) {
    if used.any(id => stuck.has(id)) {
      expect lines[at].starts_with("Forwarding has no safe end yet")
    } else {
      arrivals_end = latest(used.map(id => uses.heard[id])) + plan.network.delay + 1
      expect printed_time(arrival_lines(report)[at]) == arrivals_end
      expect printed_time(lines[at]) == max(arrivals_end, held_by_line(uses)[at])
      expect printed_time(lines[at]) is some(safe)
        and used.all(id => safe > uses.published[id] + plan.network.delay)
    }
  }

  if stuck.first() is some(id) {
    expect report.lines().last_items(4) == [
      "Record delaying shutdown: {records[id].name}",
      "  Its switch isn't confirmed by ns0, so it counts as still giving the old address.",
      "Forwarding has no safe end yet.",
      "The old machine has not shut down by day 3 00:00:00.",
    ]
  }
}
