// The safe times that are printed are what an owner acts on, so these tests read the text itself.

import random
import ./names { RecordId }
import ./plan { Plan }
import ./plan_file
import ./random_moves {
  LastUses, faultless_plan, lasting_fault, latest, mail_fault, nodes, random_faults, random_plan,
  records_used, run_with_model, with_switches,
}
import ./runs { printed, report_of, run_plan, run_text }
import ./times { day, hour, length_text }

// Each site is held up by a different name, and `spare`, which none uses, outlasts them all. Every
// lifetime is shortened at 00:01:00, and the three sites' addresses are switched within the hour.
// The command would refuse `spare`, but the nodes and the report have to be right for any plan.
const three_sites = """
  network delay=0s
  traffic visit-every=1d mail-every=1d
  name-server ns
  address web lifetime=2h on=ns
  address post lifetime=5h on=ns
  address blog lifetime=3h on=ns
  address spare lifetime=9h on=ns
  alias mx to=post lifetime=7d on=ns
  flat-alias apex to=blog lifetime=1h short=20m on=ns
  site plain web=web move=10m
  site mailer web=web mail=mx move=10m
  site chained web=web,apex mail=web move=10m
  """

// Returns the line for each site, and then the one for the whole machine.
fn forwarding_lines(report: Str) -> List<Text> {
  report.lines().map(line => Text(line.trim())).filter(line => line.starts_with("Forwarding"))
}

// The same, but where mail has a line of its own, returns the one about the end of arrivals.
fn arrival_lines(report: Str) -> List<Text> {
  lines = report.lines().map(line => Text(line.trim()))
  var found = List<Text>()
  for at, line in lines {
    if not line.starts_with("Forwarding") { continue }
    found.push(if lines[at - 1].starts_with("Late arrivals") { lines[at - 1] } else { line })
  }

  found
}

test "a site's safe time follows all of its own names, and no others" {
  expect forwarding_lines(printed(three_sites, day)) == [
    "Forwarding can safely stop at day 0 02:01:01, because of web.",
    "Forwarding can safely stop at day 0 05:01:01, because of post.",
    "Forwarding can safely stop at day 0 03:21:01, because of apex.",
    "Forwarding can safely stop at day 0 09:01:01.",
  ]
}

test "until arrivals end, only a site that takes no mail is promised a safe time" {
  report = printed(three_sites, hour)
  expect arrival_lines(report) == [
    "Forwarding can safely stop at day 0 02:01:01, because of web.",
    "Late arrivals end at day 0 05:01:01, because of post.",
    "Late arrivals end at day 0 03:21:01, because of apex.",
    "Late arrivals end at day 0 09:01:01.",
  ]

  expect forwarding_lines(report)[1..]
    .all(line => line == "Forwarding has to go on until then, and until all mail is passed on.")
}

test "a silent name server only takes the safe time from the sites that rely on it" {
  plan_text = three_sites
    .replace("name-server ns", "name-server ns\nname-server silent\ncut silent at=5m")
    .replace("lifetime=5h on=ns", "lifetime=5h on=ns,silent")

  expect forwarding_lines(printed(plan_text, day)) == [
    "Forwarding can safely stop at day 0 02:01:01, because of web.",
    "Forwarding has no safe end yet, because of post.",
    "Forwarding can safely stop at day 0 03:21:01, because of apex.",
    "Forwarding has no safe end yet.",
  ]
}

test "of records that expire together, the first declared is blamed" {
  report = printed(three_sites.replace("lifetime=2h", "lifetime=9h").replace("=5h", "=9h"), day)
  expect forwarding_lines(report)[1]
    == "Forwarding can safely stop at day 0 09:01:01, because of web."
  expect report.lines().has("Record delaying shutdown: web")
}

test "each site's timeline has its own move, and each server of each of its records" {
  plan_text = """
    network delay=0s
    traffic visit-every=1000d mail-every=1000d
    name-server quick
    name-server slow lag=30m
    address a lifetime=1m on=quick
    address b lifetime=2h on=quick,slow
    address c lifetime=1h on=quick
    site first web=a move=10m
    site second web=b mail=c move=20m copy=5m
    """

  expect printed(plan_text, day).cut_text("Network").0 == """
    first
      day 0 00:10:00  copying begins
      day 0 00:20:00  the site is on the new machine, and forwarding begins
      day 0 00:22:00  quick confirms that a is switched
      day 0 00:23:00  the last old answer for a expires
      Forwarding can safely stop at day 0 00:23:01, because of a.

    second
      day 0 00:01:00  quick confirms that b is shortened from 2h to 5m
      day 0 00:01:00  quick confirms that c is shortened from 1h to 5m
      day 0 00:20:00  copying begins
      day 0 00:25:00  the site is on the new machine, and forwarding begins
      day 0 00:27:00  quick confirms that b is switched
      day 0 00:27:00  quick confirms that c is switched
      day 0 00:30:00  slow confirms that b is shortened from 2h to 5m
      day 0 00:56:00  slow confirms that b is switched
      day 0 01:01:00  the last old answer for c expires
      day 0 02:30:00  the last old answer for b expires
      Forwarding can safely stop at day 0 02:30:01, because of b.


    """
}

test "the totals tell delivered mail from accepted mail, and pages from visits" {
  lossy = three_sites.replace("delay=0s", "lose=30%").replace("every=1d", "every=1m")
  run = run_text(lossy, hour)
  (network, outside) = (run.network, run.outside)
  expect network.lost > 0 and outside.pages() < outside.visits()
  expect totals(run, Audit { accepted: 5, delivered: 3, held: 2 }).lines() == [
    "Network: {network.sent} sent, {network.lost} lost, 0 repeated.",
    "Visits: {outside.visits()} made, {outside.pages()} pages received.",
    "Mail: {outside.written} written, 5 accepted, 3 delivered once on the new machine, 2 still on the old one.",
  ]
}

test "a run that did harm says so" {
  run = run_text(three_sites, day)
  expect not text(run, Audit {}, day).contains("harm")
  expect text(run, Audit { doubled: 1 }, day).contains("This run did harm, which is a bug")
}

// The records behind each of `forwarding_lines`.
fn records_by_line(plan: Plan) -> List<List<RecordId>> {
  everything = List.filled_by(plan.names.records.size, id => RecordId(id))
  plan.sites.map(site => records_used(plan, site)) + [everything]
}

// The last time at which the old machine held mail, for each of `forwarding_lines`.
fn held_by_line(uses: LastUses) -> List<Time> { uses.held + [latest(uses.held)] }

// Reads the time back from one of `forwarding_lines` or `arrival_lines`.
fn printed_time(line: Str) -> Time? {
  time = line.strip_prefix("Forwarding can safely stop at day ")
    else line.strip_prefix("Late arrivals end at day ")
  words = (try time).words().list()
  parts = [words[0]] + words[1].trim_chars(ascii_set(",.")).split(':').list()
  [days, hours, minutes, seconds] =
    parts.filter_map(part => part.to_int()) else panic("it's a time")
  Time(((days * 24 + hours) * 60 + minutes) * 60 + seconds)
}

test "through any faults, each safe time and each record to blame is the model's" (seed: u64) {
  set_time_limit(120s)
  var rng = random.new(seed)
  plan = plan_file.parse(random_plan(edit rng) + random_faults(edit rng) + mail_fault(edit rng))
  var run = Simulation(plan, seed)
  uses = run_with_model(edit run, 30 * day)
  report = report_of(run, 30 * day)

  (lines, safe_lines) = (arrival_lines(report), forwarding_lines(report))
  expect lines.size == plan.sites.size + 1
  for at, records in records_by_line(plan) {
    last_use = latest(records.map(id => uses.heard[id]))
    arrivals_end = last_use + plan.network.delay + 1
    expect printed_time(lines[at]) == arrivals_end
    expect printed_time(safe_lines[at]) == max(arrivals_end, held_by_line(uses)[at])

    blamed = plan.names.records[records.filter(id => uses.heard[id] == last_use)[0]].name
    if at < plan.sites.size {
      expect lines[at].ends_with(", because of {blamed}.")
    } else {
      expect report.lines().has("Record delaying shutdown: {blamed}")
    }
  }
}

test "a safe time that's printed partway through a move turns out to be safe" (seed: u64) {
  set_time_limit(120s)
  var rng = random.new(seed)
  plan = plan_file.parse(random_plan(edit rng) + random_faults(edit rng) + mail_fault(edit rng))
  var whole = Simulation(plan, seed), partway = Simulation(plan, seed)
  uses = run_with_model(edit whole, 30 * day)
  end = whole.shut_down_at else panic("a move ends once its faults do")

  for tenths in 0..=10 {
    limit = end * tenths / 10
    partway.run(limit)
    report = report_of(partway, limit)
    (arrivals, lines) = (arrival_lines(report), forwarding_lines(report))
    for at, records in records_by_line(plan) {
      if printed_time(arrivals[at]) is some(arrivals_end) {
        expect records.all(id => arrivals_end > uses.published[id] + plan.network.delay)
      }

      if printed_time(lines[at]) is some(safe) {
        expect records.all(id => safe > uses.published[id] + plan.network.delay)
        expect safe >= held_by_line(uses)[at]
      }
    }
  }
}

test "a name server that's lost for good holds up just the addresses it hadn't confirmed" (
  seed: u64,
) {
  set_time_limit(120s)
  var rng = random.new(seed)
  plan = plan_file.parse(
    random_plan(edit rng) + random_faults(edit rng) + lasting_fault(edit rng, "ns0")
  )
  var run = Simulation(plan, seed)
  uses = run_with_model(edit run, 3 * day)
  audit = Audit.of(run)
  report = text(run, audit, 3 * day)

  records = plan.names.records
  stuck = List.filled_by(records.size, id => RecordId(id)).filter(id => {
    records[id].kind is :address
      and records[id].servers.has(0)
      and run.coordinator.ledger.confirmed(id, 0).switched is none
  })

  // The sites still move, and the old machine forwards them for as long as it has to.
  expect not audit.found_harm()
  for site in 0..plan.sites.size { expect run.old_machine.is_forwarding(site) }
  expect run.old_machine.is_off == stuck.is_empty()

  lines = forwarding_lines(report)
  for at, used in records_by_line(plan) {
    if used.any(id => stuck.has(id)) {
      expect lines[at].starts_with("Forwarding has no safe end yet")
    } else {
      arrivals_end = latest(used.map(id => uses.heard[id])) + plan.network.delay + 1
      expect printed_time(arrival_lines(report)[at]) == arrivals_end
      expect printed_time(lines[at]) == max(arrivals_end, held_by_line(uses)[at])
      expect printed_time(lines[at]) is some(safe)
        and used.all(id => safe > uses.published[id] + plan.network.delay)
    }
  }

  if stuck.first() is some(id) {
    expect report.lines().last_items(4) == [
      "Record delaying shutdown: {records[id].name}",
      "  Its switch isn't confirmed by ns0, so it counts as still giving the old address.",
      "Forwarding has no safe end yet.",
      "The old machine has not shut down by day 3 00:00:00.",
    ]
  }
}

// Each node whose outage an unfinished run has to tell of, in order, with its line.
const outage_lines: List<(Text, Text)> = [
  ("old-machine", "  It's down or cut off, so no order can reach it."),
  ("new-machine", "  The new machine is down or cut off."),
  ("coordinator", "  The coordinator is down or cut off."),
]

test "whichever node is lost for good, each reason that's given is true of the run" (seed: u64) {
  set_time_limit(120s)
  var rng = random.new(seed)
  lost = each(nodes)
  plan_text = random_plan(edit rng)

  // A random time would seldom fall in the middle of the last site's copy.
  last = plan_file.parse(plan_text).sites.max_by(site => site.move_at) else panic("there are three")
  mid_copy = "crash {lost} at={last.move_at + last.copy_time / 2}s"
  fault = if rng.chance(0.3) { mid_copy } else { lasting_fault(edit rng, lost) }
  plan = plan_file.parse(plan_text + fault)
  run = run_plan(plan, day, seed)
  report = report_of(run, day)

  for id, site in plan.sites {
    has_moved = run.old_machine.is_forwarding(id)
    if report.contains("until {site.name} has moved") { expect not has_moved }
    if report.contains("hears that {site.name} has moved") {
      expect has_moved and not run.coordinator.moved.has(id)
    }
  }

  if report.contains("still has mail") { expect run.old_machine.holds_mail() }
  if report.contains("waiting for the coordinator") { expect lost == "coordinator" }
  for (node, line) in outage_lines {
    is_told =
      run.shut_down_at is not some(at) or (node == "new-machine" and plan.outages[0].at <= at)
    expect report.lines().has(line) == (lost == node and is_told)
  }
}

// The new machine is down from before the last message arrives, at 00:58, until day 2 00:25.
const held_mail = """
  network delay=0s
  traffic mail-every=1m
  name-server ns
  address host lifetime=1h on=ns
  site shop web=host mail=host move=10m
  crash new-machine at=25m for=2d
  """

test "forwarding isn't safe to stop until the mail that was accepted has been passed on" {
  expect forwarding_lines(printed(held_mail, each(hour, day))).map(line => printed_time(line))
    == [none, none]

  passed_on = 2 * day + 25 * times.minute
  expect forwarding_lines(printed(held_mail, 3 * day)).map(line => printed_time(line))
    == [passed_on, passed_on]
  expect printed(held_mail, 3 * day).lines().last_items(4) == [
    "Late arrivals end at day 0 01:01:01.",
    "Forwarding can safely stop at day 2 00:25:00, when the last mail was passed on.",
    "The old machine shut down at day 2 00:26:00.",
    "  Messages still with their senders: 2862.",
  ]
}

test "a visit counts once, however often the network repeats it" {
  plan_text = """
    network delay=0s repeat=100%
    traffic visit-every=1s
    name-server ns
    address host lifetime=1h on=ns
    site shop web=host move=0s copy=1m
    """

  // There's a visit in each second, and forwarding begins at 00:01:00.
  report = printed(plan_text, 100)
  expect report.lines().has("Visits: 100 made, 100 pages received.")
  expect report.contains("(41 visits and 0 messages in all)")
}

fn without_network(report: Str) -> Text {
  report.lines().filter(line => not line.starts_with("Network:")).join("\n")
}

test "on a network with no delay or loss, repeats only change the line about the network" (
  seed: u64,
) {
  set_time_limit(120s)
  var rng = random.new(seed)
  plan_text = random_plan(edit rng) + "network delay=0s"
  limit = rng.below(30_000)
  repeating = printed("{plan_text} repeat={rng.between(1, 100)}%", limit)
  expect without_network(repeating) == without_network(printed(plan_text, limit))
}

// With no faults, the old machine is off at 00:04:00.
const quick_move = """
  network delay=0s
  traffic visit-every=1000d mail-every=1000d
  name-server ns
  address host lifetime=1s on=ns
  site shop web=host move=0s copy=0s

  """

// After a shutdown, only the new machine is still needed.
test "a run ends with just the nodes that are needed and out when it stops" (seed: u64) {
  var rng = random.new(seed)
  var plan_text = Text(quick_move), spans = List<(Text, Int, Int)>()

  // There are few times, so outages often overlap, touch or take no time. Most fall between ticks.
  for _ in 0..rng.below(8) {
    node = if rng.chance(0.1) { "ns" } else { outage_lines[rng.below(3)].0 }
    (at, length) = (50 * rng.below(8), 50 * rng.below(5))
    ends = rng.chance(0.8)
    plan_text.add("{if rng.chance(0.5) { "crash" } else { "cut" }} {node} at={at}s")
    plan_text.add(if ends { " for={length}s\n" } else { "\n" })
    spans.push((node, at, if ends { at + length } else { day }))
  }

  for step in 0..12 {
    for limit in [50 * step, 50 * step + 49] {
      run = run_text(plan_text, limit)
      report = report_of(run, limit)
      end = run.shut_down_at else limit
      expected = outage_lines
        .filter(((node, _)) => run.shut_down_at is none or node == "new-machine")
        .filter(((node, _)) => spans.any(((out, from, to)) => out == node and from <= end < to))
        .map(((_, line)) => line)

      lines = report.lines().map(line => Text(line))
      expect lines.filter(line => line.contains("down or cut off")) == expected

      last = expected.filter(line => line.starts_with("  The"))
      expect lines.last_items(last.size) == last
    }
  }
}

fn missed_lines(run: Simulation, limit: Time) -> List<Text> {
  lines = report_of(run, limit).lines().map(line => Text(line))
  lines.filter(line => line.starts_with("Missed"))
}

// How long after `switch=` the server has to confirm it.
fn grace(plan: Plan, server: Size) -> Time {
  plan.servers[server].lag + 120 + 2 * plan.network.delay
}

test "through any faults, I'm told of each missed switch and of no other" (seed: u64) {
  set_time_limit(120s)
  var rng = random.new(seed)
  lost = if rng.chance(0.3) { lasting_fault(edit rng, nodes[rng.below(nodes.size)]) } else { "" }
  drawn = plan_file.parse(random_plan(edit rng) + random_faults(edit rng) + lost)

  // A trial run gives times that are often missed or kept by a second.
  trial = run_plan(with_switches(drawn, _ => 0), day, seed)
  plan = with_switches(drawn, id => {
    server = drawn.names.records[id].servers[0]
    match trial.coordinator.ledger.confirmed(id, server).switched {
      _ if rng.chance(0.1) => 0
      some(at) if rng.chance(0.6) => max(at - grace(drawn, server) + rng.between(-1, 1), 0)
      else => rng.below(30_000)
    }
  })

  var checks = List<(Time, RecordId, Size)>()
  for id, record in plan.names.records {
    if record.switch_at == 0 { continue }
    for server in record.servers {
      checks.push((record.switch_at + grace(plan, server), id, server))
    }
  }

  // The model stops the run at each server's last second, and looks at what has been heard.
  var run = Simulation(plan, seed), missed = Set<RecordId>()
  for limit in (checks.flat_map(((due, _, _)) => [due - 1, due]) + [day]).sorted() {
    run.run(Time(limit))
    ledger = run.coordinator.ledger
    for (due, id, server) in checks {
      if due == limit and ledger.confirmed(id, server).switched is none { missed.add(id) }
    }

    expect missed_lines(run, Time(limit)) == missed.keys().sorted().map(id => {
      record = plan.names.records[id]
      heard = record.servers.filter_map(server => ledger.confirmed(id, server).switched)
      outcome = if heard.size == record.servers.size {
        "confirmed at {time_text(latest(heard))}"
      } else {
        "isn't confirmed yet"
      }

      "Missed switch: {record.name} was agreed for {time_text(record.switch_at)}, and {outcome}."
    })
  }
}

test "with no loss or outage, no switch is missed if its sites have moved in time" (seed: u64) {
  set_time_limit(120s)
  var rng = random.new(seed)
  var drawn = faultless_plan(edit rng)
  drawn.network.takes_full_delay = true
  trial = run_plan(with_switches(drawn, _ => 0), 30 * day, seed)

  // At full delay, the coordinator hears of each move as late as it can.
  var plan = with_switches(drawn, id => {
    moves = trial.coordinator.sites_behind[id].filter_map(site => trial.coordinator.moved.get(site))
    latest(moves + [0]) + rng.below(each(1, 120))
  })

  plan.network.takes_full_delay = each(true, false)
  run = run_plan(plan, 30 * day, seed)
  expect run.shut_down_at is not none and missed_lines(run, 30 * day) == []
}

// The lines that follow the one about the shutdown.
fn after_shutdown(report: Str) -> List<Text> {
  rest = report.cut_text("The old machine shut down at").1 else panic("it has shut down")
  rest.lines()[1..].map(line => Text(line))
}

const node_names: List<(Text, Text)> = [
  ("ns", "ns"),
  ("idle", "idle"),
  ("coordinator", "the coordinator"),
  ("old-machine", "the old machine"),
  ("new-machine", "the new machine"),
]

test "just a late shutdown says how late it was, and lists each outage up to then" (seed: u64) {
  var rng = random.new(seed)
  var plan_text = "{quick_move}name-server idle\n", drawn = List<(Time, Text)>()

  // There are few times, so outages often tie, or begin at the very second of the shutdown.
  for _ in 0..rng.below(10) {
    (node, name) = node_names[rng.below(node_names.size)]
    (fault, verb) = if rng.chance(0.5) { ("crash", "crashes") } else { ("cut", "is cut off") }
    at = Time(60 * rng.below(10) + rng.below(2))
    is_for_good = node == "idle" and rng.chance(0.5)
    length = length_text(Time(45 * rng.below(4)))
    plan_text.add("{fault} {node} at={at}s{if is_for_good { "" } else { " for={length}" }}\n")
    drawn.push((at, "{name} {verb}, for {if is_for_good { "good" } else { length }}"))
  }

  plan = plan_file.parse(plan_text)
  run = run_plan(plan, day, seed)
  off_at = run.shut_down_at else panic("only an idle server is lost for good")
  var listed = List<Text>()
  for second in 0..=off_at {
    for (at, words) in drawn {
      if at == second { listed.push("  {time_text(at)}  {words}") }
    }
  }

  usual = after_shutdown(report_of(run, day))
  expect usual.all(line => line == "  The new machine is down or cut off.")
  for late_by in [-60, -1, 0, 1, 61] {
    report = report_of(run, day, Deadline.of(plan, Time(off_at - late_by)))
    expect after_shutdown(report)
      == if late_by > 0 {
        ["  That's {length_text(Time(late_by))} late."] + listed + usual
      } else {
        usual
      }
  }
}

test "through any faults, each message is in a new mailbox or is counted after the shutdown" (
  seed: u64,
) {
  set_time_limit(120s)
  var rng = random.new(seed)
  faults = if rng.chance(0.2) { "" } else { random_faults(edit rng) + mail_fault(edit rng) }
  plan = plan_file.parse(random_plan(edit rng) + faults)
  var run = run_plan(plan, rng.below(10_000), seed)
  if run.shut_down_at is none { expect not report_of(run, run.now).contains("senders") }

  run.run(30 * day)
  var missing = Set.of(List.filled_by(run.outside.written, id => Size(id)))
  for site in 0..plan.sites.size { missing.remove_all(Set.of(run.new_machine.mailbox(site))) }
  told = after_shutdown(report_of(run, 30 * day)).filter(line => line.contains("senders"))
  if missing.is_empty() {
    expect told == []
  } else {
    expect told == ["  Messages still with their senders: {missing.size}."]
  }
}
