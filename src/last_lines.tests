// Reads the last lines back from the reports of moves with random outages.

import random
import ./plan_file
import ./random_moves {
  arrivals_ends, lasting_fault, latest, mail_fault, nodes, random_faults, random_plan,
}
import ./runs { report_of, run_plan, run_text }
import ./times { day }

// Each node whose outage an unfinished run has to tell of, in order, with its line.
const outage_lines: List<(Text, Text)> = [
  ("old-machine", "  It's down or cut off, so no order can reach it."),
  ("new-machine", "  The new machine is down or cut off."),
  ("coordinator", "  The coordinator is down or cut off."),
]

// The run lasted a day, and its only outage is of the node that's `lost`.
fn expect_true_reasons(run: Simulation, lost: Str) {
  plan = run.coordinator.plan
  report = report_of(run, day)
  for id, site in plan.sites {
    has_moved = run.old_machine.is_forwarding(id)
    if report.contains("until {site.name} has moved") { expect not has_moved }
    if report.contains("hears that {site.name} has moved") {
      expect has_moved and not run.coordinator.moved.has(id)
    }
  }

  if report.contains("still has mail") { expect run.old_machine.holds_mail() }
  if report.contains("waiting for the coordinator") { expect lost == "coordinator" }
  for (node, line) in outage_lines {
    is_told =
      run.shut_down_at is not some(at) or (node == "new-machine" and plan.outages[0].at <= at)
    expect report.lines().has(line) == (lost == node and is_told)
  }
}

test "whichever node is lost for good, each reason that's given is true of the run" (seed: u64) {
  set_time_limit(120s)
  var rng = random.new(seed)
  lost = each(nodes)
  plan_text = random_plan(edit rng)

  // A random time would seldom fall in the middle of the last site's copy.
  last = plan_file.parse(plan_text).sites.max_by(site => site.move_at) else panic("there are three")
  mid_copy = "crash {lost} at={last.move_at + last.copy_time / 2}s"
  fault = if rng.chance(0.3) { mid_copy } else { lasting_fault(edit rng, lost) }
  expect_true_reasons(run_plan(plan_file.parse(plan_text + fault), day, seed), lost)
}

// Nor would a random time often fall after the last confirmation and before the shutdown.
test "of nodes that are lost as arrivals end, only the coordinator is waited for" (seed: u64) {
  set_time_limit(120s)
  var rng = random.new(seed)
  lost = each(nodes)
  plan_text = random_plan(edit rng)
  end = latest(arrivals_ends(run_plan(plan_file.parse(plan_text), day, seed)))
  run = run_plan(plan_file.parse("{plan_text}crash {lost} at={end}s"), day, seed)
  expect_true_reasons(run, lost)
  expect report_of(run, day).contains("waiting for the coordinator") == (lost == "coordinator")
}

// With no faults, the old machine is off at 00:04:00.
const quick_move = """
  network delay=0s
  traffic visit-every=1000d mail-every=1000d
  name-server ns
  address host lifetime=1s on=ns
  site shop web=host move=0s copy=0s

  """

// After a shutdown, only the new machine is still needed.
test "a run ends with just the nodes that are needed and out when it stops" (seed: u64) {
  var rng = random.new(seed)
  var plan_text = Text(quick_move), spans = List<(Text, Int, Int)>()

  // There are few times, so outages often overlap, touch or take no time. Most fall between turns.
  for _ in 0..rng.below(8) {
    node = if rng.chance(0.1) { "ns" } else { outage_lines[rng.below(3)].0 }
    (at, length) = (50 * rng.below(8), 50 * rng.below(5))
    ends = rng.chance(0.8)
    plan_text.add("{if rng.chance(0.5) { "crash" } else { "cut" }} {node} at={at}s")
    plan_text.add(if ends { " for={length}s\n" } else { "\n" })
    spans.push((node, at, if ends { at + length } else { day }))
  }

  for step in 0..12 {
    for limit in [50 * step, 50 * step + 49] {
      run = run_text(plan_text, limit)
      report = report_of(run, limit)
      end = run.shut_down_at else limit
      expected = outage_lines
        .filter(((node, _)) => run.shut_down_at is none or node == "new-machine")
        .filter(((node, _)) => spans.any(((out, from, to)) => out == node and from <= end < to))
        .map(((_, line)) => line)

      lines = report.lines().map(line => Text(line))
      expect lines.filter(line => line.contains("down or cut off")) == expected

      last = expected.filter(line => line.starts_with("  The"))
      expect lines.last_items(last.size) == last
    }
  }
}

// The lines that follow the one about the shutdown.
fn after_shutdown(report: Str) -> List<Text> {
  rest = report.cut_text("The old machine shut down at").1 else panic("it has shut down")
  rest.lines()[1..].map(line => Text(line))
}

const node_names: List<(Text, Text)> = [
  ("ns", "ns"),
  ("idle", "idle"),
  ("coordinator", "the coordinator"),
  ("old-machine", "the old machine"),
  ("new-machine", "the new machine"),
]

test "just a late shutdown says how late it was, and lists each outage up to then" (seed: u64) {
  var rng = random.new(seed)
  var plan_text = "{quick_move}name-server idle\n", drawn = List<(Time, Text)>()

  // There are few times, so outages often tie, or begin at the very second of the shutdown.
  for _ in 0..rng.below(10) {
    (node, name) = node_names[rng.below(node_names.size)]
    (fault, verb) = if rng.chance(0.5) { ("crash", "crashes") } else { ("cut", "is cut off") }
    at = Time(60 * rng.below(10) + rng.below(2))
    is_for_good = node == "idle" and rng.chance(0.5)
    length = length_text(Time(45 * rng.below(4)))
    plan_text.add("{fault} {node} at={at}s{if is_for_good { "" } else { " for={length}" }}\n")
    drawn.push((at, "{name} {verb}, for {if is_for_good { "good" } else { length }}"))
  }

  plan = plan_file.parse(plan_text)
  run = run_plan(plan, day, seed)
  off_at = run.shut_down_at else panic("only an idle server is lost for good")
  var listed = List<Text>()
  for second in 0..=off_at {
    for (at, words) in drawn {
      if at == second { listed.push("  {time_text(at)}  {words}") }
    }
  }

  usual = after_shutdown(report_of(run, day))
  expect usual.all(line => line == "  The new machine is down or cut off.")
  for late_by in [-60, -1, 0, 1, 61] {
    report = report_of(run, day, Deadline.of(plan, Time(off_at - late_by)))
    expect after_shutdown(report)
      == if late_by > 0 {
        ["  That's {length_text(Time(late_by))} late."] + listed + usual
      } else {
        usual
      }
  }
}

test "through any faults, each message is in a new mailbox or is counted after the shutdown" (
  seed: u64,
) {
  set_time_limit(120s)
  var rng = random.new(seed)
  faults = if rng.chance(0.2) { "" } else { random_faults(edit rng) + mail_fault(edit rng) }
  plan = plan_file.parse(random_plan(edit rng) + faults)
  var run = run_plan(plan, rng.below(10_000), seed)
  if run.shut_down_at is none { expect not report_of(run, run.now).contains("senders") }

  run.run(30 * day)
  var missing = Set.of(List.filled_by(run.outside.written, id => Size(id)))
  for site in 0..plan.sites.size { missing.remove_all(Set.of(run.new_machine.mailbox(site))) }
  told = after_shutdown(report_of(run, 30 * day)).filter(line => line.contains("senders"))
  if missing.is_empty() {
    expect told == []
  } else {
    expect told == ["  Messages still with their senders: {missing.size}."]
  }
}
