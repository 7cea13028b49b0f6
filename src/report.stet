// The command's output: each site's timeline or else how to meet a deadline, the totals, and when
// the old machine can stop.

import ./audit { Audit }
import ./deadline { Deadline }
import ./deadline_report
import ./blame
import ./ledger { Outlook }
import ./missed_switches
import ./names { RecordId }
import ./outages
import ./safe_time { SafeTime }
import ./simulation { Simulation }
import ./timeline
import ./times { Time, length_text, time_text }

// `limit` is the time that the run was allowed.
pub fn text(run: Simulation, audit: Audit, limit: Time, due: Deadline? = none) -> Text {
  outlooks = run.coordinator.ledger.outlooks(run.coordinator.plan.names)
  end = run.shut_down_at else limit
  opening = match due {
    some(by) => deadline_report.text(run.coordinator, outlooks, by) + "\n"
    none => timelines(run, outlooks, end)
  }

  opening + totals(run, audit, end) + "\n" + verdict(run, audit, outlooks, end, due)
}

fn timelines(run: Simulation, outlooks: [Outlook], end: Time) -> Text {
  proved require run.coordinator.ledger.has_outlooks(run.coordinator.plan.names, outlooks)

  var out = ""
  for id, site in run.coordinator.plan.sites {
    out.add("{site.name}\n")
    for event in timeline.events(run, id, outlooks, end) { out.add("  {event.line()}\n") }

    safe = safe_time.of_site(run.coordinator, run.old_machine, id, outlooks, end)
    blamed = blame.explain(run.coordinator, run.old_machine, safe.cause, outlooks).record
    for line in forwarding(safe, ", because of {blamed}") { out.add("  {line}\n") }
    out.add("\n")
  }

  out
}

// Says when forwarding can stop. If mail could make that later than the end of arrivals, each gets
// a line. `because` goes after whichever time the name records decide.
fn forwarding(safe: SafeTime, because: Str) -> List<Text> {
  arrivals_end = safe.arrivals_end else return ["Forwarding has no safe end yet{because}."]
  arrivals = "Late arrivals end at {time_text(arrivals_end)}{because}."
  match safe.from {
    some(at) if at == arrivals_end => ["Forwarding can safely stop at {time_text(at)}{because}."]
    some(at) => [
      arrivals,
      "Forwarding can safely stop at {time_text(at)}, when the last mail was passed on.",
    ]
    none => [arrivals, "Forwarding has to go on until then, and until all mail is passed on."]
  }
}

fn totals(run: Simulation, audit: Audit, end: Time) -> Text {
  network = run.network
  var out = """
    Network: {network.sent} sent, {network.lost} lost, {network.repeated} repeated.
    Visits: {run.outside.visits()} made, {run.outside.pages()} pages received.
    Mail: {run.outside.written} written, {audit.accepted} accepted, {audit.delivered} delivered once on the new machine, {audit.held} still on the old one.

    """

  for id in missed_switches.of(run.coordinator, end) { out.add("{missed_switch(run, id)}\n") }
  if audit.found_harm() { out.add("This run did harm, which is a bug: {audit}\n") }
  out
}

fn missed_switch(run: Simulation, id: RecordId) -> Text {
  record = run.coordinator.plan.names.records[id]
  agreed = "Missed switch: {record.name} was agreed for {time_text(record.switch_at)}"
  var last: Time = 0
  for server in record.servers {
    at = run.coordinator.ledger.confirmed(id, server).switched
      else return "{agreed}, and isn't confirmed yet."
    last = max(last, at)
  }

  "{agreed}, and confirmed at {time_text(last)}."
}

fn verdict(run: Simulation, audit: Audit, outlooks: [Outlook], end: Time, due: Deadline?) -> Text {
  proved require run.coordinator.ledger.has_outlooks(run.coordinator.plan.names, outlooks)

  safe = safe_time.of_machine(run.coordinator, run.old_machine, outlooks, end)
  blamed = blame.explain(run.coordinator, run.old_machine, safe.cause, outlooks)
  var out = "Record delaying shutdown: {blamed.record}\n"
  for reason in blamed.reasons { out.add("  {reason}\n") }
  for line in forwarding(safe, "") { out.add("{line}\n") }
  if run.shut_down_at is not none {
    out.add("The old machine shut down at {time_text(end)}.\n")
    for line in left_behind(run, audit, end, due) { out.add("  {line}\n") }
  } else {
    out.add("The old machine has not shut down by {time_text(end)}.\n")
    for line in waiting_for(run, safe, end) { out.add("  {line}\n") }
  }

  out
}

const old_machine_is_out = "It's down or cut off, so no order can reach it."
const new_machine_is_out = "The new machine is down or cut off."
const coordinator_is_out = "The coordinator is down or cut off."

// The lines that end the report of a run in which the old machine shut down, at `off_at`.
fn left_behind(run: Simulation, audit: Audit, off_at: Time, due: Deadline?) -> List<Text> {
  // It tells of the new machine just if it's down or cut off at that second.
  claim result.has(new_machine_is_out) == run.coordinator.plan.is_out(:new_machine, off_at)

  plan = run.coordinator.plan
  var lines = List<Text>()
  if due is some(by) and off_at > by.off_by {
    lines.push("That's {length_text(off_at - by.off_by)} late.")
    for outage in timeline.all_outages(plan, off_at) { lines.push(outage.line()) }
  }

  with_senders = run.outside.written - audit.accepted
  if with_senders > 0 {
    lines.push("Messages still with their senders: {with_senders}.")
  }

  // The run's own outages stand at its last event, which may be after the shutdown.
  if not outages.as_of(plan, off_at).is_connected(:new_machine) { lines.push(new_machine_is_out) }
  lines
}

// The lines that end the report of a run in which the old machine hasn't shut down.
fn waiting_for(run: Simulation, safe: SafeTime, end: Time) -> List<Text> {
  // It tells of each of these nodes just if it's down or cut off when the run stops.
  claim result.has(old_machine_is_out) == run.coordinator.plan.is_out(:old_machine, end)
  claim result.has(new_machine_is_out) == run.coordinator.plan.is_out(:new_machine, end)
  claim result.has(coordinator_is_out) == run.coordinator.plan.is_out(:coordinator, end)

  var lines = List<Text>()
  arrivals_have_ended = safe.arrivals_end is some(at) and at <= end
  if arrivals_have_ended and run.old_machine.holds_mail() {
    lines.push("It still has mail to pass on.")
  }

  // The run's own outages stand at its last event, which may be before `end`.
  at_end = outages.as_of(run.coordinator.plan, end)
  if not at_end.is_connected(:old_machine) {
    lines.push(old_machine_is_out)
  } else if arrivals_have_ended and not run.old_machine.holds_mail() {
    lines.push("It's waiting for the coordinator's order.")
  }

  if not at_end.is_connected(:new_machine) { lines.push(new_machine_is_out) }
  if not at_end.is_connected(:coordinator) { lines.push(coordinator_is_out) }
  lines
}
