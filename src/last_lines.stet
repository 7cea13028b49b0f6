// The end of the report: whether the old machine has shut down, and the trouble that's left.

import ./audit { Audit }
import ./deadline { Deadline }
import ./events { outage_events }
import ./outages
import ./safe_time { SafeTime }
import ./simulation { Simulation }
import ./times { Time, length_text, time_text }

const old_machine_is_out = "It's down or cut off, so no order can reach it."
const new_machine_is_out = "The new machine is down or cut off."
const coordinator_is_out = "The coordinator is down or cut off."

// `safe` is the whole machine's, and the run stopped at `end`.
pub fn text(run: Simulation, audit: Audit, safe: SafeTime, end: Time, due: Deadline?) -> Text {
  (outcome, trouble) = if run.shut_down_at is not none {
    ("The old machine shut down at {time_text(end)}.\n", left_behind(run, audit, end, due))
  } else {
    ("The old machine has not shut down by {time_text(end)}.\n", waiting_for(run, safe, end))
  }

  outcome + trouble.map(line => "  {line}\n").join("")
}

// The trouble that remains once the old machine has shut down, at `off_at`.
fn left_behind(run: Simulation, audit: Audit, off_at: Time, due: Deadline?) -> List<Text> {
  // It tells of the new machine just if it's down or cut off at that second.
  claim result.has(new_machine_is_out) == run.coordinator.plan.is_out(:new_machine, off_at)

  plan = run.coordinator.plan
  var lines = List<Text>()
  if due?.missed_by(off_at) is some(lateness) {
    lines.push("That's {length_text(lateness)} late.")
    for outage in outage_events(plan, off_at, _ => true) { lines.push(outage.line()) }
  }

  with_senders = run.outside.written - audit.accepted
  if with_senders > 0 {
    lines.push("Messages still with their senders: {with_senders}.")
  }

  // The run's own outages stand at its last event, which may be after the shutdown.
  if not outages.as_of(plan, off_at).is_connected(:new_machine) { lines.push(new_machine_is_out) }
  lines
}

// What keeps the old machine on, other than the records, and which nodes are out.
fn waiting_for(run: Simulation, safe: SafeTime, end: Time) -> List<Text> {
  // It tells of each of these nodes just if it's down or cut off when the run stops.
  claim result.has(old_machine_is_out) == run.coordinator.plan.is_out(:old_machine, end)
  claim result.has(new_machine_is_out) == run.coordinator.plan.is_out(:new_machine, end)
  claim result.has(coordinator_is_out) == run.coordinator.plan.is_out(:coordinator, end)

  var lines = List<Text>()
  arrivals_have_ended = safe.arrivals_end is some(at) and at <= end
  if arrivals_have_ended and run.old_machine.holds_mail() {
    lines.push("It still has mail to pass on.")
  }

  // The run's own outages stand at its last event, which may be before `end`.
  at_end = outages.as_of(run.coordinator.plan, end)
  if not at_end.is_connected(:old_machine) {
    lines.push(old_machine_is_out)
  } else if arrivals_have_ended and not run.old_machine.holds_mail() {
    lines.push("It's waiting for the coordinator's order.")
  }

  if not at_end.is_connected(:new_machine) { lines.push(new_machine_is_out) }
  if not at_end.is_connected(:coordinator) { lines.push(coordinator_is_out) }
  lines
}
