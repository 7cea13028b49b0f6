// The command's output: each site's timeline or else how to meet a deadline, the totals, and when
// the old machine can stop.

import ./audit { Audit }
import ./blame
import ./deadline { Deadline }
import ./deadline_report
import ./last_lines
import ./ledger { Outlook }
import ./missed_switches
import ./safe_time { SafeTime }
import ./simulation { Simulation }
import ./timeline
import ./times { Time, time_text }

// `limit` is the time that the run was allowed.
pub fn text(run: Simulation, audit: Audit, limit: Time, due: Deadline? = none) -> Text {
  outlooks = run.coordinator.ledger.outlooks(run.coordinator.plan.names)
  end = run.shut_down_at else limit
  opening = match due {
    some(by) => deadline_report.text(run.coordinator, outlooks, by) + "\n"
    none => timelines(run, outlooks, end)
  }

  safe = safe_time.of_machine(run.coordinator, run.old_machine, outlooks, end)
  opening
    + totals(run, audit)
    + missed_switches.text(run.coordinator, end)
    + harm(audit)
    + "\n"
    + verdict(run, safe, outlooks)
    + last_lines.text(run, audit, safe, end, due)
}

fn timelines(run: Simulation, outlooks: [Outlook], end: Time) -> Text {
  proved require run.coordinator.ledger.has_outlooks(run.coordinator.plan.names, outlooks)

  var out = ""
  for id, site in run.coordinator.plan.sites {
    out.add("{site.name}\n")
    for event in timeline.of_site(run, id, outlooks, end) { out.add("  {event.line()}\n") }

    safe = safe_time.of_site(run.coordinator, run.old_machine, id, outlooks, end)
    blamed = blame.explain(run.coordinator, run.old_machine, safe.cause, outlooks).record
    for line in forwarding(safe, ", because of {blamed}") { out.add("  {line}\n") }
    out.add("\n")
  }

  out
}

// Says when forwarding can stop. If mail could make that later than the end of arrivals, each gets
// a line. `because` goes after whichever time the name records decide.
fn forwarding(safe: SafeTime, because: Str) -> List<Text> {
  arrivals_end = safe.arrivals_end else return ["Forwarding has no safe end yet{because}."]
  arrivals = "Late arrivals end at {time_text(arrivals_end)}{because}."
  match safe.from {
    some(at) if at == arrivals_end => ["Forwarding can safely stop at {time_text(at)}{because}."]
    some(at) => [
      arrivals,
      "Forwarding can safely stop at {time_text(at)}, when the last mail was passed on.",
    ]
    none => [arrivals, "Forwarding has to go on until then, and until all mail is passed on."]
  }
}

fn totals(run: Simulation, audit: Audit) -> Text {
  network = run.network
  """
    Network: {network.sent} sent, {network.lost} lost, {network.repeated} repeated.
    Visits: {run.outside.visits()} made, {run.outside.pages()} pages received.
    Mail: {run.outside.written} written, {audit.accepted} accepted, {audit.delivered} delivered once on the new machine, {audit.held} still on the old one.

    """
}

fn harm(audit: Audit) -> Text {
  if audit.found_harm() { "This run did harm, which is a bug: {audit}\n" } else { "" }
}

// The record to blame, and when forwarding can stop. `safe` is the whole machine's.
fn verdict(run: Simulation, safe: SafeTime, outlooks: [Outlook]) -> Text {
  blamed = blame.explain(run.coordinator, run.old_machine, safe.cause, outlooks)
  var out = "Record delaying shutdown: {blamed.record}\n"
  for reason in blamed.reasons { out.add("  {reason}\n") }
  for line in forwarding(safe, "") { out.add("{line}\n") }
  out
}
