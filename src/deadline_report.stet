// What's printed in place of the timelines, for a move that has a deadline.

import ./coordinator { Coordinator }
import ./deadline { Deadline }
import ./ledger { Outlook }
import ./times { Time, time_text }

// `outlooks` has those of all the records.
pub fn text(coordinator: Coordinator, outlooks: [Outlook], due: Deadline) -> Text {
  proved require coordinator.ledger.has_outlooks(coordinator.plan.names, outlooks)

  [
    "To be off by {time_text(due.off_by)}, late arrivals have to end by {time_text(due.cutoff)}.\n",
    records(coordinator, outlooks, due.cutoff),
  ].join("\n")
}

fn records(coordinator: Coordinator, outlooks: [Outlook], cutoff: Time) -> Text {
  proved require coordinator.ledger.has_outlooks(coordinator.plan.names, outlooks)

  late = deadline.overrunning(coordinator, outlooks, cutoff)
  var out = "Records that run past that:\n"
  if late.is_empty() { out.add("  none\n") }
  for id in late {
    end = match coordinator.safe_from(outlooks[id]) {
      some(at) => "until {time_text(at)}"
      none => "no safe end yet"
    }

    out.add("  {coordinator.plan.names.records[id].name}: {end}\n")
  }

  out
}
