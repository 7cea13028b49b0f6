// What's printed in place of the timelines, for a move that has a deadline.

import ./coordinator { Coordinator }
import ./deadline { Deadline }
import ./latest_moves { LatestMove }
import ./ledger { Outlook }
import ./plan { Plan }
import ./times { Time, length_text, time_text }

// `outlooks` has those of all the records.
pub fn text(coordinator: Coordinator, outlooks: [Outlook], due: Deadline) -> Text {
  proved require coordinator.ledger.has_outlooks(coordinator.plan.names, outlooks)

  [
    "To be off by {time_text(due.off_by)}, late arrivals have to end by {time_text(due.cutoff)}.\n",
    records(coordinator, outlooks, due.cutoff),
    moves(coordinator.plan, due.cutoff),
  ].join("\n")
}

fn records(coordinator: Coordinator, outlooks: [Outlook], cutoff: Time) -> Text {
  proved require coordinator.ledger.has_outlooks(coordinator.plan.names, outlooks)

  late = deadline.overrunning(coordinator, outlooks, cutoff)
  var out = "Records that run past that:\n"
  if late.is_empty() { out.add("  none\n") }
  for id in late {
    end = match coordinator.safe_from(outlooks[id]) {
      some(at) => "until {time_text(at)}"
      none => "no safe end yet"
    }

    out.add("  {coordinator.plan.names.records[id].name}: {end}\n")
  }

  out
}

fn moves(plan: Plan, cutoff: Time) -> Text {
  latest = latest_moves.of(plan, cutoff)
  var out = "Latest moves, with nothing lost and no outage:\n"
  for move in latest {
    out.add("  {plan.sites[move.site].name}: {advice(plan, move, cutoff)}\n")
  }

  out + "The earliest end to plan for is {time_text(latest_moves.earliest_end(plan, latest))}.\n"
}

fn advice(plan: Plan, move: LatestMove, cutoff: Time) -> Text {
  planned = plan.sites[move.site].move_at
  match move.move_at {
    some(at) if planned > at =>
      "move={length_text(at)}, but it's planned for {length_text(planned)}"
    some(at) => "move={length_text(at)}"
    none => {
      miss = length_text(move.at_once.at - cutoff)
      blamed = plan.names.records[move.at_once.record].name
      "{miss} too late even if moved at once, because of {blamed}"
    }
  }
}
