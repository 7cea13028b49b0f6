// Finds the addresses that weren't switched at the time that was agreed in their `switch=`.

import ./coordinator { Coordinator }
import ./names { Record, RecordId }
import ./pace { time_to_confirm }
import ./plan { Plan, Server }
import ./times { Time, time_text, turn_length }

// Returns the addresses whose switches had been missed when the run stopped, at `end`.
fn of(coordinator: Coordinator, end: Time) -> List<RecordId> {
  // It has each one that a server didn't confirm in time, and no other, in the plan's order.
  claim every id: RecordId { result.has(id) == is_missed(coordinator, id, end) }
  claim result.is_sorted()

  plan = coordinator.plan
  var missed = List<RecordId>()
  for id, record in plan.names.records {
    invariant every other: RecordId {
      missed.has(other) == (other < id and is_missed(coordinator, other, end))
    }

    is_late = record.servers.any(server => {
      due = last_second(plan, record, plan.servers[server])
      match coordinator.ledger.confirmed(id, server).switched {
        some(at) => at > due
        none => end >= due
      }
    })

    if record.has_agreed_time() and is_late { missed.push(id) }
  }

  missed
}

spec fn is_missed(coordinator: Coordinator, id: RecordId, end: Time) -> Bool {
  plan = coordinator.plan
  record = plan.names.records.get(id) else return false
  record.switch_at != 0 and any server in record.servers {
    due = record.switch_at + (plan.servers.get(server)?.lag else 0) + 120 + 2 * plan.network.delay
    heard = coordinator.ledger.confirmed(id, server).switched
    if heard is some(at) { at > due } else { due <= end }
  }
}

// The last time at which this server's confirmation of the switch is in time.
fn last_second(plan: Plan, address: Record, server: Server) -> Time {
  // Nobody is blamed for a switch that's ordered at the next turn, and keeps the forecast's pace.
  claim address.switch_at + turn_length + time_to_confirm(plan, server) <= result

  // The coordinator and the server may each wait for a turn, and there's a trip each way.
  address.switch_at + server.lag + 2 * turn_length + 2 * plan.network.delay
}

// The report's line for each of the missed switches.
pub fn text(coordinator: Coordinator, end: Time) -> Text {
  of(coordinator, end).map(id => "{line(coordinator, id)}\n").join("")
}

fn line(coordinator: Coordinator, id: RecordId) -> Text {
  record = coordinator.plan.names.records[id]
  agreed = "Missed switch: {record.name} was agreed for {time_text(record.switch_at)}"
  var last: Time = 0
  for server in record.servers {
    at = coordinator.ledger.confirmed(id, server).switched
      else return "{agreed}, and isn't confirmed yet."
    last = max(last, at)
  }

  "{agreed}, and confirmed at {time_text(last)}."
}
