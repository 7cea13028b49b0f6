// The time by which the old machine has to be off, and what that leaves for late arrivals.

import ./coordinator { Coordinator }
import ./ledger { Outlook }
import ./names { RecordId }
import ./plan { Plan }
import ./times { Time, minute, turn_length }

pub data Deadline {
  off_by: Time,
  cutoff: Time,  // Late arrivals have to end by then.
}

// Returns none if the cutoff would be before the start.
pub fn Deadline.of(plan: Plan, off_by: Time) -> Deadline? {
  spec cutoff = off_by - minute - 3 * plan.network.delay
  claim (result is none) == (cutoff < 0)
  claim if result is some(due) { due.off_by == off_by and due.cutoff == cutoff }

  Deadline { off_by, cutoff: try Time.of(off_by - margin(plan)) }
}

// How long after the deadline a shutdown at `off_at` is, or none if it's in time.
pub fn Deadline.missed_by(self, off_at: Time) -> Time? {
  if off_at > @off_by { off_at - @off_by } else { none }
}

// The time to allow after the last arrival: a trip each way to pass its mail on, the wait for the
// coordinator's next turn, and its order's trip.
pub fn margin(plan: Plan) -> Time { turn_length + 3 * plan.network.delay }

// Returns the addresses and flat aliases whose late arrivals end after the cutoff, by what's been
// confirmed. Those with no end yet come first, and then the latest. `outlooks` has those of all the
// records.
pub fn overrunning(coordinator: Coordinator, outlooks: [Outlook], cutoff: Time) -> List<RecordId> {
  proved require coordinator.ledger.has_outlooks(coordinator.plan.names, outlooks)

  // It has each one by which someone could still arrive at the cutoff, and no other.
  claim every id: RecordId {
    result.has(id)
      == (coordinator.plan.names.records.get(id) is some(record)
        and record.kind is not :alias(_)
        and coordinator.could_arrive(id, cutoff))
  }

  // Only the earliest time that someone who's still on the way could have set out matters.
  spec earliest = cutoff - coordinator.plan.network.delay
  prove every id in 0..outlooks.size {
    coordinator.could_arrive(id, cutoff) == outlooks[id].covers(earliest)
  }

  var late = List<RecordId>()
  for id, record in coordinator.plan.names.records {
    ends_in_time = coordinator.safe_from(outlooks[id]) is some(end) and end <= cutoff
    if record.kind is not :alias(_) and not ends_in_time { late.push(id) }
  }

  late.sorted_by(id => if coordinator.safe_from(outlooks[id]) is some(end) {
    (1, -end)
  } else {
    (0, 0)
  })
}
