// The time by which the old machine has to be off, and what that leaves for late arrivals.

import ./plan { Plan }
import ./times { Time, minute }

pub data Deadline {
  off_by: Time,
  cutoff: Time,  // Late arrivals have to end by then.
}

// Returns none if the cutoff would be before the start.
pub fn Deadline.of(plan: Plan, off_by: Time) -> Deadline? {
  Deadline { off_by, cutoff: try Time.of(off_by - margin(plan)) }
}

// The time to allow after the last arrival: a trip each way to pass its mail on, the wait for the
// coordinator's next order, and that order's trip.
pub fn margin(plan: Plan) -> Time { minute + 3 * plan.network.delay }
