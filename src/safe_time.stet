// When forwarding can stop, for one site or for the whole machine. The report prints these times.

import ./coordinator { Coordinator }
import ./ledger { Outlook }
import ./names { RecordId }
import ./plan { Site }
import ./times { Time }

// `from` is none while a switch is unconfirmed. `last` is the outlook that decides it.
pub data SafeTime { from: Time?, last: Outlook }

pub spec fn SafeTime.has_come(self, now: Time) -> Bool { @from is some(at) and at <= now }

// `outlooks` has those of all the records.
pub fn of_site(coordinator: Coordinator, site: Site, outlooks: [Outlook]) -> SafeTime {
  proved require coordinator.ledger.has_outlooks(coordinator.plan.names, outlooks)

  // It's the first time at which nobody could still arrive by any of the site's own names.
  claim every now: Time {
    result.has_come(now) == every record: RecordId {
      if coordinator.plan.relies_on(site, record) { not coordinator.could_arrive(record, now) }
    }
  }

  of_records(coordinator, coordinator.plan.records_of(site), outlooks)
}

pub fn of_machine(coordinator: Coordinator, outlooks: [Outlook]) -> SafeTime {
  proved require coordinator.ledger.has_outlooks(coordinator.plan.names, outlooks)

  // It's the first time at which nobody could still arrive by any name at all.
  claim every now: Time {
    result.has_come(now) == every record in 0..coordinator.plan.names.records.size {
      not coordinator.could_arrive(record, now)
    }
  }

  of_records(coordinator, List.filled_by(outlooks.size, id => RecordId(id)), outlooks)
}

fn of_records(coordinator: Coordinator, records: [RecordId], outlooks: [Outlook]) -> SafeTime {
  proved require coordinator.ledger.has_outlooks(coordinator.plan.names, outlooks)
  claim every now: Time {
    result.has_come(now) == every record in records { not coordinator.could_arrive(record, now) }
  }

  // Only the earliest time that someone who's still on the way could have set out matters.
  spec delay = coordinator.plan.network.delay
  prove every id in 0..outlooks.size {
    every now: Time {
      coordinator.could_arrive(id, now) == outlooks[id].covers(now - delay)
    }
  }

  last = coordinator.delaying(records.map(id => outlooks[id])) else panic("each site has a name")
  SafeTime { from: coordinator.safe_from(last), last }
}
