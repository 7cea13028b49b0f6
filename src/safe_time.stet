// When forwarding can stop, for one site or for the whole machine. The report prints these times.

import ./blame { Cause }
import ./coordinator { Coordinator }
import ./ledger { Outlook }
import ./messages { MailId, SiteId }
import ./names { RecordId }
import ./old_machine { OldMachine }
import ./plan { Plan }
import ./times { Time }

pub data SafeTime {
  arrivals_end: Time?,  // None while a switch is unconfirmed.
  cause: Cause,         // What decides `arrivals_end`.
  from: Time?,          // None too while there's mail to pass on, or more could arrive.
}

pub spec fn has_come(time: Time?, now: Time) -> Bool { time is some(at) and at <= now }

// `outlooks` has those of all the records.
pub fn of_site(
  coordinator: Coordinator,
  machine: OldMachine,
  site: SiteId,
  outlooks: [Outlook],
  now: Time,
) -> SafeTime {
  proved require coordinator.ledger.has_outlooks(coordinator.plan.names, outlooks)

  // Arrivals end at the first time at which nobody could still come by any of the site's own names.
  claim every time: Time {
    has_come(result.arrivals_end, time) == every record: RecordId {
      if coordinator.plan.relies_on(coordinator.plan.sites[site], record) {
        not coordinator.could_arrive(record, time)
      }
    }
  }

  // Forwarding can stop as soon as they have, and the site's mail has been passed on.
  claim every time: Time {
    has_come(result.from, time)
      == (has_come(result.arrivals_end, time)
        and is_passed_on(coordinator.plan, machine, site, has_come(result.arrivals_end, now), time))
  }

  // Nobody is told that it can stop while that would lose a message.
  claim every id: MailId {
    if machine.holds(site, id) { result.from is none }
  }

  records = coordinator.plan.records_of(coordinator.plan.sites[site])
  (arrivals_end, cause) = end_of_arrivals(coordinator, records, outlooks, now)
  from = after_mail(coordinator.plan, machine, [site], arrivals_end, now)
  SafeTime { arrivals_end, cause, from }
}

pub fn of_machine(
  coordinator: Coordinator,
  machine: OldMachine,
  outlooks: [Outlook],
  now: Time,
) -> SafeTime {
  proved require coordinator.ledger.has_outlooks(coordinator.plan.names, outlooks)

  // Arrivals end at the first time at which nobody could still come by any name at all.
  claim every time: Time {
    has_come(result.arrivals_end, time) == every record in 0..coordinator.plan.names.records.size {
      not coordinator.could_arrive(record, time)
    }
  }

  // Forwarding can stop as soon as they have, and every site's mail has been passed on.
  claim every time: Time {
    has_come(result.from, time)
      == (has_come(result.arrivals_end, time) and every site in 0..coordinator.plan.sites.size {
        is_passed_on(coordinator.plan, machine, site, has_come(result.arrivals_end, now), time)
      })
  }

  // Nobody is told that it can stop while that would lose a message.
  claim every site in 0..coordinator.plan.sites.size {
    every id: MailId {
      if machine.holds(site, id) { result.from is none }
    }
  }

  records = List.filled_by(outlooks.size, id => RecordId(id))
  sites = List.filled_by(coordinator.plan.sites.size, id => SiteId(id))
  (arrivals_end, cause) = end_of_arrivals(coordinator, records, outlooks, now)
  from = after_mail(coordinator.plan, machine, sites, arrivals_end, now)
  SafeTime { arrivals_end, cause, from }
}

// Whether the site's last message is known to have been passed on by `time`. Until arrivals have
// ended, another may come, and there's no telling how long that will take to pass on.
pub spec fn is_passed_on(
  plan: Plan,
  machine: OldMachine,
  site: SiteId,
  arrivals_have_ended: Bool,
  time: Time,
) -> Bool {
  (arrivals_have_ended or plan.sites[site].mail.is_empty())
    and (every id: MailId { not machine.holds(site, id) })
    and machine.passed_on_at(site) <= time
}

fn after_mail(
  plan: Plan,
  machine: OldMachine,
  sites: [SiteId],
  arrivals_end: Time?,
  now: Time,
) -> Time? {
  proved require every site in sites { site < plan.sites.size }
  claim every time: Time {
    has_come(result, time)
      == (has_come(arrivals_end, time) and every site in sites {
        is_passed_on(plan, machine, site, has_come(arrivals_end, now), time)
      })
  }

  end = try arrivals_end
  var from = end
  for site in sites {
    may_get_more = now < end and not plan.sites[site].mail.is_empty()
    if may_get_more or not machine.held(site).is_empty() { return none }
    from = max(from, machine.passed_on_at(site))
  }

  from
}

// Returns the time, and what decides it.
fn end_of_arrivals(
  coordinator: Coordinator,
  records: [RecordId],
  outlooks: [Outlook],
  now: Time,
) -> (Time?, Cause) {
  proved require coordinator.ledger.has_outlooks(coordinator.plan.names, outlooks)
  claim every time: Time {
    has_come(result.0, time)
      == every record in records { not coordinator.could_arrive(record, time) }
  }

  // Only the earliest time that someone who's still on the way could have set out matters.
  spec delay = coordinator.plan.network.delay
  prove every id in 0..outlooks.size {
    every time: Time {
      coordinator.could_arrive(id, time) == outlooks[id].covers(time - delay)
    }
  }

  cause = blame.worst(coordinator, records.map(id => outlooks[id]), now)
    else panic("each site has a name")
  (coordinator.safe_from(cause.outlook()), cause)
}
