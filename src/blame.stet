// Decides which record is delaying the shutdown, and says why. Only the report needs this, and no
// node goes by it.

import ./coordinator { Coordinator }
import ./ledger { OldAnswer, Outlook }
import ./messages { SiteId }
import ./names { RecordId }
import ./old_machine { OldMachine }
import ./plan { Plan }
import ./times { Time, length_text, time_text }

// Why a name may still lead to the old machine. All but the first are about an address whose switch
// isn't confirmed.
pub type Cause =
  | old_answer(OldAnswer)           // This answer is the last to expire.
  | planned_switch(RecordId)        // The address waits for its `switch=`.
  | unmoved_site(RecordId, SiteId)  // It waits for word that this site has moved.
  | silent_server(RecordId)         // Its switch is due, and a server has yet to confirm it.

// The outlook that this is the cause of.
pub fn Cause.outlook(self) -> Outlook {
  match self {
    :old_answer(answer) => :ends_with(answer)
    :planned_switch(id) | :unmoved_site(id, _) | :silent_server(id) => :unconfirmed(id)
  }
}

// Returns the cause that ranks highest, or the first of equals. It's none if there are no outlooks.
pub fn worst(coordinator: Coordinator, outlooks: [Outlook], now: Time) -> Cause? {
  // No other outlook lasts longer than the one that's blamed.
  claim (result is none) == outlooks.is_empty()
  claim if result is some(cause) {
    outlooks.has(cause.outlook()) and every other in outlooks {
      every time: Int {
        if other.covers(time) { cause.outlook().covers(time) }
      }
    }
  }

  outlooks
    .map(outlook => cause_of(coordinator, outlook, now))
    .max_by(cause => rank(coordinator.plan, cause))
}

fn cause_of(coordinator: Coordinator, outlook: Outlook, now: Time) -> Cause {
  claim result.outlook() == outlook

  match outlook {
    :ends_with(answer) => :old_answer(answer)
    :unconfirmed(id) if is_switch_planned(coordinator, id, now) => :planned_switch(id)
    :unconfirmed(id) => match last_to_move(coordinator, id) {
      some(site) => :unmoved_site(id, site)
      none => :silent_server(id)
    }
  }
}

// Whether the record's `switch=` is still to come, and each of its sites is planned to move before
// then. If one isn't, the switch waits for that site, and its own time explains nothing.
fn is_switch_planned(coordinator: Coordinator, id: RecordId, now: Time) -> Bool {
  plan = coordinator.plan
  record = plan.names.records[id]
  record.awaits_switch_time(now)
    and coordinator.sites_behind[id].all(site => plan.sites[site].move_at < record.switch_at)
}

// Of the sites that keep this record from being switched, returns the one that's planned last.
fn last_to_move(coordinator: Coordinator, id: RecordId) -> SiteId? {
  coordinator.sites_behind[id]
    .filter(site => not coordinator.moved.has(site))
    .max_by(site => coordinator.plan.sites[site].move_at)
}

// Ranks are compared field by field. So an overdue switch is above all else, then comes whichever
// switch or move is planned last, and then the last answer to expire.
type Rank { is_overdue: Bool = false, is_waiting: Bool = false, until: Time = 0 }

Rank is Ordered

fn rank(plan: Plan, cause: Cause) -> Rank {
  match cause {
    :silent_server(_) => Rank { is_overdue: true }
    :planned_switch(id) => Rank { is_waiting: true, until: plan.names.records[id].switch_at }
    :unmoved_site(_, site) => Rank { is_waiting: true, until: plan.sites[site].move_at }
    :old_answer(answer) => Rank { until: answer.expires() }
  }
}

// A cause in the report's words.
pub data Blame { record: Text, reasons: List<Text> }

// `outlooks` has those of all the records.
pub fn explain(
  coordinator: Coordinator,
  machine: OldMachine,
  cause: Cause,
  outlooks: [Outlook],
) -> Blame {
  records = coordinator.plan.names.records
  (blamed, reasons): (RecordId, List<Text>) = match cause {
    :old_answer(answer) => (
      answer.record,
      relay(coordinator, answer, outlooks).map(link => describe_answer(coordinator, link)),
    )
    :planned_switch(id) => (id, ["Its switch is planned for {time_text(records[id].switch_at)}."])
    :unmoved_site(id, site) => (id, [describe_move(coordinator.plan, machine, site)])
    :silent_server(id) => (id, [describe_silence(coordinator, id)])
  }

  Blame { record: records[blamed].name, reasons }
}

fn describe_move(plan: Plan, machine: OldMachine, id: SiteId) -> Text {
  site = plan.sites[id]
  if machine.is_forwarding(id) {
    "It can't be switched until the coordinator hears that {site.name} has moved."
  } else {
    "It can't be switched until {site.name} has moved, which is planned for {time_text(site.move_at)}."
  }
}

fn describe_silence(coordinator: Coordinator, id: RecordId) -> Text {
  silent = coordinator.plan.names.records[id].servers
    .filter(server => coordinator.ledger.confirmed(id, server).switched is none)
    .map(server => coordinator.plan.servers[server].name)
  "Its switch isn't confirmed by {silent.join(" or ")}, so it counts as still giving the old address."
}

// Returns the answers by which the old address could be passed along flat aliases, ending with
// `last`.
fn relay(coordinator: Coordinator, last: OldAnswer, outlooks: [Outlook]) -> List<OldAnswer> {
  var answers: List<OldAnswer> = [last], answer = last
  while coordinator.plan.names.records[answer.record].target() is some(target)
      and outlooks[target] is :ends_with(source)
      and source.expires() == answer.issued {
    answers.push(source)
    answer = source
  }

  answers.reversed()
}

fn describe_answer(coordinator: Coordinator, answer: OldAnswer) -> Text {
  record = coordinator.plan.names.records[answer.record]
  server = coordinator.plan.servers[answer.server].name
  length = length_text(answer.lifetime)
  lifetime = if answer.lifetime > record.short_lifetime {
    "its unshortened {length}"
  } else {
    length
  }

  "At {time_text(answer.issued)}, {server} could give the old address for {record.name}, to keep for {lifetime}."
}
