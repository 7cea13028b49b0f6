// Says in words which record is delaying the shutdown, and why.

import ./coordinator { Coordinator }
import ./ledger { OldAnswer, Outlook }
import ./names { RecordId }
import ./simulation { Simulation }
import ./times { Time, length_text, time_text }

pub data Delay { record: Text, reasons: List<Text> }

// `last` is the outlook to explain, and `outlooks` has those of all the records. The run stopped at
// `end`, which may be after its last event.
pub fn explain(run: Simulation, last: Outlook, outlooks: [Outlook], end: Time) -> Delay {
  coordinator = run.coordinator
  records = coordinator.plan.names.records
  match last {
    :unconfirmed(id) => Delay { record: records[id].name, reasons: [why_unconfirmed(run, id, end)] }
    :ends_with(answer) => Delay {
      record: records[answer.record].name,
      reasons: relay(coordinator, answer, outlooks).map(link => describe(coordinator, link)),
    }
  }
}

fn why_unconfirmed(run: Simulation, id: RecordId, end: Time) -> Text {
  coordinator = run.coordinator
  plan = coordinator.plan
  record = plan.names.records[id]
  if coordinator.is_switch_planned(id, end) {
    return "Its switch is planned for {time_text(record.switch_at)}."
  }

  if coordinator.last_to_move(id) is some(waited_for) {
    site = plan.sites[waited_for]
    if run.old_machine.is_forwarding(waited_for) {
      return "It can't be switched until the coordinator hears that {site.name} has moved."
    }

    return "It can't be switched until {site.name} has moved, which is planned for {time_text(site.move_at)}."
  }

  silent = record.servers
    .filter(server => coordinator.ledger.confirmed(id, server).switched is none)
    .map(server => plan.servers[server].name)
  "Its switch isn't confirmed by {silent.join(" or ")}, so it counts as still giving the old address."
}

// Returns the answers by which the old address could be passed along flat aliases, ending with
// `last`.
fn relay(coordinator: Coordinator, last: OldAnswer, outlooks: [Outlook]) -> List<OldAnswer> {
  var answers: List<OldAnswer> = [last], answer = last
  while coordinator.plan.names.records[answer.record].target() is some(target)
      and outlooks[target] is :ends_with(source)
      and source.expires() == answer.issued {
    answers.push(source)
    answer = source
  }

  answers.reversed()
}

fn describe(coordinator: Coordinator, answer: OldAnswer) -> Text {
  record = coordinator.plan.names.records[answer.record]
  server = coordinator.plan.servers[answer.server].name
  length = length_text(answer.lifetime)
  lifetime = if answer.lifetime > record.short_lifetime {
    "its unshortened {length}"
  } else {
    length
  }

  "At {time_text(answer.issued)}, {server} could give the old address for {record.name}, to keep for {lifetime}."
}
