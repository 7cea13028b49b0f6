// One site's timeline. A name server's steps are dated by when the coordinator heard of them.

import ./ledger { Outlook }
import ./messages { Node, SiteId }
import ./names { RecordId }
import ./plan { Outage, Plan }
import ./simulation { Simulation }
import ./times { Time, length_text, time_text }

pub data Event { at: Time, text: Text }

pub fn Event.line(self) -> Text { "{time_text(@at)}  {@text}" }

// Returns what has happened by `end`, and what's known to follow, in order.
pub fn events(run: Simulation, site: SiteId, outlooks: [Outlook], end: Time) -> List<Event> {
  plan = run.coordinator.plan
  records = plan.records_of(plan.sites[site])
  all = outage_events(plan, records, end)
    + move_events(run, site)
    + records.flat_map(id => record_events(run, id, outlooks[id], end))

  all.sorted_by(event => event.at)
}

fn move_events(run: Simulation, site: SiteId) -> List<Event> {
  history = run.history.sites[site]
  var events = List<Event>()
  if history.copy_began is some(at) { events.push(Event { at, text: "copying begins" }) }
  if history.handed_over is some(at) {
    events.push(Event { at, text: "the site is on the new machine, and forwarding begins" })
  }

  if history.last_late_arrival is some(at) {
    visits = history.late_visits.size.with_noun("visit", "visits")
    mail = history.late_mail.size.with_noun("message", "messages")
    events.push(Event {
      at,
      text: "the latest arrival to be forwarded ({visits} and {mail} in all)",
    })
  }

  events
}

fn record_events(run: Simulation, id: RecordId, outlook: Outlook, end: Time) -> List<Event> {
  plan = run.coordinator.plan
  record = plan.names.records[id]
  var events = List<Event>()
  for server in record.servers {
    confirms = "{plan.servers[server].name} confirms that {record.name}"
    confirmed = run.coordinator.ledger.confirmed(id, server)
    if confirmed.shortened is some(at) and record.short_lifetime < record.lifetime {
      change = "from {length_text(record.lifetime)} to {length_text(record.short_lifetime)}"
      events.push(Event { at, text: "{confirms} is shortened {change}" })
    }

    if confirmed.switched is some(at) { events.push(Event { at, text: "{confirms} is switched" }) }
  }

  // An alias's outlook is about its target, which has its own events.
  if outlook is :ends_with(answer) and answer.record == id {
    verb = if answer.expires() > end { "will expire" } else { "expires" }
    events.push(Event {
      at: answer.expires(),
      text: "the last old answer for {record.name} {verb}",
    })
  }

  events
}

// The outages of the machines, the coordinator and these records' name servers.
fn outage_events(plan: Plan, records: [RecordId], end: Time) -> List<Event> {
  servers = Set.of(records.flat_map(id => plan.names.records[id].servers))
  plan.outages
    .filter(outage => outage.at <= end and (outage.node is not :name_server(id) or servers.has(id)))
    .map(outage => outage_event(plan, outage))
}

// Returns the outages of all the nodes that began by `end`, in order. Ties keep the plan's order.
pub fn all_outages(plan: Plan, end: Time) -> List<Event> {
  plan.outages
    .filter(outage => outage.at <= end)
    .map(outage => outage_event(plan, outage))
    .sorted_by(event => event.at)
}

fn outage_event(plan: Plan, outage: Outage) -> Event {
  verb = if outage.fault is :crash { "crashes" } else { "is cut off" }
  length = if outage.length is some(seconds) { length_text(seconds) } else { "good" }
  Event { at: outage.at, text: "{node_name(plan, outage.node)} {verb}, for {length}" }
}

fn node_name(plan: Plan, node: Node) -> Str {
  match node {
    :coordinator => "the coordinator"
    :name_server(id) => plan.servers[id].name
    :old_machine => "the old machine"
    :new_machine => "the new machine"
    :outside => "the outside world"
  }
}
