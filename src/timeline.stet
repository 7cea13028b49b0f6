// One site's timeline. A name server's steps are dated by when the coordinator heard of them.

import ./events { Event, outage_events }
import ./ledger { Outlook }
import ./messages { SiteId }
import ./names { RecordId }
import ./simulation { Simulation }
import ./times { Time, length_text }

// Returns what has happened by `end`, and what's known to follow, in order.
pub fn of_site(run: Simulation, site: SiteId, outlooks: [Outlook], end: Time) -> List<Event> {
  plan = run.coordinator.plan
  records = plan.records_of(plan.sites[site])

  // A name server's outages only concern the sites whose records it publishes.
  servers = Set.of(records.flat_map(id => plan.names.records[id].servers))
  all = outage_events(plan, end, node => node is not :name_server(id) or servers.has(id))
    + move_events(run, site)
    + records.flat_map(id => record_events(run, id, outlooks[id], end))

  all.sorted_by(event => event.at)
}

fn move_events(run: Simulation, site: SiteId) -> List<Event> {
  history = run.history.sites[site]
  var events = List<Event>()
  if history.copy_began is some(at) { events.push(Event { at, text: "copying begins" }) }
  if history.handed_over is some(at) {
    events.push(Event { at, text: "the site is on the new machine, and forwarding begins" })
  }

  if history.last_late_arrival is some(at) {
    visits = history.late_visits.size.with_noun("visit", "visits")
    mail = history.late_mail.size.with_noun("message", "messages")
    events.push(Event {
      at,
      text: "the latest arrival to be forwarded ({visits} and {mail} in all)",
    })
  }

  events
}

fn record_events(run: Simulation, id: RecordId, outlook: Outlook, end: Time) -> List<Event> {
  plan = run.coordinator.plan
  record = plan.names.records[id]
  var events = List<Event>()
  for server in record.servers {
    confirms = "{plan.servers[server].name} confirms that {record.name}"
    confirmed = run.coordinator.ledger.confirmed(id, server)
    if confirmed.shortened is some(at) and record.short_lifetime < record.lifetime {
      change = "from {length_text(record.lifetime)} to {length_text(record.short_lifetime)}"
      events.push(Event { at, text: "{confirms} is shortened {change}" })
    }

    if confirmed.switched is some(at) { events.push(Event { at, text: "{confirms} is switched" }) }
  }

  // An alias's outlook is about its target, which has its own events.
  if outlook is :ends_with(answer) and answer.record == id {
    verb = if answer.expires() > end { "will expire" } else { "expires" }
    events.push(Event {
      at: answer.expires(),
      text: "the last old answer for {record.name} {verb}",
    })
  }

  events
}
