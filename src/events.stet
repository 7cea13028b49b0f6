// The dated lines of a report, which make up a timeline and follow a late shutdown.

import ./messages { Node }
import ./plan { Outage, Plan }
import ./times { Time, length_text, time_text }

pub data Event { at: Time, text: Text }

pub fn Event.line(self) -> Text { "{time_text(@at)}  {@text}" }

// Returns the chosen nodes' outages that began by `end`, in order. Ties keep the plan's order.
pub fn outage_events(plan: Plan, end: Time, is_chosen: fn(Node) -> Bool) -> List<Event> {
  plan.outages
    .filter(outage => outage.at <= end and is_chosen(outage.node))
    .map(outage => outage_event(plan, outage))
    .sorted_by(event => event.at)
}

fn outage_event(plan: Plan, outage: Outage) -> Event {
  verb = if outage.fault is :crash { "crashes" } else { "is cut off" }
  length = if outage.length is some(seconds) { length_text(seconds) } else { "good" }
  Event { at: outage.at, text: "{node_name(plan, outage.node)} {verb}, for {length}" }
}

fn node_name(plan: Plan, node: Node) -> Str {
  match node {
    :coordinator => "the coordinator"
    :name_server(id) => plan.servers[id].name
    :old_machine => "the old machine"
    :new_machine => "the new machine"
    :outside => "the outside world"
  }
}
