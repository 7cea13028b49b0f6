// What's to be moved, and the conditions to simulate.

import ./messages { Node }
import ./names { Names, RecordId }
import ./times { Seconds, Time, hour, minute }

// A name server publishes an update `lag` after it arrives.
pub data Server { name: Text, lag: Seconds }

pub data Site {
  name: Text,
  web: List<RecordId>,   // The names that its visitors look up.
  mail: List<RecordId>,  // The names that people who write to it look up.
  move_at: Seconds,
  copy_time: Seconds,
}

pub type Percent = Int where 0 <= it <= 100

// The network loses and repeats a share of the messages. None spends longer than `delay` on the
// way.
pub data Conditions {
  delay: Seconds = 5,
  lose: Percent = 0,
  repeat: Percent = 0,
  takes_full_delay: Bool = false,  // No plan file sets this. It's for testing the forecast.
}

pub type Gap = Seconds where it > 0

// The average time between one site's visits, and between its messages.
pub data Traffic { visit_gap: Gap = 10 * minute, mail_gap: Gap = hour }

pub type Fault =
  | crash  // The node does nothing, and loses what it hadn't saved.
  | cut    // The node runs, and still answers lookups, but all messages to it and from it are lost.

// An outage with no length never ends.
pub data Outage { fault: Fault, node: Node, at: Seconds, length: Seconds? }

// An outage counts from its first second, and is over at `at` plus `length`.
pub spec fn Outage.covers(self, time: Time) -> Bool {
  @at <= time and (@length is not some(length) or time < @at + length)
}

pub data Plan {
  servers: List<Server> = [],
  names: Names = Names {},
  sites: List<Site> = [],
  network: Conditions = Conditions {},
  traffic: Traffic = Traffic {},
  outages: List<Outage> = [],
}

// Whether the node is down or cut off at that time.
pub spec fn Plan.is_out(self, node: Node, time: Time) -> Bool {
  any outage in @outages { outage.node == node and outage.covers(time) }
}

// Whether one of the site's names, for its website or its mail, leads through the record.
pub spec fn Plan.relies_on(self, site: Site, record: RecordId) -> Bool {
  (any name in site.web { @names.leads_to(name, record) })
    or any name in site.mail { @names.leads_to(name, record) }
}

// Whether some site relies on the record.
pub spec fn Plan.is_used(self, record: RecordId) -> Bool {
  any site in @sites { @relies_on(site, record) }
}

pub spec fn Plan.uses_every_name(self) -> Bool {
  every id in 0..@names.records.size { @is_used(id) }
}

// Returns each record that the site's names lead through, once, in the plan's order.
pub fn Plan.records_of(self, site: Site) -> List<RecordId> {
  claim every id: RecordId { result.has(id) == @relies_on(site, id) }

  Set.of((site.web + site.mail).flat_map(id => @names.chain(id))).into_list().sorted()
}

// Returns the first declared of the records that no site relies on.
pub fn Plan.first_unused(self) -> RecordId? {
  claim (result is none) == @uses_every_name()
  claim if result is some(first) {
    first < @names.records.size and not @is_used(first) and every id in 0..first { @is_used(id) }
  }

  var used = Set<RecordId>()
  for site in @sites { used.extend(@records_of(site)) }
  for id in 0..@names.records.size {
    if not used.has(id) { return id }
  }

  none
}
