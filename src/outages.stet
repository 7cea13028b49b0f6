// Plays a plan's outages, and says which nodes they affect at the moment.

import ./messages { Node }
import ./plan { Fault, Outage }
import ./times { Time }

type Change { at: Time, fault: Fault, node: Node, begins: Bool }

pub type Outages {
  to_come: List<Change>,                    // The next one is last.
  active: Map<(Node, Fault), Int> = Map(),  // A count, since outages may overlap.
}

pub fn Outages.new(outages: [Outage]) -> Outages {
  var changes = List<Change>()
  for outage in outages {
    start = Change { at: outage.at, fault: outage.fault, node: outage.node, begins: true }
    changes.push(start)
    if outage.length is some(length) {
      changes.push(Change { ..start, at: outage.at + length, begins: false })
    }
  }

  Outages { to_come: changes.sorted_by(change => -change.at) }
}

// Moves on to `now`, and returns the nodes that crashed on the way, even if they're up again.
pub fn Outages.advance(edit self, now: Time) -> List<Node> {
  var crashed = List<Node>()
  while @to_come.last() is some(change) and change.at <= now {
    @active.get_or_insert((change.node, change.fault), 0) += if change.begins { 1 } else { -1 }
    if change.begins and change.fault is :crash { crashed.push(change.node) }
    _ = @to_come.pop()
  }

  crashed
}

pub fn Outages.is_up(self, node: Node) -> Bool { not @has(node, :crash) }
pub fn Outages.is_connected(self, node: Node) -> Bool { @is_up(node) and not @has(node, :cut) }

fn Outages.has(self, node: Node, fault: Fault) -> Bool { (@active.get((node, fault)) else 0) > 0 }
