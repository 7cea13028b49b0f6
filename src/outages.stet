// Plays a plan's outages, and says which nodes they affect at the moment.

import ./messages { Node }
import ./plan { Fault, Outage, Plan }
import ./times { Time }

type Change { at: Time, fault: Fault, node: Node, begins: Bool }

pub type Outages {
  to_come: List<Change>,                    // The next one is last.
  active: Map<(Node, Fault), Int> = Map(),  // A count, since outages may overlap.
}
  // The changes are in order, so `advance` can stop at the first that isn't due.
  claim every earlier in 0..@to_come.size {
    every later in 0..earlier { @to_come[earlier].at <= @to_come[later].at }
  }

// What these changes add to the count of a node's outages of one kind, by `time`.
spec fn net_change(changes: [Change], node: Node, fault: Fault, time: Time) -> Int {
  changes.sum(change => {
    if change.node != node or change.fault != fault or change.at > time {
      0
    } else if change.begins {
      1
    } else {
      -1
    }
  })
}

spec fn count_covering(outages: [Outage], node: Node, fault: Fault, time: Time) -> Int {
  outages.count(outage => outage.node == node and outage.fault == fault and outage.covers(time))
}

// What `count` will be after advancing to `time`.
spec fn Outages.count_at(self, node: Node, fault: Fault, time: Time) -> Int {
  @count(node, fault) + net_change(@to_come, node, fault, time)
}

pub fn Outages.new(outages: [Outage]) -> Outages {
  claim every node: Node {
    every fault: Fault {
      every time: Time {
        result.count_at(node, fault, time) == count_covering(outages, node, fault, time)
      }
    }
  }

  var changes = List<Change>()
  for at, outage in outages {
    invariant every node: Node {
      every fault: Fault {
        every time: Time {
          net_change(changes, node, fault, time) == count_covering(outages[..at], node, fault, time)
        }
      }
    }

    start = Change { at: outage.at, fault: outage.fault, node: outage.node, begins: true }
    changes.push(start)
    if outage.length is some(length) {
      changes.push(Change { ..start, at: outage.at + length, begins: false })
    }
  }

  Outages { to_come: changes.sorted_by(change => -change.at) }
}

// Returns the plan's outages as they stand at `now`.
pub fn as_of(plan: Plan, now: Time) -> Outages {
  claim every node: Node { result.is_connected(node) == not plan.is_out(node, now) }

  var outages = Outages(plan.outages)
  _ = outages.advance(now)
  outages
}

// Moves on to `now`, and returns the nodes that crashed on the way, even if they're up again.
pub fn Outages.advance(edit self, now: Time) -> List<Node> {
  claim every node: Node {
    every fault: Fault { @count(node, fault) == (old self).count_at(node, fault, now) }
  }

  var crashed = List<Node>()
  while @to_come.last() is some(change) and change.at <= now {
    invariant every node: Node {
      every fault: Fault {
        @count_at(node, fault, now) == (old self).count_at(node, fault, now)
      }
    }

    @active.get_or_insert((change.node, change.fault), 0) += if change.begins { 1 } else { -1 }
    if change.begins and change.fault is :crash { crashed.push(change.node) }
    _ = @to_come.pop()
  }

  crashed
}

pub fn Outages.is_up(self, node: Node) -> Bool { not @has(node, :crash) }
pub fn Outages.is_connected(self, node: Node) -> Bool { @is_up(node) and not @has(node, :cut) }

fn Outages.has(self, node: Node, fault: Fault) -> Bool { @count(node, fault) > 0 }
fn Outages.count(self, node: Node, fault: Fault) -> Int { @active.get((node, fault)) else 0 }
