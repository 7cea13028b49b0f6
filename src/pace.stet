// How long the nodes take over each step of a move, if every message takes the full delay, none is
// lost, and no node is out.

import ./names { Record }
import ./plan { Plan, Server, Site }
import ./times { Time, turn_length }

// From the turn that asks for a move to the first that could order the switch. The request has one
// trip before the copy. After it come the transfer, the new machine's receipt, and word of the
// move.
pub fn time_to_order(plan: Plan, site: Site) -> Time {
  next_turn(plan.network.delay + site.copy_time) + next_turn(3 * plan.network.delay)
}

// From the turn that asks for an update until the coordinator hears that it's published.
pub fn time_to_confirm(plan: Plan, server: Server) -> Time {
  next_turn(plan.network.delay + server.lag) + plan.network.delay
}

// The first turn at which the address's `switch=` lets its switch be ordered.
pub fn earliest_order(address: Record) -> Time { Time(address.switch_at).round_up(turn_length) }

// From one turn to the first that can act on something which takes `wait`. Even a message that
// takes no time arrives after the turn that sent it.
fn next_turn(wait: Time) -> Time { max(wait, 1).round_up(turn_length) }
