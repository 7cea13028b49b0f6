// Works out when late arrivals end from the plan alone, with no run. It supposes that every message
// takes the full delay, that none is lost, and that no node is out.
//
// All lifetimes are shortened at the start. So a name's end only depends on the tick at which the
// coordinator orders the switch of the address that it leads to.

import ./names { Record, RecordId }
import ./plan { Plan, Server, Site }
import ./simulation { tick_length }
import ./times { Time }

pub type Forecast {
  pub readonly plan: Plan,
  waits: List<Time>,  // For each record, how long its slowest server takes to confirm an update.
}

pub fn Forecast.new(take plan: Plan) -> Forecast {
  waits = plan.names.records.map(record => {
    record.servers.map(server => time_to_confirm(plan, plan.servers[server])).max()
      else panic("a record has a server")
  })

  Forecast { plan, waits }
}

// From one tick to the first that can act on something which takes `wait`. Even a message that
// takes no time arrives after the tick that sent it.
fn next_tick(wait: Time) -> Time { max(wait, 1).round_up(tick_length) }

// From the tick that asks for a move to the one that orders the switch. The request has one trip
// before the copy. After it come the transfer, the new machine's receipt, and word of the move.
pub fn time_to_order(plan: Plan, site: Site) -> Time {
  next_tick(plan.network.delay + site.copy_time) + next_tick(3 * plan.network.delay)
}

// From the tick that asks for an update until the coordinator hears that it's published.
fn time_to_confirm(plan: Plan, server: Server) -> Time {
  next_tick(plan.network.delay + server.lag) + plan.network.delay
}

// Returns when late arrivals end for each record, if its address's switch is ordered at `ordered`.
pub fn Forecast.arrivals_ends(self, ordered: Time) -> List<Time> {
  var last_uses = List<Time>()
  for id, record in @plan.names.records {
    wait = @waits[id]
    last_uses.push(match record.kind {
      :address => last_expiry(record, wait, ordered + wait)
      :alias(target) => last_uses[target]
      :flat_alias(target) => last_expiry(record, wait, last_uses[target])
    })
  }

  last_uses.map(last_use => last_use + @plan.network.delay + 1)
}

// When the last old answer expires, for a record that gives the old address up to `old_until`, and
// its long lifetime up to `shortened`.
fn last_expiry(record: Record, shortened: Time, old_until: Time) -> Time {
  max(min(shortened, old_until) + record.lifetime, old_until + record.short_lifetime)
}
