// Works out when late arrivals end from the plan alone, with no run. It supposes that every message
// takes the full delay, that none is lost, and that no node is out.
//
// All lifetimes are shortened at the start. So a name's end only depends on the tick at which the
// coordinator orders the switch of the address that it leads to.

import ./names { Record, RecordId }
import ./plan { Plan, Server, Site }
import ./simulation { tick_length }
import ./times { Time }

pub type Forecast {
  pub readonly plan: Plan,
  waits: List<Time>,  // For each record, how long its slowest server takes to confirm an update.
  addresses: List<RecordId>,  // For each record, the address that it leads to.
}

// When late arrivals end for one name.
pub data Ending { record: RecordId, at: Time }

pub fn Forecast.new(take plan: Plan) -> Forecast {
  waits = plan.names.records.map(record => {
    record.servers.map(server => time_to_confirm(plan, plan.servers[server])).max()
      else panic("a record has a server")
  })

  var addresses = List<RecordId>()
  for id, record in plan.names.records {
    addresses.push(if record.target() is some(target) { addresses[target] } else { id })
  }

  Forecast { plan, waits, addresses }
}

// From one tick to the first that can act on something which takes `wait`. Even a message that
// takes no time arrives after the tick that sent it.
fn next_tick(wait: Time) -> Time { max(wait, 1).round_up(tick_length) }

// From the tick that asks for a move to the one that orders the switch. The request has one trip
// before the copy. After it come the transfer, the new machine's receipt, and word of the move.
pub fn time_to_order(plan: Plan, site: Site) -> Time {
  next_tick(plan.network.delay + site.copy_time) + next_tick(3 * plan.network.delay)
}

// From the tick that asks for an update until the coordinator hears that it's published.
fn time_to_confirm(plan: Plan, server: Server) -> Time {
  next_tick(plan.network.delay + server.lag) + plan.network.delay
}

// Returns when late arrivals end for each record, if its address's switch is ordered at `ordered`.
fn Forecast.arrivals_ends(self, ordered: Time) -> List<Time> {
  var last_uses = List<Time>()
  for id, record in @plan.names.records {
    wait = @waits[id]
    last_uses.push(match record.kind {
      :address => last_expiry(record, wait, ordered + wait)
      :alias(target) => last_uses[target]
      :flat_alias(target) => last_expiry(record, wait, last_uses[target])
    })
  }

  last_uses.map(last_use => last_use + @plan.network.delay + 1)
}

// When the last old answer expires, for a record that gives the old address up to `old_until`, and
// its long lifetime up to `shortened`.
fn last_expiry(record: Record, shortened: Time, old_until: Time) -> Time {
  max(min(shortened, old_until) + record.lifetime, old_until + record.short_lifetime)
}

// Returns, at each address's id, the last to end of the names that lead to it, if its switch is
// ordered at `ordered`. Of equals, that's the first declared.
pub fn Forecast.last_names(self, ordered: Time) -> List<Ending> {
  ends = @arrivals_ends(ordered)
  var last = List.filled_by(ends.size, id => Ending { record: id, at: ends[id] })
  for id, address in @addresses {
    if ends[id] > last[address].at { last[address] = Ending { record: id, at: ends[id] } }
  }

  last
}

// Returns, at each address's id, the latest time to order its switch so that late arrivals end by
// the cutoff for every name that leads to it. That's negative if even the start is too late.
pub fn Forecast.latest_orders(self, cutoff: Time) -> List<Int> {
  records = @plan.names.records

  // Each entry is a limit on the record's last use, until the loop makes an address's into its
  // answer. A name only points to an earlier one, so its limit is final when the loop reaches it.
  var limits = List.filled(records.size, cutoff - @plan.network.delay - 1)
  for id, record in reverse records {
    wait = @waits[id]
    match record.kind {
      :address => limits[id] = latest_old_answer(record, wait, limits[id]) - wait
      :alias(target) => limits[target] = min(limits[target], limits[id])
      :flat_alias(target) => {
        limits[target] = min(limits[target], latest_old_answer(record, wait, limits[id]))
      }
    }
  }

  limits
}

// The largest `old_until` for which `last_expiry` is within the limit.
fn latest_old_answer(record: Record, shortened: Time, limit: Int) -> Int {
  limit - if shortened + record.lifetime <= limit { record.short_lifetime } else { record.lifetime }
}
