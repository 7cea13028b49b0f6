// Works out when late arrivals end from the plan alone, with no run. It supposes that every message
// takes the full delay, that none is lost, and that no node is out.
//
// All lifetimes are shortened at the start. So a name's end only depends on the turn at which the
// coordinator orders the switch of the address that it leads to. That's the turn at which the
// address's sites are `ready` for it, unless its `switch=` is later.
//
// This file has the calculation. Its claims use the terms in forecast_specs.stet, and
// forecast_proofs.stet ties those to the coordinator's ledger.

part forecast_specs, forecast_proofs

import ./ledger { Ledger, could_last, is_confirmed_before }
import ./names { Record, RecordId }
import ./pace { earliest_order, time_to_confirm }
import ./plan { Plan }
import ./times { Time, turn_length }

pub type Forecast {
  pub readonly plan: Plan,
  waits: List<Time>,  // For each record, how long its slowest server takes to confirm an update.
  addresses: List<RecordId>,  // For each record, the address that it leads to.
}
  claim @waits.size == @plan.names.records.size
    and every id, wait in @waits { is_slowest(@plan, @plan.names.records[id], wait) }
  claim @addresses.size == @plan.names.records.size
    and every id, address in @addresses { address == @plan.names.address_of(id) }

// When late arrivals end for one name.
pub data Ending { record: RecordId, at: Time }

pub fn Forecast.new(take plan: Plan) -> Forecast {
  claim identical(result.plan, old plan)

  waits = plan.names.records.map(record => {
    record.servers.map(server => time_to_confirm(plan, plan.servers[server])).max()
      else panic("a record has a server")
  })

  var addresses = List<RecordId>()
  for id, record in plan.names.records {
    addresses.push(if record.target() is some(target) { addresses[target] } else { id })
  }

  Forecast { plan, waits, addresses }
}

// Returns when late arrivals end for each record, if its address's sites are ready at `ready`.
fn Forecast.arrivals_ends(self, ready: Time) -> List<Time> {
  claim result.size == @plan.names.records.size
  claim every id, end in result { end == @end_if_ready(id, ready) }

  var last_uses = List<Time>()
  for id, record in @plan.names.records {
    invariant last_uses.size == id and every done, last_use in last_uses {
      last_use == @last_use(done, @order_time(done, ready))
    }

    wait = @waits[id]
    last_uses.push(match record.kind {
      :address => last_expiry(record, wait, max(ready, earliest_order(record)) + wait)
      :alias(target) => last_uses[target]
      :flat_alias(target) => last_expiry(record, wait, last_uses[target])
    })
  }

  last_uses.map(last_use => last_use + @plan.network.delay + 1)
}

// When the last old answer expires, for a record that gives the old address up to `old_until`, and
// its long lifetime up to `shortened`.
fn last_expiry(record: Record, shortened: Time, old_until: Time) -> Time {
  max(min(shortened, old_until) + record.lifetime, old_until + record.short_lifetime)
}

// Returns, at each address's id, the last to end of the names that lead to it, if its sites are
// ready at `ready`. Of equals, that's the first declared.
pub fn Forecast.last_names(self, ready: Time) -> List<Ending> {
  claim @are_last_names(ready, result)

  ends = @arrivals_ends(ready)
  var last = List.filled_by(ends.size, id => Ending { record: id, at: ends[id] })
  for id, address in @addresses {
    invariant every other, ending in last { ending.record == other or ending.record < id }
    invariant last.size == ends.size and every other, ending in last {
      if @plan.names.records[other].kind is :address { @is_last(other, ready, ending, id) }
    }

    if ends[id] > last[address].at { last[address] = Ending { record: id, at: ends[id] } }
  }

  last
}

// Returns, at each address's id, the latest time to order its switch so that late arrivals end by
// the cutoff for every name that leads to it. That's negative if even the start is too late.
pub fn Forecast.latest_orders(self, cutoff: Time) -> List<Int> {
  claim @are_latest_orders(cutoff, result)

  limits = @last_use_limits(cutoff)
  List.filled_by(limits.size, id => {
    latest_old_answer(@plan.names.records[id], @waits[id], limits[id]) - @waits[id]
  })
}

// Returns, for each record, the latest that an old answer for it may be used, so that late arrivals
// end by the cutoff for it and for every name that leads to it.
fn Forecast.last_use_limits(self, cutoff: Time) -> List<Int> {
  claim @are_limits(cutoff, result, 0)

  // Each name passes its limit on to its target. It only points to an earlier name, so its own
  // limit is final when the loop reaches it.
  var limits = List.filled(@plan.names.records.size, cutoff - @plan.network.delay - 1)
  for id, record in reverse @plan.names.records {
    invariant @are_limits(cutoff, limits, id)

    match record.kind {
      :address => {}
      :alias(target) => limits[target] = min(limits[target], limits[id])
      :flat_alias(target) => {
        limits[target] = min(limits[target], latest_old_answer(record, @waits[id], limits[id]))
      }
    }
  }

  limits
}

// The largest `old_until` for which `last_expiry` is within the limit.
fn latest_old_answer(record: Record, shortened: Time, limit: Int) -> Int {
  limit - if shortened + record.lifetime <= limit { record.short_lifetime } else { record.lifetime }
}
