// What the forecast's answers mean, in the terms that its claims use. Nothing here runs. These are
// written apart from the calculation, however alike they look, so that one slip can't change both.

part of forecast

spec fn is_slowest(plan: Plan, record: Record, wait: Int) -> Bool {
  (every server in record.servers {
    server < plan.servers.size and time_to_confirm(plan, plan.servers[server]) <= wait
  })
    and any server in record.servers {
      server < plan.servers.size and time_to_confirm(plan, plan.servers[server]) == wait
    }
}

// The last time at which anyone could use an old answer for the name, if its address's switch is
// ordered at `ordered`.
pub spec fn Forecast.last_use(self, id: RecordId, ordered: Int) -> Int {
  decreases id
  claim result >= 0

  record = @plan.names.records.get(id) else return 0
  wait = @waits[id]
  match record.kind {
    :address => max(wait + record.lifetime, ordered + wait + record.short_lifetime)
    :alias(target) => @last_use(target, ordered)
    :flat_alias(target) => {
      old_until = @last_use(target, ordered)
      max(min(wait, old_until) + record.lifetime, old_until + record.short_lifetime)
    }
  }
}

pub spec fn Forecast.arrivals_end(self, id: RecordId, ordered: Int) -> Int {
  @last_use(id, ordered) + @plan.network.delay + 1
}

// When the switch of the name's address is ordered, if its sites are ready at `ready`.
pub spec fn Forecast.order_time(self, id: RecordId, ready: Int) -> Int {
  address = @plan.names.records.get(@plan.names.address_of(id)) else return ready
  max(ready, address.switch_at.ceil_div(turn_length) * turn_length)
}

pub spec fn Forecast.end_if_ready(self, id: RecordId, ready: Int) -> Int {
  @arrivals_end(id, @order_time(id, ready))
}

pub spec fn Forecast.are_last_names(self, ready: Int, names: [Ending]) -> Bool {
  names.size == @plan.names.records.size and every address, last in names {
    if @plan.names.records[address].kind is :address { @is_last(address, ready, last, names.size) }
  }
}

// `last` leads to the address, and outlasts each of the first `count` names that do.
pub spec fn Forecast.is_last(
  self,
  address: RecordId,
  ready: Int,
  last: Ending,
  count: Int,
) -> Bool {
  last.record < @plan.names.records.size
    and @plan.names.address_of(last.record) == address
    and last.at == @end_if_ready(last.record, ready)
    and every id in 0..count {
      if @plan.names.address_of(id) == address { last.outlasts(id, @end_if_ready(id, ready)) }
    }
}

// It ends after the other name, or else with it, and isn't declared later.
pub spec fn Ending.outlasts(self, other: RecordId, at: Int) -> Bool {
  @at > at or (@at == at and @record <= other)
}

// Late arrivals end by the cutoff for every name that leads to the address.
pub spec fn Forecast.is_in_time(self, address: RecordId, ordered: Int, cutoff: Int) -> Bool {
  every id in 0..@plan.names.records.size {
    if @plan.names.address_of(id) == address { @arrivals_end(id, ordered) <= cutoff }
  }
}

pub spec fn Forecast.are_latest_orders(self, cutoff: Int, orders: [Int]) -> Bool {
  orders.size == @plan.names.records.size and every address, latest in orders {
    every ordered: Time {
      if @plan.names.records[address].kind is :address {
        @is_in_time(address, ordered, cutoff) == (ordered <= latest)
      }
    }
  }
}

// The limits tell just which orders are in time, though the first `count` names have yet to pass
// theirs on. Once all of an address's names have, its own limit is enough.
spec fn Forecast.are_limits(self, cutoff: Int, limits: [Int], count: Int) -> Bool {
  limits.size == @plan.names.records.size and every address, limit in limits {
    every ordered: Time {
      if @plan.names.records[address].kind is :address {
        @is_in_time(address, ordered, cutoff)
          == if address < count {
            @keeps_limits(address, ordered, limits, count)
          } else {
            @last_use(address, ordered) <= limit
          }
      }
    }
  }
}

// Of the first `count` names, each that leads to the address is last used within its limit.
spec fn Forecast.keeps_limits(
  self,
  address: RecordId,
  ordered: Int,
  limits: [Int],
  count: Int,
) -> Bool {
  every id in 0..min(count, limits.size) {
    if @plan.names.address_of(id) == address { @last_use(id, ordered) <= limits[id] }
  }
}
