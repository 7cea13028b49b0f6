// Works out when late arrivals end from the plan alone, with no run. It supposes that every message
// takes the full delay, that none is lost, and that no node is out.
//
// All lifetimes are shortened at the start. So a name's end only depends on the turn at which the
// coordinator orders the switch of the address that it leads to. That's the turn at which the
// address's sites are `ready` for it, unless its `switch=` is later.

import ./ledger { Ledger, could_last, is_confirmed_before }
import ./names { Record, RecordId }
import ./plan { Plan, Server, Site }
import ./times { Time, turn_length }

pub type Forecast {
  pub readonly plan: Plan,
  waits: List<Time>,  // For each record, how long its slowest server takes to confirm an update.
  addresses: List<RecordId>,  // For each record, the address that it leads to.
}
  claim @waits.size == @plan.names.records.size
    and every id, wait in @waits { is_slowest(@plan, @plan.names.records[id], wait) }
  claim @addresses.size == @plan.names.records.size
    and every id, address in @addresses { address == @plan.names.address_of(id) }

spec fn is_slowest(plan: Plan, record: Record, wait: Int) -> Bool {
  (every server in record.servers {
    server < plan.servers.size and time_to_confirm(plan, plan.servers[server]) <= wait
  })
    and any server in record.servers {
      server < plan.servers.size and time_to_confirm(plan, plan.servers[server]) == wait
    }
}

// The last time at which anyone could use an old answer for the name, if its address's switch is
// ordered at `ordered`.
pub spec fn Forecast.last_use(self, id: RecordId, ordered: Int) -> Int {
  decreases id
  claim result >= 0

  record = @plan.names.records.get(id) else return 0
  wait = @waits[id]
  match record.kind {
    :address => max(wait + record.lifetime, ordered + wait + record.short_lifetime)
    :alias(target) => @last_use(target, ordered)
    :flat_alias(target) => {
      old_until = @last_use(target, ordered)
      max(min(wait, old_until) + record.lifetime, old_until + record.short_lifetime)
    }
  }
}

pub spec fn Forecast.arrivals_end(self, id: RecordId, ordered: Int) -> Int {
  @last_use(id, ordered) + @plan.network.delay + 1
}

// When the switch of the name's address is ordered, if its sites are ready at `ready`.
pub spec fn Forecast.order_time(self, id: RecordId, ready: Int) -> Int {
  address = @plan.names.records.get(@plan.names.address_of(id)) else return ready
  max(ready, address.switch_at.ceil_div(turn_length) * turn_length)
}

pub spec fn Forecast.end_if_ready(self, id: RecordId, ready: Int) -> Int {
  @arrivals_end(id, @order_time(id, ready))
}

// When late arrivals end for one name.
pub data Ending { record: RecordId, at: Time }

pub fn Forecast.new(take plan: Plan) -> Forecast {
  claim identical(result.plan, old plan)

  waits = plan.names.records.map(record => {
    record.servers.map(server => time_to_confirm(plan, plan.servers[server])).max()
      else panic("a record has a server")
  })

  var addresses = List<RecordId>()
  for id, record in plan.names.records {
    addresses.push(if record.target() is some(target) { addresses[target] } else { id })
  }

  Forecast { plan, waits, addresses }
}

// From one turn to the first that can act on something which takes `wait`. Even a message that
// takes no time arrives after the turn that sent it.
fn next_turn(wait: Time) -> Time { max(wait, 1).round_up(turn_length) }

// The first turn at which the address's `switch=` lets its switch be ordered.
pub fn earliest_order(address: Record) -> Time { Time(address.switch_at).round_up(turn_length) }

// From the turn that asks for a move to the first that could order the switch. The request has one
// trip before the copy. After it come the transfer, the new machine's receipt, and word of the
// move.
pub fn time_to_order(plan: Plan, site: Site) -> Time {
  next_turn(plan.network.delay + site.copy_time) + next_turn(3 * plan.network.delay)
}

// From the turn that asks for an update until the coordinator hears that it's published.
pub fn time_to_confirm(plan: Plan, server: Server) -> Time {
  next_turn(plan.network.delay + server.lag) + plan.network.delay
}

// Returns when late arrivals end for each record, if its address's sites are ready at `ready`.
fn Forecast.arrivals_ends(self, ready: Time) -> List<Time> {
  claim result.size == @plan.names.records.size
  claim every id, end in result { end == @end_if_ready(id, ready) }

  var last_uses = List<Time>()
  for id, record in @plan.names.records {
    invariant last_uses.size == id and every done, last_use in last_uses {
      last_use == @last_use(done, @order_time(done, ready))
    }

    wait = @waits[id]
    last_uses.push(match record.kind {
      :address => last_expiry(record, wait, max(ready, earliest_order(record)) + wait)
      :alias(target) => last_uses[target]
      :flat_alias(target) => last_expiry(record, wait, last_uses[target])
    })
  }

  last_uses.map(last_use => last_use + @plan.network.delay + 1)
}

// When the last old answer expires, for a record that gives the old address up to `old_until`, and
// its long lifetime up to `shortened`.
fn last_expiry(record: Record, shortened: Time, old_until: Time) -> Time {
  max(min(shortened, old_until) + record.lifetime, old_until + record.short_lifetime)
}

// Returns, at each address's id, the last to end of the names that lead to it, if its sites are
// ready at `ready`. Of equals, that's the first declared.
pub fn Forecast.last_names(self, ready: Time) -> List<Ending> {
  claim @are_last_names(ready, result)

  ends = @arrivals_ends(ready)
  var last = List.filled_by(ends.size, id => Ending { record: id, at: ends[id] })
  for id, address in @addresses {
    invariant every other, ending in last { ending.record == other or ending.record < id }
    invariant last.size == ends.size and every other, ending in last {
      if @plan.names.records[other].kind is :address { @is_last(other, ready, ending, id) }
    }

    if ends[id] > last[address].at { last[address] = Ending { record: id, at: ends[id] } }
  }

  last
}

pub spec fn Forecast.are_last_names(self, ready: Int, names: [Ending]) -> Bool {
  names.size == @plan.names.records.size and every address, last in names {
    if @plan.names.records[address].kind is :address { @is_last(address, ready, last, names.size) }
  }
}

// `last` leads to the address, and outlasts each of the first `count` names that do.
pub spec fn Forecast.is_last(
  self,
  address: RecordId,
  ready: Int,
  last: Ending,
  count: Int,
) -> Bool {
  last.record < @plan.names.records.size
    and @plan.names.address_of(last.record) == address
    and last.at == @end_if_ready(last.record, ready)
    and every id in 0..count {
      if @plan.names.address_of(id) == address { last.outlasts(id, @end_if_ready(id, ready)) }
    }
}

// It ends after the other name, or else with it, and isn't declared later.
pub spec fn Ending.outlasts(self, other: RecordId, at: Int) -> Bool {
  @at > at or (@at == at and @record <= other)
}

// Late arrivals end by the cutoff for every name that leads to the address.
pub spec fn Forecast.is_in_time(self, address: RecordId, ordered: Int, cutoff: Int) -> Bool {
  every id in 0..@plan.names.records.size {
    if @plan.names.address_of(id) == address { @arrivals_end(id, ordered) <= cutoff }
  }
}

// Returns, at each address's id, the latest time to order its switch so that late arrivals end by
// the cutoff for every name that leads to it. That's negative if even the start is too late.
pub fn Forecast.latest_orders(self, cutoff: Time) -> List<Int> {
  claim @are_latest_orders(cutoff, result)

  records = @plan.names.records

  // Each entry is a limit on the record's last use, until the loop makes an address's into its
  // answer. A name only points to an earlier one, so its limit is final when the loop reaches it.
  var limits = List.filled(records.size, cutoff - @plan.network.delay - 1)
  for id, record in reverse records {
    invariant every address in 0..records.size {
      every ordered: Time {
        if records[address].kind is :address {
          @is_in_time(address, ordered, cutoff)
            == if address < id {
              @keeps_limits(address, ordered, limits, id)
            } else {
              ordered <= limits[address]
            }
        }
      }
    }

    wait = @waits[id]
    match record.kind {
      :address => limits[id] = latest_old_answer(record, wait, limits[id]) - wait
      :alias(target) => limits[target] = min(limits[target], limits[id])
      :flat_alias(target) => {
        limits[target] = min(limits[target], latest_old_answer(record, wait, limits[id]))
      }
    }
  }

  limits
}

pub spec fn Forecast.are_latest_orders(self, cutoff: Int, orders: [Int]) -> Bool {
  orders.size == @plan.names.records.size and every address, latest in orders {
    every ordered: Time {
      if @plan.names.records[address].kind is :address {
        @is_in_time(address, ordered, cutoff) == (ordered <= latest)
      }
    }
  }
}

// Of the first `count` names, each that leads to the address is last used within its limit.
spec fn Forecast.keeps_limits(
  self,
  address: RecordId,
  ordered: Int,
  limits: [Int],
  count: Int,
) -> Bool {
  every id in 0..min(count, limits.size) {
    if @plan.names.address_of(id) == address { @last_use(id, ordered) <= limits[id] }
  }
}

// The largest `old_until` for which `last_expiry` is within the limit.
fn latest_old_answer(record: Record, shortened: Time, limit: Int) -> Int {
  limit - if shortened + record.lifetime <= limit { record.short_lifetime } else { record.lifetime }
}

// The ledger of a move whose switch of the name's address was ordered at `ordered`, if no server
// took longer to confirm than the forecast allows.
pub spec fn is_no_later(ledger: Ledger, plan: Plan, name: RecordId, ordered: Int) -> Bool {
  every id, record in plan.names.records {
    every server in record.servers {
      if plan.names.leads_to(name, id) and record.kind is not :alias(_) {
        confirmed = ledger.confirmed(id, server)
        server < plan.servers.size
          and confirmed.shortened is some(at)
          and at <= time_to_confirm(plan, plan.servers[server])
          and (record.kind is not :address
            or (confirmed.switched is some(switched)
              and switched <= ordered + time_to_confirm(plan, plan.servers[server])))
      }
    }
  }
}

// If confirmations are that prompt, no old answer outlives the forecast, by the rules that the
// coordinator goes by.
pub proof fn no_answer_outlives(ahead: Forecast, ledger: Ledger, name: RecordId, ordered: Time) {
  require is_no_later(ledger, ahead.plan, name, ordered)
  decreases name
  claim every time: Int {
    if ledger.could_lead_to_old(ahead.plan.names, name, time) {
      time <= ahead.last_use(name, ordered)
    }
  }

  if ahead.plan.names.records.get(name)?.target() is some(target) {
    no_answer_outlives(ahead, ledger, target, ordered)
  }
}

// The same, if no server confirmed any sooner than the forecast supposes.
pub spec fn is_no_sooner(ledger: Ledger, plan: Plan, name: RecordId, ordered: Int) -> Bool {
  every id, record in plan.names.records {
    every server in record.servers {
      if plan.names.leads_to(name, id) and server < plan.servers.size {
        wait = time_to_confirm(plan, plan.servers[server])
        confirmed = ledger.confirmed(id, server)
        (confirmed.shortened else wait) >= wait
          and (confirmed.switched is not some(at) or at >= ordered + wait)
      }
    }
  }
}

// If they're that slow, an old answer could be in use at any time up to the forecast.
pub proof fn an_answer_lasts(
  ahead: Forecast,
  ledger: Ledger,
  name: RecordId,
  ordered: Time,
  time: Time,
) {
  require name < ahead.plan.names.records.size and is_no_sooner(ledger, ahead.plan, name, ordered)
  require time <= ahead.last_use(name, ordered) and time <= Int.max_value()
  decreases name
  claim ledger.could_lead_to_old(ahead.plan.names, name, time)

  record = ahead.plan.names.records[name]
  if record.kind is :alias(target) {
    an_answer_lasts(ahead, ledger, target, ordered, time)
  } else {
    // It's the slowest server's last old answer, or else its last with the long lifetime.
    wait = ahead.waits[name]
    old_until = if record.target() is some(target) {
      ahead.last_use(target, ordered)
    } else {
      ordered + wait
    }

    issued = min(
      time,
      if time <= old_until + record.short_lifetime { old_until } else { min(wait, old_until) },
    )
    if record.target() is some(target) { an_answer_lasts(ahead, ledger, target, ordered, issued) }
    prove any server in record.servers {
      confirmed = ledger.confirmed(name, server)
      could_last(record, confirmed, issued, time)
        and (record.kind is not :address or not is_confirmed_before(confirmed.switched, issued))
    }
  }
}
