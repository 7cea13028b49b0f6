// How late each site can move and still make the cutoff, by the forecast. It supposes that the
// other sites have already moved, and covers every name that leads to any of the site's addresses.

import ./deadline
import ./forecast { Ending, Forecast }
import ./messages { SiteId }
import ./names { RecordId }
import ./pace { earliest_order, time_to_order }
import ./plan { Plan, Site }
import ./times { Seconds, Time, minute, turn_length }

pub data LatestMove {
  site: SiteId,
  move_at: Time?,   // None if even `move=0s` misses the cutoff.
  at_once: Ending,  // The name that would end last with `move=0s`.
}

// The name leads to one of the site's addresses.
pub spec fn waits_for(plan: Plan, name: RecordId, site: Site) -> Bool {
  name < plan.names.records.size and plan.relies_on(site, plan.names.address_of(name))
}

// With this `move=`, late arrivals end by the cutoff for every name that waits for the site. A move
// is asked for at the first turn that's no earlier.
pub spec fn makes_cutoff(ahead: Forecast, site: Site, move_at: Int, cutoff: Int) -> Bool {
  all_in_time(
    ahead,
    site,
    move_at.ceil_div(minute) * minute + time_to_order(ahead.plan, site),
    cutoff,
  )
}

spec fn all_in_time(ahead: Forecast, site: Site, ready: Int, cutoff: Int) -> Bool {
  every name in 0..ahead.plan.names.records.size {
    if waits_for(ahead.plan, name, site) { ahead.end_if_ready(name, ready) <= cutoff }
  }
}

// It's a whole minute, and the moves that make the cutoff are just those that are no later.
pub spec fn LatestMove.is_latest(self, ahead: Forecast, cutoff: Int) -> Bool {
  @site < ahead.plan.sites.size and (@move_at else 0) % minute == 0 and every move_at: Seconds {
    makes_cutoff(ahead, ahead.plan.sites[@site], move_at, cutoff)
      == (@move_at is some(latest) and move_at <= latest)
  }
}

pub spec fn LatestMove.blames_last(self, ahead: Forecast) -> Bool {
  ahead.plan.sites.get(@site) is some(site) and is_last(ahead, site, @at_once)
}

// A site has no latest move just if the end that's blamed is after the cutoff, so a miss is never
// zero or less.
pub proof fn misses_only_if_late(ahead: Forecast, move: LatestMove, cutoff: Time) {
  require move.is_latest(ahead, cutoff) and move.blames_last(ahead)
  claim (move.move_at is none) == (move.at_once.at > cutoff)

  prove makes_cutoff(ahead, ahead.plan.sites[move.site], 0, cutoff) == (move.at_once.at <= cutoff)
}

// With `move=0s`, it's the first declared of the names that end last, and has that name's end.
spec fn is_last(ahead: Forecast, site: Site, last: Ending) -> Bool {
  ready = time_to_order(ahead.plan, site)
  waits_for(ahead.plan, last.record, site)
    and last.at == ahead.end_if_ready(last.record, ready)
    and every name in 0..ahead.plan.names.records.size {
      if waits_for(ahead.plan, name, site) { last.outlasts(name, ahead.end_if_ready(name, ready)) }
    }
}

// Returns one for each site. Those that can't make it come first, the largest miss first. The rest
// follow by how much later than planned they could move, the least first.
pub fn of(plan: Plan, cutoff: Time) -> List<LatestMove> {
  claim every site in 0..plan.sites.size { is_listed(result, site) }
  claim every move in result {
    move.is_latest(Forecast(plan), cutoff) and move.blames_last(Forecast(plan))
  }

  ahead = Forecast(plan)
  orders = ahead.latest_orders(cutoff)
  leads = plan.sites.map(site => time_to_order(plan, site))
  var moves = List<LatestMove>()

  // Sites whose switch takes equally long to order share one pass over the names.
  distinct = Set.of(leads).into_list()
  for done, lead in distinct {
    invariant every move in moves { move.is_latest(ahead, cutoff) and move.blames_last(ahead) }
    invariant every site, own in leads {
      if distinct[..done].has(own) { is_listed(moves, site) }
    }

    last_names = ahead.last_names(lead)
    for site, own_lead in leads {
      invariant every other, own in leads {
        if distinct[..done].has(own) or (own == lead and other < site) { is_listed(moves, other) }
      }

      if own_lead == lead { moves.push(of_site(ahead, site, orders, last_names)) }
    }
  }

  moves.sorted_by(move => match move.move_at {
    none => (0, -move.at_once.at, move.site)
    some(at) => (1, at - plan.sites[move.site].move_at, move.site)
  })
}

spec fn is_listed(moves: [LatestMove], site: SiteId) -> Bool {
  any move in moves { move.site == site }
}

fn of_site(ahead: Forecast, id: SiteId, orders: [Int], last_names: [Ending]) -> LatestMove {
  proved require id < ahead.plan.sites.size
  proved require ahead.are_last_names(time_to_order(ahead.plan, ahead.plan.sites[id]), last_names)
  claim result.site == id and result.blames_last(ahead)
  claim every cutoff: Time {
    if ahead.are_latest_orders(cutoff, orders) { result.is_latest(ahead, cutoff) }
  }

  site = ahead.plan.sites[id]
  LatestMove {
    site: id,
    move_at: latest_move(ahead, site, orders),
    at_once: last_name(ahead, site, last_names),
  }
}

fn latest_move(ahead: Forecast, site: Site, orders: [Int]) -> Time? {
  claim (result else 0) % minute == 0
  claim every cutoff: Time {
    every move_at: Seconds {
      if ahead.are_latest_orders(cutoff, orders) {
        makes_cutoff(ahead, site, move_at, cutoff) == (result is some(latest) and move_at <= latest)
      }
    }
  }

  addresses = addresses_of(ahead.plan, site)
  prove every cutoff: Time {
    every ready: Time {
      all_in_time(ahead, site, ready, cutoff) == every address in addresses {
        ahead.is_in_time(address, ahead.order_time(address, ready), cutoff)
      }
    }
  }

  prove every address in addresses {
    every ready: Time {
      ahead.order_time(address, ready)
        == max(ready, earliest_order(ahead.plan.names.records[address]))
    }
  }

  // No move makes up for a `switch=` that's too late.
  if addresses.any(id => earliest_order(ahead.plan.names.records[id]) > orders[id]) { return none }

  order = addresses.map(id => orders[id]).min() else panic("each site has a name")
  Time.of((order - time_to_order(ahead.plan, site)).floor_div(turn_length) * turn_length)
}

fn last_name(ahead: Forecast, site: Site, last_names: [Ending]) -> Ending {
  proved require ahead.are_last_names(time_to_order(ahead.plan, site), last_names)
  claim is_last(ahead, site, result)

  addresses = addresses_of(ahead.plan, site)
  addresses.map(id => last_names[id]).max_by(last => (last.at, -last.record))
    else panic("each site has a name")
}

fn addresses_of(plan: Plan, site: Site) -> List<RecordId> {
  claim every id in result {
    plan.relies_on(site, id)
      and id < plan.names.records.size
      and plan.names.records[id].kind is :address
  }

  claim every name: RecordId {
    if waits_for(plan, name, site) { result.has(plan.names.address_of(name)) }
  }

  plan.records_of(site).filter(id => plan.names.records[id].kind is :address)
}

// The earliest deadline with which each of these sites would have a latest move.
pub fn earliest_end(plan: Plan, moves: [LatestMove]) -> Time {
  claim every off_by: Time {
    (off_by >= result)
      == every move in moves { move.at_once.at <= off_by - minute - 3 * plan.network.delay }
  }

  last = moves.map(move => move.at_once.at).max() else panic("a plan has a site")
  last + deadline.margin(plan)
}
