// How late each site can move and still make the cutoff, by the forecast. It supposes that the
// other sites have already moved, and covers every name that leads to any of the site's addresses.

import ./deadline
import ./forecast { Ending, Forecast }
import ./messages { SiteId }
import ./plan { Plan }
import ./simulation { tick_length }
import ./times { Time }

pub data LatestMove {
  site: SiteId,
  move_at: Time?,   // None if even `move=0s` misses the cutoff.
  at_once: Ending,  // The name that would end last with `move=0s`.
}

// Returns one for each site. Those that can't make it come first, the largest miss first. The rest
// follow by how much later than planned they could move, the least first.
pub fn of(plan: Plan, cutoff: Time) -> List<LatestMove> {
  ahead = Forecast(plan)
  orders = ahead.latest_orders(cutoff)
  leads = plan.sites.map(site => forecast.time_to_order(plan, site))
  var moves = List<LatestMove>()

  // Sites whose switch takes equally long to order share one pass over the names.
  for lead in Set.of(leads) {
    last_names = ahead.last_names(lead)
    for site, own_lead in leads {
      if own_lead != lead { continue }
      addresses =
        plan.records_of(plan.sites[site]).filter(id => plan.names.records[id].kind is :address)
      order = addresses.map(id => orders[id]).min() else panic("each site has a name")
      at_once = addresses.map(id => last_names[id]).max_by(last => (last.at, -last.record))
        else panic("each site has a name")
      move_at = Time.of((order - lead).floor_div(tick_length) * tick_length)
      moves.push(LatestMove { site, move_at, at_once })
    }
  }

  moves.sorted_by(move => match move.move_at {
    none => (0, -move.at_once.at, move.site)
    some(at) => (1, at - plan.sites[move.site].move_at, move.site)
  })
}

// The earliest deadline with which each of these sites would have a latest move.
pub fn earliest_end(plan: Plan, moves: [LatestMove]) -> Time {
  last = moves.map(move => move.at_once.at).max() else panic("a plan has a site")
  last + deadline.margin(plan)
}
