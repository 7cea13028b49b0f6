import random
import ./pace { time_to_order }
import ./random_moves { arrivals_ends, faultless_plan, records_used, run_at_full_delay }

test "the forecast for each name is what a run at full delay gives" (seed: u64) {
  set_time_limit(120s)
  var rng = random.new(seed)
  plan = faultless_plan(edit rng)
  forecast = Forecast(plan)
  for id, end in arrivals_ends(run_at_full_delay(plan, seed)) {
    // An address that no site uses only waits for its `switch=`.
    address = plan.names.chain(id).last() else panic("a chain has its start")
    orders = plan.sites
      .filter(site => records_used(plan, site).has(address))
      .map(site => site.move_at.round_up(60) + time_to_order(plan, site))

    expect forecast.arrivals_ends(orders.max() else 0)[id] == end
  }
}
