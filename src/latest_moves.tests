// These tests try each answer on the real nodes.

import random
import ./audit { Audit }
import ./deadline { Deadline }
import ./names { RecordId }
import ./plan { Site }
import ./random_moves { arrivals_ends, faultless_plan, records_used, run_at_full_delay }
import ./runs { run_plan }
import ./times { Seconds, minute }

// Runs the site's move at full delay, with no other site to wait for. Returns the last to end of
// the names that lead to its addresses.
fn tried(plan: Plan, site: SiteId, move_at: Time) -> Ending {
  var alone = copy plan
  alone.sites = [plan.sites[site]]
  alone.sites[0].move_at = Seconds(move_at)
  used = records_used(plan, plan.sites[site])

  var last = Ending { record: 0, at: 0 }
  for record, at in arrivals_ends(run_at_full_delay(alone, 1)) {
    if plan.names.chain(record).any(id => used.has(id)) and at > last.at {
      last = Ending { record, at }
    }
  }

  last
}

// Most often, a cutoff that one of the sites only just makes, or only just misses.
fn random_cutoff(edit rng: random.Rng, plan: Plan) -> Time {
  if rng.chance(0.2) { return Time(rng.below(30_000)) }
  move_at = if rng.chance(0.5) { 0 } else { rng.below(3000) }
  Time(tried(plan, rng.below(plan.sites.size), Time(move_at)).at - rng.below(2))
}

test "at full delay, a latest move makes the cutoff, and a minute more misses it" (seed: u64) {
  set_time_limit(120s)
  var rng = random.new(seed)
  plan = faultless_plan(edit rng)
  cutoff = random_cutoff(edit rng, plan)
  moves = of(plan, cutoff)
  expect moves.map(move => move.site).sorted() == [0, 1, 2]
  for move in moves {
    expect move.at_once == tried(plan, move.site, 0)
    expect (move.move_at is none) == (move.at_once.at > cutoff)
    if move.move_at is some(at) {
      expect at % minute == 0
      expect tried(plan, move.site, at).at <= cutoff < tried(plan, move.site, at + minute).at
    }
  }
}

fn moves_for(plan: Plan, off_by: Time) -> List<LatestMove> {
  due = Deadline.of(plan, off_by) else panic("arrivals end after the start")
  of(plan, due.cutoff)
}

test "the earliest end is the first deadline that every site can make" (seed: u64) {
  var rng = random.new(seed)
  plan = faultless_plan(edit rng)
  end = earliest_end(plan, of(plan, Time(rng.below(30_000))))
  expect moves_for(plan, end).all(move => move.move_at is not none)
  expect moves_for(plan, Time(end - 1)).any(move => move.move_at is none)
}

test "if no site is planned later than its latest move, the old machine is off in time" (
  seed: u64,
) {
  set_time_limit(120s)
  var rng = random.new(seed)
  var plan = faultless_plan(edit rng)

  // The command refuses a name that no site uses, so a fourth site takes those.
  used = plan.sites.flat_map(site => records_used(plan, site))
  spare = List.filled_by(plan.names.records.size, id => RecordId(id)).filter(id => not used.has(id))
  if not spare.is_empty() { plan.sites.push(Site { ..plan.sites[0], web: spare }) }

  off_by = earliest_end(plan, of(plan, 0)) + if rng.chance(0.3) { 0 } else { rng.below(600) }
  for move in moves_for(plan, off_by) {
    latest = move.move_at else panic("it's no earlier than the earliest end")
    plan.sites[move.site].move_at =
      Seconds(if rng.chance(0.8) { latest } else { rng.below(latest + 1) })
  }

  // Mail is frequent, so that some arrives at the last moment.
  plan.traffic.mail_gap = if off_by < 3000 { 5 } else { 120 }
  plan.network.repeat = if rng.chance(0.5) { 0 } else { 50 }
  plan.network.takes_full_delay = rng.chance(0.5)
  run = run_plan(plan, off_by, seed)
  expect run.shut_down_at is some(at) and at <= off_by
  expect not Audit.of(run).found_harm()
}
