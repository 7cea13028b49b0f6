import random
import ./coordinator { prepared, shared_hosting }
import ./plan { Plan }
import ./plan_file
import ./random_moves { random_plan, records_used, with_switches }
import ./runs { outlooks_of, run_plan }
import ./times { Seconds, Time, day, hour }

test "the blame goes to an overdue switch, or else to the last site to move" {
  var coordinator = prepared()
  outlooks = coordinator.ledger.outlooks(shared_hosting.names)
  expect worst(coordinator, outlooks, 210) == :unmoved_site(0, 1)
  coordinator.receive(:moved(2), 210)
  expect worst(coordinator, outlooks, 210) == :silent_server(3)
}

test "the last site to move is found by its time, wherever it's declared" {
  var plan = copy shared_hosting
  for id, move_at in [300, 100, 400] { plan.sites[id].move_at = Seconds(move_at) }
  coordinator = Coordinator(plan)
  expect last_to_move(coordinator, 0) == 0
  expect worst(coordinator, coordinator.ledger.outlooks(plan.names), 0) == :unmoved_site(3, 2)
}

const text = """
  network delay=0s
  name-server ours
  name-server theirs lag=2h
  address host lifetime=1d on=ours,theirs
  alias www to=host lifetime=7d on=ours
  flat-alias apex to=www lifetime=1h short=20m on=ours
  site shop web=apex move=1h
  """

fn blame_at(limit: Time, plan_text: Str) -> Blame { blame_in(plan_file.parse(plan_text), limit) }

fn blame_in(plan: Plan, limit: Time) -> Blame {
  run = run_plan(plan, limit)
  outlooks = outlooks_of(run)
  cause = worst(run.coordinator, outlooks, limit) else panic("there are names")
  explain(run.coordinator, run.old_machine, cause, outlooks)
}

test "an address waits for its site, and then for its servers" {
  expect blame_at(0, text) == Blame {
    record: "host",
    reasons: ["It can't be switched until shop has moved, which is planned for day 0 01:00:00."],
  }

  expect blame_at(2 * hour, text) == Blame {
    record: "host",
    reasons: [
      "Its switch isn't confirmed by theirs, so it counts as still giving the old address.",
    ],
  }
}

test "an old answer is traced through a flat alias" {
  expect blame_at(day, text) == Blame {
    record: "apex",
    reasons: [
      "At day 0 02:00:00, theirs could give the old address for host, to keep for its unshortened 1d.",
      "At day 1 02:00:00, ours could give the old address for apex, to keep for 20m.",
    ],
  }
}

test "a flat alias's target isn't blamed for the alias's own long lifetime" {
  expect blame_at(day, text.replace("lifetime=1h", "lifetime=3d")).reasons == [
    "At day 0 00:01:00, ours could give the old address for apex, to keep for its unshortened 3d.",
  ]
}

test "a switch is planned until its very second, whether or not its site has moved" {
  agreed = text.replace("on=ours,theirs", "on=ours,theirs switch=3h30s")
  expect blame_at(each(0, hour + 60, 3 * hour + 29), agreed)
    == Blame { record: "host", reasons: ["Its switch is planned for day 0 03:00:30."] }
  expect blame_at(3 * hour + 30, agreed).reasons == [
    "Its switch isn't confirmed by ours or theirs, so it counts as still giving the old address.",
  ]
}

test "a switch that's past its time is put down to the site that it waits for" {
  agreed = text.replace("on=ours,theirs", "on=ours,theirs switch=1h1s")
  expect blame_at(hour, agreed).reasons == ["Its switch is planned for day 0 01:00:01."]
  expect blame_at(hour + 1, agreed) == blame_at(hour + 1, text)
}

test "a switch that's no later than its site's move is never said to be planned" {
  agreed = text.replace("on=ours,theirs", "on=ours,theirs switch={each("30m", "1h")}")
  limit = each(0, 1799, 1800, hour - 1, hour)
  expect blame_at(limit, agreed) == blame_at(limit, text)
}

fn blamed(limit: Time, first: Str, second: Str, move: Str) -> Text {
  blame_at(limit, """
    name-server ns
    address first lifetime=1h on=ns {first}
    address second lifetime=1h on=ns {second}
    site one web=first move=0s
    site two web=second move={move}
    """).record
}

test "a planned switch ranks by its time among the moves, and the first declared wins a tie" {
  expect blamed(hour, "switch=2d", "", "2d") == "first"
  expect blamed(hour, "switch=1d23h59m59s", "", "2d") == "second"
  expect blamed(hour, "switch=2d1s", "switch=2d1s", "0s") == "first"
  expect blamed(hour, "switch=2d1s", "switch=2d2s", "0s") == "second"
}

test "from its time on, a switch is overdue, or else ranks by its site's move" {
  expect blamed(day + 29, "switch=1d30s", "", "2d") == "second"
  expect blamed(day + 30, "switch=1d30s", "", "2d") == "first"
  expect blamed(day, "switch=2d", "switch=1d", "3d") == "second"
}

test "a switch that's before its site's move ranks by that move, even before its time" {
  expect blamed(day - 1, "switch=2d", "switch=1d", "3d") == "second"
}

test "a switch= only counts in the blame if all of its sites are planned before it" (seed: u64) {
  set_time_limit(120s)
  var rng = random.new(seed)
  var plan = plan_file.parse(random_plan(edit rng))

  // There are few times, so moves and switches often tie.
  for edit site in plan.sites { site.move_at = Seconds(hour * rng.below(4)) }
  agreed = with_switches(plan, _ => hour * rng.below(5) + rng.below(2))
  possible = with_switches(plan, id => {
    switch_at = agreed.names.records[id].switch_at
    sites = plan.sites.filter(site => records_used(plan, site).has(id))
    if sites.all(site => site.move_at < switch_at) { switch_at } else { 0 }
  })

  for hours in 0..5 {
    limit = Time(hour * hours + rng.below(2) * rng.below(hour))
    blame = blame_in(agreed, limit)
    expect blame == blame_in(possible, limit)

    blamed = possible.names.records.first_where(record => record.name == blame.record)
      else panic("it's declared")
    expect (blame.reasons == ["Its switch is planned for {time_text(blamed.switch_at)}."])
      == (limit < blamed.switch_at)
  }
}
