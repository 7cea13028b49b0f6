import ./plan_file
import ./times { Time, day, hour }

const text = """
  network delay=0s
  name-server ours
  name-server theirs lag=2h
  address host lifetime=1d on=ours,theirs
  alias www to=host lifetime=7d on=ours
  flat-alias apex to=www lifetime=1h short=20m on=ours
  site shop web=apex move=1h
  """

fn delay_at(limit: Time, plan_text: Str) -> Delay {
  var run = Simulation(plan_file.parse(plan_text), 1)
  run.run(limit)
  outlooks = run.coordinator.ledger.outlooks(run.coordinator.plan.names)
  explain(run, run.coordinator.delaying(outlooks) else panic("there are names"), outlooks)
}

test "an address waits for its site, and then for its servers" {
  expect delay_at(0, text) == Delay {
    record: "host",
    reasons: ["It can't be switched until shop has moved, which is planned for day 0 01:00:00."],
  }

  expect delay_at(2 * hour, text) == Delay {
    record: "host",
    reasons: [
      "Its switch isn't confirmed by theirs, so it counts as still giving the old address.",
    ],
  }
}

test "an old answer is traced through a flat alias" {
  expect delay_at(day, text) == Delay {
    record: "apex",
    reasons: [
      "At day 0 02:00:00, theirs could give the old address for host, to keep for its unshortened 1d.",
      "At day 1 02:00:00, ours could give the old address for apex, to keep for 20m.",
    ],
  }
}

test "a flat alias's target isn't blamed for the alias's own long lifetime" {
  expect delay_at(day, text.replace("lifetime=1h", "lifetime=3d")).reasons == [
    "At day 0 00:01:00, ours could give the old address for apex, to keep for its unshortened 3d.",
  ]
}
