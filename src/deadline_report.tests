// An owner acts on what's printed, so these tests read the text itself.

import random
import ./names { RecordId }
import ./plan_file
import ./random_moves { lasting_fault, random_faults, random_plan, run_with_model }
import ./runs { outlooks_of, run_text }
import ./simulation { Simulation }
import ./times { day, hour }

fn listed(run: Simulation, cutoff: Time) -> List<Text> {
  outlooks = outlooks_of(run)
  records(run.coordinator, outlooks, cutoff).lines()[1..].map(line => Text(line.trim()))
}

test "records with no end come first, then the latest, and never an alias" {
  plan_text = """
    network delay=0s
    name-server ns
    name-server silent
    address early lifetime=1h on=ns
    address late lifetime=2h on=ns
    alias www to=late lifetime=1w on=ns
    flat-alias equal to=late lifetime=0s on=ns
    address stuck lifetime=1s on=silent
    flat-alias behind to=stuck lifetime=1s on=ns
    site shop web=early,www,equal,behind move=0s
    cut silent at=0s
    """

  run = run_text(plan_text, day)
  all: List<Text> = [
    "stuck: no safe end yet",
    "behind: no safe end yet",
    "late: until day 0 02:01:01",
    "equal: until day 0 02:01:01",
    "early: until day 0 01:01:01",
  ]

  expect listed(run, hour + 60) == all
  expect listed(run, hour + 61) == all[..4]
  expect listed(run, 99 * day) == all[..2]
}

test "through any faults, the records that are listed are the model's" (seed: u64) {
  set_time_limit(120s)
  var rng = random.new(seed)
  lost = if rng.chance(0.3) { lasting_fault(edit rng, "ns0") } else { "" }
  plan = plan_file.parse(random_plan(edit rng) + random_faults(edit rng) + lost)
  var run = Simulation(plan, seed)
  uses = run_with_model(edit run, 3 * day)

  names = plan.names.records
  shown =
    List.filled_by(names.size, id => RecordId(id)).filter(id => names[id].kind is not :alias(_))
  stuck = shown.filter(id => plan.names.chain(id).any(link => {
    names[link].kind is :address
      and names[link].servers.any(ns => run.coordinator.ledger.confirmed(link, ns).switched is none)
  }))

  ends = uses.heard.map(last_use => last_use + plan.network.delay + 1)
  for cutoff in shown.filter(id => not stuck.has(id)).flat_map(id => [ends[id] - 1, ends[id]])
      + [0] {
    late =
      shown.filter(id => not stuck.has(id) and ends[id] > cutoff).sorted_by(id => (-ends[id], id))
    lines = stuck.map(id => "n{id}: no safe end yet")
      + late.map(id => "n{id}: until {time_text(ends[id])}")
    expect listed(run, cutoff) == if lines.is_empty() { ["none"] } else { lines }
  }
}

test "the largest miss is first, then the least time to spare, and equals keep their order" {
  plan = plan_file.parse("""
    network delay=0s
    name-server ns
    address a lifetime=1m on=ns
    address b lifetime=2h on=ns
    address c lifetime=3h on=ns
    site easy web=a move=0s
    site long web=a move=0s copy=2h
    site on-time web=a move=46m
    site worse web=b,c move=0s
    site just-late web=a move=46m1s
    site quick web=a move=55m copy=0s
    site bad web=b move=9d
    site worse-too web=c move=0s copy=1m
    """)

  expect moves(plan, hour).lines()[1..] == [
    "  worse: 2h1m1s too late even if moved at once, because of c",
    "  worse-too: 2h1m1s too late even if moved at once, because of c",
    "  long: 1h3m1s too late even if moved at once, because of a",
    "  bad: 1h1m1s too late even if moved at once, because of b",
    "  just-late: move=46m, but it's planned for 46m1s",
    "  on-time: move=46m",
    "  quick: move=55m",
    "  easy: move=46m",
    "The earliest end to plan for is day 0 03:02:01.",
  ]
}

test "a miss may be longer than any time in a plan" {
  plan = plan_file.parse("""
    network delay=0s
    name-server ns
    address a lifetime=20000d short=20000d on=ns
    flat-alias b to=a lifetime=20000d short=20000d on=ns
    site shop web=b move=0s
    """)

  expect moves(plan, 0).lines()[1..] == [
    "  shop: 40000d12m1s too late even if moved at once, because of b",
    "The earliest end to plan for is day 40000 00:13:01.",
  ]
}

test "a switch= that's a second too late leaves no move, and one that's in time limits none" {
  plan = plan_file.parse("""
    network delay=0s
    name-server ns
    address a lifetime=1m on=ns switch=57m
    address b lifetime=1m on=ns switch=57m1s
    address c lifetime=1m on=ns switch=10m
    alias www to=b lifetime=1d on=ns
    site just web=a move=0s
    site late web=a mail=www move=0s
    site early web=c move=0s
    """)

  expect moves(plan, hour).lines()[1..] == [
    "  late: 1s too late even if moved at once, because of b",
    "  just: move=46m",
    "  early: move=46m",
    "The earliest end to plan for is day 0 01:01:01.",
  ]
}
