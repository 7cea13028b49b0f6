// These tests run the real main on a simulated machine.
import server/scenarios { CommandResult, run_command, write_file }

const shop = """
  network delay=0s
  traffic visit-every=1s mail-every=1s
  name-server ns lag=2m
  address shop.example lifetime=10m short=1m on=ns
  site shop web=shop.example mail=shop.example move=1m copy=1m

  """

// Runs the command on a plan, with these options.
fn run_plan(plan_text: Str, options: Str = "") -> CommandResult {
  write_file("plan", plan_text)
  run_command("plan {options}".trim())
}

test "a finished move gives the timeline, the totals and the record to blame" with scenarios {
  scenarios.run(main, autostart: false, () => {
    expect run_plan(shop) == CommandResult {
      stdout: """
        shop
          day 0 00:01:00  copying begins
          day 0 00:02:00  the site is on the new machine, and forwarding begins
          day 0 00:02:00  ns confirms that shop.example is shortened from 10m to 1m
          day 0 00:05:00  ns confirms that shop.example is switched
          day 0 00:10:00  the latest arrival to be forwarded (481 visits and 481 messages in all)
          day 0 00:12:00  the last old answer for shop.example expires
          Forwarding can safely stop at day 0 00:12:01, because of shop.example.

        Network: 4575 sent, 0 lost, 0 repeated.
        Visits: 779 made, 779 pages received.
        Mail: 779 written, 779 accepted, 779 delivered once on the new machine, 0 still on the old one.

        Record delaying shutdown: shop.example
          At day 0 00:02:00, ns could give the old address for shop.example, to keep for its unshortened 10m.
        Forwarding can safely stop at day 0 00:12:01.
        The old machine shut down at day 0 00:13:00.

        """,
    }
  })
}

test "an unfinished move exits with 1, and says what it's waiting for" with scenarios {
  scenarios.run(main, autostart: false, () => {
    silent = run_plan("{shop}cut ns at=3m", "--until 1h")
    expect silent.exit_code == 1
      and silent.stdout.lines().last_items(4) == [
        "Record delaying shutdown: shop.example",
        "  Its switch isn't confirmed by ns, so it counts as still giving the old address.",
        "Forwarding has no safe end yet.",
        "The old machine has not shut down by day 0 01:00:00.",
      ]

    expect run_plan(shop, "--until 6m").stdout.lines().last_items(3) == [
      "Late arrivals end at day 0 00:12:01.",
      "Forwarding has to go on until then, and until all mail is passed on.",
      "The old machine has not shut down by day 0 00:06:00.",
    ]

    expect run_plan("{shop}crash new-machine at=4m", "--until 1h").stdout.lines().last()
      == "  It still has mail to pass on."
    expect run_plan("{shop}crash coordinator at=6m", "--until 1h").stdout.lines().last()
      == "  It's waiting for the coordinator's order."
    expect run_plan(shop, "--until 12m1s").stdout.lines().last()
      == "  It's waiting for the coordinator's order."
  })
}

test "an unfinished move isn't put down to a node that has done its part" with scenarios {
  scenarios.run(main, autostart: false, () => {
    // The coordinator gives its order every minute.
    expect run_plan("{shop}{each("crash", "cut")} old-machine at=11m", "--until 1h").stdout
        .lines()
        .last()
      == "  It's down or cut off, so no order can reach it."

    // The site moves at 00:02:00.
    expect run_plan("{shop}crash coordinator at=90s", "--until 1h").stdout.lines().last_items(3)[0]
      == "  It can't be switched until the coordinator hears that shop has moved."
  })
}

test "by default, a run may last until 30 days after the last planned move" {
  plan =
    plan_file.parse("{shop}site late web=shop.example move=2d\nsite soon web=shop.example move=1h")
  expect run_limit(plan, none) == 32 * times.day
}

test "a seed repeats its run, and another gives a different one" with scenarios {
  scenarios.run(main, autostart: false, () => {
    lossy = shop.replace("delay=0s", "lose=30%")
    expect run_plan(lossy, "--seed 7") == run_plan(lossy, "--seed 7")
    expect run_plan(lossy, "--seed 7") != run_plan(lossy, "--seed 8")
  })
}

test "a bad plan or option exits with 2" with scenarios {
  scenarios.run(main, autostart: false, () => {
    expect run_plan("site")
      == CommandResult { exit_code: 2, stderr: "move-sites: plan: line 1: site needs a name\n" }
    expect run_plan(shop, each("--until soon", "--until=-1h", "--seed x")).exit_code == 2
    expect run_command(each("", "missing")).exit_code == 2
  })
}
