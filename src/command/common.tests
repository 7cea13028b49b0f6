// The plans and the answers that the command's tests share.

import server/scenarios { CommandResult }

// With no delay and no traffic, every time in a report can be worked out by hand.
pub const quiet = "network delay=0s\ntraffic visit-every=1000d mail-every=1000d\n"

// It has a visit and a message in each second. The old machine is off at 00:13:00.
pub const shop = """
  network delay=0s
  traffic visit-every=1s mail-every=1s
  name-server ns lag=2m
  address shop.example lifetime=10m short=1m on=ns
  site shop web=shop.example mail=shop.example move=1m copy=1m

  """

// After `quiet`, the old machine is off at 02:18:00.
pub const small_shop = """
  name-server ns
  address shop.ie lifetime=1h on=ns
  site shop web=shop.ie move=2h

  """

// It has a message in each second. Late arrivals end at 00:08:01, but the old machine can't pass
// their mail on until 00:12:00.
pub const mail_held_up = """
  network delay=0s
  traffic mail-every=1s
  name-server ns
  address m.ie lifetime=5m on=ns
  site m mail=m.ie move=0s copy=1m
  cut new-machine at=2m for=10m
  """

// Each file in reports/ is all that one test's run prints.
const reports: [(Str, Str)] = embed "reports/"

// A test first shows the lines that it's about, and then holds the rest of the run to this.
pub fn saved(name: Str, exit_code: Int = 0) -> CommandResult {
  (_, stdout) =
    reports.first_where(((file, _)) => file == "{name}.txt") else panic("reports/ has no such file")
  CommandResult { exit_code, stdout }
}
