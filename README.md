# move-sites

Simulates moving websites and mail off an old hosting server, and works out when it can safely stop
forwarding. A coordinator shortens the name records' lifetimes, has each site copied, and switches
its records. The old machine forwards late arrivals, while the network loses messages and nodes
crash. The command prints each site's timeline, and the record that is delaying shutdown.

    stet build
    tmp/main examples/reseller.plan
    tmp/main examples/reseller.plan --until 2d4h --seed 7

The first run ends like this:

    Record delaying shutdown: mail.dingle-ferries.example
      At day 0 07:11:02, ns.registrar.example could give the old address for mail.dingle-ferries.example, to keep for its unshortened 3d.
    Forwarding can safely stop at day 3 07:11:08.
    The old machine shut down at day 3 07:12:05.

`--until` stops the run at that time, to show what it's waiting for. By default that's 30 days after
the last planned move. `--seed` chooses the traffic and the network's faults. The exit code is 0 if
the old machine shut down, 1 if it hadn't yet, 2 for a bad plan or option, and 3 if the run did harm,
which would be a bug.

## A plan

Each line is one of these, and `#` begins a comment. Settings in brackets are optional, and show their
defaults. A name has to be declared above its first use. Times are written as `90s`, `1h30m` or `2d`.

| Line | Meaning |
|-|-|
| `name-server NAME [lag=0s]` | Publishes each update `lag` after it arrives. |
| `address NAME lifetime=TIME on=SERVER,… [short=5m]` | Gives the old machine's address, until it's switched. Its lifetime is first cut to `short`. |
| `alias NAME to=NAME lifetime=TIME on=SERVER,…` | Points to another name, as a CNAME or MX record does. It never changes. |
| `flat-alias NAME to=NAME lifetime=TIME on=SERVER,… [short=5m]` | Its server looks the other name up and gives the address as its own, as for an ALIAS record. The lifetimes add up. |
| `site NAME web=NAME,… mail=NAME,… move=TIME [copy=10m]` | A customer, the names that reach it (`web`, `mail` or both), when to move it and how long that takes. |
| `network [delay=5s] [lose=0%] [repeat=0%]` | The longest time on the way, and the share of messages lost or repeated. |
| `traffic [visit-every=10m] [mail-every=1h]` | The average for each site. |
| `crash NODE at=TIME [for=TIME]` | The node stops, and loses what it hadn't saved. With no `for`, it never returns. |
| `cut NODE at=TIME [for=TIME]` | All its messages are lost, but a name server still answers lookups. |

A NODE is a name server, `old-machine`, `new-machine` or `coordinator`.

## What's proved

- **The safe time** (src/ledger.stet, src/coordinator.stet). The coordinator orders the shutdown
  exactly when it has heard that every site has moved, and nobody could still arrive with an old
  answer. That covers any chain of names, and answers from before a lifetime was shortened. A server
  counts as giving the long lifetime and the old address until its confirmation is in the ledger.
- **The old machine only goes off when it's told to,** and never with a site to serve or mail to
  pass on (src/old_machine.stet).
- **A name server only confirms what it has published,** and never takes that back
  (src/name_server.stet).
- **No accepted message is lost or delivered twice** (src/handover.stet). Each is held by the running
  old machine or is in its new mailbox exactly once, however the machines' messages are lost,
  repeated or reordered, and whenever they crash.
- **No site is forwarded or reported as moved before the new machine has it** (src/handover.stet), and
  the coordinator doesn't switch an address until each site that it lists for it is reported.

These assume that nodes save before they reply and keep what they saved, that nobody forges a
confirmation, that caches obey lifetimes, and that no trip takes longer than `delay`.

## What's only tested

- That the name servers, the coordinator and the machines keep those rules together: entering
  confirmations in the ledger, finding the sites behind an address, and the simulator's wiring.
  Random plans with random faults are held to a plain model of what the servers really published.
- That a move finishes once its faults end, with all accepted mail delivered, and that with no faults
  or delay the old machine is off within a minute of the last old answer.
- Reading plans, the timelines, and the wording of which record is to blame.

Each run is also audited for lost or doubled mail, visitors who were turned away, and old answers
that outlive the machine. A thousand sites take about a second, or up to a minute if the move is
stuck and runs its full 30 days.
