# move-sites

Simulates moving websites and mail off an old hosting server, and works out when it can safely stop
forwarding. A coordinator shortens the name records' lifetimes, has each site copied, and switches
its records. The old machine forwards late arrivals, while the network loses messages and nodes
crash. The command prints each site's timeline, and the record that is delaying shutdown.

    stet build
    tmp/main examples/reseller.plan
    tmp/main examples/reseller.plan --until 2d4h --seed 7

The first run ends like this:

    Record delaying shutdown: mail.dingle-ferries.example
      At day 0 07:11:02, ns.registrar.example could give the old address for mail.dingle-ferries.example, to keep for its unshortened 3d.
    Forwarding can safely stop at day 3 07:11:08.
    The old machine shut down at day 3 07:12:05.

Forwarding can stop once late arrivals have ended and their mail has been passed on. If mail could
hold it up, the report gives the end of arrivals on a line of its own.

`--until` stops the run at that time, to show what it's waiting for. By default that's 30 days after
the last planned move or `switch=`, whichever is later. `--seed` chooses the traffic and the network's
faults. The exit code is 0 if the old machine shut down, 1 if it hadn't yet, 2 for a bad plan or option,
and 3 if the run did harm, which would be a bug. With `--by`, it's 4 in place of 0 if the shutdown
came too late.

If the old machine hasn't shut down, the last lines say which of the old machine, the new machine and
the coordinator are down or cut off when the run stops, in that order.

If it has shut down, the last lines tell of any trouble that's left behind, in this order:

- **It was later than `--by`,** as in `That's 4d1h17m1s late.` Every outage that began at or before the
  shutdown follows, earliest first. The report doesn't guess which was to blame.
- **Messages are still with their senders,** since more were written than accepted. Senders here keep
  trying for as long as the run lasts, but **real senders give up after a few days.** So a long outage
  can cost mail, even in a run that ends with all of it accepted.
- **The new machine is down or cut off** at the second of the shutdown.

## Switching at an agreed time

An address is usually switched once its sites have moved. To hold it until a time that you've agreed
with its customer, give it a `switch=`:

    address shop.ie lifetime=1d on=ns switch=2d3h

The coordinator orders the switch at its first once-a-minute turn from then on, or once it's back if
it's down or cut off. Each server then takes its `lag` to publish it. The lifetime is still shortened at
the start. If a run stops before that time, the switch isn't overdue, and if it's blamed, the reason is
`Its switch is planned for day 2 03:00:00.` But if any of its sites has a `move=` at or after that time,
the address is ranked and explained as if it had no `switch=`.

**The switch still waits for every site that uses the address,** or people would be sent to a machine
that doesn't have their site. So plan each `move=` early enough for its copy to end first, and for the
coordinator to hear of it. A plan that doesn't is still allowed.

A switch is *missed* if one of its servers hasn't confirmed it by `switch=`, plus that server's `lag`, two
minutes and twice the network's `delay`. That very second is in time. A run that stops before then doesn't
count it, and `switch=0s` is never missed. Each missed address gets a line after the totals, in the order
they're declared, with its last server's confirmation. The exit code doesn't change.

    Missed switch: a.ie was agreed for day 2 03:00:00, and confirmed at day 5 00:13:05.
    Missed switch: b.ie was agreed for day 1 12:00:00, and isn't confirmed yet.

## Planning back from the end of the contract

`--by TIME` says when the old machine has to be off. The run is the same, except that by default it
isn't stopped before TIME. Forwarding never stops early to meet it, and off at TIME exactly is in time.

    tmp/main examples/reseller.plan --by 3d

This takes the place of the timelines:

    To be off by day 3 00:00:00, late arrivals have to end by day 2 23:58:45.

    Records that run past that:
      mail.dingle-ferries.example: until day 3 07:11:08

    Latest moves, with nothing lost and no outage:
      dingle-ferries: 4h2m26s too late even if moved at once, because of mail.dingle-ferries.example
      obriens-bakery: move=2d23h10m
      kilbrack-gaa: move=2d22h20m
    The earliest end to plan for is day 3 04:02:26.

- **The cutoff** is TIME, less a minute and three times the network's `delay`, to pass on the last mail
  and order the shutdown. A TIME that would put it before the start is refused.
- **The records** come from this run, by what's confirmed when it stops. They're the addresses and flat
  aliases whose late arrivals have no end yet, and then those that end after the cutoff, latest first.
- **The latest moves** come from the plan alone. They suppose that every message takes the full `delay`,
  that none is lost or repeated, and that no node is out. Each is the last whole-minute `move=` with
  which late arrivals end by the cutoff for every name that leads to one of the site's addresses, even
  another site's name, once the other sites have moved. Sites that can't make it come first, largest
  miss first, and then those with the least time to spare. A `switch=` counts just as in a run, so one
  that's too late for the cutoff leaves its sites no move. A latest move only meets the cutoff, and may
  be too late to keep an earlier `switch=`.
- **The earliest end** is the first TIME with which every site has a latest move.

To plan a move:

1. Run it with `--by` and the end of your contract.
2. If a site is too late even if moved at once, no `move=` will help. Give yourself until the earliest
   end, or cut what the blamed name waits for: its `lifetime` and `short`, those of the names that it
   points to, their servers' `lag`, its address's `switch`, or the site's `copy`. Only lower `lifetime=`
   once nobody can still remember the longer one.
3. Where a line says "but it's planned for", set the site's `move=` to the time that's shown, or earlier.
4. Run it again. If neither kind of line is left, then with no loss or outage the old machine is off by
   TIME, whatever the seed.

**Lost messages and outages need an earlier TIME,** since the latest moves leave no room for them. In
the example, the registrar's crash holds the shutdown until day 3 07:12:05, three hours past the
earliest end. So take your moves from a TIME that's earlier than the real one. Then put the faults that
you fear in the plan, and check for exit code 0 with the real TIME and a few seeds.

## A plan

Each line is one of these, and `#` begins a comment. Settings in brackets are optional, and show their
defaults. A name has to be declared above its first use. Times are written as `90s`, `1h30m` or `2d`.

| Line | Meaning |
|-|-|
| `name-server NAME [lag=0s]` | Publishes each update `lag` after it arrives. |
| `address NAME lifetime=TIME on=SERVER,… [short=5m] [switch=0s]` | Gives the old machine's address, until it's switched. Its lifetime is first cut to `short`. It's switched once its sites have moved, and never before `switch`. |
| `alias NAME to=NAME lifetime=TIME on=SERVER,…` | Points to another name, as a CNAME or MX record does. It never changes. |
| `flat-alias NAME to=NAME lifetime=TIME on=SERVER,… [short=5m]` | Its server looks the other name up and gives the address as its own, as for an ALIAS record. The lifetimes add up. |
| `site NAME web=NAME,… mail=NAME,… move=TIME [copy=10m]` | A customer, the names that reach it (`web`, `mail` or both), when to move it and how long that takes. |
| `network [delay=5s] [lose=0%] [repeat=0%]` | The longest time on the way, and the share of messages lost or repeated. |
| `traffic [visit-every=10m] [mail-every=1h]` | The average for each site. |
| `crash NODE at=TIME [for=TIME]` | The node stops, and loses what it hadn't saved. With no `for`, it never returns. |
| `cut NODE at=TIME [for=TIME]` | All its messages are lost, but a name server still answers lookups. |

A NODE is a name server, `old-machine`, `new-machine` or `coordinator`. If you don't know which kind
an alias is, write `flat-alias`, which never stops sooner.

Each of an address's servers has to confirm its switch before the old machine can stop. **A flat alias's
server that confirms nothing isn't waited for:** its long lifetime counts, and it's trusted to keep looking
its target up.

Every name has to be *used*: some site has it in `web=` or `mail=`, or a used alias or flat alias points
to it. Pointing to a used name doesn't count. Otherwise the plan is refused, as in
`line 4: no site uses the name www.two.ie`, since a forgotten name could send people to the new machine
too early. A parked or spare name goes under a site of its own, such as
`site parked web=spare.example move=0s`.

## What's proved

The proofs are about the nodes' rules and the calculations. The simulator that runs them, the reading of
your plan and the printing of the answers are only tested.

**In any move.** These hold for every plan, with crashes at any time, on a network that may lose, delay,
repeat or reorder any message. The proofs join the real nodes in src/publishing.stet, src/handover.stet
and src/cutover.stet, which the command doesn't run.

- **The old machine never shuts down too early** (src/cutover.stet). By then, no visitor or sender is on
  the way to it, and no remembered answer still leads there. That covers any chain of names, and answers
  from before a lifetime was shortened. An outage or a lost message can still cost a visitor a page.
- **Nobody is sent to the new machine before their site is there** (src/cutover.stet,
  src/handover.stet). No server gives the new address until the new machine has been sent each site whose
  names lead to it. Nor is a site forwarded, or reported as moved, before then. That a site is only sent
  once its `copy` time is over is only tested.
- **No address is switched before its `switch=`** (src/publishing.stet). It may be switched later.
- **No accepted message is lost or delivered twice** (src/handover.stet). Each is in its new mailbox
  exactly once, or is on the disk of the old machine, which hasn't shut down. Neither machine puts one
  under the wrong site (src/old_machine.stet, src/new_machine.stet).
- **An update only counts once it's confirmed** (src/publishing.stet, src/coordinator.stet). Until the
  coordinator hears that a server has published it, that server counts as giving the long lifetime, or the
  old address. So whoever uses an old answer arrives before the safe time.

**Each node.**

- **The coordinator doesn't hold the move up** (src/coordinator.stet). At each turn, it asks for every
  move and update that's due and unconfirmed. A switch is due once its time has come, and it has heard
  that the address's sites have moved. It orders the shutdown exactly when it has heard that every site
  has moved, and late arrivals have ended.
- **The old machine only goes off when it's told to,** and never with a site to serve or mail to
  pass on (src/old_machine.stet).
- **A name server only confirms what it has published,** never takes that back, and only switches a
  record that it's asked to (src/name_server.stet).

**The command's answers.**

- **The safe times are exact for what's been confirmed** (src/safe_time.stet, src/ledger.stet). A site's
  late arrivals end at the first second at which nobody could still come by any of its names, and no
  later confirmation can put that off. Its safe time is then, or when its last mail was passed on, if
  that's later. It has none while it has mail on the old machine, or could still get some there. The same
  goes for the whole machine.
- **A plan only runs if each of its names is used** (src/main.stet). That check finds the first unused
  name, and refuses no other plan (src/plan.stet, src/plan_file.stet).
- **A node is called down or cut off just if it is** (src/report.stet, src/outages.stet), by the plan's
  outages. That's in an unfinished run's last lines, for the two machines and the coordinator, and after a
  shutdown, for the new machine.
- **Every missed switch is found, and no other** (src/missed_switches.stet), in declared order, by when the
  coordinator heard each confirmation. The time allowed is enough for a switch that's ordered within a
  minute of its `switch=`, and keeps the pace of the forecast that's described below.
- **Harm is never reported as success** (src/main.stet). Each run ends with an audit, which is described
  below, and exits with 3 if that finds harm. It only exits with 0 or 4 if the old machine has shut down
  with no harm found, and it's 4 just if that was after `--by`.

**With `--by`.** The latest moves rest on a *forecast* of when each name's late arrivals end. It supposes
that every message takes the full `delay`, with no loss or outage. That the nodes really order and confirm
each step when it supposes is only tested, and so is being off by TIME.

- **The records that run past the cutoff are all found** (src/deadline.stet). They're just the addresses
  and flat aliases by which someone could still arrive at the cutoff, going by what's been confirmed. The
  cutoff is TIME, less a minute and three delays.
- **The forecast counts old answers just as the coordinator does** (src/forecast.stet). If confirmations
  come no later than it supposes, no old answer outlives it. If they come no sooner, one could last just
  that long.
- **Each latest move is exact for the forecast** (src/latest_moves.stet). Every site gets an answer. With
  the other sites already moved, a `move=` makes the cutoff just if it's no later than the one that's
  given. A site that can't make it is told the name that would end last. The earliest end is the first
  TIME that every site could make.

**The proofs assume** that nodes save before they reply and keep what they saved, that nobody forges a
message from a node, that caches obey lifetimes from the moment of issue, that a flat alias's server keeps
looking its target up, that the coordinator's clock keeps true time, and that no visitor's or sender's
trip takes longer than `delay`.

**They also trust your plan,** so check these by hand:

- Each site lists all of its names. A forgotten name is only caught if the plan declares it and no other
  site uses it.
- Each `on=` lists every server that publishes the name. A forgotten server is never waited for.
- No flat alias is written as an `alias`, which would leave its lifetime out.
- Each `lifetime=` is the longest that anyone may still remember, even if you've already shortened it.

## What's only tested

- The simulator: its wiring of the nodes, its network, faults, caches and traffic. Random plans with
  random faults, some of which never end, are held to a plain model of what the servers really
  published.
- That late visits are forwarded and get their page, and that copies and updates take their `copy` and
  `lag` times.
- That a move finishes once its faults end, with all accepted mail delivered, and that with no faults
  or delay the old machine is off within a minute of the last old answer. A name server that's lost
  for good only holds up the addresses that it hadn't confirmed.
- Putting the safe times into the report, and which record is named as the one to blame. Both are
  read back from the reports of random moves, and compared with the model. How a `switch=` that's
  still to come is ranked, and the default limit of a run, are tested on examples. Random plans show that a
  `switch=` is ignored in the blame if a site's `move=` rules it out.
- The lines about missed switches, which are read back from runs with random faults, at each server's
  last second and the one before. With no loss or outage, random plans miss none if the coordinator has
  heard of its sites' moves by `switch=`.
- The lines about a late shutdown, its outages and the mail that's still with senders. They're read back
  from runs with random outages, and the count is compared with the new mailboxes.
- The other reasons that are given for an unfinished move, which are compared with the state of the
  nodes.
- That the lines about outages are printed last, in order, and for the time that the run stopped.
  They're read back from runs with random outages.
- That the forecast keeps the nodes' pace. On random plans, the real nodes at full delay end each name
  just when it says, make the cutoff with each latest move, and miss it with a minute more.
- That the old machine is off by TIME if no site is planned later than its latest move. That's run on
  random plans and seeds, with repeats and frequent mail, at random delays and at full delay.
- Reading `--by`, and the order and the wording of its lists. The records are read back from runs with
  random faults, and compared with the model.
- Reading plans, the line that a mistake is put on, the timelines, the totals, and the report's wording.
- The audit, which is shown each kind of harm.
- That a stuck move stays quick. The built program runs a year with each node lost, under a time limit.

## What's checked on each run

The audit looks for lost or doubled mail, visitors who came after the shutdown or before their site
had moved, and old answers that outlive the machine.

## Speed

With the default traffic, a thousand sites take about a second, or about 25 seconds if the move is
stuck and runs its full 30 days. A run takes longer the further off its last `move=` or `switch=` is.
A stuck move takes about twice as long for twice the time, however much mail is waiting, and a year
for a hundred sites takes about 20 seconds. `--until` cuts such a run short.

`--by` adds a few milliseconds for a thousand sites. The latest moves take one pass over the names for
each different copy time. A stuck move runs until TIME, if that's later than its usual limit.
