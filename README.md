# move-sites

This program is for a hosting reseller who wants to give up an old server. Once a customer's website and
mail have moved to the new machine, people still come to the old one for as long as they remember its
address, so it has to keep forwarding them. You write a plan of the move, and the program simulates it,
with any lost messages and crashes that you ask for. It tells you when forwarding can safely stop, and which
name record is delaying that. It doesn't touch any real server.

## A first move

This is the whole of examples/shop.plan:

    name-server ns lag=30m
    address shop.ie lifetime=1d on=ns
    site shop web=shop.ie mail=shop.ie move=2d

It has one name server, which takes 30 minutes to publish a change. That server gives the old machine's
address for shop.ie, and whoever asks may remember the answer for a day, which is the record's *lifetime*.
One customer, or *site*, gets its visitors and its mail by that name, and is to be moved two days after the
start. Build the program, and run it on the plan:

    stet build
    tmp/main examples/shop.plan

It prints this report:

    shop
      day 0 00:31:00  ns confirms that shop.ie is shortened from 1d to 5m
      day 2 00:00:01  copying begins
      day 2 00:11:06  the site is on the new machine, and forwarding begins
      day 2 00:33:14  the latest arrival to be forwarded (6 visits and 1 message in all)
      day 2 00:43:04  ns confirms that shop.ie is switched
      day 2 00:48:04  the last old answer for shop.ie expires
      Forwarding can safely stop at day 2 00:48:10, because of shop.ie.

    Network: 786 sent, 0 lost, 0 repeated.
    Visits: 297 made, 297 pages received.
    Mail: 50 written, 50 accepted, 50 delivered once on the new machine, 0 still on the old one.

    Record delaying shutdown: shop.ie
      At day 2 00:43:04, ns could give the old address for shop.ie, to keep for 5m.
    Forwarding can safely stop at day 2 00:48:10.
    The old machine shut down at day 2 00:49:01.

The report begins with a *timeline* for each site, which shows the steps of its move:

1. At the start, the record's lifetime is *shortened*, so that later answers are soon forgotten.
2. At the planned time, the site is copied to the new machine. From then on, the old machine forwards the
   site's *late arrivals*, which are the visits and messages that still come to it.
3. The address is *switched* to the new machine. Like the shortening, that only counts once the name server
   has *confirmed* it.
4. The last *old answer*, which is one that gives the old machine's address, expires. Late arrivals end when
   anyone who set out with it has arrived.
5. Once their mail has been passed on too, forwarding can stop. That's the site's *safe time*.

After the timelines come the totals, the record that's to blame for the wait, and the safe time for the
whole machine. The last lines say whether the old machine has shut down.

The name servers and the two machines are the *nodes* of the simulation, along with a *coordinator*, which
orders each step and finally the shutdown. Each node takes a *turn* once a minute, at which it does what's due
and repeats whatever hasn't been confirmed.

## Writing a plan

A plan is a text file with one declaration on each line, and `#` begins a comment. A name has to be declared
above its first use. Times are written as `90s`, `1h30m` or `2d`, and `move=`, `switch=` and `at=` count from
the start. In this table, settings in brackets are optional, and show their defaults.

| Line | Meaning |
|-|-|
| `name-server NAME [lag=0s]` | This server publishes each update `lag` after it arrives. |
| `address NAME lifetime=TIME on=SERVER,… [short=5m] [switch=0s]` | This record gives the old machine's address until it's switched, and the servers in `on` publish it. Its lifetime is first cut to `short`. It's switched once its sites have moved, and never before the time in `switch`. |
| `alias NAME to=NAME lifetime=TIME on=SERVER,…` | This record points to another name, as a CNAME or MX record does, and never changes. Visitors follow it themselves, so only its target's lifetime counts. |
| `flat-alias NAME to=NAME lifetime=TIME on=SERVER,… [short=5m]` | This record's server looks the other name up and gives the address as its own, under a fresh lifetime, as for an ALIAS record. So the lifetimes add up. |
| `site NAME web=NAME,… mail=NAME,… move=TIME [copy=10m]` | This customer is reached by the names in `web`, `mail` or both. Copying it begins at `move`, and takes `copy`. |
| `network [delay=5s] [lose=0%] [repeat=0%]` | No message spends longer than `delay` on the way, and these shares of them are lost or repeated. |
| `traffic [visit-every=10m] [mail-every=1h]` | Each site gets a visit, and a message, this often on average. |
| `crash NODE at=TIME [for=TIME]` | The node is *down*: it stops, and loses what it hadn't saved. |
| `cut NODE at=TIME [for=TIME]` | The node is *cut off*: all its messages are lost, but a name server still answers lookups. |

A crash or a cut is an *outage*, and one with no `for` never ends. Its NODE is a name server, `old-machine`,
`new-machine` or `coordinator`. examples/reseller.plan is a larger plan, with three sites, both kinds of
alias, a poor network and three outages.

If you don't know which kind an alias is, write `flat-alias`, which never lets forwarding stop sooner.

Each of an address's servers has to confirm its switch before the old machine can stop. **A flat alias's
server that confirms nothing isn't waited for:** its long lifetime counts, and it's trusted to keep looking
its target up.

Every name has to be *used*: some site has it in `web=` or `mail=`, or a used alias or flat alias points
to it. Pointing to a used name doesn't count. Otherwise the plan is refused, as in
`line 4: no site uses the name www.two.ie`, since a forgotten name could send people to the new machine
too early. A parked or spare name goes under a site of its own, such as
`site parked web=spare.example move=0s`.

**The program trusts your plan,** and so do its proofs, so check these by hand:

- Each site lists all of its names. A forgotten name is only caught if the plan declares it and no other
  site uses it.
- Each `on=` lists every server that publishes the name. A forgotten server is never waited for.
- No flat alias is written as an `alias`, which would leave its lifetime out.
- Each `lifetime=` is the longest that anyone may still remember, even if you've already shortened it.

## Running a plan

    tmp/main examples/reseller.plan --until 2d4h --seed 7

- `--until TIME` stops the run at that time, to show what it's waiting for. By default that's 30 days after
  the last `move=` or `switch=`, whichever is later.
- `--seed N` chooses the traffic and the network's faults.
- `--by TIME` says when the old machine has to be off. See
  [Planning back from the end of the contract](#planning-back-from-the-end-of-the-contract).

Each run ends with an *audit*, which looks for harm: lost or doubled mail, visitors who came after the
shutdown or before their site had moved, and old answers that outlive the machine.

| Exit code | Meaning |
|-|-|
| 0 | The old machine shut down. |
| 1 | It hadn't shut down when the run stopped. |
| 2 | The plan or an option is bad. |
| 3 | The audit found harm, which would be a bug. |
| 4 | The old machine shut down, but later than `--by`. |

## Reading the report

A timeline shows only the first start of a copy that a crash restarts. If mail could hold up a safe time,
the report gives the end of late arrivals on a line of its own.

If the old machine hasn't shut down, the last lines say which of the old machine, the new machine and
the coordinator are down or cut off when the run stops, in that order. "It still has mail to pass on" can
follow "0 still on the old one" in the totals, when the mail was delivered but the old machine hasn't heard so.

If it has shut down, the last lines tell of any trouble that's left behind, in this order:

- **It was later than `--by`,** as in `That's 4d1h17m1s late.` Every outage that began at or before the
  shutdown follows, earliest first. The report doesn't guess which was to blame.
- **Messages are still with their senders,** since more were written than accepted. Senders here keep
  trying for as long as the run lasts, but **real senders give up after a few days.** So a long outage
  can cost mail, even in a run that ends with all of it accepted.
- **The new machine is down or cut off** at the second of the shutdown.

## Switching at an agreed time

An address is usually switched once its sites have moved. To hold it until a time that you've agreed
with its customer, give it a `switch=`:

    address shop.ie lifetime=1d on=ns switch=2d3h

The coordinator orders the switch at its first turn from then on, or once it's back if it's down or cut
off. Each server then takes its `lag` to publish it. The lifetime is still shortened at the start.
`switch=0s` is the same as no agreed time.

If a run stops before the agreed time, the switch isn't overdue, and if the address is blamed, the reason is
`Its switch is planned for day 2 03:00:00.` But if any of its sites has a `move=` at or after that time,
the blame is decided and explained as if it had no `switch=`.

**The switch still waits for every site that uses the address,** or people would be sent to a machine
that doesn't have their site. So plan each `move=` early enough for its copy to end first, and for the
coordinator to hear of it. A plan that doesn't is still allowed.

A switch is *missed* if one of its servers hasn't confirmed it by `switch=`, plus that server's `lag`, two
minutes and twice the network's `delay`. That very second is in time. A run that stops before then doesn't
count it. Each missed address gets a line after the totals, in the order they're declared, with its last
server's confirmation. The exit code doesn't change.

    Missed switch: a.ie was agreed for day 2 03:00:00, and confirmed at day 5 00:13:05.
    Missed switch: b.ie was agreed for day 1 12:00:00, and isn't confirmed yet.

## Planning back from the end of the contract

With `--by TIME`, the report says how late each site can move for the old machine to be off by TIME. The run
is the same, except that by default it isn't stopped before TIME. Forwarding never stops early to meet it, and
a shutdown at TIME exactly is in time.

    tmp/main examples/reseller.plan --by 3d

This takes the place of the timelines:

    To be off by day 3 00:00:00, late arrivals have to end by day 2 23:58:45.

    Records that run past that:
      mail.dingle-ferries.example: until day 3 07:11:08

    Latest moves, with nothing lost and no outage:
      dingle-ferries: 4h2m26s too late even if moved at once, because of mail.dingle-ferries.example
      obriens-bakery: move=2d23h10m
      kilbrack-gaa: move=2d22h20m
    The earliest end to plan for is day 3 04:02:26.

- **The cutoff** is the time by which late arrivals have to end. It's TIME, less a minute and three times the
  network's `delay`, to pass on the last mail and order the shutdown. A TIME that would put it before the start
  is refused.
- **The records** come from this run, by what's confirmed when it stops. They're the addresses and flat
  aliases whose late arrivals have no end yet, and then those that end after the cutoff, latest first.
- **The latest moves** come from a *forecast*, which uses the plan alone. It supposes that every message takes
  the full `delay`, that none is lost or repeated, and that no node is out. A site's latest move is the last
  whole-minute `move=` with which late arrivals end by the cutoff, once the other sites have moved. That
  covers every name that leads to one of the site's addresses, even another site's name. Sites that can't make
  it come first, largest miss first, and then those with the least time to spare. A `switch=` counts just as
  in a run, so one that's too late for the cutoff leaves its sites no move. A latest move only meets the
  cutoff, and may be too late to keep an earlier `switch=`.
- **The earliest end** is the first TIME with which every site has a latest move.

To plan a move:

1. Run it with `--by` and the end of your contract.
2. If a site is too late even if moved at once, no `move=` will help. Give yourself until the earliest
   end, or cut what the blamed name waits for: its `lifetime` and `short`, those of the names that it
   points to, their servers' `lag`, its address's `switch`, or the site's `copy`. Only lower `lifetime=`
   once nobody can still remember the longer one.
3. Where a line says "but it's planned for", set the site's `move=` to the time that's shown, or earlier.
4. Run it again. If neither kind of line is left, then with no loss or outage the old machine is off by
   TIME, whatever the seed.

**Lost messages and outages need an earlier TIME,** since the latest moves leave no room for them. In
the example, the registrar's crash holds the shutdown until day 3 07:12:05, three hours past the
earliest end. So take your moves from a TIME that's earlier than the real one. Then put the faults that
you fear in the plan, and check for exit code 0 with the real TIME and a few seeds.

## What's proved

The proofs are about the nodes' rules and the calculations. The simulator that runs them, the reading of
your plan and the printing of the answers are only tested.

**In any move.** These hold for every plan, with crashes at any time, on a network that may lose, delay,
repeat or reorder any message. The proofs join the real nodes in src/publishing.stet, src/handover.stet
and src/cutover.stet, which the command doesn't run.

- **The old machine never shuts down too early** (src/cutover.stet). By then, no visitor or sender is on
  the way to it, and no remembered answer still leads there. That covers any chain of names, and answers
  from before a lifetime was shortened. An outage or a lost message can still cost a visitor a page.
- **Nobody is sent to the new machine before their site is there** (src/cutover.stet,
  src/handover.stet). No server gives the new address until the new machine has been sent each site whose
  names lead to it. Nor is a site forwarded, or reported as moved, before then. That a site is only sent
  once its `copy` time is over is only tested.
- **No address is switched before its `switch=`** (src/publishing.stet). It may be switched later.
- **No accepted message is lost or delivered twice** (src/handover.stet). Each is in its new mailbox
  exactly once, or is on the disk of the old machine, which hasn't shut down. Neither machine puts one
  under the wrong site (src/old_machine.stet, src/new_machine.stet).
- **An update only counts once it's confirmed** (src/publishing.stet, src/coordinator.stet). Until the
  coordinator hears that a server has published it, that server counts as giving the long lifetime, or the
  old address. So whoever uses an old answer arrives before the safe time.

**Each node.**

- **The coordinator doesn't hold the move up** (src/coordinator.stet). At each turn, it asks for every
  move and update that's due and unconfirmed. A switch is due once its time has come, and it has heard
  that the address's sites have moved. It orders the shutdown exactly when it has heard that every site
  has moved, and late arrivals have ended.
- **The old machine only goes off when it's told to,** and never with a site to serve or mail to
  pass on (src/old_machine.stet).
- **A name server only confirms what it has published,** never takes that back, and only switches a
  record that it's asked to (src/name_server.stet).

**The command's answers.**

- **The safe times are exact for what's been confirmed** (src/safe_time.stet, src/ledger.stet). A site's
  late arrivals end at the first second at which nobody could still come by any of its names, and no
  later confirmation can put that off. Its safe time is then, or when its last mail was passed on, if
  that's later. It has none while it has mail on the old machine, or could still get some there. The same
  goes for the whole machine.
- **A plan only runs if each of its names is used** (src/main.stet). That check finds the first unused
  name, and refuses no other plan (src/plan.stet, src/plan_file.stet).
- **A node is called down or cut off just if it is** (src/last_lines.stet, src/outages.stet), by the plan's
  outages. That's in an unfinished run's last lines, for the two machines and the coordinator, and after a
  shutdown, for the new machine.
- **Every missed switch is found, and no other** (src/missed_switches.stet), in declared order, by when the
  coordinator heard each confirmation. The time allowed is enough for a switch that's ordered within a
  minute of its `switch=`, and keeps the forecast's pace.
- **Harm is never reported as success** (src/main.stet). Each run ends with the audit, and exits with 3
  if that finds harm. It only exits with 0 or 4 if the old machine has shut down with no harm found, and
  it's 4 just if that was after `--by`.

**With `--by`.** These proofs take the forecast's pace as given. That the nodes really order and confirm each
step when it supposes is only tested, and so is being off by TIME.

- **The records that run past the cutoff are all found** (src/deadline.stet). They're just the addresses
  and flat aliases by which someone could still arrive at the cutoff, going by what's been confirmed. The
  cutoff is TIME, less a minute and three delays.
- **The forecast counts old answers just as the coordinator does** (src/forecast_proofs.stet). If
  confirmations come no later than it supposes, no old answer outlives it. If they come no sooner, one could
  last just that long.
- **Each latest move is exact for the forecast** (src/latest_moves.stet). Every site gets an answer. With
  the other sites already moved, a `move=` makes the cutoff just if it's no later than the one that's
  given. A site that can't make it is told the name that would end last. The earliest end is the first
  TIME that every site could make.

**The proofs assume** that nodes save before they reply and keep what they saved, that nobody forges a
message from a node, that caches obey lifetimes from the moment of issue, that a flat alias's server keeps
looking its target up, that the coordinator's clock keeps true time, and that no visitor's or sender's
trip takes longer than `delay`. They also trust your plan, as [Writing a plan](#writing-a-plan) says.

## What's only tested

- The simulator is tested, with its wiring of the nodes, its network, faults, caches and traffic. Random
  plans with random faults, some of which never end, are held to a plain model of what the servers really
  published.
- Tests show that late visits are forwarded and get their page, and that copies and updates take their `copy`
  and `lag` times.
- Random runs show that a move finishes once its faults end, with all accepted mail delivered, and that with
  no faults or delay the old machine is off within a minute of the last old answer. A name server that's lost
  for good only holds up the addresses that it hadn't confirmed.
- The printed safe times, and the record that's blamed, are read back from the reports of random moves and
  compared with the model. The other reasons that are given for an unfinished move are compared with the
  state of the nodes.
- The blame for a `switch=` that's still to come is tested on examples. Random plans show that a `switch=` is
  ignored in the blame if a site's `move=` rules it out.
- The lines about missed switches are read back from runs with random faults, at each server's last second
  and the one before. With no loss or outage, random plans miss none if the coordinator has heard of its
  sites' moves by `switch=`.
- The last lines are read back from runs with random outages. That checks their order, that they're for the
  time that the run stopped, a late shutdown and its outages, and the count of mail that's still with senders.
- The forecast is compared with the real nodes at full delay, on random plans. They end each name just when
  it says, make the cutoff with each latest move, and miss it with a minute more.
- Random plans and seeds show that the old machine is off by TIME if no site is planned later than its latest
  move. They have repeats and frequent mail, at random delays and at full delay.
- The records that `--by` lists are read back from runs with random faults, and compared with the model.
- Examples cover the reading of plans and options, the line that a mistake is put on, the default limit of a
  run, the timelines, the totals, the order of the lists for `--by`, and the report's wording.
- The audit is shown each kind of harm.
- The built program runs a year with each node lost, under a time limit, to check that a stuck move stays quick.

## Speed

With the default traffic, a thousand sites take about a second, or about 25 seconds if the move is
stuck and runs its full 30 days. A run takes longer the further off its last `move=` or `switch=` is.
A stuck move takes about twice as long for twice the time, however much mail is waiting, and a year
for a hundred sites takes about 20 seconds. `--until` cuts such a run short.

`--by` adds a few milliseconds for a thousand sites. The latest moves take one pass over the names for
each different copy time. A stuck move runs until TIME, if that's later than its usual limit.
