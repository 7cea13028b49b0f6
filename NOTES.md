# Notes

## Open questions
- **When has a site "moved in time" for a `switch=`?** Rule 13 takes it to mean that the coordinator has
  heard of the move by then. A timeline shows the site on the new machine up to a `delay` before that.
  So a site that gets there in the last `delay` can still miss the switch, and you're told that it did.

## Rules that must always hold
1. No visitor finds the old machine gone. It forwards until every old answer that could have been
   issued has expired, including those issued before a lifetime was shortened.
2. A name server that hasn't confirmed an update counts as still giving the old answer.
3. No accepted message is lost, whatever crashes.
4. No message is delivered twice.
5. Nobody is sent to the new machine before their site is there.
6. I don't pay for the old machine longer than I must, and I'm told which record is to blame.
7. A plan runs only if each of its names is used by a site, and no plan is refused for a name that is.
8. An unfinished run tells me of each of the two machines and the coordinator that's down or cut off
   when it stops, and never says so of one that isn't.
9. With `--by TIME`, if every site has a latest move and none is planned later, then with no loss or
   outage the old machine is off by TIME, whatever the seed.
10. No latest move is earlier than it need be: at full delay, a minute more would miss the cutoff.
11. I'm shown every address and flat alias that runs past the cutoff, and no other.
12. An address with `switch=` is never switched before that time, whatever is lost, repeated or down.
13. I'm told of every missed switch, and of no other. None is missed if its sites have moved in time,
    with no loss or outage.
14. After a shutdown, I'm told if it was late, if mail is still with senders, and if the new machine is
    out, and only then.

## Other rules
- There are two kinds of alias, and only a flat alias's lifetimes add up. Visitors follow an `alias`
  themselves, so only its target's lifetime counts. The name server follows a `flat-alias`, and gives
  out the address under a fresh lifetime.
- We never give up on a name server that hasn't confirmed an address's switch. Forwarding goes on for
  good, and the report names the server.
- A flat alias's server that confirms nothing isn't waited for. Its long lifetime counts, and it's
  trusted to keep looking its target up.
- Mail on an old machine that never returns counts as still on it, and not as lost. There's no safe
  time, and the run exits with 1.
- Lifetimes are shortened at the start of the run, and aren't restored. A site moves at its planned
  time even if the shortening isn't confirmed.
- An address's switch is ordered at the first turn at which the coordinator has heard that all of its
  sites have moved, and its `switch=` has come. So `switch=0s` is the same as none.
- A run that stops at a server's very last second, without its confirmation, counts the switch as missed.
- Every other mistake, in the plan or in an option, is reported before an unused name. Of several
  unused names, the first declared is given. A name server may publish nothing.
- A bad `--until` is reported before a bad `--by`. A cutoff at the very start is allowed.
- With `--by`, records that end together are listed in the order they're declared, and sites that tie
  keep the plan's order. Of names that would end last together, the first declared is blamed.
- A site that can't make the cutoff isn't told its planned time. Its miss and the earliest end are
  printed in full, even if they're longer than any time that a plan or `--by` can take.
- A server's change counts from when the coordinator hears of it, and timelines show that time.
- An answer may be used up to and including the last second of its lifetime. Forwarding lasts for
  the network's `delay` beyond that, for whoever is still on the way.
- Forwarding is only safe to stop once arrivals have ended and the new machine has confirmed all the
  mail. So while mail is held or could still arrive, the report gives only the end of arrivals.
- The old machine forwards every moved site until it shuts down, even past that site's safe time.
- If several records delay the shutdown, the report names an overdue switch first, then the address
  that waits for the latest `move=` or `switch=`, and then the last answer to expire. Of equals, it
  names the first declared.
- The report goes by `switch=` as it's written, and not rounded up. From that second on, the address
  is ranked and explained like one with no `switch=`, even before the coordinator's next turn.
- Of sites that are yet to move, the one with the latest `move=` is blamed, even if another would
  finish later.
- A `lifetime` under five minutes is its own default for `short`. No time may exceed 2^31 - 1
  seconds, which is DNS's limit.
- Names ignore ASCII case and a final dot. Each name has one record, so a domain whose mail goes
  elsewhere than its website is written with its mail host's name in `mail=`.
- Nodes do what's due, and repeat what's unconfirmed, once a minute.
- An outage counts from its first second, and is over at `at` plus `for`.
- A crash loses a name server's unpublished updates, and the old machine's unfinished copies.
- A message is accepted once either machine has saved it, even if the sender never hears so. Senders
  try again after 5 minutes, and then at doubling intervals. Visitors try once, so a lost message or
  an outage can cost a page. A visit or a page counts once, however often the network repeats it.
- Lookups take no time, and go through twelve providers' caches, which are all full at the start.
- Traffic stops at the shutdown, and what's on the network still lands. Mail that no machine has
  accepted after that stays with its sender, and is what the last lines count.
