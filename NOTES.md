# Notes

## Rules that must always hold
1. No visitor finds the old machine gone. It forwards until every old answer that could have been
   issued has expired, including those issued before a lifetime was shortened.
2. A name server that hasn't confirmed an update counts as still giving the old answer. If that's an
   address's switch, we never give up on it: forwarding goes on for good, and the report names the server.
3. Each accepted message is delivered once. None is lost or doubled, whatever crashes.
4. Nobody is sent to the new machine before their site is there.
5. I don't pay for the old machine longer than I must, and I'm told which record is to blame.
6. A plan runs only if each of its names is used by a site, and no plan is refused for a name that is.
7. The last lines tell me of the trouble that's left when a run stops, and of none that isn't there.
   In an unfinished run, that's each of the two machines and the coordinator that's down or cut off.
   After a shutdown, it's being late, mail that's still with senders, and a new machine that's out.
8. With `--by TIME`, if every site has a latest move and none is planned later, then with no loss or
   outage the old machine is off by TIME, whatever the seed. No latest move is earlier than it need
   be: at full delay, a minute more would miss the cutoff.
9. With `--by`, I'm shown every address and flat alias that runs past the cutoff, and no other.
10. An address with `switch=` is never switched before that time, whatever is lost, repeated or down.
11. I'm told of every missed switch, and of no other. With no loss or outage, none is missed if its
    sites have moved in time, which means that the coordinator has heard so by `switch=`. A timeline
    shows a site on the new machine up to a `delay` before that, so one that gets there in the last
    `delay` can still miss the switch.

## Other rules
**Plans and options**
- Names ignore ASCII case and a final dot. Each name has one record, so a domain whose mail goes
  elsewhere than its website is written with its mail host's name in `mail=`.
- A `lifetime` under five minutes is its own default for `short`. No time may exceed 2^31 - 1
  seconds, which is DNS's limit.
- Every other mistake, in the plan or in an option, is reported before an unused name, and a bad
  `--until` before a bad `--by`. Of several unused names, the first declared is given.
- A name server may publish nothing, and a cutoff may be at the very start.

**The move**
- Shortened lifetimes aren't restored. A site moves at its planned time even if the shortening isn't
  confirmed.
- An answer may be used up to and including the last second of its lifetime. Forwarding lasts for
  the network's `delay` beyond that, for whoever is still on the way.
- The old machine forwards every moved site until it shuts down, even past that site's safe time.

**Faults and traffic**
- An outage counts from its first second, and is over at `at` plus `for`.
- A crash loses a name server's unpublished updates, and the old machine's unfinished copies.
- A message is accepted once either machine has saved it, even if the sender never hears so. Senders
  try again after 5 minutes, and then at doubling intervals. Visitors try once. A visit or a page
  counts once, however often the network repeats it.
- Lookups take no time, and go through twelve providers' caches, which are all full at the start.
- Traffic stops at the shutdown, and what's on the network still lands. Mail that no machine has
  accepted after that stays with its sender, and is what the last lines count.

**The report**
- A server's change counts from when the coordinator hears of it, and timelines show that time.
- While mail is held or could still arrive, the report gives only the end of arrivals, and no safe time.
  Mail on an old machine that never returns counts as still on it, and not as lost, and the run exits
  with 1.
- If several records delay the shutdown, the report names an overdue switch first, then the address
  that waits for the latest `move=` or `switch=`, and then the last answer to expire. Of equals, it
  names the first declared. Of sites that are yet to move, the one with the latest `move=` is blamed,
  even if another would finish later.
- The blame goes by `switch=` as it's written, and not rounded up. From that second on, the address
  is ranked and explained like one with no `switch=`, even before the coordinator's next turn.
- A run that stops at a server's very last second, without its confirmation, counts the switch as missed.
- With `--by`, records that end together are listed in the order they're declared, and sites that tie
  keep the plan's order. Of names that would end last together, the first declared is blamed.
- A site that can't make the cutoff isn't told its planned time. Its miss and the earliest end are
  printed in full, even if they're longer than any time that a plan or `--by` can take.
