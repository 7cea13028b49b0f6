// The node that runs the move. All that it knows is on disk, and at each turn it asks again for
// whatever hasn't been confirmed, so a crash or a lost message only costs time.

import ./ledger { Confirmed, Ledger, Outlook }
import ./messages { Envelope, Message, SiteId, Version }
import ./names { RecordId, ServerId, Stage }
import ./plan { Plan }
import ./times { Time }

pub type Coordinator {
  pub readonly plan: Plan,
  pub readonly sites_behind: List<List<SiteId>>,  // For each record, the sites that rely on it.
  pub readonly moved: Map<SiteId, Time> = Map(),
  pub readonly ledger: Ledger = Ledger(),
}
  // Those are exactly the sites whose names lead through the record, by any chain.
  claim lists_sites(@sites_behind, @plan, @plan.sites.size)

// Each record has a list of just those sites that rely on it, among the plan's first `count`.
spec fn lists_sites(sites_behind: [List<SiteId>], plan: Plan, count: Int) -> Bool {
  sites_behind.size == plan.names.records.size
    and count <= plan.sites.size
    and every record, sites in sites_behind {
      every site: SiteId {
        sites.has(site) == (site < count and plan.relies_on(plan.sites[site], record))
      }
    }
}

pub fn Coordinator.new(take plan: Plan) -> Coordinator {
  // It starts with no move and no confirmation.
  claim result.plan == old plan and result.moved.is_empty()
  claim every record: RecordId {
    every server: ServerId { result.ledger.confirmed(record, server) == Confirmed {} }
  }

  var sites_behind = List.filled(plan.names.records.size, List<SiteId>())
  for id, site in plan.sites {
    invariant lists_sites(sites_behind, plan, id)

    records = plan.records_of(site)
    for at, record in records {
      invariant every other, sites in sites_behind {
        every listed: SiteId {
          sites.has(listed)
            == ((listed < id and plan.relies_on(plan.sites[listed], other))
              or (listed == id and records[..at].has(other)))
        }
      }

      sites_behind[record].push(id)
    }
  }

  Coordinator { plan, sites_behind }
}

pub fn Coordinator.receive(edit self, message: Message, now: Time) {
  // It enters just the confirmations and the move that it was sent, dated when it first heard them.
  claim every record: RecordId {
    every server: ServerId {
      is_entered(
        (old self).ledger.confirmed(record, server),
        @ledger.confirmed(record, server),
        message.confirms(server, record, :shortened),
        message.confirms(server, record, :switched),
        now,
      )
    }
  }

  claim every site: SiteId {
    was = (old self).moved.get(site)
    @moved.get(site) == if message == :moved(site) { was else now } else { was }
  }

  claim identical(@plan, old @plan)

  // Nothing that it hears can make a safe time later.
  claim every record: RecordId {
    every time: Time {
      if @could_arrive(record, time) { (old self).could_arrive(record, time) }
    }
  } by {
    ledger.later_rules_out_more(old @ledger, @ledger, @plan.names, record)
  }

  match message {
    :published(server, versions) => for at, version in versions {
      invariant every record: RecordId {
        every other: ServerId {
          is_entered(
            (old self).ledger.confirmed(record, other),
            @ledger.confirmed(record, other),
            other == server and versions[..at].has(Version { record, stage: :shortened }),
            other == server and versions[..at].has(Version { record, stage: :switched }),
            now,
          )
        }
      }

      @ledger.confirm(version.record, server, version.stage, now)
    }
    :moved(site) => if not @moved.has(site) { @moved[site] = now }
    else => {}
  }
}

// An entry keeps the times that it had, and gains `now` for a stage that's newly confirmed. Word of
// a switch is word of the short lifetime too.
pub spec fn is_entered(
  was: Confirmed,
  entry: Confirmed,
  shortens: Bool,
  switches: Bool,
  now: Time,
) -> Bool {
  entry.shortened == (if shortens or switches { was.shortened else now } else { was.shortened })
    and entry.switched == if switches { was.switched else now } else { was.switched }
}

pub fn Coordinator.take_turn(self, now: Time) -> List<Envelope> {
  // It orders the shutdown as soon as it's safe, and no sooner.
  claim result.any(envelope => envelope.message is :shut_down) == @is_safe_to_shut_down(now)
  claim every envelope in result {
    if envelope.message is :shut_down { envelope.to is :old_machine }
  }

  // It doesn't switch an address before its time, or until each site that relies on it has moved.
  claim every envelope in result {
    if envelope.message is :update(versions) { @are_ready(versions, now) }
  }

  // It keeps asking for each move that's due and each update that's unconfirmed, so the old machine
  // never waits on something that wasn't asked for.
  claim every id, site in @plan.sites {
    result.has(Envelope { to: :old_machine, message: :move(id) })
      == (site.move_at <= now and not @moved.has(id))
  }

  claim @asks_all_that_are_behind(result, now)

  var sent = @updates(now)
  for id, site in @plan.sites {
    if site.move_at <= now and not @moved.has(id) {
      sent.push(Envelope { to: :old_machine, message: :move(id) })
    }
  }

  if @may_shut_down(now) {
    sent.push(Envelope { to: :old_machine, message: :shut_down })
  }

  sent
}

// The stage that the record's servers should be publishing by now.
pub fn Coordinator.wanted(self, record: RecordId, now: Time) -> Stage {
  // An address is switched as soon as it may be, and no sooner.
  claim (result is :switched) == @may_switch(record, now)

  // Each record that gives out an address has its lifetime shortened.
  claim (result is :original) == (@plan.names.records[record].kind is :alias(_))

  match @plan.names.records[record].kind {
    :alias(_) => :original  // Its answer is never out of date, however long it's remembered.
    :address if @plan.names.records[record].awaits_switch_time(now) => :shortened
    // Even an agreed time waits for the sites, or people would be sent where there's nothing yet.
    :address if @sites_behind[record].all(site => @moved.has(site)) => :switched
    :address | :flat_alias(_) => :shortened
  }
}

// One update for each name server that's behind, as far as we know.
fn Coordinator.updates(self, now: Time) -> List<Envelope> {
  claim every envelope in result {
    envelope.message is :update(versions) and @are_ready(versions, now)
  }

  claim @asks_all_that_are_behind(result, now)

  var behind = Map<ServerId, List<Version>>()
  for id, record in @plan.names.records {
    invariant every _, versions in behind { @are_ready(versions, now) }
    invariant every done in 0..id {
      every server in @plan.names.records[done].servers { @lists(behind, done, server, now) }
    }

    wanted = @wanted(id, now)
    for at, server in record.servers {
      invariant every _, versions in behind { @are_ready(versions, now) }
      invariant every done in 0..id {
        every other in @plan.names.records[done].servers { @lists(behind, done, other, now) }
      }

      invariant every other in record.servers[..at] { @lists(behind, id, other, now) }

      confirmed = @ledger.confirmed(id, server).stage()

      // The short lifetime matters even once the switch is due, as it may be confirmed much sooner.
      if confirmed is :original and wanted is not :original {
        behind.get_or_insert(server, []).push(Version { record: id, stage: :shortened })
      }

      if confirmed is not :switched and wanted is :switched {
        behind.get_or_insert(server, []).push(Version { record: id, stage: :switched })
      }
    }
  }

  behind.map((server, versions) => Envelope {
    to: :name_server(server),
    message: :update(versions),
  })
}

// The stage is allowed by now, and the server hasn't confirmed it.
pub spec fn Coordinator.is_owed(
  self,
  id: RecordId,
  server: ServerId,
  stage: Stage,
  now: Time,
) -> Bool {
  record = @plan.names.records.get(id) else return false
  confirmed = @ledger.confirmed(id, server).stage()
  match stage {
    :original => false
    :shortened => record.kind is not :alias(_) and confirmed is :original
    :switched => @may_switch(id, now) and confirmed is not :switched
  }
}

// `behind` has each stage of the record that the server owes.
spec fn Coordinator.lists(
  self,
  behind: Map<ServerId, List<Version>>,
  id: RecordId,
  server: ServerId,
  now: Time,
) -> Bool {
  every stage: Stage {
    if @is_owed(id, server, stage, now) {
      behind.get(server) is some(versions) and versions.has(Version { record: id, stage })
    }
  }
}

pub spec fn Coordinator.asks_all_that_are_behind(self, sent: [Envelope], now: Time) -> Bool {
  every id, record in @plan.names.records {
    every server in record.servers {
      every stage: Stage {
        if @is_owed(id, server, stage, now) {
          any envelope in sent {
            envelope.to == :name_server(server)
              and envelope.message is :update(versions)
              and versions.has(Version { record: id, stage })
          }
        }
      }
    }
  }
}

pub spec fn Coordinator.are_ready(self, versions: [Version], now: Time) -> Bool {
  every version in versions {
    if version.stage is :switched { @may_switch(version.record, now) }
  }
}

// The record is an address whose time has come, and each site whose names lead to it has been
// reported as moved.
pub spec fn Coordinator.may_switch(self, record: RecordId, now: Time) -> Bool {
  record < @plan.names.records.size
    and @plan.names.records[record].kind is :address
    and @plan.names.records[record].switch_at <= now
    and every id, site in @plan.sites {
      if @plan.relies_on(site, record) { @moved.has(id) }
    }
}

// Whether someone who sets out with an old answer for this name could arrive at `now` or later.
pub spec fn Coordinator.could_arrive(self, record: RecordId, now: Time) -> Bool {
  any sets_out: Int {
    sets_out + @plan.network.delay >= now
      and @ledger.could_lead_to_old(@plan.names, record, sets_out)
  }
}

// Every site has moved, and nobody with an old answer could still arrive.
pub spec fn Coordinator.is_safe_to_shut_down(self, now: Time) -> Bool {
  (every site in 0..@plan.sites.size { @moved.has(site) })
    and every record in 0..@plan.names.records.size { not @could_arrive(record, now) }
}

fn Coordinator.may_shut_down(self, now: Time) -> Bool {
  claim result == @is_safe_to_shut_down(now)

  for site in 0..@plan.sites.size {
    if not @moved.has(site) { return false }
  }

  outlooks = @ledger.outlooks(@plan.names)

  // The earliest that someone who's still on the way could have set out.
  spec earliest = now - @plan.network.delay
  prove every id in 0..outlooks.size {
    outlooks[id].covers(earliest) == @ledger.could_lead_to_old(@plan.names, id, earliest)
  }

  outlooks.all(outlook => @safe_from(outlook) is some(at) and at <= now)
}

// The first time at which nobody could still arrive by a name that has this outlook.
pub fn Coordinator.safe_from(self, outlook: Outlook) -> Time? {
  :ends_with(answer) = outlook else return none
  answer.expires() + @plan.network.delay + 1
}
