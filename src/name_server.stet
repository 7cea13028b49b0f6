// A name server, which publishes each update some time after it arrives, and only then confirms it.

import ./messages { Envelope, Message, Version }
import ./names { RecordId, ServerId, Stage }
import ./times { Seconds, Time }

pub type NameServer {
  pub readonly id: ServerId,
  lag: Seconds,
  published: Map<RecordId, Stage> = Map(),  // On disk.
  due: Map<Version, Time> = Map(),          // In memory: the updates that are waiting out the lag.
}
  // A record never goes back to an earlier stage, so a confirmation stays true.
  claim every method {
    every record: RecordId { not @stage(record).is_before((old self).stage(record)) }
  }
  // It doesn't switch a record by itself.
  claim every method except [receive] {
    every record: RecordId {
      if @is_switching(record) { (old self).is_switching(record) }
    }
  }

pub fn NameServer.new(id: ServerId, lag: Seconds) -> NameServer {
  claim result.id == id
  claim every record: RecordId {
    result.stage(record) is :original and not result.is_switching(record)
  }

  NameServer { id, lag }
}

// The stage of the record that lookups get now.
pub fn NameServer.stage(self, record: RecordId) -> Stage { @published.get(record) else :original }

pub fn NameServer.has_published(self, version: Version) -> Bool {
  not @stage(version.record).is_before(version.stage)
}

// It gives the new address for this record, or will once the lag is over.
pub spec fn NameServer.is_switching(self, record: RecordId) -> Bool {
  @stage(record) is :switched or @due.has(Version { record, stage: :switched })
}

pub spec fn NameServer.is_truthful(self, sent: [Envelope]) -> Bool {
  every envelope in sent {
    if envelope.message is :published(server, versions) {
      server == @id and every version in versions { @has_published(version) }
    }
  }
}

pub fn NameServer.receive(edit self, message: Message, now: Time) -> List<Envelope> {
  // It only confirms what it has published.
  claim @is_truthful(result)

  // It only switches a record that it's asked to.
  claim every record: RecordId {
    if @is_switching(record) and not (old self).is_switching(record) {
      message is :update(versions) and versions.has(Version { record, stage: :switched })
    }
  }

  :update(versions) = message else return []
  for version in versions {
    if not @has_published(version) and not @due.has(version) { @due[version] = now + @lag }
  }

  // If it's asked for something that's published already, its confirmation may have been lost.
  confirmation(@id, versions.filter(version => @has_published(version)))
}

pub fn NameServer.take_turn(edit self, now: Time) -> List<Envelope> {
  // It only confirms what it has published.
  claim @is_truthful(result)

  ready = @due.filter_map((version, due) => if due <= now { version } else { none })
  @due.retain((_, due) => due > now)
  for version in ready {
    if not @has_published(version) { @published[version.record] = version.stage }
  }

  confirmation(@id, ready)
}

pub fn NameServer.crash(edit self) { @due.clear() }

fn confirmation(server: ServerId, take versions: List<Version>) -> List<Envelope> {
  if versions.is_empty() { return [] }
  [Envelope { to: :coordinator, message: :published(server, versions) }]
}
