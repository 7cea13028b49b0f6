// The name records that lead visitors to a machine.

import ./times { Seconds, Time }

pub type RecordId = Size  // A position in Names.records.
pub type ServerId = Size  // A position in the plan's list of name servers.

pub type Kind =
  | address               // Gives a machine's address. Only these are switched to the new one.
  | alias(RecordId)       // Gives another name, which the visitor then looks up.
  | flat_alias(RecordId)  // Its server looks the other name up, and gives the address as its own.

pub type Publishers = List<ServerId> where it.size > 0

pub data Record {
  name: Text,
  kind: Kind,
  lifetime: Seconds,
  short_lifetime: Seconds,
  servers: Publishers,
  line_number: Size,       // Where the plan declares it.
  switch_at: Seconds = 0,  // An address isn't switched before this time.
} where short_lifetime <= lifetime

// The versions that a record goes through on each of its servers, in order.
pub type Stage = original | shortened | switched

pub fn Stage.is_before(self, other: Stage) -> Bool {
  claim result == (self != other and (self is :original or other is :switched))

  Int(self) < Int(other)
}

pub fn Record.target(self) -> RecordId? {
  match @kind {
    :address => none
    :alias(target) | :flat_alias(target) => target
  }
}

// Whether a time was agreed for its switch. Zero means that none was, so `switch=0s` is the same as
// no `switch=`.
pub fn Record.has_agreed_time(self) -> Bool { @switch_at > 0 }

// Whether the time that was agreed for its switch is still to come.
pub fn Record.awaits_switch_time(self, now: Time) -> Bool { now < @switch_at }

// A name only points to an earlier one, so every chain ends at an address.
pub data Names { records: List<Record> = [] }
  where every id, record in records {
    if record.target() is some(target) { target < id }
  }

// Whether a lookup of `start` goes through `id`, which may be `start` itself.
pub spec fn Names.leads_to(self, start: RecordId, id: RecordId) -> Bool {
  decreases start

  if start == id { return true }
  record = @records.get(start) else return false
  match record.kind {
    :address => false
    :alias(target) | :flat_alias(target) => @leads_to(target, id)
  }
}

// The address that a lookup of `start` ends at.
pub spec fn Names.address_of(self, start: RecordId) -> RecordId {
  decreases start

  // It's the only address on the way.
  claim result <= start and @leads_to(start, result)
  claim if start < @records.size { @records[result].kind is :address }
  claim every id, record in @records {
    if record.kind is :address and @leads_to(start, id) { id == result }
  }

  if @records.get(start)?.target() is some(target) { @address_of(target) } else { start }
}

// Returns the record and each one that it leads to, ending with an address.
pub fn Names.chain(self, start: RecordId) -> List<RecordId> {
  claim every id: RecordId { result.has(id) == @leads_to(start, id) }

  var chain: List<RecordId> = [start], last = start
  while @records[last].target() is some(target) {
    invariant chain.has(last)
    invariant every id: RecordId {
      @leads_to(start, id) == (chain.has(id) or @leads_to(last, id))
    }

    chain.push(target)
    last = target
  }

  chain
}
