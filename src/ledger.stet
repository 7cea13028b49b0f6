// What the name servers have confirmed, and how long old answers can therefore last.
//
// An answer that's issued at time t with lifetime n may be used up to and including t + n.

import ./names { Names, Record, RecordId, ServerId, Stage }
import ./times { Seconds, Time }

// When one server was first heard to be publishing each later stage of one record.
pub data Confirmed { shortened: Time? = none, switched: Time? = none }

pub type Ledger { entries: Map<(RecordId, ServerId), Confirmed> = Map() }

pub fn Ledger.new() -> Ledger { Ledger {} }

pub fn Ledger.confirmed(self, record: RecordId, server: ServerId) -> Confirmed {
  @entries.get((record, server)) else Confirmed {}
}

pub fn Confirmed.stage(self) -> Stage {
  if @switched is not none {
    :switched
  } else if @shortened is not none {
    :shortened
  } else {
    :original
  }
}

// Notes a confirmation that arrived at `now`. They may come late, twice or out of order.
pub fn Ledger.confirm(edit self, record: RecordId, server: ServerId, stage: Stage, now: Time) {
  edit entry = @entries.get_or_insert((record, server), Confirmed {})

  // A switched record has the short lifetime too, even if the update that shortened it was lost.
  if stage is not :original and entry.shortened is none { entry.shortened = now }
  if stage is :switched and entry.switched is none { entry.switched = now }
}

// An answer with the old machine's address that a server could have issued.
pub data OldAnswer { record: RecordId, server: ServerId, issued: Time, lifetime: Seconds }

pub fn OldAnswer.expires(self) -> Time { @issued + @lifetime }

// How long a name may still lead to the old machine.
pub type Outlook =
  // With no end yet, since a server hasn't confirmed this address's switch.
  | unconfirmed(RecordId)
  | ends_with(OldAnswer)  // Until this answer expires.

// Returns the outlook of each record, by its id.
pub fn Ledger.outlooks(self, names: Names) -> List<Outlook> {
  var outlooks = List<Outlook>()
  for id, record in names.records {
    outlook: Outlook = match record.kind {
      :address => @own_outlook(id, record, none)
      :alias(target) => outlooks[target]
      :flat_alias(target) => match outlooks[target] {
        :unconfirmed(address) => :unconfirmed(address)
        :ends_with(answer) => @own_outlook(id, record, answer.expires())
      }
    }

    outlooks.push(outlook)
  }

  outlooks
}

// The outlook of a record that gives out an address itself. A flat alias stops giving the old one
// when its target's last old answer expires, and an address record when it's switched.
fn Ledger.own_outlook(self, id: RecordId, record: Record, target_expires: Time?) -> Outlook {
  var last: OldAnswer? = none
  for server in record.servers {
    confirmed = @confirmed(id, server)
    old_until = target_expires else confirmed.switched else return :unconfirmed(id)
    answer = last_answer(id, record, server, confirmed.shortened, old_until)
    if last is not some(other) or answer.expires() > other.expires() { last = answer }
  }

  :ends_with(last else panic("a record has a server"))
}

// The last to expire of the old answers that one server could issue up to `old_until`. That's often
// not the last to be issued, but the last from before the lifetime was shortened.
fn last_answer(
  id: RecordId,
  record: Record,
  server: ServerId,
  shortened: Time?,
  old_until: Time,
) -> OldAnswer {
  long_until = if shortened is some(at) { min(at, old_until) } else { old_until }
  long = OldAnswer { record: id, server, issued: long_until, lifetime: record.lifetime }
  short = OldAnswer { record: id, server, issued: old_until, lifetime: record.short_lifetime }
  if short.expires() > long.expires() { short } else { long }
}
