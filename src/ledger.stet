// What the name servers have confirmed, and how long old answers can therefore last.
//
// An answer that's issued at time t with lifetime n may be used up to and including t + n.

import ./names { Names, Record, RecordId, ServerId, Stage }
import ./times { Seconds, Time }

// When one server was first heard to be publishing each later stage of one record.
pub data Confirmed { shortened: Time? = none, switched: Time? = none }

pub type Ledger { entries: Map<(RecordId, ServerId), Confirmed> = Map() }

pub fn Ledger.new() -> Ledger {
  // Nothing counts as confirmed until it is.
  claim every id: RecordId {
    every server: ServerId { result.confirmed(id, server) == Confirmed {} }
  }

  Ledger {}
}

pub fn Ledger.confirmed(self, record: RecordId, server: ServerId) -> Confirmed {
  @entries.get((record, server)) else Confirmed {}
}

pub fn Confirmed.stage(self) -> Stage {
  if @switched is not none {
    :switched
  } else if @shortened is not none {
    :shortened
  } else {
    :original
  }
}

// Notes a confirmation that arrived at `now`. They may come late, twice or out of order.
pub fn Ledger.confirm(edit self, record: RecordId, server: ServerId, stage: Stage, now: Time) {
  // Only the first word of a stage counts, and only for the record and the server that it's about.
  spec was = (old self).confirmed(record, server)
  claim @confirmed(record, server).shortened
    == if stage is :original { was.shortened } else { was.shortened else now }
  claim @confirmed(record, server).switched
    == if stage is :switched { was.switched else now } else { was.switched }
  claim every id: RecordId {
    every other: ServerId {
      (id, other) == (record, server) or @confirmed(id, other) == (old self).confirmed(id, other)
    }
  }

  edit entry = @entries.get_or_insert((record, server), Confirmed {})

  // A switched record has the short lifetime too, even if the update that shortened it was lost.
  if stage is not :original and entry.shortened is none { entry.shortened = now }
  if stage is :switched and entry.switched is none { entry.switched = now }
}

// An answer with the old machine's address that a server could have issued.
pub data OldAnswer { record: RecordId, server: ServerId, issued: Time, lifetime: Seconds }

pub fn OldAnswer.expires(self) -> Time { @issued + @lifetime }

// How long a name may still lead to the old machine.
pub type Outlook =
  // With no end yet, since a server hasn't confirmed this address's switch.
  | unconfirmed(RecordId)
  | ends_with(OldAnswer)  // Until this answer expires.

// Whether a visitor who uses this name at `time` could be sent to the old machine, for all that the
// ledger knows. Answers may have been issued at any time, even before the move began.
pub spec fn Ledger.could_lead_to_old(self, names: Names, id: RecordId, time: Int) -> Bool {
  decreases id

  record = names.records.get(id) else return false
  match record.kind {
    :address => any server in record.servers {
      any issued: Int {
        could_last(record, @confirmed(id, server), issued, time)
          and not is_confirmed_before(@confirmed(id, server).switched, issued)
      }
    }
    :alias(target) => @could_lead_to_old(names, target, time)
    :flat_alias(target) => any server in record.servers {
      any issued: Int {
        could_last(record, @confirmed(id, server), issued, time)
          and @could_lead_to_old(names, target, issued)
      }
    }
  }
}

// Whether an answer from `issued` could be in use at `time`. A server counts as giving the long
// lifetime until it has confirmed the short one.
pub spec fn could_last(record: Record, confirmed: Confirmed, issued: Int, time: Int) -> Bool {
  is_short = is_confirmed_before(confirmed.shortened, issued)
  issued <= time <= issued + if is_short { record.short_lifetime } else { record.lifetime }
}

pub spec fn is_confirmed_before(confirmed: Time?, time: Int) -> Bool {
  confirmed is some(at) and at < time
}

pub spec fn Outlook.covers(self, time: Int) -> Bool {
  self is not :ends_with(answer) or time <= answer.issued + answer.lifetime
}

// This ledger has each of the earlier one's confirmations, with the same time.
pub spec fn Ledger.follows(self, earlier: Ledger) -> Bool {
  every id: RecordId {
    every server: ServerId {
      (was, entry) = (earlier.confirmed(id, server), @confirmed(id, server))
      (was.shortened is none or entry.shortened == was.shortened)
        and (was.switched is none or entry.switched == was.switched)
    }
  }
}

// More confirmations can only rule old answers out.
pub proof fn later_rules_out_more(earlier: Ledger, later: Ledger, names: Names, id: RecordId) {
  require later.follows(earlier)
  decreases id
  claim every time: Int {
    if later.could_lead_to_old(names, id, time) { earlier.could_lead_to_old(names, id, time) }
  }

  if names.records.get(id)?.target() is some(target) {
    later_rules_out_more(earlier, later, names, target)
  }
}

// Each record has an outlook, which ends exactly when its name can no longer lead to the old
// machine.
pub spec fn Ledger.has_outlooks(self, names: Names, outlooks: [Outlook]) -> Bool {
  outlooks.size == names.records.size and every id in 0..outlooks.size {
    every time: Int {
      outlooks[id].covers(time) == @could_lead_to_old(names, id, time)
    }
  }
}

// Returns the outlook of each record, by its id.
pub fn Ledger.outlooks(self, names: Names) -> List<Outlook> {
  claim @has_outlooks(names, result)

  var outlooks = List<Outlook>()
  for id, record in names.records {
    outlook: Outlook = match record.kind {
      :address => @own_outlook(id, record, none)
      :alias(target) => outlooks[target]
      :flat_alias(target) => match outlooks[target] {
        :unconfirmed(address) => :unconfirmed(address)
        :ends_with(answer) => @own_outlook(id, record, answer.expires())
      }
    }

    outlooks.push(outlook)
  }

  outlooks
}

// The outlook of a record that gives out an address itself. A flat alias stops giving the old one
// when its target's last old answer expires, and an address record when it's switched.
fn Ledger.own_outlook(self, id: RecordId, record: Record, target_expires: Time?) -> Outlook {
  claim every time: Int {
    result.covers(time) == any server in record.servers {
      could_outlast(record, @confirmed(id, server), target_expires, time)
    }
  }

  var last: OldAnswer? = none
  for at, server in record.servers {
    invariant every time: Int {
      (last is some(answer) and time <= answer.issued + answer.lifetime) == any done in 0..at {
        could_outlast(record, @confirmed(id, record.servers[done]), target_expires, time)
      }
    }

    confirmed = @confirmed(id, server)
    proof last_issue_decides(record, confirmed, target_expires)
    old_until = target_expires else confirmed.switched else return :unconfirmed(id)
    answer = last_answer(id, record, server, confirmed.shortened, old_until)
    if last is not some(other) or answer.expires() > other.expires() { last = answer }
  }

  :ends_with(last else panic("a record has a server"))
}

// The last to expire of the old answers that one server could issue up to `old_until`. That's often
// not the last to be issued, but the last from before the lifetime was shortened.
fn last_answer(
  id: RecordId,
  record: Record,
  server: ServerId,
  shortened: Time?,
  old_until: Time,
) -> OldAnswer {
  long_until = if shortened is some(at) { min(at, old_until) } else { old_until }
  long = OldAnswer { record: id, server, issued: long_until, lifetime: record.lifetime }
  short = OldAnswer { record: id, server, issued: old_until, lifetime: record.short_lifetime }
  if short.expires() > long.expires() { short } else { long }
}

// Whether one server could have issued an old answer that's in use at `time`.
spec fn could_outlast(
  record: Record,
  confirmed: Confirmed,
  target_expires: Time?,
  time: Int,
) -> Bool {
  any issued: Int {
    could_last(record, confirmed, issued, time)
      and not is_confirmed_before(target_expires else confirmed.switched, issued)
  }
}

// Of all those answers, only two matter: the last one, and the last one with the long lifetime.
proof fn last_issue_decides(record: Record, confirmed: Confirmed, target_expires: Time?) {
  claim every time: Int {
    could_outlast(record, confirmed, target_expires, time)
      == match (target_expires else confirmed.switched) {
        none => true
        some(until) => time <= until + record.short_lifetime
          or time <= min(confirmed.shortened else until, until) + record.lifetime
      }
  }

  until = target_expires else confirmed.switched else Int.max_value()
  long_until = min(confirmed.shortened else until, until)
  prove every time: Int {
    if time <= until + record.short_lifetime {
      could_last(record, confirmed, min(time, until), time)
    }
  }

  prove every time: Int {
    if time <= long_until + record.lifetime {
      could_last(record, confirmed, min(time, long_until), time)
    }
  }
}
