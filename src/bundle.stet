// The mail in a transfer. The old machine sends all that it holds at each turn, which may be a
// year's worth, so copying a bundle or adding to it takes the same time whatever its size.

import ./messages { MailId }

pub type Bundle =
  | listed(Frozen<List<MailId>>)
  | extended(Frozen<Bundle>, MailId)  // An earlier bundle, and one more message.

pub spec fn Bundle.has(self, id: MailId) -> Bool {
  match self {
    :listed(mail) => mail.has(id)
    :extended(earlier, last) => id == last or earlier.has(id)
  }
}

pub fn Bundle.of(take mail: List<MailId>) -> Bundle {
  claim every id: MailId { result.has(id) == (old mail).has(id) }

  :listed(Frozen.of(mail))
}

pub fn Bundle.add(edit self, added: MailId) {
  claim every id: MailId { @has(id) == (id == added or (old self).has(id)) }

  self = :extended(Frozen.of(self), added)
}

// Returns its messages, in the order that they went in.
pub fn Bundle.list(self) -> List<MailId> {
  claim every id: MailId { result.has(id) == @has(id) }

  var rest = self, added = List<MailId>()
  loop {
    invariant every id: MailId { @has(id) == (rest.has(id) or added.has(id)) }

    match rest {
      :listed(mail) => return mail.value + added.reversed()
      :extended(earlier, last) => {
        added.push(last)
        rest = earlier.value
      }
    }
  }
}
