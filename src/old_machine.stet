// The machine that's being given up. It serves each site until the new machine has it, and forwards
// late arrivals after that.

import ./bundle { Bundle }
import ./messages { Envelope, MailId, Message, SiteId }
import ./times { Seconds, Time }

type Phase =
  | serving
  | copying(Time)  // It's still served, and the copy is ready to send at this time.
  | forwarding

// `held` is the mail that was accepted here, and that the new machine hasn't confirmed. It's the
// site's mailbox before the move, and a queue after it.
type Site {
  copy_time: Seconds,
  phase: Phase = :serving,
  held: Set<MailId> = Set(),
  bundled: Bundle? = none,  // `held` as a transfer carries it, kept to send again.
  passed_on_at: Time = 0,
}
  claim if @bundled is some(bundle) {
    every id: MailId { bundle.has(id) == @held.has(id) }
  }

fn Site.hold(edit self, id: MailId) {
  if @held.add(id) and edit @bundled is some(bundle) { bundle.add(id) }
}

fn Site.is_handed_over(self) -> Bool { @phase is :forwarding and @held.is_empty() }

fn Site.let_go(edit self, mail: [MailId], now: Time) {
  claim every id: MailId { @held.has(id) == ((old @held).has(id) and not mail.has(id)) }

  if mail.any(id => @held.has(id)) { @passed_on_at = now }
  for id in mail { @held.swap_remove(id) }
  @bundled = none
}

// Returns all of its mail, which is only gone through again once some has been let go.
fn Site.bundle(edit self) -> Bundle {
  bundle = @bundled else Bundle.of(@held.keys())
  @bundled = bundle
  bundle
}

pub type OldMachine { sites: List<Site>, pub readonly is_off: Bool = false }
  // It's never off while it has a site to serve, or mail to pass on.
  claim if @is_off {
    every site in @sites { site.phase is :forwarding and site.held.is_empty() }
  }

// Takes the time that each site needs to be copied.
pub fn OldMachine.new(copy_times: [Seconds]) -> OldMachine {
  OldMachine { sites: copy_times.map(copy_time => Site { copy_time }) }
}

pub fn OldMachine.is_forwarding(self, site: SiteId) -> Bool { @sites[site].phase is :forwarding }
pub fn OldMachine.held(self, site: SiteId) -> read Set<MailId> { @sites[site].held }
pub fn OldMachine.holds_mail(self) -> Bool { @sites.any(site => not site.held.is_empty()) }

// When it last let go of one of the site's messages, or 0 if it never has.
pub fn OldMachine.passed_on_at(self, site: SiteId) -> Time { @sites[site].passed_on_at }

pub spec fn OldMachine.holds(self, site: SiteId, id: MailId) -> Bool {
  site < @sites.size and @sites[site].held.has(id)
}

pub spec fn OldMachine.forwards(self, site: SiteId) -> Bool {
  site < @sites.size and @sites[site].phase is :forwarding
}

// Both are on or both are off, and they forward the same sites, with the same mail.
pub spec fn OldMachine.has_same_disk(self, other: OldMachine) -> Bool {
  @is_off == other.is_off
    and @sites.size == other.sites.size
    and (every site in 0..@sites.size {
      @sites[site].passed_on_at == other.sites[site].passed_on_at
    })
    and every site: SiteId {
      @forwards(site) == other.forwards(site)
        and every id: MailId { @holds(site, id) == other.holds(site, id) }
    }
}

pub spec fn OldMachine.passes_on_own_mail(self, sent: [Envelope]) -> Bool {
  every envelope in sent {
    match envelope.message {
      :transfer(site, mail) => every id: MailId {
        if mail.has(id) { @holds(site, id) }
      }
      :mail(_, _) => false
      else => true
    }
  }
}

pub fn OldMachine.receive(edit self, message: Message, now: Time) -> List<Envelope> {
  // It holds what it accepts, and only says that a site has moved if it's forwarding it.
  claim every envelope in result {
    match envelope.message {
      :accepted(site, id) => @holds(site, id)
      :moved(site) => @forwards(site)
      :stored(_, _) => false
      else => true
    }
  }

  // It only holds a message, and passes it on, for the site that it was sent to.
  claim @passes_on_own_mail(result)
  claim every site: SiteId {
    every id: MailId {
      if @holds(site, id) and not (old self).holds(site, id) { message == :mail(site, id) }
    }
  }

  // It only lets go of a message or a site when the new machine has stored it.
  claim every site: SiteId {
    every id: MailId {
      if (old self).holds(site, id) and not @holds(site, id) {
        message is :stored(stored_site, mail) and stored_site == site and mail.has(id)
      }
    }
  }

  claim every site: SiteId {
    if @forwards(site) and not (old self).forwards(site) {
      message is :stored(stored_site, _) and stored_site == site
    }
  }

  // It notes the time whenever it lets go of a message, and only then.
  claim every site in 0..@sites.size {
    lets_go = any id: MailId { (old self).holds(site, id) and not @holds(site, id) }
    @passed_on_at(site) == if lets_go { now } else { (old self).passed_on_at(site) }
  }

  // It only goes off when it's told to.
  claim if @is_off { old @is_off or message is :shut_down }

  if @is_off { return [] }

  match message {
    :visit(site, _) if @is_forwarding(site) => [Envelope { to: :new_machine, message }]
    :visit(site, id) => [Envelope { to: :outside, message: :page(site, id) }]
    :mail(site, id) => {
      @sites[site].hold(id)
      receipt = Envelope { to: :outside, message: :accepted(site, id) }
      if @is_forwarding(site) { [receipt, transfer(site, Bundle.of([id]))] } else { [receipt] }
    }
    :move(site) => match @sites[site].phase {
      :serving => {
        @sites[site].phase = :copying(now + @sites[site].copy_time)
        []
      }
      :copying(_) => []
      :forwarding => [Envelope { to: :coordinator, message: :moved(site) }]
    }
    :stored(site, mail) => {
      @sites[site].let_go(mail, now)
      if @is_forwarding(site) { return [] }
      @sites[site].phase = :forwarding
      [Envelope { to: :coordinator, message: :moved(site) }]
    }
    :shut_down => {
      @is_off = @sites.all(site => site.is_handed_over())  // If not, it'll be told again.
      []
    }
    else => []
  }
}

// Sends whatever the new machine should have, and hasn't confirmed.
pub fn OldMachine.take_turn(edit self, now: Time) -> List<Envelope> {
  claim every envelope in result { envelope.message is :transfer(_, _) }
  claim @passes_on_own_mail(result)
  claim @has_same_disk(old self)

  var sent = List<Envelope>()
  for id, edit site in @sites {
    is_due = match site.phase {
      :serving => false
      :copying(ready) => ready <= now
      :forwarding => not site.held.is_empty()
    }

    if is_due { sent.push(transfer(id, site.bundle())) }
  }

  sent
}

// A crash loses the copies that were under way. All else is on disk.
pub fn OldMachine.crash(edit self) {
  claim @has_same_disk(old self)

  for edit site in @sites {
    if site.phase is :copying(_) { site.phase = :serving }
  }
}

fn transfer(site: SiteId, take mail: Bundle) -> Envelope {
  Envelope { to: :new_machine, message: :transfer(site, mail) }
}
