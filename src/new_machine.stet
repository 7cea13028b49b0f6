// The machine that the sites move to. All that it knows is on disk before it replies.

import ./messages { Envelope, MailId, Message, SiteId }

// `seen` finds a repeat without a search of the mailbox.
type Site { is_installed: Bool = false, mailbox: List<MailId> = [], seen: Set<MailId> = Set() }
  // No message is delivered twice.
  claim every id: MailId {
    @mailbox.count_of(id) == if @seen.has(id) { 1 } else { 0 }
  }

fn Site.deliver(edit self, id: MailId) {
  if @seen.add(id) { @mailbox.push(id) }
}

pub type NewMachine { sites: List<Site> }

pub fn NewMachine.new(site_count: Size) -> NewMachine {
  NewMachine { sites: List.filled(site_count, Site {}) }
}

pub fn NewMachine.mailbox(self, site: SiteId) -> [MailId] { @sites[site].mailbox }

pub spec fn NewMachine.hosts(self, site: SiteId) -> Bool {
  site < @sites.size and @sites[site].is_installed
}

pub spec fn NewMachine.has_once(self, site: SiteId, id: MailId) -> Bool {
  site < @sites.size and @sites[site].mailbox.count_of(id) == 1
}

pub fn NewMachine.receive(edit self, message: Message) -> List<Envelope> {
  // It only acknowledges what it has.
  claim every envelope in result {
    match envelope.message {
      :accepted(site, id) => @has_once(site, id)
      :stored(site, mail) => @hosts(site) and every id in mail { @has_once(site, id) }
      :moved(_) => false
      else => true
    }
  }

  // It keeps what it has.
  claim every site: SiteId {
    if (old self).hosts(site) { @hosts(site) }
  }

  claim every site: SiteId {
    every id: MailId {
      if (old self).has_once(site, id) { @has_once(site, id) }
    }
  }

  // A message only goes into the mailbox that it was sent to.
  claim every site: SiteId {
    every id: MailId {
      if @has_once(site, id) and not (old self).has_once(site, id) {
        message == :mail(site, id)
          or (message is :transfer(sent_to, mail) and sent_to == site and mail.has(id))
      }
    }
  }

  match message {
    :transfer(site, bundle) => {
      mail = bundle.list()
      @sites[site].is_installed = true
      for id in mail { @sites[site].deliver(id) }
      [Envelope { to: :old_machine, message: :stored(site, mail) }]
    }
    :visit(site, _) | :mail(site, _) if not @sites[site].is_installed => {
      [Envelope { to: :outside, message: :no_such_site(site) }]
    }
    :visit(site, id) => [Envelope { to: :outside, message: :page(site, id) }]
    :mail(site, id) => {
      @sites[site].deliver(id)
      [Envelope { to: :outside, message: :accepted(site, id) }]
    }
    else => []
  }
}
