// An observer's record of what happened to each site. No node reads it.

import ./messages { Envelope, MailId, SiteId }
import ./times { Time }

pub data SiteHistory {
  copy_began: Time? = none,
  handed_over: Time? = none,
  accepted: Set<MailId> = Set(),  // Even if the sender never heard so.
  late_visits: Size = 0,
  late_mail: Set<MailId> = Set(),
  last_late_arrival: Time? = none,
  stranded: Size = 0,   // Requests that found the old machine off.
  too_early: Size = 0,  // Requests that found no such site on the new machine.
}

pub type History { pub readonly sites: List<SiteHistory> }

pub fn History.new(site_count: Size) -> History {
  History { sites: List.filled(site_count, SiteHistory {}) }
}

// Notes a message that reached a node, and what the node sent because of it.
pub fn History.note(edit self, arrival: Envelope, replies: [Envelope], now: Time) {
  if arrival.to is :old_machine {
    match arrival.message {
      :move(site) => @sites[site].copy_began = @sites[site].copy_began else now
      :visit(site) => @note_request(site, none, replies, now)
      :mail(site, id) => @note_request(site, id, replies, now)
      else => {}
    }
  }

  for reply in replies {
    match reply.message {
      :moved(site) => @sites[site].handed_over = @sites[site].handed_over else now
      :accepted(site, id) => _ = @sites[site].accepted.add(id)
      :no_such_site(site) => @sites[site].too_early += 1
      else => {}
    }
  }
}

// Notes a visit, or a message, that reached the old machine.
fn History.note_request(edit self, site: SiteId, mail: MailId?, replies: [Envelope], now: Time) {
  edit history = @sites[site]
  if replies.is_empty() { history.stranded += 1 }
  if replies.any(reply => reply.to is :new_machine) {
    history.last_late_arrival = now
    if mail is some(id) { history.late_mail.add(id) } else { history.late_visits += 1 }
  }
}
