// An observer's record of what happened to each site. No node reads it.

import ./messages { Envelope, MailId, VisitId }
import ./times { Time }

pub data SiteHistory {
  copy_began: Time? = none,
  handed_over: Time? = none,
  accepted: Set<MailId> = Set(),  // Even if the sender never heard so.
  late_visits: Set<VisitId> = Set(),
  late_mail: Set<MailId> = Set(),
  last_late_arrival: Time? = none,
  stranded: Size = 0,   // Requests that found the old machine off.
  too_early: Size = 0,  // Requests that found no such site on the new machine.
}

pub type History { pub readonly sites: List<SiteHistory> }

pub fn History.new(site_count: Size) -> History {
  History { sites: List.filled(site_count, SiteHistory {}) }
}

// Notes a message that reached a node, and what the node sent because of it.
pub fn History.note(edit self, arrival: Envelope, replies: [Envelope], now: Time) {
  if arrival.to is :old_machine {
    match arrival.message {
      :move(site) => @sites[site].copy_began = @sites[site].copy_began else now
      :visit(site, id) => if @sites[site].note_request(replies, now) {
        @sites[site].late_visits.add(id)
      }
      :mail(site, id) => if @sites[site].note_request(replies, now) {
        @sites[site].late_mail.add(id)
      }
      else => {}
    }
  }

  for reply in replies {
    match reply.message {
      :moved(site) => @sites[site].handed_over = @sites[site].handed_over else now
      :accepted(site, id) => _ = @sites[site].accepted.add(id)
      :no_such_site(site) => @sites[site].too_early += 1
      else => {}
    }
  }
}

// Notes a visit, or a message, that reached the old machine. Returns whether it was forwarded.
fn SiteHistory.note_request(edit self, replies: [Envelope], now: Time) -> Bool {
  if replies.is_empty() { @stranded += 1 }
  is_forwarded = replies.any(reply => reply.to is :new_machine)
  if is_forwarded { @last_late_arrival = now }
  is_forwarded
}
