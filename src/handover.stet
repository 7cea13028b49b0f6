// The proof that the two machines, together, deliver each accepted message once.
//
// The command doesn't run this module. It joins the real machines by the worst network that there
// could be: whatever was sent may arrive at any later time, any number of times, or never. Anyone
// may also send them anything at any time, except that only the new machine says `stored`.

import ./messages { Envelope, Message }
import ./new_machine { NewMachine }
import ./old_machine { OldMachine }
import ./times { Seconds, Time }

pub type Handover {
  pub readonly source: OldMachine,
  pub readonly destination: NewMachine,
  pub readonly sent: List<Envelope> = [],
}
  // No accepted message is lost. Once the old machine is off, each is in its mailbox exactly once.
  claim every envelope in @sent {
    if envelope.message is :accepted(site, id) {
      @destination.has_once(site, id) or (@source.holds(site, id) and not @source.is_off)
    }
  }
  // No site is forwarded, or reported as moved, before the new machine has it.
  claim every site: messages.SiteId {
    if @source.forwards(site) { @destination.hosts(site) }
  }
  claim every envelope in @sent {
    if envelope.message is :moved(site) { @destination.hosts(site) }
  }
  // A receipt stays true, however late it arrives.
  claim every envelope in @sent {
    if envelope.message is :stored(site, mail) {
      @destination.hosts(site) and every id in mail { @destination.has_once(site, id) }
    }
  }

pub fn Handover.new(copy_times: [Seconds]) -> Handover {
  Handover { source: OldMachine(copy_times), destination: NewMachine(copy_times.size) }
}

pub fn Handover.reach_old(edit self, message: Message, now: Time) {
  require message is not :stored(_, _) or @sent.any(envelope => envelope.message == message)

  @sent += @source.receive(message, now)
}

pub fn Handover.reach_new(edit self, message: Message) { @sent += @destination.receive(message) }
pub fn Handover.old_machine_turn(edit self, now: Time) { @sent += @source.take_turn(now) }
pub fn Handover.crash_old(edit self) { @source.crash() }
