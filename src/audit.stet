// Checks a run for harm, from what the nodes really did and hold, and not from the coordinator's
// calculation.

import ./messages
import ./simulation { Simulation }

pub data Audit {
  accepted: Size = 0,
  delivered: Size = 0,  // Accepted messages that are on the new machine, once.
  held: Size = 0,  // Accepted messages that are only on the old machine, which is still running.
  lost: Size = 0,
  doubled: Size = 0,
  stranded: Size = 0,     // Requests that found the old machine off.
  too_early: Size = 0,    // Requests that found no such site on the new machine.
  old_answers: Size = 0,  // Answers with the old address that outlive the old machine.
}

pub fn Audit.of(run: Simulation) -> Audit {
  var audit = Audit {}
  for site, history in run.history.sites {
    var copies = Map<messages.MailId, Int>()
    for id in run.new_machine.mailbox(site) { copies.increment(id) }

    audit.accepted += history.accepted.size
    for id in history.accepted {
      match copies.get(id) {
        some(1) => audit.delivered += 1
        some(_) => audit.doubled += 1
        none if not run.old_machine.is_off and run.old_machine.held(site).has(id) => audit.held += 1
        none => audit.lost += 1
      }
    }

    audit.stranded += history.stranded
    audit.too_early += history.too_early
  }

  if run.shut_down_at is some(at) { audit.old_answers = run.outside.resolvers.old_answers(at) }
  audit
}

pub fn Audit.found_harm(self) -> Bool {
  @lost + @doubled + @stranded + @too_early + @old_answers > 0
}
