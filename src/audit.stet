// Checks a run for harm, from what the nodes really did and hold, and not from the coordinator's
// calculation.

import ./messages { MailId }
import ./simulation { Simulation }

pub data Audit {
  accepted: Size = 0,
  delivered: Size = 0,  // Accepted messages that are on the new machine, once.
  held: Size = 0,  // Accepted messages that are only on the old machine, which is still running.
  lost: Size = 0,
  doubled: Size = 0,
  stranded: Size = 0,     // Requests that found the old machine off.
  too_early: Size = 0,    // Requests that found no such site on the new machine.
  old_answers: Size = 0,  // Answers with the old address that outlive the old machine.
}

pub fn Audit.of(run: Simulation) -> Audit {
  var audit = Audit {}
  for site, history in run.history.sites {
    audit.count_mail(
      history.accepted.keys(),
      run.new_machine.mailbox(site),
      run.old_machine.held(site),
      run.old_machine.is_off,
    )

    audit.stranded += history.stranded
    audit.too_early += history.too_early
  }

  if run.shut_down_at is some(at) { audit.old_answers = run.outside.resolvers.old_answers(at) }
  audit
}

// Counts what became of one site's accepted messages. `held` is the old machine's mail for it.
fn Audit.count_mail(
  edit self,
  accepted: [MailId],
  mailbox: [MailId],
  held: Set<MailId>,
  is_old_off: Bool,
) {
  var copies = Map<MailId, Int>()
  for id in mailbox { copies.increment(id) }

  @accepted += accepted.size
  for id in accepted {
    match copies.get(id) {
      some(1) => @delivered += 1
      some(_) => @doubled += 1
      none if not is_old_off and held.has(id) => @held += 1
      none => @lost += 1
    }
  }
}

pub fn Audit.found_harm(self) -> Bool {
  @lost + @doubled + @stranded + @too_early + @old_answers > 0
}
