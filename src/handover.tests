type Site = Int where 0 <= it <= 1
type Mail = Int where 0 <= it <= 3

type Step =
  | mail_old(Site, Mail)
  | mail_new(Site, Mail)
  | move(Site)
  | arrive(u8)  // Something that was sent earlier arrives, perhaps again.
  | turn
  | crash
  | shut_down

fn Handover.arrive(edit self, envelope: Envelope) {
  if envelope.to is :old_machine { @reach_old(envelope.message, 0) }
  if envelope.to is :new_machine { @reach_new(envelope.message) }
}

// The claims would hold of machines that did nothing, so this also shows that they finish.
test "after any muddle, a working network finishes the move with each accepted message once" (
  steps: List<Step>,
) {
  var handover = Handover([0, 0])
  for step in steps {
    match step {
      :mail_old(site, id) => handover.reach_old(:mail(site, id), 0)
      :mail_new(site, id) => handover.reach_new(:mail(site, id))
      :move(site) => handover.reach_old(:move(site), 0)
      :arrive(at) => if not handover.sent.is_empty() {
        handover.arrive(handover.sent[Int(at) % handover.sent.size])
      }
      :turn => handover.old_machine_turn(0)
      :crash => handover.crash_old()
      :shut_down => handover.reach_old(:shut_down, 0)
    }
  }

  var next = handover.sent.size
  for site in 0..2 { handover.reach_old(:move(site), 0) }
  handover.old_machine_turn(0)
  while next < handover.sent.size {
    handover.arrive(handover.sent[next])
    next += 1
  }

  handover.reach_old(:shut_down, 0)
  expect handover.source.is_off
  for site in 0..2 {
    accepted =
      [0, 1, 2, 3].filter(id => handover.sent.any(sent => sent.message == :accepted(site, id)))
    expect handover.destination.mailbox(site).sorted() == accepted
  }
}
