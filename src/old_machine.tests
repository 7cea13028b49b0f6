fn replies(edit machine: OldMachine, message: Message, now: Time = 0) -> List<Message> {
  machine.receive(message, now).map(envelope => envelope.message)
}

// A machine whose one site has moved.
fn forwarding_machine() -> OldMachine {
  var machine = OldMachine([0])
  _ = machine.receive(:stored(0, []), 0)
  machine
}

test "a site is served while it's copied, and its mailbox goes with it" {
  var machine = OldMachine([100])
  expect replies(edit machine, :mail(0, 1)) == [:accepted(0, 1)]
  expect replies(edit machine, :move(0), 10) == []
  expect replies(edit machine, :move(0), 70) == []
  expect replies(edit machine, :visit(0, 0)) == [:page(0, 0)]
  expect machine.take_turn(109) == []
  expect machine.take_turn(110) == [transfer(0, Bundle.of([1]))]

  // This one just misses the copy, and follows it.
  expect replies(edit machine, :mail(0, 2)) == [:accepted(0, 2)]
  expect replies(edit machine, :stored(0, [1])) == [:moved(0)]
  expect machine.take_turn(170) == [transfer(0, Bundle.of([2]))]
  expect replies(edit machine, :move(0)) == [:moved(0)]
}

test "a crash restarts the copy, and keeps the mail" {
  var machine = OldMachine([100])
  _ = machine.receive(:mail(0, 1), 0)
  _ = machine.receive(:move(0), 0)
  machine.crash()
  expect machine.take_turn(500) == []
  _ = machine.receive(:move(0), 500)
  expect machine.take_turn(599) == [] and machine.take_turn(600) == [transfer(0, Bundle.of([1]))]
}

test "late arrivals are forwarded, and mail is sent until it's confirmed" {
  var machine = forwarding_machine()
  expect machine.receive(:visit(0, 0), 0) == [Envelope { to: :new_machine, message: :visit(0, 0) }]
  expect replies(edit machine, :mail(0, 1)) == [:accepted(0, 1), :transfer(0, Bundle.of([1]))]
  machine.crash()
  expect machine.take_turn(60) == [transfer(0, Bundle.of([1]))]
  expect replies(edit machine, :stored(0, [1])) == []
  expect machine.take_turn(120) == []
}

test "it won't shut down with a site to serve" {
  var machine = OldMachine([0])
  _ = machine.receive(:shut_down, 0)
  expect not machine.is_off
}

test "it shuts down once its mail is passed on, and accepts no more" {
  var machine = forwarding_machine()
  _ = machine.receive(:mail(0, 1), 0)
  _ = machine.receive(:shut_down, 0)
  expect not machine.is_off
  _ = machine.receive(:stored(0, [1]), 0)
  _ = machine.receive(:shut_down, 0)
  expect machine.is_off and replies(edit machine, :mail(0, 2)) == []
}

type Mail = Int where 0 <= it <= 5
type Step = mail(Mail) | stored(List<Mail>) | turn | crash

test "each turn sends just the mail that's still unconfirmed" (steps: List<Step>) {
  var machine = forwarding_machine(), model = List<MailId>()
  for step in steps {
    match step {
      :mail(id) => {
        _ = machine.receive(:mail(0, id), 0)
        model.push_unique(id)
      }
      :stored(mail) => {
        _ = machine.receive(:stored(0, mail.map(id => MailId(id))), 0)
        model.retain(id => not mail.any(stored => stored == id))
      }
      :crash => machine.crash()
      :turn => {
        sent = machine.take_turn(0).flat_map(envelope => {
          :transfer(0, bundle) = envelope.message else panic("a turn only sends transfers")
          bundle.list()
        })

        expect sent.sorted() == model.sorted()
      }
    }
  }
}
