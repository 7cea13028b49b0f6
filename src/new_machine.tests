import ./bundle { Bundle }

fn replies(edit machine: NewMachine, message: Message) -> List<Message> {
  machine.receive(message).map(envelope => envelope.message)
}

test "a site is only served once it has been transferred" {
  var machine = NewMachine(2)
  expect replies(edit machine, :visit(1, 0)) == [:no_such_site(1)]
  expect replies(edit machine, :mail(1, 5)) == [:no_such_site(1)]
  expect replies(edit machine, :transfer(1, Bundle.of([]))) == [:stored(1, [])]
  expect replies(edit machine, :visit(1, 0)) == [:page(1, 0)]
  expect replies(edit machine, :visit(0, 0)) == [:no_such_site(0)]
  expect machine.mailbox(1).is_empty()
}

test "a message that comes by both routes is acknowledged each time, and delivered once" {
  var machine = NewMachine(1)
  expect replies(edit machine, :transfer(0, Bundle.of([5, 6]))) == [:stored(0, [5, 6])]
  expect replies(edit machine, :mail(0, 5)) == [:accepted(0, 5)]
  expect replies(edit machine, :mail(0, 7)) == [:accepted(0, 7)]
  expect replies(edit machine, :transfer(0, Bundle.of([6, 7]))) == [:stored(0, [6, 7])]
  expect machine.mailbox(0) == [5, 6, 7]
}
