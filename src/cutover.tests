import ./messages { Envelope }
import ./plan_file

type Site = Int where 0 <= it <= 1
type Mail = Int where 0 <= it <= 3

type Step =
  | wait(u8)
  | look_up
  | mail(Site, Mail)
  | arrive(u8)  // Something that was sent earlier arrives, perhaps again.
  | coordinator_turn
  | server_turn
  | old_machine_turn
  | crash_server
  | crash_old

const text = """
  name-server ns lag=1m
  address host lifetime=5m short=1m on=ns
  alias www to=host lifetime=1d on=ns
  site first web=host move=0s copy=0s
  site second mail=www move=2m copy=1m
  """

fn Cutover.arrive(edit self, envelope: Envelope) {
  match envelope.to {
    :coordinator => @reach_coordinator(envelope.message)
    :name_server(id) => @reach_server(id, envelope.message)
    :old_machine => @reach_old(envelope.message)
    :new_machine => @reach_new(envelope.message)
    :outside => {}
  }
}

// Lets each node do what's due, on a network that works.
fn Cutover.take_turns(edit self) {
  var next_dns = @dns.sent.size, next_machines = @machines.sent.size
  @coordinator_turn()
  @server_turn(0)
  @old_machine_turn()
  while next_dns < @dns.sent.size {
    @arrive(@dns.sent[next_dns])
    next_dns += 1
  }

  while next_machines < @machines.sent.size {
    @arrive(@machines.sent[next_machines])
    next_machines += 1
  }
}

// The claims would hold of nodes that did nothing, so this also shows that they finish.
test "after any muddle, a working network gets the new address out and the old machine off" (
  steps: List<Step>,
) {
  var cutover = Cutover(plan_file.parse(text))
  for step in steps {
    match step {
      :wait(length) => cutover.wait(Int(length))
      :look_up => cutover.look_up(0, 0)
      :mail(site, id) => cutover.reach_old(:mail(site, id))
      :arrive(at) => {
        sent = cutover.dns.sent + cutover.machines.sent
        if not sent.is_empty() { cutover.arrive(sent[Int(at) % sent.size]) }
      }
      :coordinator_turn => cutover.coordinator_turn()
      :server_turn => cutover.server_turn(0)
      :old_machine_turn => cutover.old_machine_turn()
      :crash_server => cutover.crash_server(0)
      :crash_old => cutover.crash_old()
    }
  }

  for _ in 0..15 {
    cutover.take_turns()
    cutover.wait(times.minute)
  }

  cutover.look_up(0, 0)
  expect cutover.dns.answers.last()?.stage == :switched
  expect cutover.machines.source.is_off
}
