import ./plan_file

type Server = Int where 0 <= it <= 1
type Name = Int where 0 <= it <= 1

type Step =
  | wait(u8)
  | look_up(Name, Server)
  | arrive(u8)  // Something that was sent earlier arrives, perhaps again.
  | site_moves
  | coordinator_turn
  | server_turn(Server)
  | crash(Server)

const text = """
  network delay=0s
  name-server ns0
  name-server ns1 lag=30s
  address host lifetime=100s short=10s on=ns0,ns1
  flat-alias apex to=host lifetime=50s short=5s on=ns0,ns1
  site shop web=apex move=0s
  """

fn Publishing.arrive(edit self, envelope: Envelope) {
  if envelope.to is :coordinator { @reach_coordinator(envelope.message) }
  if envelope.to is :name_server(id) { @reach_server(id, envelope.message) }
}

// Lets each node do what's due, on a network that works.
fn Publishing.take_turns(edit self) {
  var next = @sent.size
  @coordinator_turn()
  for id in 0..@servers.size { @server_turn(id) }
  while next < @sent.size {
    @arrive(@sent[next])
    next += 1
  }
}

fn Publishing.has_ordered_shutdown(self) -> Bool { @sent.any(sent => sent.message is :shut_down) }

// The claims would hold of nodes that did nothing, so this also shows that they finish.
test "after any muddle, a working network gets the address switched and the shutdown ordered" (
  steps: List<Step>,
) {
  var publishing = Publishing(plan_file.parse(text))
  for step in steps {
    match step {
      :wait(length) => publishing.wait(Int(length))
      :look_up(name, server) => publishing.look_up(name, server)
      :arrive(at) => if not publishing.sent.is_empty() {
        publishing.arrive(publishing.sent[Int(at) % publishing.sent.size])
      }
      :site_moves => publishing.reach_coordinator(:moved(0))
      :coordinator_turn => publishing.coordinator_turn()
      :server_turn(server) => publishing.server_turn(server)
      :crash(server) => publishing.crash_server(server)
    }
  }

  // At worst: the slow server's lag, the address's long lifetime, and the flat alias's short one.
  publishing.reach_coordinator(:moved(0))
  for _ in 0..=30 + 100 + 5 + 1 {
    publishing.take_turns()
    publishing.wait(1)
  }

  expect publishing.has_ordered_shutdown()
  expect publishing.servers.all(server => server.stage(0) is :switched)
}

test "an answer has the stage that's published, even if the coordinator hasn't heard of it" {
  var publishing = Publishing(plan_file.parse(text))
  publishing.look_up(0, 0)
  publishing.coordinator_turn()
  publishing.arrive(publishing.sent[0])
  publishing.wait(7)
  publishing.server_turn(0)
  publishing.look_up(0, 0)
  expect publishing.answers == [
    Answer { record: 0, server: 0, issued: 0, stage: :original },
    Answer { record: 0, server: 0, issued: 7, stage: :shortened },
  ]

  expect publishing.coordinator.ledger.confirmed(0, 0).stage() == :original
}
