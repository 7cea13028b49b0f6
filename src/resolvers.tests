import ./messages { Version }
import ./names { Stage }
import ./plan_file

const text = """
  name-server ns0
  name-server ns1
  address host lifetime=1000s short=10s on=ns0
  alias www to=host lifetime=5000s on=ns1
  flat-alias apex to=host lifetime=300s on=ns1
  site s web=www,apex move=0s
  """

const host = 0
const www = 1
const apex = 2

type Scene { resolvers: Resolvers, servers: List<NameServer>, down: ServerId? = none }

fn Scene.new() -> Scene {
  Scene {
    resolvers: Resolvers(plan_file.parse(text).names, random.new(1)),
    servers: [NameServer(0, 0), NameServer(1, 0)],
  }
}

fn Scene.publish_host(edit self, stage: Stage) {
  _ = @servers[0].receive(:update([Version { record: host, stage }]), 0)
  _ = @servers[0].take_turn(0)
}

fn Scene.ask(edit self, provider: Size, name: RecordId, now: Time) -> Machine? {
  down = @down
  @resolvers.look_up(provider, name, @servers, server => server != down, now)
}

test "an answer is kept for the lifetime that it was issued with" {
  var scene = Scene()
  expect scene.ask(0, host, 0) == :old_machine
  scene.publish_host(:shortened)
  expect scene.ask(1, host, 0) == :old_machine
  scene.publish_host(:switched)
  expect scene.ask(1, host, 10) == :old_machine and scene.ask(1, host, 11) == :new_machine
  expect scene.resolvers.old_answers(1000) == 1 and scene.resolvers.old_answers(1001) == 0
  expect scene.ask(0, host, 1000) == :old_machine and scene.ask(0, host, 1001) == :new_machine
}

test "an alias leads to the new machine as soon as its target does" {
  var scene = Scene()
  expect scene.ask(0, www, 0) == :old_machine
  scene.publish_host(:switched)
  expect scene.ask(0, www, 1001) == :new_machine
}

test "a flat alias gives an old answer a fresh lifetime" {
  var scene = Scene()
  expect scene.ask(0, apex, 0) == :old_machine
  scene.publish_host(:switched)
  expect scene.ask(1, apex, 1000) == :old_machine
  expect scene.ask(1, apex, 1300) == :old_machine and scene.ask(1, apex, 1301) == :new_machine
}

test "while a name's servers are down, only what's remembered works" {
  var scene = Scene()
  expect scene.ask(0, www, 0) == :old_machine
  scene.down = 1
  expect scene.ask(0, www, 2000) == :old_machine and scene.ask(1, www, 2000) is none
}
