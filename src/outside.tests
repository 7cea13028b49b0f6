import ./messages { Version }
import ./plan_file

const servers: List<NameServer> = [NameServer(0, 0)]

fn outside_of(site_names: Str) -> Outside {
  text = "name-server ns\naddress a lifetime=1h on=ns\nsite s {site_names} move=0s"
  Outside(plan_file.parse(text), random.new(1), random.new(2))
}

// Returns each request up to `limit`, with its time.
fn Outside.requests(edit self, limit: Time) -> List<(Time, Message)> {
  var requests = List<(Time, Message)>()
  while @next_time() is some(at) and at <= limit {
    if @act(servers, _ => true) is some(envelope) { requests.push((at, envelope.message)) }
  }

  requests
}

test "a site with no mail name gets only visits, about as often as planned" {
  var outside = outside_of("web=a")
  requests = outside.requests(10 * times.day)
  expect requests.all(((_, message)) => message is :visit(0, _))
  expect 1340 < requests.size < 1540
}

test "a message is sent again, ever more slowly, until it's accepted" {
  var outside = outside_of("mail=a")
  start = outside.next_time() else panic("there's mail")
  tries = outside.requests(start + 3600).filter(((_, message)) => message == :mail(0, 0))
  expect tries.map(((at, _)) => at - start) == [0, 300, 900, 2100]

  outside.receive(:accepted(0, 0))
  expect outside.requests(times.day).all(((_, message)) => message != :mail(0, 0))
}

// Returns the machines that visits and mail go to, when ns1 has switched its records and ns0
// hasn't.
fn machines_reached(site_names: Str) -> (Set<Node>, Set<Node>) {
  text = """
    name-server ns0
    name-server ns1
    address waiting lifetime=1s on=ns0
    address switched lifetime=1s on=ns1
    address split lifetime=1s on=ns0,ns1
    site s {site_names} move=0s
    """

  var ahead = NameServer(1, 0)
  _ = ahead.receive(:update([1, 2].map(id => Version { record: id, stage: :switched })), 0)
  _ = ahead.take_turn(0)

  var outside = Outside(plan_file.parse(text), random.new(1), random.new(2))
  var visited = Set<Node>(), mailed = Set<Node>()
  for _ in 0..500 {
    request = outside.act([NameServer(0, 0), ahead], _ => true) else continue
    if request.message is :visit(_, _) { visited.add(request.to) } else { mailed.add(request.to) }
  }

  (visited, mailed)
}

test "visits use each web name, mail uses each mail name, and both ask each server" {
  old_only = Set.of([Node.old_machine])
  new_only = Set.of([Node.new_machine])
  both = old_only.union(new_only)
  expect machines_reached("web=waiting mail=switched") == (old_only, new_only)
  expect machines_reached("web=waiting,switched mail=waiting,switched") == (both, both)
  expect machines_reached("web=split mail=split") == (both, both)
}
