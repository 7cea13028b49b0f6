import ./plan_file

const servers: List<NameServer> = [NameServer(0, 0)]

fn outside_of(site_names: Str) -> Outside {
  text = "name-server ns\naddress a lifetime=1h on=ns\nsite s {site_names} move=0s"
  Outside(plan_file.parse(text), random.new(1), random.new(2))
}

// Returns each request up to `limit`, with its time.
fn Outside.requests(edit self, limit: Time) -> List<(Time, Message)> {
  var requests = List<(Time, Message)>()
  while @next_time() is some(at) and at <= limit {
    if @act(servers, _ => true) is some(envelope) { requests.push((at, envelope.message)) }
  }

  requests
}

test "a site with no mail name gets only visits, about as often as planned" {
  var outside = outside_of("web=a")
  requests = outside.requests(10 * times.day)
  expect requests.all(((_, message)) => message == :visit(0))
  expect 1340 < requests.size < 1540
}

test "a message is sent again, ever more slowly, until it's accepted" {
  var outside = outside_of("mail=a")
  start = outside.next_time() else panic("there's mail")
  tries = outside.requests(start + 3600).filter(((_, message)) => message == :mail(0, 0))
  expect tries.map(((at, _)) => at - start) == [0, 300, 900, 2100]

  outside.receive(:accepted(0, 0))
  expect outside.requests(times.day).all(((_, message)) => message != :mail(0, 0))
}
