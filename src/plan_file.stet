// Reads a plan from text. README.md has the format.

import ./messages { Node }
import ./names { Kind, Names, Publishers, Record }
import ./plan { Fault, Outage, Plan, Server, Site }
import ./plan_line { Line, Mistake }
import ./times { minute }

pub data BadPlan { message: Text }

pub fn parse(text: Str) -> Plan {
  var reader = Reader {}
  for index, line_text in text.trim_prefix("\u{feff}").lines() {
    reader.line_number = index + 1
    reader.add(line_text) catch e { fail mistake_on(reader.line_number, e.message) }
  }

  if reader.sites.is_empty() { fail BadPlan { message: "there's no site to move" } }

  Plan {
    servers: reader.servers,
    names: Names { records: reader.records },
    sites: reader.sites,
    network: reader.network else plan.Conditions {},
    traffic: reader.traffic else plan.Traffic {},
    outages: reader.outages,
  }
}

// Refuses a name that no site uses. It was probably left out of a `web=` or a `mail=`, and its
// address would then be switched before that site had moved.
pub fn check_names(plan: Plan) {
  claim succeeds == plan.uses_every_name()

  id = plan.first_unused() else return
  record = plan.names.records[id]
  fail mistake_on(record.line_number, "no site uses the name {record.name}")
}

fn mistake_on(line_number: Size, message: Str) -> BadPlan {
  BadPlan { message: "line {line_number}: {message}" }
}

// The names that have been declared for one kind of thing, each with its position.
type Declared { noun: Text, ids: Map<Text, Size> = Map() }

fn Declared.add(edit self, name: Str) {
  if @ids.has(name) {
    fail Mistake { message: "the {@noun} {name} is declared twice" }
  }

  @ids[name] = @ids.size
}

fn Declared.find(self, name: Str) -> Size {
  @ids.get(name) else fail Mistake { message: "the {@noun} {name} isn't declared above" }
}

fn Declared.find_all(self, names: [Text]) -> List<Size> { names.map(name => @find(name)) }

type Reader {
  line_number: Size = 0,
  servers: List<Server> = [],
  records: List<Record> = [],
  sites: List<Site> = [],
  network: plan.Conditions? = none,
  traffic: plan.Traffic? = none,
  outages: List<Outage> = [],
  server_ids: Declared = Declared { noun: "name server" },
  record_ids: Declared = Declared { noun: "name" },
  site_ids: Declared = Declared { noun: "site" },
}

fn Reader.add(edit self, text: Str) {
  var line = plan_line.parse(text) else return
  match line.keyword {
    "name-server" => @add_server(edit line)
    "address" => @add_record(edit line, :address)
    "alias" => @add_record(edit line, :alias(@target(edit line)))
    "flat-alias" => @add_record(edit line, :flat_alias(@target(edit line)))
    "site" => @add_site(edit line)
    "network" => @set_network(edit line)
    "traffic" => @set_traffic(edit line)
    "crash" => @add_outage(edit line, :crash)
    "cut" => @add_outage(edit line, :cut)
    else => fail Mistake { message: "a line can't begin with {line.keyword}" }
  }

  line.finish()
}

fn Reader.add_server(edit self, edit line: Line) {
  name = line.name()
  if built_in_node(name) is not none { fail Mistake { message: "{name} is another node's name" } }
  @server_ids.add(name)
  @servers.push(Server { name, lag: line.length("lag", 0) })
}

fn Reader.target(self, edit line: Line) -> names.RecordId {
  targets = line.names("to")
  [target] = targets else fail Mistake { message: "to= takes one name" }
  @record_ids.find(target)
}

fn Reader.add_record(edit self, edit line: Line, kind: Kind) {
  name = line.name()
  @record_ids.add(name)
  lifetime = line.length("lifetime")

  // An alias is never shortened, so it has no such setting.
  short_lifetime = if kind is :alias(_) {
    lifetime
  } else {
    line.length("short", min(lifetime, 5 * minute))
  }

  if short_lifetime > lifetime { fail Mistake { message: "short= is longer than lifetime=" } }

  servers = Publishers.of(@server_ids.find_all(line.names("on"))) else panic("a list has a name")

  // Only an address is switched, so no other kind has this setting.
  switch_at = if kind is :address { line.length("switch", 0) } else { 0 }
  @records.push(Record {
    name,
    kind,
    lifetime,
    short_lifetime,
    servers,
    line_number: @line_number,
    switch_at,
  })
}

fn Reader.add_site(edit self, edit line: Line) {
  name = line.name()
  @site_ids.add(name)
  if not line.has("web") and not line.has("mail") {
    fail Mistake { message: "site needs web= or mail=" }
  }

  @sites.push(Site {
    name,
    web: if line.has("web") { @record_ids.find_all(line.names("web")) } else { [] },
    mail: if line.has("mail") { @record_ids.find_all(line.names("mail")) } else { [] },
    move_at: line.length("move"),
    copy_time: line.length("copy", 10 * minute),
  })
}

fn Reader.set_network(edit self, edit line: Line) {
  if @network is not none { fail Mistake { message: "network is given twice" } }
  usual = plan.Conditions {}
  @network = plan.Conditions {
    delay: line.length("delay", usual.delay),
    lose: line.percent("lose", usual.lose),
    repeat: line.percent("repeat", usual.repeat),
  }
}

fn Reader.set_traffic(edit self, edit line: Line) {
  if @traffic is not none { fail Mistake { message: "traffic is given twice" } }
  usual = plan.Traffic {}
  @traffic = plan.Traffic {
    visit_gap: line.gap("visit-every", usual.visit_gap),
    mail_gap: line.gap("mail-every", usual.mail_gap),
  }
}

fn Reader.add_outage(edit self, edit line: Line, fault: Fault) {
  name = line.name()
  @outages.push(Outage {
    fault,
    node: built_in_node(name) else :name_server(@server_ids.find(name)),
    at: line.length("at"),
    length: if line.has("for") { line.length("for") } else { none },
  })
}

table built_in_node(name: Str) -> Node? {
  "coordinator" => :coordinator
  "old-machine" => :old_machine
  "new-machine" => :new_machine
  else          => none
}
