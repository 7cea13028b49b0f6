// Runs every node on the simulated network, one event at a time.

import random
import ./coordinator { Coordinator }
import ./history { History }
import ./messages { Envelope, Node }
import ./name_server { NameServer }
import ./network { Network }
import ./new_machine { NewMachine }
import ./old_machine { OldMachine }
import ./outages { Outages }
import ./outside { Outside }
import ./plan { Plan }
import ./times { Time, turn_length }

pub type Simulation {
  pub readonly coordinator: Coordinator,
  pub readonly servers: List<NameServer>,
  pub readonly old_machine: OldMachine,
  pub readonly new_machine: NewMachine,
  pub readonly outside: Outside,
  pub readonly network: Network,
  pub readonly history: History,
  outages: Outages,
  next_turn: Time = 0,
  pub readonly now: Time = 0,
  pub readonly shut_down_at: Time? = none,
}

pub fn Simulation.new(plan: Plan, seed: u64) -> Simulation {
  servers = List.filled_by(plan.servers.size, id => NameServer(id, plan.servers[id].lag))
  var outside = Outside(plan, random.stream(seed, 1), random.stream(seed, 2))
  outside.look_up_everything(servers)
  Simulation {
    coordinator: Coordinator(plan),
    servers,
    old_machine: OldMachine(plan.sites.map(site => site.copy_time)),
    new_machine: NewMachine(plan.sites.size),
    outside,
    network: Network(plan.network, random.stream(seed, 0)),
    history: History(plan.sites.size),
    outages: Outages(plan.outages),
  }
}

// Runs until the old machine is off, or until `limit`.
pub fn Simulation.run(edit self, limit: Time) {
  while @step(limit) {}
}

// Handles the next event. Returns false if there's none left.
pub fn Simulation.step(edit self, limit: Time) -> Bool {
  // Whatever is still on the network lands, which shows whether anyone was left stranded.
  if @shut_down_at is not none { return @deliver_by(Int.max_value()) }

  next = min(@next_turn, @outside.next_time() else @next_turn)
  if @deliver_by(min(next, limit)) { return true }
  if next > limit { return false }

  @advance(next)
  if next == @next_turn { @take_turns() } else { @act_outside() }
  true
}

fn Simulation.advance(edit self, now: Time) {
  @now = now
  for node in @outages.advance(now) {
    match node {
      :name_server(id) => @servers[id].crash()
      :old_machine => @old_machine.crash()
      :coordinator | :new_machine | :outside => {}  // These keep nothing that isn't on disk.
    }
  }
}

fn Simulation.take_turns(edit self) {
  @next_turn += turn_length
  if @outages.is_up(:coordinator) { @send(:coordinator, @coordinator.take_turn(@now)) }
  if @outages.is_up(:old_machine) { @send(:old_machine, @old_machine.take_turn(@now)) }
  for id in 0..@servers.size {
    if @outages.is_up(:name_server(id)) {
      confirmations = @servers[id].take_turn(@now)
      @send(:name_server(id), confirmations)
    }
  }
}

fn Simulation.act_outside(edit self) {
  request = @outside.act(@servers, id => @outages.is_up(:name_server(id)))
  if request is some(envelope) { @send(:outside, [envelope]) }
}

// Returns false if no packet arrives by `limit`.
fn Simulation.deliver_by(edit self, limit: Time) -> Bool {
  packet = @network.next_by(limit) else return false
  @advance(packet.arrives)
  if @outages.is_connected(packet.envelope.to) { @deliver(packet.envelope) }
  true
}

fn Simulation.deliver(edit self, envelope: Envelope) {
  replies: List<Envelope> = match envelope.to {
    :coordinator => {
      @coordinator.receive(envelope.message, @now)
      []
    }
    :name_server(id) => @servers[id].receive(envelope.message, @now)
    :old_machine => @old_machine.receive(envelope.message, @now)
    :new_machine => @new_machine.receive(envelope.message)
    :outside => {
      @outside.receive(envelope.message)
      []
    }
  }

  @history.note(envelope, replies, @now)
  @send(envelope.to, replies)
  if @old_machine.is_off and @shut_down_at is none { @shut_down_at = @now }
}

fn Simulation.send(edit self, from: Node, take envelopes: List<Envelope>) {
  if not @outages.is_connected(from) { return }
  for envelope in take envelopes { @network.send(envelope, @now) }
}
