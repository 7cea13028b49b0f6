// The proof that all the nodes, together, never send anyone to the wrong machine.
//
// The command doesn't run this module. It joins Publishing to Handover, on the same worst network.
// Only the coordinator says `shut_down`, and only the old machine says `moved`.

import ./handover { Handover }
import ./messages { Message, SiteId }
import ./names { RecordId, ServerId }
import ./plan { Plan }
import ./publishing { Publishing }
import ./times { Seconds }

pub type Cutover { dns: Publishing, machines: Handover }
  // Once the old machine is off, nobody is on the way to it, or holds an answer that leads there.
  claim if @machines.source.is_off {
    every name in 0..@dns.coordinator.plan.names.records.size {
      @dns.all_arrive_before(name, @dns.now)
    }
  }
  // Nobody is given the new address, by any of a site's names, before the site is there.
  claim every answer in @dns.answers {
    every id, site in @dns.coordinator.plan.sites {
      if answer.stage is :switched and @dns.coordinator.plan.relies_on(site, answer.record) {
        @machines.destination.hosts(id)
      }
    }
  }
  // Those two hold because the coordinator's facts and its order are true.
  claim every site: SiteId {
    if @dns.coordinator.moved.has(site) { @machines.destination.hosts(site) }
  }
  claim if @machines.source.is_off { @dns.coordinator.is_safe_to_shut_down(@dns.now) }

pub fn Cutover.new(plan: Plan) -> Cutover {
  Cutover { dns: Publishing(plan), machines: Handover(plan.sites.map(site => site.copy_time)) }
}

pub fn Cutover.wait(edit self, length: Seconds) { @dns.wait(length) }

pub fn Cutover.look_up(edit self, record: RecordId, server: ServerId) {
  @dns.look_up(record, server)
}

pub fn Cutover.reach_coordinator(edit self, message: Message) {
  require message is not :published(_, _) or @dns.sent.any(envelope => envelope.message == message)
  require message is not :moved(_) or @machines.sent.any(envelope => envelope.message == message)

  @dns.reach_coordinator(message)
}

pub fn Cutover.reach_old(edit self, message: Message) {
  require message is not :shut_down or @dns.sent.any(envelope => envelope.message == message)
  require message is not :stored(_, _)
    or @machines.sent.any(envelope => envelope.message == message)

  @machines.reach_old(message, @dns.now)
}

pub fn Cutover.reach_new(edit self, message: Message) { @machines.reach_new(message) }

pub fn Cutover.reach_server(edit self, id: ServerId, message: Message) {
  require message is not :update(_) or @dns.sent.any(envelope => envelope.message == message)

  @dns.reach_server(id, message)
}

pub fn Cutover.coordinator_turn(edit self) { @dns.coordinator_turn() }
pub fn Cutover.server_turn(edit self, id: ServerId) { @dns.server_turn(id) }
pub fn Cutover.old_machine_turn(edit self) { @machines.old_machine_turn(@dns.now) }

pub fn Cutover.crash_server(edit self, id: ServerId) { @dns.crash_server(id) }
pub fn Cutover.crash_old(edit self) { @machines.crash_old() }
