// The proof that the ledger is true to what the name servers really publish.
//
// The command doesn't run this module. It joins the real coordinator and name servers by the worst
// network that there could be: whatever was sent may arrive at any later time, any number of times,
// or never. Anyone may also send them anything at any time, except that only the coordinator says
// `update`, and only a name server says `published`. A coordinator that's down just takes no steps.

import ./coordinator { Coordinator }
import ./ledger { is_confirmed_before }
import ./messages { Envelope, Message }
import ./name_server { NameServer }
import ./names { RecordId, ServerId, Stage }
import ./plan { Plan }
import ./times { Seconds, Time }

// An answer that a server really gave, and the stage of the record that it was publishing then.
pub data Answer { record: RecordId, server: ServerId, issued: Time, stage: Stage }

pub type Publishing {
  pub readonly coordinator: Coordinator,
  pub readonly servers: List<NameServer>,
  pub readonly sent: List<Envelope> = [],
  pub readonly answers: List<Answer> = [],
  pub readonly now: Time = 0,
}
  claim every id, server in @servers { server.id == id }
  // A confirmation stays true, however late it arrives.
  claim every envelope in @sent {
    if envelope.message is :published(id, versions) {
      id < @servers.size and every version in versions { @servers[id].has_published(version) }
    }
  }
  // The ledger is never ahead of a server.
  claim every id, server in @servers {
    every record: RecordId {
      not server.stage(record).is_before(@coordinator.ledger.confirmed(record, id).stage())
    }
  }
  // No answer that's given after the time in the ledger has the long lifetime, or the old address.
  claim every answer in @answers {
    confirmed = @coordinator.ledger.confirmed(answer.record, answer.server)
    answer.issued <= @now
      and not (answer.stage is :original
        and is_confirmed_before(confirmed.shortened, answer.issued))
      and (answer.stage is :switched or not is_confirmed_before(confirmed.switched, answer.issued))
  }
  // No server gives the new address before its time, or before each site that relies on it is
  // reported as moved.
  claim every envelope in @sent {
    if envelope.message is :update(versions) { @coordinator.are_ready(versions, @now) }
  }
  claim every server in @servers {
    every record: RecordId {
      if server.is_switching(record) { @coordinator.may_switch(record, @now) }
    }
  }
  claim every answer in @answers {
    if answer.stage is :switched { @coordinator.may_switch(answer.record, answer.issued) }
  }
  // So nobody is given the new address before the time that was agreed for it.
  claim every answer in @answers {
    every id, record in @coordinator.plan.names.records {
      if answer.record == id and answer.stage is :switched { answer.issued >= record.switch_at }
    }
  }
  // An order to shut down stays safe, however late it arrives.
  claim every envelope in @sent {
    if envelope.message is :shut_down { @coordinator.is_safe_to_shut_down(@now) }
  }

pub fn Publishing.new(plan: Plan) -> Publishing {
  Publishing {
    coordinator: Coordinator(plan),
    servers: List.filled_by(plan.servers.size, id => NameServer(id, plan.servers[id].lag)),
  }
}

pub fn Publishing.wait(edit self, length: Seconds) { @now += length }

// Someone asks a server for a record, and may use the answer for all of its lifetime.
pub fn Publishing.look_up(edit self, record: RecordId, server: ServerId) {
  // An old answer does count, up to its last second, so the proofs below can't hold by leaving it
  // out.
  claim if @coordinator.plan.names.records.get(record) is some(asked)
      and asked.kind is :address
      and asked.servers.has(server) {
    match @servers[server].stage(record) {
      :original => @leads_to_old(record, @now + asked.lifetime)
      :shortened => @leads_to_old(record, @now + asked.short_lifetime)
      :switched => true
    }
  }

  @answers.push(Answer { record, server, issued: @now, stage: @servers[server].stage(record) })
}

pub fn Publishing.reach_coordinator(edit self, message: Message) {
  require message is not :published(_, _) or @sent.any(envelope => envelope.message == message)

  @coordinator.receive(message, @now)
}

pub fn Publishing.reach_server(edit self, id: ServerId, message: Message) {
  require message is not :update(_) or @sent.any(envelope => envelope.message == message)

  @sent += @servers[id].receive(message, @now)
}

pub fn Publishing.coordinator_turn(edit self) { @sent += @coordinator.take_turn(@now) }
pub fn Publishing.server_turn(edit self, id: ServerId) { @sent += @servers[id].take_turn(@now) }
pub fn Publishing.crash_server(edit self, id: ServerId) { @servers[id].crash() }

// Whether the answers that were really given would send someone who uses this name at `time` to the
// old machine. This doesn't read the ledger.
pub spec fn Publishing.leads_to_old(self, id: RecordId, time: Int) -> Bool {
  decreases id

  record = @coordinator.plan.names.records.get(id) else return false
  match record.kind {
    :address => any answer in @answers {
      answer.is_usable(id, record, time) and answer.stage is not :switched
    }
    :alias(target) => @leads_to_old(target, time)
    :flat_alias(target) => any answer in @answers {
      answer.is_usable(id, record, time) and @leads_to_old(target, answer.issued)
    }
  }
}

// Whether this is an answer for the record, from one of its servers, that may be in use at `time`.
pub spec fn Answer.is_usable(self, id: RecordId, record: names.Record, time: Int) -> Bool {
  lifetime = if @stage is :original { record.lifetime } else { record.short_lifetime }
  @record == id and record.servers.has(@server) and @issued <= time <= @issued + lifetime
}

// The ledger allows for every old answer that was really given, along any chain of names.
pub proof fn ledger_covers_answers(publishing: Publishing, id: RecordId, time: Int) {
  decreases id
  claim if publishing.leads_to_old(id, time) {
    publishing.coordinator.ledger.could_lead_to_old(publishing.coordinator.plan.names, id, time)
  }

  if publishing.coordinator.plan.names.records.get(id)?.target() is some(target) {
    ledger_covers_answers(publishing, target, time)
    prove every answer in publishing.answers {
      if publishing.leads_to_old(target, answer.issued) {
        publishing.coordinator.ledger.could_lead_to_old(
          publishing.coordinator.plan.names, target, answer.issued,
        )
      }
    } by {
      ledger_covers_answers(publishing, target, answer.issued)
    }
  }
}

// Whoever sets out by this name, with an old answer that was really given, arrives before `time`.
pub spec fn Publishing.all_arrive_before(self, id: RecordId, time: Time) -> Bool {
  every sets_out: Int {
    if @leads_to_old(id, sets_out) { sets_out + @coordinator.plan.network.delay < time }
  }
}

// A time that's safe by the ledger really is safe.
pub proof fn safe_time_is_true(publishing: Publishing, id: RecordId, safe: Time) {
  about publishing.all_arrive_before(id, safe)
  claim if not publishing.coordinator.could_arrive(id, safe) {
    publishing.all_arrive_before(id, safe)
  }

  prove every sets_out: Int {
    if publishing.leads_to_old(id, sets_out) {
      publishing.coordinator.ledger.could_lead_to_old(
        publishing.coordinator.plan.names, id, sets_out,
      )
    }
  } by {
    ledger_covers_answers(publishing, id, sets_out)
  }
}
