// Looks names up as visitors do, through caches that keep each answer for all of its lifetime.
// A lookup takes no time.

import random
import ./name_server { NameServer }
import ./names { Names, RecordId, ServerId }
import ./times { Seconds, Time }

pub type Machine = old_machine | new_machine

// Whose cache an answer is in. A name server has one for the targets of its flat aliases.
pub type Asker = provider(Size) | name_server(ServerId)

type Answer = address(Machine) | name(RecordId)
type Remembered { answer: Answer, expires: Time }

pub type Resolvers {
  names: Names,
  rng: random.Rng,
  caches: Map<(Asker, RecordId), Remembered> = Map(),
}

pub fn Resolvers.new(take names: Names, take rng: random.Rng) -> Resolvers {
  Resolvers { names, rng }
}

// Returns none if it needs a record whose servers are all down.
pub fn Resolvers.look_up(
  edit self,
  provider: Size,
  name: RecordId,
  servers: [NameServer],
  is_up: fn(ServerId) -> Bool,
  now: Time,
) -> Machine? {
  var asker = Asker.provider(provider), id = name

  // The flat aliases on the way, whose answers are only known at the end of the chain.
  var waiting = List<(Asker, RecordId, Seconds)>()
  loop {
    answer = @recall(asker, id, now) else {
      record = @names.records[id]
      server = try @rng.choice(record.servers.filter(is_up))
      stage = servers[server].stage(id)
      lifetime = if stage is :original { record.lifetime } else { record.short_lifetime }
      machine: Machine = if stage is :switched { :new_machine } else { :old_machine }
      match record.kind {
        :address => @remember(asker, id, :address(machine), now + lifetime)
        :alias(target) => @remember(asker, id, :name(target), now + lifetime)
        :flat_alias(target) => {
          waiting.push((asker, id, lifetime))
          (asker, id) = (:name_server(server), target)
        }
      }

      continue
    }

    match answer {
      :name(target) => id = target
      :address(machine) => {
        for (earlier, alias, lifetime) in waiting {
          @remember(earlier, alias, answer, now + lifetime)
        }

        return machine
      }
    }
  }
}

fn Resolvers.remember(edit self, asker: Asker, id: RecordId, answer: Answer, expires: Time) {
  @caches[(asker, id)] = Remembered { answer, expires }
}

fn Resolvers.recall(self, asker: Asker, id: RecordId, now: Time) -> Answer? {
  remembered = try @caches.get((asker, id))
  if now <= remembered.expires { remembered.answer } else { none }
}

// The number of answers with the old address that could still be used at `now`.
pub fn Resolvers.old_answers(self, now: Time) -> Size {
  @caches.count((_, kept) => kept.answer is :address(:old_machine) and now <= kept.expires)
}
