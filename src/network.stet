// A simulated network, which delays, reorders, loses and repeats messages.

import random
import ./messages { Envelope }
import ./plan { Conditions }
import ./times { Time }

// `number` settles ties, so that a seed always gives the same run.
pub data Packet { arrives: Time, number: Size, envelope: Envelope }

pub type Network {
  conditions: Conditions,
  rng: random.Rng,
  in_flight: Heap<Packet> = Heap(),
  next_number: Size = 0,
  pub readonly sent: Size = 0,
  pub readonly lost: Size = 0,
  pub readonly repeated: Size = 0,
}

pub fn Network.new(conditions: Conditions, take rng: random.Rng) -> Network {
  Network { conditions, rng }
}

pub fn Network.send(edit self, take envelope: Envelope, now: Time) {
  @sent += 1
  if @rng.below(100) < @conditions.lose {
    @lost += 1
    return
  }

  if @rng.below(100) < @conditions.repeat {
    @repeated += 1
    @launch(envelope, now)
  }

  @launch(envelope, now)
}

fn Network.launch(edit self, take envelope: Envelope, now: Time) {
  delay = @conditions.delay
  arrives = now + if @conditions.takes_full_delay { delay } else { @rng.between(0, delay) }
  @in_flight.push(Packet { arrives, number: @next_number, envelope }, is_earlier)
  @next_number += 1
}

// Takes the next packet off the network, unless it arrives after `limit`.
pub fn Network.next_by(edit self, limit: Time) -> Packet? {
  if (try @in_flight.peek()).arrives > limit { return none }
  @in_flight.pop(is_earlier)
}

fn is_earlier(a: Packet, b: Packet) -> Bool { (a.arrives, a.number) < (b.arrives, b.number) }
