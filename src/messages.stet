// The nodes, and what they send each other. The network may lose, repeat and reorder any of it.

import ./names { RecordId, ServerId, Stage }

pub type Node = coordinator | name_server(ServerId)

pub data Version { record: RecordId, stage: Stage }

pub type Message =
  | update(List<Version>)               // To a name server: publish these.
  | published(ServerId, List<Version>)  // To the coordinator: these, or later ones, are published.

pub data Envelope { to: Node, message: Message }
