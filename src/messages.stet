// The nodes, and what they send each other. The network may lose, repeat and reorder any of it.

import ./bundle { Bundle }
import ./names { RecordId, ServerId, Stage }

pub type SiteId = Size   // A position in the plan's list of sites.
pub type VisitId = Size  // Tells a new visit from the network's repeat of one.
pub type MailId = Size   // A message keeps its id each time that it's sent.

pub type Node =
  | coordinator
  | name_server(ServerId)
  | old_machine
  | new_machine
  | outside  // Visitors, and other people's mail servers.

pub data Version { record: RecordId, stage: Stage }

pub type Message =
  | update(List<Version>)  // To a name server: publish these.
  | published(ServerId, List<Version>)  // To the coordinator: these, or later ones, are published.
  | move(SiteId)  // To the old machine: hand this site over.
  | moved(SiteId)  // To the coordinator: the new machine has it.
  | shut_down  // To the old machine: nobody else can be on their way.
  | transfer(SiteId, Bundle)  // To the new machine: host this site, and deliver this mail.
  | stored(SiteId, List<MailId>)  // To the old machine: the site and this mail are on disk.
  | visit(SiteId, VisitId)  // To a machine: show this site.
  | page(SiteId, VisitId)  // To a visitor: here it is.
  | mail(SiteId, MailId)  // To a machine: deliver this.
  | accepted(SiteId, MailId)  // To a sender: it's ours now, so stop sending it.
  | no_such_site(SiteId)  // To a visitor or a sender who came too early.

// Whether this message is the server's word that it publishes the record at this very stage.
pub spec fn Message.confirms(self, server: ServerId, record: RecordId, stage: Stage) -> Bool {
  self is :published(sender, versions)
    and sender == server
    and versions.has(Version { record, stage })
}

pub data Envelope { to: Node, message: Message }
