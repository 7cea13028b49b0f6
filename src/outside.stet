// The rest of the world: visitors, who try once, and mail senders, who try until a machine accepts.
// Each try begins with a lookup, so a repeat may go to the other machine.

import random
import ./messages { Envelope, MailId, Message, Node, SiteId }
import ./name_server { NameServer }
import ./names { RecordId, ServerId }
import ./plan { Gap, Plan }
import ./resolvers { Resolvers }
import ./times { Time }

// The number of internet providers, each of which has a cache that its customers share.
const provider_count = 12

// A sender waits this long before its second try, and twice as long before each one after that.
const first_wait = 5 * times.minute

type Action = visit | write | send_again(id: MailId, waited: Time)
type Errand { at: Time, number: Size, site: SiteId, action: Action }

pub type Outside {
  plan: Plan,
  rng: random.Rng,
  pub readonly resolvers: Resolvers,
  errands: Heap<Errand> = Heap(),
  errand_count: Size = 0,
  got_page: List<Bool> = [],  // For each visit, by its id.
  pub readonly written: Size = 0,
  pub readonly unacknowledged: Set<MailId> = Set(),
}

pub fn Outside.new(plan: Plan, take rng: random.Rng, take lookup_rng: random.Rng) -> Outside {
  var outside = Outside { plan, rng, resolvers: Resolvers(plan.names, lookup_rng) }
  for id, site in plan.sites {
    if not site.web.is_empty() { outside.schedule_soon(0, plan.traffic.visit_gap, id, :visit) }
    if not site.mail.is_empty() { outside.schedule_soon(0, plan.traffic.mail_gap, id, :write) }
  }

  outside
}

// Sets up the worst start: each provider has just been given each name, with its full lifetime.
pub fn Outside.look_up_everything(edit self, servers: [NameServer]) {
  for provider in 0..provider_count {
    for name in 0..@plan.names.records.size {
      _ = @resolvers.look_up(provider, name, servers, _ => true, 0)
    }
  }
}

pub fn Outside.visits(self) -> Size { @got_page.size }
pub fn Outside.pages(self) -> Size { @got_page.count(got => got) }

pub fn Outside.next_time(self) -> Time? { @errands.peek()?.at }

// Does what's due at `next_time`, and returns the request to send, if it comes to that.
pub fn Outside.act(edit self, servers: [NameServer], is_up: fn(ServerId) -> Bool) -> Envelope? {
  errand = @errands.pop(is_earlier) else panic("next_time said that something is due")
  request = try @request(errand)
  site = @plan.sites[errand.site]
  names: [RecordId] = if request is :visit(_, _) { site.web } else { site.mail }
  name = @rng.choice(names) else panic("a site only gets traffic that it has a name for")
  machine = try @resolvers.look_up(@rng.below(provider_count), name, servers, is_up, errand.at)
  to: Node = if machine is :old_machine { :old_machine } else { :new_machine }
  Envelope { to, message: request }
}

pub fn Outside.receive(edit self, message: Message) {
  match message {
    :page(_, id) => @got_page[id] = true
    :accepted(_, id) => _ = @unacknowledged.swap_remove(id)
    else => {}
  }
}

// Returns what the errand asks of a machine, and schedules whatever follows it.
fn Outside.request(edit self, errand: Errand) -> Message? {
  (now, site) = (errand.at, errand.site)
  match errand.action {
    :visit => {
      id = @got_page.size
      @got_page.push(false)
      @schedule_soon(now, @plan.traffic.visit_gap, site, :visit)
      :visit(site, id)
    }
    :write => {
      id = @written
      @written += 1
      @unacknowledged.add(id)
      @schedule_soon(now, @plan.traffic.mail_gap, site, :write)
      @schedule(now + first_wait, site, :send_again(id, first_wait))
      :mail(site, id)
    }
    :send_again(id, waited) => {
      if not @unacknowledged.has(id) { return none }
      @schedule(now + 2 * waited, site, :send_again(id, 2 * waited))
      :mail(site, id)
    }
  }
}

fn Outside.schedule_soon(edit self, now: Time, gap: Gap, site: SiteId, action: Action) {
  at = now + @rng.between(1, 2 * gap - 1)
  @schedule(at, site, action)
}

fn Outside.schedule(edit self, at: Time, site: SiteId, action: Action) {
  @errands.push(Errand { at, number: @errand_count, site, action }, is_earlier)
  @errand_count += 1
}

fn is_earlier(a: Errand, b: Errand) -> Bool { (a.at, a.number) < (b.at, b.number) }
