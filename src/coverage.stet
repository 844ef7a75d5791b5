// Which towers' agents are connected, and which phones they can reach. None of this is saved, since
// after a restart every agent has to call in and report again.
import server/store
import ./allowance { Allowance }
import ./deliveries { DeliveryId }
import ./terms { Capacity, Phone, Rejection }

const max_phones_per_tower = 50_000

// Tells one connection of a tower's agent from the next.
pub type CallId = Int

pub data Agent {
  call: CallId,
  allowance: Allowance = allowance.initial,
  // The first delivery to time out since its last line. A tower's deliveries time out in order.
  silent_from: DeliveryId? = none,
}

// The tower that last reported a phone as reachable.
data Contact { tower: Text }

data ContactIndexes { tower: store.Index<Text> }

ContactIndexes is store.Indexes<Phone, Contact> {
  fn add_keys(edit self, _phone: Phone, contact: Contact) { @tower.add(contact.tower) }
}

pub type Coverage {
  pub readonly agents: store.Table<Text, Agent, store.Unsaved> = store.Table(),
  contacts: store.Table<Phone, Contact, store.Unsaved, ContactIndexes> = store.Table(),
  // The towers whose contacts are left over from a call that has ended. Their phones aren't
  // reachable, but there may be too many to forget in one change. Only the keys matter.
  pub readonly leftovers: store.Table<Text, Bool, store.Unsaved> = store.Table(),
}

pub Coverage is store.Tables

pub fn Coverage.new() -> Coverage { Coverage {} }

// ## Agents

pub fn Coverage.is_on_call(self, tower: Str, call: CallId) -> Bool {
  @agents.get(tower)?.call == call
}

pub fn Coverage.is_on_any(self, tower: Str, calls: Set<CallId>) -> Bool {
  @agents.get(tower) is some(agent) and calls.has(agent.call)
}

pub fn Coverage.connect(edit self, tower: Str, call: CallId) {
  @agents.insert(tower, Agent { call })
}

pub fn Coverage.disconnect(edit self, tower: Str) {
  claim every phone: Phone {
    was = (old self).tower_of(phone)
    @tower_of(phone) == if was == tower { none } else { was }
  }

  @agents.remove(tower)
  if not @contacts_at(tower, 1).is_empty() { @leftovers.put(tower, true) }
}

// Forgets at most `limit` of a tower's leftover phones, and returns them.
pub fn Coverage.forget(edit self, tower: Str, limit: Int) -> List<Phone> {
  require @leftovers.has(tower)
  claim every phone: Phone { @tower_of(phone) == (old self).tower_of(phone) }
  claim every phone: Phone {
    @contact_of(phone) == if result.has(phone) { none } else { (old self).contact_of(phone) }
  }

  claim @leftovers.differs_only_at(old @leftovers, tower)
  claim @leftovers.row(tower) is not none or every phone: Phone { @contact_of(phone) != tower }

  phones = @contacts_at(tower, limit)
  for phone in phones { @contacts.remove(phone) }

  if @contacts_at(tower, 1).is_empty() { @leftovers.remove(tower) }
  phones
}

pub fn Coverage.allowance_of(self, tower: Str) -> Int { @agents.get(tower)?.allowance else 0 }

pub fn Coverage.record_success(edit self, tower: Str, capacity: Capacity) {
  agent = @agents.get(tower) else panic("only a connected agent can answer")
  @agents.put(tower, Agent {
    ..agent,
    allowance: allowance.after_success(agent.allowance, capacity),
  })
}

pub fn Coverage.record_timeout(edit self, tower: Str, id: DeliveryId) {
  agent = @agents.get(tower) else return  // It has hung up since.
  @agents.put(tower, Agent {
    ..agent,
    allowance: allowance.after_timeout(agent.allowance),
    silent_from: min(agent.silent_from else id, id),
  })
}

pub fn Coverage.record_line(edit self, tower: Str) {
  agent = @agents.get(tower) else return
  if agent.silent_from is not none { @agents.put(tower, Agent { ..agent, silent_from: none }) }
}

// Whether the tower has no agent, or one that's taken to have said nothing since this timeout.
pub spec fn Coverage.is_silent_from(self, tower: Str, id: DeliveryId) -> Bool {
  agent = @agents.row(tower) else return true
  agent.silent_from is some(first) and first <= id
}

// Whether the tower's agent has sent a line since this delivery timed out.
pub fn Coverage.has_heard_since(self, tower: Str, id: DeliveryId) -> Bool {
  agent = @agents.get(tower) else return false
  first = agent.silent_from else return true
  id < first
}

// ## Phones

pub fn Coverage.tower_of(self, phone: Phone) -> Text? {
  tower = try @contact_of(phone)
  if @leftovers.has(tower) { none } else { tower }
}

// The phone may be left over from a call that has ended.
pub fn Coverage.contact_of(self, phone: Phone) -> Text? { @contacts.get(phone)?.tower }

pub fn Coverage.phone_count(self, tower: Str) -> Int {
  if @leftovers.has(tower) { 0 } else { @contact_count(tower) }
}

pub fn Coverage.contact_count(self, tower: Str) -> Int { @contacts.count_by(it => it.tower, tower) }

pub fn Coverage.phones_at(self, tower: Str, limit: Int, after: Phone? = none) -> List<Phone> {
  claim every phone in result { @tower_of(phone) == tower }

  if @leftovers.has(tower) { [] } else { @contacts_at(tower, limit, after) }
}

fn Coverage.contacts_at(self, tower: Str, limit: Int, after: Phone? = none) -> List<Phone> {
  @contacts.all_with_key(it => it.tower, tower).after(after).limit(limit).keys()
}

pub fn Coverage.count_where(self, tower: Str, is_counted: fn(Phone) -> Bool) -> Int {
  require not @leftovers.has(tower)

  var count = 0
  for row in @contacts.all_with_key(it => it.tower, tower) {
    if is_counted(row.key()) { count += 1 }
  }

  count
}

pub fn Coverage.total_contacts(self) -> Int { @contacts.size() }

// Returns the phones that weren't at this tower already.
pub fn Coverage.reach(edit self, tower: Str, phones: [Phone]) -> Set<Phone> {
  require @agents.has(tower), not @leftovers.has(tower)
  claim every phone: Phone {
    if succeeds and phones.has(phone) {
      @tower_of(phone) == tower
    } else {
      @tower_of(phone) == (old self).tower_of(phone)
    }
  }

  claim every phone: Phone {
    if succeeds {
      result.has(phone) == (phones.has(phone) and (old self).tower_of(phone) != tower)
    }
  }

  arrivals = Set.of(phones.filter(phone => @tower_of(phone) != tower))
  if @phone_count(tower) + arrivals.size > max_phones_per_tower { fail Rejection.full }
  for phone in arrivals { @contacts.put(phone, Contact { tower }) }

  arrivals
}

// A tower may report a loss after the phone has moved to another, which changes nothing.
pub fn Coverage.lose(edit self, tower: Str, phone: Phone) {
  if @tower_of(phone) == tower { @contacts.remove(phone) }
}
