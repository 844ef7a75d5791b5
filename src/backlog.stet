// The messages that have yet to be delivered, by recipient.
import server/store
import ./terms { Body, Phone, Sender }

// Ids count from 1, in the order that messages were accepted.
pub type MessageId = Int

// A lower priority goes first. Priorities are saved in keys, so they mustn't be renumbered.
pub table Kind | priority: Int {
  notice       | 0
  text         | 1
}

// A message's phone, priority and id, so a phone's messages sort in the order that it should get
// them.
pub type MessageKey = (Phone, Int, MessageId)

const max_retries = 4

pub type Retries = Int where 0 <= it <= max_retries

pub data Message { kind: Kind, sender: Sender, body: Body, retries_left: Retries = max_retries }

const message_overhead = 100  // About what a message's keys and other fields take, in bytes.

data MessageIndexes { memory: store.Index<Int> }  // By priority.

MessageIndexes is store.Indexes<MessageKey, Message> {
  // Texts are left out, since an entry takes as much memory as a short one does.
  fn add_keys(edit self, _key: MessageKey, message: Message) {
    if message.kind is :notice {
      size = message_overhead + message.sender.size + message.body.size
      @memory.add_amount(message.kind.priority, size)
    }
  }
}

pub type Backlog {
  pub readonly messages: store.Table<MessageKey, Message, store.InMemory, MessageIndexes> =
    store.Table(),
  // How many turns each phone has had since its queue was last empty.
  turns: store.Table<Phone, Int> = store.Table(),
  pub readonly accepted: Int = 0,
  pub readonly delivered: Int = 0,
  pub readonly abandoned: Int = 0,
}

pub Backlog is store.Tables

pub fn Backlog.new() -> Backlog { Backlog {} }

pub spec fn Backlog.is_valid(self) -> Bool {
  every key: MessageKey {
    if @messages.row(key) is some(message) { key.1 == message.kind.priority and key.2 <= @accepted }
  }
}

pub spec fn Backlog.keeps_all_of(self, earlier: Backlog) -> Bool {
  every key: MessageKey {
    if earlier.messages.row(key) is some(message) { @messages.row(key) == message }
  }
}

// How many more failures it would take to abandon the message.
pub spec fn Backlog.tries_left(self, key: MessageKey) -> Int {
  if @messages.row(key) is some(message) { message.retries_left + 1 } else { 0 }
}

pub fn Backlog.add(edit self, phone: Phone, take message: Message) -> MessageId {
  @accepted += 1
  @messages.insert((phone, message.kind.priority, @accepted), message)
  @accepted
}

// Returns the phone's oldest notice, or else its oldest text.
pub fn Backlog.next_for(self, phone: Phone) -> MessageKey? {
  claim if result is some(next) { next.0 == phone and @messages.row(next) is not none }

  // No message of the phone's is overlooked, or overtaken by a less urgent or a newer one.
  claim every key: MessageKey {
    if key.0 == phone and @messages.row(key) is not none { result is some(next) and next <= key }
  }

  @messages.all().under(phone).limit(1).keys().first()
}

pub fn Backlog.message(self, key: MessageKey) -> Message {
  @messages.get(key) else panic("a message is held for as long as it has a delivery")
}

// Estimates how many bytes the held notices take.
pub fn Backlog.notice_memory(self) -> Int {
  @messages.sum_by(it => it.memory, Kind.notice.priority)
}

pub fn Backlog.turns_of(self, phone: Phone) -> Int { @turns.get(phone) else 0 }

pub fn Backlog.count_turn(edit self, phone: Phone) { @turns.put(phone, @turns_of(phone) + 1) }

pub fn Backlog.record_delivery(edit self, key: MessageKey) {
  @delivered += 1
  @remove(key)
}

pub type Fate = kept | abandoned

pub fn Backlog.record_failure(edit self, key: MessageKey) -> Fate {
  message = @message(key)
  if message.retries_left == 0 {
    @abandoned += 1
    @remove(key)
    return :abandoned
  }

  @messages.put(key, Message { ..message, retries_left: message.retries_left - 1 })
  :kept
}

fn Backlog.remove(edit self, key: MessageKey) {
  (phone, _, _) = key
  @messages.remove(key)
  if @next_for(phone) is none { @turns.remove(phone) }
}
