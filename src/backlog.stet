// The messages that have yet to be delivered, by recipient.
import server/store
import ./terms { Body, Phone, Sender }

// Ids count from 1, in the order that messages were accepted.
pub type MessageId = Int

// A lower priority goes first. Priorities are saved in keys, so they mustn't be renumbered.
pub table Kind | priority: Int {
  notice       | 0
  text         | 1
}

// A phone's messages sort in the order that it should get them.
pub data MessageKey { phone: Phone, priority: Int, id: MessageId }
pub MessageKey is Ordered

// All of a phone's keys, and no others, lie from its first key through its last.
pub fn first_key(phone: Phone) -> MessageKey {
  MessageKey { phone, priority: Int.min_value(), id: Int.min_value() }
}

pub fn last_key(phone: Phone) -> MessageKey {
  MessageKey { phone, priority: Int.max_value(), id: Int.max_value() }
}

const max_retries = 4

pub type Retries = Int where 0 <= it <= max_retries

pub data Message { kind: Kind, sender: Sender, body: Body, retries_left: Retries = max_retries }

pub type Backlog {
  pub readonly messages: store.Table<MessageKey, Message> = store.Table(),
  // How many turns each phone has had since its queue was last empty.
  turns: store.Table<Phone, Int> = store.Table(),
  pub readonly accepted: Int = 0,
  pub readonly delivered: Int = 0,
  pub readonly abandoned: Int = 0,
}

pub Backlog is store.Tables

pub fn Backlog.new() -> Backlog { Backlog {} }

pub fn Backlog.add(edit self, phone: Phone, take message: Message) -> MessageId {
  @accepted += 1
  @messages.insert(MessageKey { phone, priority: message.kind.priority, id: @accepted }, message)
  @accepted
}

// Returns a phone's messages: its notices and then its texts, each from oldest to newest.
pub fn Backlog.queue_of(self, phone: Phone) -> store.Iter<MessageKey, Message> {
  @messages.all().from(first_key(phone)).through(last_key(phone))
}

pub fn Backlog.next_for(self, phone: Phone) -> MessageKey? {
  @queue_of(phone).limit(1).keys().first()
}

pub fn Backlog.message(self, key: MessageKey) -> Message {
  @messages.get(key) else panic("a message is held for as long as it has a delivery")
}

pub fn Backlog.turns_of(self, phone: Phone) -> Int { @turns.get(phone) else 0 }

pub fn Backlog.count_turn(edit self, phone: Phone) { @turns.put(phone, @turns_of(phone) + 1) }

pub fn Backlog.record_delivery(edit self, key: MessageKey) {
  @delivered += 1
  @remove(key)
}

pub type Fate = kept | abandoned

pub fn Backlog.record_failure(edit self, key: MessageKey) -> Fate {
  message = @message(key)
  if message.retries_left == 0 {
    @abandoned += 1
    @remove(key)
    return :abandoned
  }

  @messages.put(key, Message { ..message, retries_left: message.retries_left - 1 })
  :kept
}

fn Backlog.remove(edit self, key: MessageKey) {
  @messages.remove(key)
  if @next_for(key.phone) is none { @turns.remove(key.phone) }
}
