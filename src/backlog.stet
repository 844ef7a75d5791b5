// The messages that have yet to be delivered, by recipient.
import server/store
import ./footprint
import ./terms { Body, Phone, Sender }

// Ids count from 1, in the order that messages were accepted.
pub type MessageId = Int

// A lower priority goes first. Priorities are saved in keys, so they mustn't be renumbered.
pub table Kind | priority: Int {
  notice       | 0
  text         | 1
}

// A message's phone, priority and id, so a phone's messages sort in the order that it should get
// them.
pub type MessageKey = (Phone, Int, MessageId)

pub fn kind_of(key: MessageKey) -> Kind {
  if key.1 == Kind.notice.priority { :notice } else { :text }
}

// A copy of an alert is a notice with that alert's id.
pub fn copy_key(phone: Phone, alert: MessageId) -> MessageKey {
  (phone, Kind.notice.priority, alert)
}

const max_retries = 4

pub type Retries = Int where 0 <= it <= max_retries

pub data Message { kind: Kind, sender: Sender, body: Body, retries_left: Retries = max_retries }

// An agent may split lines on Unicode's own breaks, and take the rest of a body for a delivery.
// This isn't part of `Body`, since older data may have them and still has to load.
pub type NewMessage = Message
  where not it.body.chars.any(char => char is '\u{85}' | '\u{2028}' | '\u{2029}')

data MessageIndexes { memory: store.Index<Int> }  // By priority.

MessageIndexes is store.Indexes<MessageKey, Message> {
  // Texts are left out, since an entry takes as much memory as a short one does.
  fn add_keys(edit self, _key: MessageKey, message: Message) {
    if message.kind is :notice {
      @memory.add_amount(message.kind.priority, footprint.of_notice(message))
    }
  }
}

data QuietIndexes { since: store.Index<Moment> }

QuietIndexes is store.Indexes<Phone, Moment> {
  fn add_keys(edit self, _phone: Phone, since: Moment) { @since.add(since) }
}

pub type Backlog {
  pub readonly messages: store.Table<MessageKey, Message, store.InMemory, MessageIndexes> =
    store.Table(),
  // The copies of alerts are held apart, since they have no sender or body of their own.
  pub readonly copies: store.Table<MessageKey, Retries> = store.Table(),
  text_turns: store.Table<Phone, Int> = store.Table(),
  notice_turns: store.Table<Phone, Int> = store.Table(),
  // A phone is quiet from when its last message goes, until it gets another or is forgotten.
  pub readonly quiet: store.Table<Phone, Moment, store.InMemory, QuietIndexes> = store.Table(),
  pub readonly accepted: Int = 0,
  pub readonly delivered: Int = 0,
  pub readonly abandoned: Int = 0,
}

// In older data, that one table has the turns of both kinds. They count as turns for texts.
pub Backlog is store.Tables { text_turns as "turns" }

pub fn Backlog.new() -> Backlog { Backlog {} }

pub spec fn Backlog.is_valid(self) -> Bool {
  every key: MessageKey {
    if @messages.row(key) is some(message) {
      key.1 == message.kind.priority and key.2 <= @accepted and @quiet.row(key.0) is none
    }
  }
    and every key: MessageKey {
      if @copies.row(key) is not none {
        key.1 == Kind.notice.priority
          and key.2 <= @accepted
          and @quiet.row(key.0) is none
          and @messages.row(key) is none
      }
    }
}

pub spec fn Backlog.holds(self, key: MessageKey) -> Bool {
  @messages.row(key) is not none or @copies.row(key) is not none
}

pub spec fn Backlog.keeps_all_of(self, earlier: Backlog) -> Bool {
  every key: MessageKey {
    if earlier.messages.row(key) is some(message) { @messages.row(key) == message }
  }
}

// Whether each message that's held was held earlier, with the same kind, sender and body.
pub spec fn Backlog.alters_nothing_in(self, earlier: Backlog) -> Bool {
  every key: MessageKey {
    if @messages.row(key) is some(kept) {
      earlier.messages.row(key) is some(was)
        and kept == Message { ..was, retries_left: kept.retries_left }
    }
  }
}

// How many more failures or timeouts it would take to abandon the message.
pub spec fn Backlog.tries_left(self, key: MessageKey) -> Int {
  if @messages.row(key) is some(message) { return message.retries_left + 1 }
  if @copies.row(key) is some(retries_left) { retries_left + 1 } else { 0 }
}

pub fn Backlog.take_id(edit self) -> MessageId {
  @accepted += 1
  @accepted
}

pub fn Backlog.add(edit self, phone: Phone, take message: NewMessage) -> MessageId {
  id = @take_id()
  @quiet.remove(phone)
  @messages.insert((phone, message.kind.priority, id), message)
  id
}

pub fn Backlog.add_copy(edit self, phone: Phone, alert: MessageId) {
  require alert <= @accepted, not @messages.has(copy_key(phone, alert))

  @quiet.remove(phone)
  @copies.insert(copy_key(phone, alert), max_retries)
}

pub fn Backlog.held(self) -> Int { @messages.size() + @copies.size() }

pub fn Backlog.held_for(self, phone: Phone) -> Int {
  @messages.count_under(phone) + @copies.count_under(phone)
}

// Returns the phone's oldest notice, or else its oldest text.
pub fn Backlog.next_for(self, phone: Phone) -> MessageKey? {
  claim if result is some(next) { next.0 == phone and @holds(next) }

  // No message of the phone's is overlooked, or overtaken by a less urgent or a newer one.
  claim every key: MessageKey {
    if key.0 == phone and @holds(key) { result is some(next) and next <= key }
  }

  own = @messages.all().under(phone).limit(1).keys().first()
  alert = @copies.all().under(phone).limit(1).keys().first() else return own
  if own is some(key) and key < alert { key } else { alert }
}

pub fn Backlog.message(self, key: MessageKey) -> Message {
  @messages.get(key) else panic("a message is held for as long as it has a delivery")
}

// Estimates how many bytes the held notices take.
pub fn Backlog.notice_memory(self) -> Int {
  @messages.sum_by(it => it.memory, Kind.notice.priority)
}

pub fn Backlog.record_delivery(edit self, key: MessageKey, now: Moment) {
  @delivered += 1
  @remove(key, now)
}

pub type Fate = kept | abandoned

pub fn Backlog.record_failure(edit self, key: MessageKey, now: Moment) -> Fate {
  own = @messages.get(key)
  retries_left = own?.retries_left else @copies.get(key) else panic("only a held message can fail")
  if retries_left == 0 {
    @abandoned += 1
    @remove(key, now)
    return :abandoned
  }

  match own {
    some(message) => @messages.put(key, Message { ..message, retries_left: retries_left - 1 })
    none => @copies.put(key, retries_left - 1)
  }

  :kept
}

fn Backlog.remove(edit self, key: MessageKey, now: Moment) {
  (phone, _, _) = key
  @messages.remove(key)
  @copies.remove(key)
  if @next_for(phone) is none { @quiet.put(phone, now) }
}

// A phone that has had no turn has nothing to keep through a quiet time.
pub fn Backlog.drop_copy(edit self, key: MessageKey, now: Moment) {
  (phone, _, _) = key
  @copies.remove(key)
  has_turns = @notice_turns.has(phone) or @text_turns.has(phone)
  if has_turns and @next_for(phone) is none { @quiet.put(phone, now) }
}

// ## Turns

pub fn Backlog.turns_of(self, phone: Phone, kind: Kind) -> Int {
  match kind {
    :notice => @notice_turns.get(phone) else 0
    :text => @text_turns.get(phone) else 0
  }
}

// The turns that the message's phone has had of its kind.
pub fn Backlog.turns_for(self, key: MessageKey) -> Int { @turns_of(key.0, kind_of(key)) }

pub fn Backlog.count_turn(edit self, key: MessageKey) {
  turns = @turns_for(key) + 1
  match kind_of(key) {
    :notice => @notice_turns.put(key.0, turns)
    :text => @text_turns.put(key.0, turns)
  }
}

// Whether every phone still has its turns, apart from those that have been quiet since this time.
pub spec fn Backlog.keeps_turns_of(self, earlier: Backlog, time: Moment) -> Bool {
  every key: MessageKey {
    @turns_for(key) >= earlier.turns_for(key)
      or (earlier.quiet.row(key.0) is some(since) and since <= time)
  }
}

// Returns at most `limit` of the phones that have been quiet since this time, longest first.
pub fn Backlog.quiet_since(self, time: Moment, limit: Int) -> List<Phone> {
  @quiet.all_by(it => it.since).through(time).limit(limit).keys()
}

// Returns the quiet phones that are dated in the future, as when the clock is set back.
pub fn Backlog.dated_after(self, now: Moment, limit: Int) -> List<Phone> {
  @quiet.all_by(it => it.since).after(now).limit(limit).keys()
}

pub fn Backlog.restart_quiet(edit self, phone: Phone, now: Moment) {
  _ = @quiet.update(phone, since => { since = now })
}

pub fn Backlog.forget_turns(edit self, phone: Phone) {
  @quiet.remove(phone)
  @text_turns.remove(phone)
  @notice_turns.remove(phone)
}
