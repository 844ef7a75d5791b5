// The attempts to deliver messages, and the load that they put on the network.
import server/store
import ./backlog { MessageKey, kind_of }
import ./cutoffs { Cutoff, Cutoffs, RetryClock }
import ./footprint
import ./terms { Phone }

// Each attempt has a new id, so an answer to one can't be taken for an answer to the next.
pub type DeliveryId = Int

// Only a delivery in flight loads the network. The others are in their retry delays, and one that
// timed out can still be answered until that ends.
pub type Stage = in_flight | timed_out | failed

pub data Delivery {
  id: DeliveryId,
  tower: Text,
  // The tower and the links that it was sent through. It stays on those if the tower is rerouted.
  route: List<Text>,
  stage: Stage,
  since: Moment,  // When it reached this stage.
  // Whether its phone has since come back to this tower, or turned up at another.
  was_interrupted: Bool = false,
}

pub spec fn Delivery.loads(self, node: Str) -> Bool { @stage is :in_flight and @route.has(node) }

spec fn has_no_repeats(route: [Text]) -> Bool {
  every j in 0..route.size {
    every i in 0..j { route[i] != route[j] }
  }
}

data DeliveryIndexes {
  by_tower: store.Index<(Text, DeliveryId)>,  // Only those that can be answered.
  in_flight: store.Index<DeliveryId>,
  failed_since: store.Index<Moment>,
  timed_out_since: store.Index<Moment>,
  timed_out_at: store.Index<(Text, Moment)>,
  in_flight_at: store.Index<(Text, DeliveryId)>,
  in_flight_through: store.Index<Text>,
  text_memory: store.Index<Int>,  // Every delivery of a text has the key 0.
}

DeliveryIndexes is store.Indexes<MessageKey, Delivery> {
  fn add_keys(edit self, message: MessageKey, delivery: Delivery) {
    claim every key: (Text, DeliveryId) {
      is_added = delivery.stage is not :failed and key == (delivery.tower, delivery.id)
      @by_tower.has(key) == ((old @by_tower).has(key) or is_added)
    }

    claim every node: Text {
      @in_flight_through.has(node) == ((old @in_flight_through).has(node) or delivery.loads(node))
    }

    if delivery.stage is not :failed { @by_tower.add_unique((delivery.tower, delivery.id)) }
    if kind_of(message) is :text { @text_memory.add_amount(0, footprint.of_delivery(delivery)) }
    match delivery.stage {
      :in_flight => {
        @in_flight.add(delivery.id)
        @in_flight_at.add((delivery.tower, delivery.id))
        add_hops(edit @in_flight_through, delivery.route)
      }
      :timed_out => {
        @timed_out_since.add(delivery.since)
        @timed_out_at.add((delivery.tower, delivery.since))
      }
      :failed => @failed_since.add(delivery.since)
    }
  }
}

// A proof can't follow the other indexes if this loop is in `add_keys`.
fn add_hops(edit index: store.Index<Text>, route: [Text]) {
  claim every node: Text {
    index.has(node) == ((old index).has(node) or route.has(node))
  }

  for hop in route { index.add(hop) }
}

// These are saved, since what was sent before a crash may still be on its links after the restart.
pub type Deliveries {
  pub readonly latest: store.Table<MessageKey, Delivery, store.InMemory, DeliveryIndexes> =
    store.Table(),
  loads: store.Table<Text, Size> = store.Table(),
  pub readonly last_id: DeliveryId = 0,
}

pub Deliveries is store.Tables

pub fn Deliveries.new() -> Deliveries { Deliveries {} }

// The message's delivery, if that's in flight.
pub spec fn Deliveries.flight_of(self, message: MessageKey) -> Delivery? {
  if @latest.row(message) is some(sent) and sent.stage is :in_flight { sent } else { none }
}

pub spec fn Deliveries.has_started(self, message: MessageKey, earlier: Deliveries) -> Bool {
  @flight_of(message) is some(sent) and earlier.flight_of(message)?.id != sent.id
}

// Whether the message's delivery is unanswered, and has the tower and the route of this one.
pub spec fn Deliveries.goes_as(self, message: MessageKey, delivery: Delivery) -> Bool {
  @latest.row(message) is some(sent)
    and sent.tower == delivery.tower
    and sent.route == delivery.route
    and sent.stage is not :failed
}

pub fn Deliveries.load_on(self, node: Str) -> Int { @loads.get(node) else 0 }

// Estimates the bytes that texts' deliveries take, whether they're in flight or in retry delays.
pub fn Deliveries.text_memory(self) -> Int { @latest.sum_by(it => it.text_memory, 0) }

// The number of deliveries in flight through a node, of which `loads` is a running total.
pub spec fn Deliveries.true_load(self, node: Str) -> Int {
  @latest.sum(delivery => if delivery.loads(node) { 1 } else { 0 })
}

pub spec fn Deliveries.is_valid(self) -> Bool {
  every node: Text { @load_on(node) == @true_load(node) } and every message: MessageKey {
    if @latest.row(message) is some(sent) { has_no_repeats(sent.route) }
  }
}

// Recounts the load on each node whose deliveries differ from `before`. Inside a change, counting
// is too slow for `load_on` to do it.
pub fn Deliveries.loads_add_up(self, before: Deliveries) -> Bool {
  var nodes = Set<Text>()
  _ = @latest.all_changes(before.latest, (_, earlier, later) => {
    if earlier is some(delivery) { nodes.extend(delivery.route) }
    if later is some(delivery) { nodes.extend(delivery.route) }
    true
  })

  nodes.all(node => @load_on(node) == @latest.count_by(it => it.in_flight_through, node))
}

pub spec fn Deliveries.has_one_at_most(self, phone: Phone) -> Bool {
  every (one, _) in @latest.entries() {
    every (other, _) in @latest.entries() {
      if one.0 == phone and other.0 == phone and one != other {
        @flight_of(one) is none or @flight_of(other) is none
      }
    }
  }
}

pub fn Deliveries.in_flight_to(self, phone: Phone) -> Int {
  claim (result == 0) == every key: MessageKey { key.0 != phone or @flight_of(key) is none }
  claim if @has_one_at_most(phone) { result <= 1 }

  attempts = @latest.all().under(phone).to_list()
  prove every (key, sent) in attempts { key.0 == phone and @latest.row(key) == sent }
  prove every j in 0..attempts.size {
    every i in 0..j { attempts[i].0 != attempts[j].0 }
  }

  prove if @has_one_at_most(phone) {
    every j in 0..attempts.size {
      every i in 0..j {
        attempts[i].1.stage is not :in_flight or attempts[j].1.stage is not :in_flight
      }
    }
  }

  attempts.count(((_, delivery)) => delivery.stage is :in_flight)
}

// Whether the tower may answer for this message, under this id.
pub spec fn Deliveries.awaits(self, message: MessageKey, tower: Str, id: DeliveryId) -> Bool {
  @latest.row(message) is some(sent)
    and sent.tower == tower
    and sent.id == id
    and sent.stage is not :failed
}

// Whether each delivery that can be answered could already be answered earlier.
pub spec fn Deliveries.reopens_nothing(self, earlier: Deliveries) -> Bool {
  every message: MessageKey {
    if @latest.row(message) is some(sent) and sent.stage is not :failed {
      earlier.awaits(message, sent.tower, sent.id)
    }
  }
}

pub fn Deliveries.find(self, tower: Str, id: DeliveryId) -> (MessageKey, Delivery)? {
  claim if result is some((message, delivery)) {
    @latest.row(message) == delivery and @awaits(message, tower, id)
  }

  claim every message: MessageKey {
    if @awaits(message, tower, id) { result is some((found, _)) and found == message }
  }

  @latest.find(it => it.by_tower, (tower, id))
}

// Returns the first delivery in flight that was started at a tower after the given one.
pub fn Deliveries.next_at(self, tower: Str, after: DeliveryId) -> (MessageKey, Delivery)? {
  @latest
    .all_by(it => it.in_flight_at)
    .under(tower)
    .after((tower, after))
    .limit(1)
    .to_list()
    .first()
}

// Returns the towers that have a delivery to time out by this cutoff, or a timeout whose retry
// delay is over.
pub fn Deliveries.towers_due(self, cutoff: Cutoff, retry_delay: Duration) -> Set<Text> {
  timed_out_by = cutoff.at - retry_delay
  var towers = Set<Text>(), tower = ""
  if @latest.all_by(it => it.in_flight).through(cutoff.last_overdue).limit(1).count() == 0
      and @latest.all_by(it => it.timed_out_since).through(timed_out_by).limit(1).count() == 0 {
    return towers
  }

  // This goes a tower at a time, since one whose call is behind may have thousands that are due.
  while @latest.all_by(it => it.by_tower).after(tower).limit(1).values() is [next] {
    tower = next.tower
    if not @in_flight_up_to(tower, cutoff.last_overdue, 1).is_empty()
        or not @timed_out_by(tower, timed_out_by, 1).is_empty() {
      towers.add(tower)
    }
  }

  towers
}

fn Deliveries.in_flight_up_to(
  self,
  tower: Str,
  id: DeliveryId,
  limit: Int,
) -> List<(MessageKey, Delivery)> {
  claim every (message, sent) in result {
    @latest.row(message) == sent
      and sent.stage is :in_flight
      and sent.tower == tower
      and sent.id <= id
  }

  @latest.all_by(it => it.in_flight_at).under(tower).through((tower, id)).limit(limit).to_list()
}

fn Deliveries.timed_out_by(self, tower: Str, time: Moment, limit: Int) -> List<MessageKey> {
  claim every message in result {
    @latest.row(message) is some(sent)
      and sent.stage is :timed_out
      and sent.tower == tower
      and sent.since <= time
  }

  @latest.all_by(it => it.timed_out_at).under(tower).through((tower, time)).limit(limit).keys()
}

pub spec fn Delivery.is_overdue(self, cutoffs: Cutoffs) -> Bool {
  @stage is :in_flight and cutoffs.get(@tower) is some(cutoff) and @id <= cutoff.last_overdue
}

// Returns at most `limit` of the deliveries in flight that are overdue by their towers' cutoffs.
pub fn Deliveries.overdue(self, cutoffs: Cutoffs, limit: Int) -> List<(MessageKey, Delivery)> {
  claim every (message, delivery) in result {
    @latest.row(message) == delivery and delivery.is_overdue(cutoffs)
  }

  var found = List<(MessageKey, Delivery)>()
  for tower, cutoff in cutoffs {
    if found.size >= limit { break }
    found.append(@in_flight_up_to(tower, cutoff.last_overdue, limit - found.size))
  }

  found
}

pub spec fn Delivery.is_past_retry_delay(self, clock: RetryClock) -> Bool {
  @since <= clock.now - clock.delay and match @stage {
    :in_flight => false
    :timed_out => clock.cutoffs.get(@tower) is some(cutoff) and @since <= cutoff.at - clock.delay
    :failed => true
  }
}

// Whether every delivery is as it was, except that some whose retry delays were over are gone, or
// have begun them again.
pub spec fn Deliveries.has_only_ended_retry_delays(
  self,
  earlier: Deliveries,
  clock: RetryClock,
) -> Bool {
  every message: MessageKey {
    if @latest.row(message) != earlier.latest.row(message) {
      earlier.latest.row(message) is some(sent)
        and sent.is_past_retry_delay(clock)
        and (@latest.row(message) is none
          or @latest.row(message) == Delivery { ..sent, since: clock.now })
    }
  }
}

// Returns at most `limit` of the deliveries whose retry delays are over.
pub fn Deliveries.past_retry_delay(self, clock: RetryClock, limit: Int) -> List<MessageKey> {
  claim every message in result {
    @latest.row(message) is some(sent) and sent.is_past_retry_delay(clock)
  }

  failed_by = clock.now - clock.delay
  var found = @latest.all_by(it => it.failed_since).through(failed_by).limit(limit).keys()
  for tower, cutoff in clock.cutoffs {
    if found.size >= limit { break }
    found.append(@timed_out_by(tower, min(cutoff.at, clock.now) - clock.delay, limit - found.size))
  }

  found
}

// Returns the retry delays that are dated in the future, as when the clock is set back.
pub fn Deliveries.dated_after(self, now: Moment, limit: Int) -> List<MessageKey> {
  failed = @latest.all_by(it => it.failed_since).after(now).limit(limit).keys()
  failed + @latest.all_by(it => it.timed_out_since).after(now).limit(limit - failed.size).keys()
}

pub fn Deliveries.start(
  edit self,
  message: MessageKey,
  tower: Str,
  take route: List<Text>,
  now: Moment,
) {
  claim if (old self).is_valid() and has_no_repeats(old route) { @is_valid() }

  @add_load(route, 1)

  @last_id += 1
  @latest.insert(message, Delivery { id: @last_id, tower, route, stage: :in_flight, since: now })
}

// Marks each delivery to these phones, including those that are in their retry delays.
pub fn Deliveries.interrupt(edit self, phones: Set<Phone>) {
  claim if (old self).is_valid() { @is_valid() }
  claim every key: MessageKey { @is_marked_if(phones.has(key.0), key, old self) }
  claim identical(self, Deliveries { ..old self, latest: @latest })

  for phone in phones {
    invariant every key: MessageKey {
      @is_marked_if(phones.has(key.0) and not _rest.has(key.0), key, old self)
    }

    @interrupt_phone(phone)
  }
}

fn Deliveries.interrupt_phone(edit self, phone: Phone) {
  claim if (old self).is_valid() { @is_valid() }
  claim every key: MessageKey { @is_marked_if(key.0 == phone, key, old self) }

  messages = @latest.all().under(phone).keys()
  for done, message in messages {
    invariant every key: MessageKey { @is_marked_if(messages[..done].has(key), key, old self) }

    _ = @latest.update(message, delivery => { delivery.was_interrupted = true })
  }
}

// Whether the message's delivery is as it was, except that it's been marked if it should be.
pub spec fn Deliveries.is_marked_if(
  self,
  should_be: Bool,
  message: MessageKey,
  earlier: Deliveries,
) -> Bool {
  was = earlier.latest.row(message) else return @latest.row(message) is none
  @latest.row(message) == Delivery { ..was, was_interrupted: was.was_interrupted or should_be }
}

pub fn Deliveries.begin_retry_delay(edit self, message: MessageKey, stage: Stage, now: Moment) {
  require stage is not :in_flight
  claim if (old self).is_valid() { @is_valid() }

  @unload(message)
  _ = @latest.update(message, delivery => {
    delivery.stage = stage
    delivery.since = now
  })
}

pub fn Deliveries.end_retry_delay(edit self, message: MessageKey) {
  require @latest.get(message)?.stage != :in_flight
  claim if (old self).is_valid() { @is_valid() }

  @latest.remove(message)
}

pub fn Deliveries.restart_retry_delay(edit self, message: MessageKey, now: Moment) {
  claim if (old self).is_valid() { @is_valid() }

  _ = @latest.update(message, delivery => { delivery.since = now })
}

pub fn Deliveries.remove(edit self, message: MessageKey) {
  claim if (old self).is_valid() { @is_valid() }

  @unload(message)
  @latest.remove(message)
}

fn Deliveries.unload(edit self, message: MessageKey) {
  delivery = @latest.get(message) else panic("only a delivery that was started can end")
  if delivery.stage is :in_flight { @add_load(delivery.route, -1) }
}

fn Deliveries.add_load(edit self, route: [Text], amount: Int) {
  claim every node: Text {
    if has_no_repeats(route) {
      @load_on(node) == (old self).load_on(node) + if route.has(node) { amount } else { 0 }
    }
  }

  for hop in route { @loads.put(hop, @load_on(hop) + amount) }
}
