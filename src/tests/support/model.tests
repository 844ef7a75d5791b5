// A slow, plain message center, written from NOTES.md and README.md. It calls none of the real
// one's code, keeps no index, and searches every message to choose each delivery.

pub const quiet_time = 2m

data Attempt {
  id: Int,
  route: List<Text>,
  is_in_flight: Bool,
  is_answered: Bool,
  ends: Moment,
  was_away: Bool = false,   // Whether its phone has ever been anywhere but at its tower.
  was_heard: Bool = false,  // Whether its tower's agent has sent a line during this retry delay.
}

data Held { id: Int, phone: Text, is_notice: Bool, failures: Int = 0, attempt: Attempt? = none }

data Alert {
  area: Text,
  ends: Moment,
  state: Text = "live",
  warned: Set<Text> = Set(),
  delivered: Int = 0,
  abandoned: Int = 0,
}

pub data Model {
  now: Moment = Moment.epoch(),
  parents: Map<Text, Text> = Map(),
  capacities: Map<Text, Int> = Map(),
  allowances: Map<Text, Int> = Map(),
  towers: Map<Text, Text> = Map(),        // By phone.
  turns: Map<(Text, Bool), Int> = Map(),  // By phone, and whether they were for notices.
  last_held: Map<Text, Moment> = Map(),   // When each phone last had a message.
  held: List<Held> = [],
  alerts: Map<Int, Alert> = Map(),
  message_count: Int = 0,
  attempt_count: Int = 0,
  delivered: Int = 0,
  abandoned: Int = 0,
}

pub fn Model.submit(edit self, phone: Str, is_notice: Bool) {
  @message_count += 1
  @held.push(Held { id: @message_count, phone, is_notice })
  @last_held[phone] = @now
}

pub fn Model.alert(edit self, area: Str, time: Duration) {
  @message_count += 1
  @alerts[@message_count] = Alert { area, ends: @now + time }
}

pub fn Model.cancel(edit self, id: Int) {
  if edit @alerts.get(id) is some(alert) and alert.state == "live" { alert.state = "cancelled" }
}

pub fn Model.status(self, id: Int) -> Text {
  alert = @alerts[id]
  held = @held.count(message => message.id == id)
  dropped = alert.warned.size - held - alert.delivered - alert.abandoned
  "OK state={alert.state} held={held} delivered={alert.delivered}"
    + " abandoned={alert.abandoned} dropped={dropped}"
}

fn Model.is_below(self, node: Str, area: Str) -> Bool {
  node == area or (node != "-" and @is_below(@parents[node], area))
}

// This is called after every step.
pub fn Model.make_and_drop_copies(edit self) {
  for id, alert in copy @alerts {
    if alert.state != "live" {
      @held.retain(message => message.id != id or message.attempt?.is_in_flight == true)
      continue
    }

    for phone, tower in copy @towers {
      if @is_below(tower, alert.area) and @alerts[id].warned.add(phone) {
        @held.push(Held { id, phone, is_notice: true })
        @last_held[phone] = @now
      }
    }
  }
}

pub fn Model.hang_up(edit self, tower: Str) {
  @allowances.swap_remove(tower)
  @towers.retain((_, at) => at != tower)
}

pub fn Model.call_in(edit self, tower: Str) {
  @hang_up(tower)
  @allowances[tower] = 2
}

pub fn Model.lose(edit self, tower: Str, phone: Str) {
  if @towers.get(phone) == tower { @towers.swap_remove(phone) }
}

// This is called for every line that an agent sends.
pub fn Model.hear(edit self, tower: Str) {
  for edit message in @held {
    edit attempt = message.attempt else continue
    if attempt.route[0] == tower and not attempt.is_in_flight { attempt.was_heard = true }
  }
}

fn Model.has_ended(self, id: Int) -> Bool {
  @alerts.get(id) is some(alert) and alert.state != "live"
}

fn Model.abandon(edit self, id: Int) {
  @abandoned += 1
  if edit @alerts.get(id) is some(alert) { alert.abandoned += 1 }
}

// Returns whether the answer is accepted.
pub fn Model.answer(edit self, tower: Str, verb: Str, id: Int) -> Bool {
  at = @held.find_where(message => message.attempt?.id == id) else return false
  attempt = @held[at].attempt else return false
  if attempt.route[0] != tower or attempt.is_answered { return false }

  phone = @held[at].phone
  if attempt.is_in_flight { @turns.increment((phone, @held[at].is_notice)) }
  if verb == "MISS" or (verb == "FAIL" and (attempt.was_away or @has_ended(@held[at].id))) {
    if verb == "MISS" { @lose(tower, phone) }
    @held[at].attempt = none
    return true
  }

  if verb == "ACK" {
    if attempt.is_in_flight and @allowances[tower] < @capacities[tower] { @allowances[tower] += 1 }
    @delivered += 1
    if edit @alerts.get(@held[at].id) is some(alert) { alert.delivered += 1 }
    _ = @held.remove(at)
  } else if @held[at].failures == 4 {
    @abandon(@held[at].id)
    _ = @held.remove(at)
  } else {
    @held[at].failures += 1
    @held[at].attempt = Attempt {
      ..attempt,
      is_in_flight: false,
      is_answered: true,
      ends: @now + 1m,
    }
  }

  true
}

pub fn Model.wait(edit self, time: Duration) {
  @now += time
  for _, edit alert in @alerts {
    if alert.state == "live" and alert.ends <= @now { alert.state = "expired" }
  }

  for message in @held { @last_held[message.phone] = @now }

  @turns.retain(((phone, _), _) => @now - @last_held[phone] < quiet_time)
  ended = @alerts.keys().filter(id => @has_ended(id))
  for edit message in @held {
    attempt = copy message.attempt else continue
    if attempt.ends > @now { continue }

    message.attempt = none
    if attempt.is_in_flight {
      @turns.increment((message.phone, message.is_notice))
      if edit @allowances.get(attempt.route[0]) is some(allowance) {
        allowance = max(allowance / 2, 1)
      }

      message.attempt = Attempt { ..attempt, is_in_flight: false, ends: @now + 1m }
    } else if not attempt.is_answered and not attempt.was_away and not ended.has(message.id) {
      if attempt.was_heard {
        message.failures += 1
      } else {
        message.attempt = Attempt { ..attempt, ends: @now + 1m }
      }
    }
  }

  for message in @held.filter(message => message.failures == 5) { @abandon(message.id) }

  @held.retain(message => message.failures < 5)
}

// This is called after every step.
pub fn Model.look_for_absences(edit self) {
  for edit message in @held {
    edit attempt = message.attempt else continue
    if @towers.get(message.phone) != attempt.route[0] { attempt.was_away = true }
  }
}

// Returns the id of each delivery in flight, with its message's id, its phone and its tower.
pub fn Model.in_flight(self) -> List<(Int, Int, Text, Text)> {
  @held.filter_map(message => {
    attempt = try message.attempt
    if attempt.is_in_flight {
      (attempt.id, message.id, message.phone, attempt.route[0])
    } else {
      none
    }
  })
}

// Returns the way that a message would go, if it can be sent now.
fn Model.open_route(self, message: Held) -> List<Text>? {
  if message.attempt is not none { return none }
  for other in @held {
    if other.phone != message.phone { continue }
    is_ahead = (not other.is_notice, other.id) < (not message.is_notice, message.id)
    if is_ahead or other.attempt?.is_in_flight == true { return none }
  }

  var route = List<Text>(), hop: Text = try @towers.get(message.phone)
  while hop != "-" {
    load = @held.count(
      other => other.attempt is some(sent) and sent.is_in_flight and sent.route.has(hop)
    )
    if load >= @capacities[hop] or (route.is_empty() and load >= @allowances[hop]) { return none }
    route.push(hop)
    hop = @parents[hop]
  }

  route
}

pub fn Model.dispatch(edit self) {
  loop {
    ready = @held.filter(message => @open_route(message) is not none)
    best = ready.min_by(message => {
      turns = @turns.get((message.phone, message.is_notice)) else 0
      (not message.is_notice, turns, message.id, message.phone[..])
    }) else return

    route = @open_route(best) else panic("it's ready")
    @attempt_count += 1
    edit chosen = @held.first_where(message => message == best) else panic("it's held")
    chosen.attempt = Attempt {
      id: @attempt_count,
      route,
      is_in_flight: true,
      is_answered: false,
      ends: @now + 30s,
    }
  }
}
