// The events that change the network, and which phones its towers reach.
part of center

// ## The network

// Counts the links, the towers and the phones that they have reported.
pub fn Center.network_size(self) -> Int { @network.nodes.size() + @coverage.total_contacts() }

pub fn Center.place(edit self, name: Name, take node: Node) {
  claim @follows_event(old self)
  claim @backlog.keeps_all_of(old @backlog)
  claim every other: Text {
    @network.nodes.row(other)
      == if succeeds and other == name { some(old node) } else { (old @network).nodes.row(other) }
  }

  @network.place(name, node)
  @refresh_node(name)
}

pub fn Center.set_capacity(edit self, name: Name, capacity: Capacity) {
  claim @follows_event(old self)
  claim @backlog.keeps_all_of(old @backlog)
  claim if (old @network).nodes.row(name) is some(was) {
    succeeds and @network.nodes.row(name) == Node { ..was, capacity }
  }

  node = @network.nodes.get(name) else fail Rejection.missing
  @place(name, Node { ..node, capacity })
}

// ## Agents and their phones

// A new call replaces the tower's last one, whose connection may have died without a word.
pub fn Center.call_in(edit self, tower: Name, call: CallId) {
  claim @follows_event(old self)
  claim @backlog.keeps_all_of(old @backlog)
  claim every phone: Phone { fails or @coverage.tower_of(phone) != tower }

  node = @network.nodes.get(tower) else fail Rejection.missing
  if node.kind is not :tower { fail Rejection.kind }
  @disconnect(tower)
  @coverage.connect(tower, call)
  @refresh_node(tower)
}

pub fn Center.hang_up(edit self, tower: Name, call: CallId) {
  claim @follows_event(old self)
  claim @backlog.keeps_all_of(old @backlog)
  claim if (old @coverage).is_on_call(tower, call) {
    every phone: Phone { @coverage.tower_of(phone) != tower }
  }

  if @coverage.is_on_call(tower, call) { @disconnect(tower) }
}

fn Center.disconnect(edit self, tower: Name) {
  claim if @network.is_tower(tower) { @follows_event(old self) }

  @coverage.disconnect(tower)
  @refresh_node(tower)
}

// Forgets at most `limit` of the phones that an ended call left at this tower. The tower can't
// report any until they're all gone.
pub fn Center.forget_phones(edit self, tower: Text, limit: Int) {
  claim @follows_event(old self)
  claim @backlog.keeps_all_of(old @backlog)

  if not @coverage.leftovers.has(tower) { return }

  phones = @coverage.forget(tower, limit)
  prove if (old self).is_valid() { @has_valid_records() }
  prove every source: Text {
    if (old self).is_valid() and source != tower and not phones.any(phone => phone == source) {
      @is_current(source)
    }
  }

  @refresh_phones(phones)
  @refresh_node(tower)
}

// Any line shows that an agent's connection is alive, even one that's refused.
pub fn Center.hear_from(edit self, tower: Name) {
  claim @follows_event(old self)
  claim @backlog.keeps_all_of(old @backlog)

  @coverage.record_line(tower)
}

pub fn Center.reach(edit self, tower: Name, phones: [Phone]) {
  claim @follows_event(old self)
  claim @backlog.keeps_all_of(old @backlog)

  // Reporting a phone where it already is doesn't break its stay, and nor does reporting others.
  claim every key: MessageKey {
    if (old self).has_stayed(key) and @coverage.tower_of(key.0) == (old @coverage).tower_of(key.0) {
      @has_stayed(key)
    }
  }

  claim every phone in phones { fails or @coverage.tower_of(phone) == tower }

  arrivals = @coverage.reach(tower, phones)
  @deliveries.interrupt(arrivals)
  proof stays_current(old self, self)
  prove if (old self).is_valid() { @has_valid_records() }
  prove every source: Text {
    phones.any(phone => phone == source) or @agrees_on(old self, source)
  }

  @refresh_phones(phones)
}

pub fn Center.lose(edit self, tower: Name, phones: [Phone]) {
  claim @follows_event(old self)
  claim @backlog.keeps_all_of(old @backlog)
  claim every phone in phones { @coverage.tower_of(phone) != tower }

  for phone in phones {
    @coverage.lose(tower, phone)
    @refresh_phone(phone)
  }
}
