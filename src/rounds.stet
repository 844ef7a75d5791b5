// The towers whose phones are still being given their copies of an alert. An area can have too many
// for one change. None of this is saved, since after a restart each phone is reported again.
import server/store
import ./backlog { MessageId }
import ./terms { Phone }

// A tower's phones are taken in order, and those up to `last_phone` are done. `memory` is the
// bytes that are reserved for the rest.
pub data Round { alerts: List<MessageId>, memory: Size = 0, last_phone: Phone? = none }

data RoundIndexes { memory: store.Index<Int> }  // Every round has the key 0.

RoundIndexes is store.Indexes<Text, Round> {
  fn add_keys(edit self, _tower: Text, round: Round) { @memory.add_amount(0, round.memory) }
}

pub type Rounds {
  pub readonly by_tower: store.Table<Text, Round, store.Unsaved, RoundIndexes> = store.Table(),
}

pub Rounds is store.Tables

pub fn Rounds.new() -> Rounds { Rounds {} }

pub fn Rounds.reserved_memory(self) -> Int { @by_tower.sum_by(it => it.memory, 0) }

// A round that's under way there starts again, with these alerts as well as its own.
pub fn Rounds.start(edit self, tower: Str, take round: Round) {
  if @by_tower.get(tower) is some(earlier) {
    round.memory += earlier.memory
    for id in earlier.alerts { round.alerts.push_unique(id) }
  }

  @by_tower.put(tower, round)
}

pub fn Rounds.advance(edit self, tower: Str, last_phone: Phone, memory_used: Int) {
  _ = @by_tower.update(tower, round => {
    round.last_phone = last_phone
    round.memory -= min(memory_used, round.memory)  // The reserve was only an estimate.
  })
}

pub fn Rounds.finish(edit self, tower: Str) { @by_tower.remove(tower) }
