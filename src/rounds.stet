// The towers whose phones are still being given their copies of an alert. An area can have too many
// for one change. None of this is saved, since after a restart each phone is reported again.
import server/store
import ./backlog { MessageId }
import ./terms { Phone }

// A tower's phones are taken in order, and those up to `last_phone` are done.
pub data Round { alerts: List<MessageId>, last_phone: Phone? = none }

pub type Rounds { pub readonly by_tower: store.Table<Text, Round, store.Unsaved> = store.Table() }

pub Rounds is store.Tables

pub fn Rounds.new() -> Rounds { Rounds {} }

// A round that's under way there starts again, with these alerts as well as its own.
pub fn Rounds.start(edit self, tower: Str, alerts: [MessageId]) {
  var round = @by_tower.get(tower) else Round { alerts: [] }
  for id in alerts { round.alerts.push_unique(id) }

  round.last_phone = none
  @by_tower.put(tower, round)
}

pub fn Rounds.advance(edit self, tower: Str, last_phone: Phone) {
  _ = @by_tower.update(tower, round => { round.last_phone = last_phone })
}

pub fn Rounds.finish(edit self, tower: Str) { @by_tower.remove(tower) }
