// Finds the best message to send without searching the network. It's a tournament: each phone
// offers its next message to its tower, and each tower or link with room passes its best offer to
// its parent. So the best offer at the root is the best that can be sent anywhere.
import server/store
import ./backlog { MessageKey }

// A message that's ready to be sent, and the number of turns that its phone has had.
pub data Candidate { message: MessageKey, turns: Int }

pub data Offer { to: Text, candidate: Candidate }

data OfferIndexes { rank: store.Index<(Text, Int, Int, Int)> }

OfferIndexes is store.Indexes<Text, Offer> {
  // Notices go first, then the phones that have had the fewest turns, and then older messages.
  fn add_keys(edit self, _source: Text, offer: Offer) {
    (_, priority, id) = offer.candidate.message
    @rank.add((offer.to, priority, offer.candidate.turns, id))
  }
}

// An offer's key is its source, which is a phone or a node. Only a phone begins with a plus.
pub type Lineup { offers: store.Table<Text, Offer, store.Unsaved, OfferIndexes> = store.Table() }

pub Lineup is store.Tables

pub fn Lineup.new() -> Lineup { Lineup {} }

pub fn Lineup.best_at(self, node: Str) -> Candidate? {
  @offers.all_by(it => it.rank).under(node).limit(1).values().first()?.candidate
}

// Replaces or withdraws a source's offer, and returns the nodes whose best may have changed.
pub fn Lineup.set_offer(edit self, source: Str, offer: Offer?) -> List<Text> {
  earlier = @offers.get(source)
  if earlier == offer { return [] }

  var affected = List<Text>()
  if earlier is some(withdrawn) { affected.push(withdrawn.to) }
  match offer {
    some(made) => {
      affected.push_unique(made.to)
      @offers.put(source, made)
    }
    none => @offers.remove(source)
  }

  affected
}
