// Finds the best message to send without searching the network. It's a tournament: each phone
// offers its next message to its tower, and each tower or link with room passes its best offer to
// its parent. So the best offer at the root is the best that can be sent anywhere.
import server/store
import ./backlog { MessageKey, kind_of }

// A message that's ready to be sent, and the number of turns that its phone has had of that kind.
pub data Candidate { message: MessageKey, turns: Int }

pub data Offer { to: Text, candidate: Candidate }

data OfferIndexes { rank: store.Index<(Text, Int, Int, Int, Text)> }

OfferIndexes is store.Indexes<Text, Offer> {
  // Notices go first, then the phones that have had the fewest turns, and then older messages.
  fn add_keys(edit self, _source: Text, offer: Offer) {
    (_, priority, id) = offer.candidate.message
    @rank.add((offer.to, priority, offer.candidate.turns, id, tie_break(offer.candidate.message)))
  }
}

// An alert's copies share its id, so they go by their phones. Texts never tie, and save the memory.
fn tie_break(message: MessageKey) -> Text {
  if kind_of(message) is :notice { message.0 } else { "" }
}

// An offer's key is its source, which is a phone or a node. Only a phone begins with a plus.
pub type Lineup { offers: store.Table<Text, Offer, store.Unsaved, OfferIndexes> = store.Table() }

pub Lineup is store.Tables

pub fn Lineup.new() -> Lineup { Lineup {} }

pub spec fn Candidate.rank(self) -> (Int, Int, Int, Text) {
  (@message.1, @turns, @message.2, tie_break(@message))
}

pub spec fn Lineup.offer_from(self, source: Str) -> Offer? { @offers.row(source) }

// Whether `best` is the best of what the node is offered, or is none if it's offered nothing.
pub spec fn Lineup.is_best_at(self, node: Str, best: Candidate?) -> Bool {
  every source: Text {
    if @offer_from(source) is some(offer) and offer.to == node {
      best is some(candidate) and candidate.rank() <= offer.candidate.rank()
    }
  }
    and (best is none or any source: Text {
      @offer_from(source) is some(offer) and offer.to == node and offer.candidate == best
    })
}

pub fn Lineup.best_at(self, node: Str) -> Candidate? {
  claim @is_best_at(node, result)

  @offers.all_by(it => it.rank).under(node).limit(1).values().first()?.candidate
}

pub fn Lineup.size(self) -> Int { @offers.size() }

pub fn Lineup.count_at(self, node: Str) -> Int { @offers.all_by(it => it.rank).under(node).count() }

// Replaces or withdraws a source's offer, and returns the nodes whose best may have changed.
pub fn Lineup.set_offer(edit self, source: Str, offer: Offer?) -> List<Text> {
  claim every other: Text {
    @offer_from(other) == if other == source { offer } else { (old self).offer_from(other) }
  }

  claim every node in result {
    offer?.to == node or (old self).offer_from(source)?.to == node
  }

  claim every node: Text {
    every best: Candidate? {
      if not result.has(node) and (old self).is_best_at(node, best) { @is_best_at(node, best) }
    }
  }

  earlier = @offers.get(source)
  if earlier == offer { return [] }

  var affected = List<Text>()
  if earlier is some(withdrawn) { affected.push(withdrawn.to) }
  match offer {
    some(made) => {
      affected.push_unique(made.to)
      @offers.put(source, made)
    }
    none => @offers.remove(source)
  }

  affected
}
