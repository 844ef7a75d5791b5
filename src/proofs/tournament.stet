// Why the best offer at the root is the best message that can be sent anywhere.
part of center

// A message that can be sent is offered to its tower, and each node on its route has room, so it
// passes up that message or a better one.
proof fn nothing_is_overlooked(center: Center, best: Candidate?) {
  require center.is_valid(), center.lineup.is_best_at(root, best)
  claim every key: MessageKey {
    if center.can_send(key) {
      best is some(winner) and winner.rank() <= center.place_in_line(key)
    }
  }

  prove every key: MessageKey {
    every route: List<Text> {
      if center.is_ready(key) and center.leads_to(key.0, route) and center.is_open(route) {
        best is some(winner) and winner.rank() <= center.place_in_line(key)
      }
    }
  } by {
    offer_climbs(center, key, route, route.size - 1)
  }
}

proof fn offer_climbs(center: Center, key: MessageKey, route: [Text], at: Int) {
  require center.is_valid(), center.is_ready(key)
  require center.leads_to(key.0, route), center.is_open(route), 0 <= at < route.size
  decreases at
  claim center.lineup.offer_from(route[at]) is some(offer)
    and offer.to == hop_at(route, at + 1)
    and offer.candidate.rank() <= center.place_in_line(key)

  if at > 0 { offer_climbs(center, key, route, at - 1) }
  prove center.is_current(key.0) and center.is_current(route[at]) and center.has_room(route[at])
}

// The winner's message is ready, and every node on its route has room.
proof fn winner_has_room(center: Center, winner: Candidate, route: [Text]) {
  require center.is_valid(),
    center.lineup.is_best_at(root, winner),
    center.leads_to(winner.message.0, route)
  claim has_way(center, winner, route)

  spec names = center.network.nodes.entries().map(entry => entry.0)

  prove every source: Text {
    if center.lineup.offer_from(source) is some(offer)
        and offer.to == root
        and offer.candidate == winner {
      has_way(center, winner, route)
    }
  } by {
    offer_descends(center, source, winner, route, [], names)
  }
}

spec fn has_way(center: Center, candidate: Candidate, route: [Text]) -> Bool {
  center.is_ready(candidate.message)
    and candidate.rank() == center.place_in_line(candidate.message)
    and center.is_open(route)
}

// Follows an offer down to its phone. `above` is the way so far, and `unvisited` has every other
// node. No route has a node twice, so those run out.
proof fn offer_descends(
  center: Center,
  source: Text,
  winner: Candidate,
  route: [Text],
  above: [Text],
  unvisited: [Text],
) {
  require center.is_valid(), center.leads_to(winner.message.0, route), center.is_open(above)
  require center.lineup.offer_from(source) is some(offer)
    and offer.candidate == winner
    and center.network.is_route(offer.to, above)
  require every name: Text {
    if center.network.nodes.row(name) is not none { above.has(name) or unvisited.has(name) }
  }

  decreases unvisited.size
  claim has_way(center, winner, route)

  if center.network.nodes.row(source) is none {
    route_is_unique(center.network, hop_at(above, 0), above, route)
  } else {
    spec longer = [source] + above
    spec rest = unvisited.filter(name => name != source)

    // This is why the descent ends.
    route_has_no_repeats(center.network, source, longer)
    prove unvisited.has(source)  // So `rest` is shorter.

    prove every child: Text {
      if center.lineup.offer_from(child) is some(made)
          and made.to == source
          and made.candidate == winner {
        has_way(center, winner, route)
      }
    } by {
      offer_descends(center, child, winner, route, longer, rest)
    }
  }
}
