// The tree of shared links and towers. Its root is the message center itself.
import server/store
import ./terms { Capacity, Name, Phone, Rejection }

const max_nodes = 200_000
const max_route_size = 32

// Stands for the message center where a parent is named. No node can have this name.
pub const root = "-"

pub type NodeKind = link | tower
pub data Node { kind: NodeKind, parent: Text, capacity: Capacity }

data NodeIndexes { parent: store.Index<Text> }

NodeIndexes is store.Indexes<Text, Node> {
  fn add_keys(edit self, _name: Text, node: Node) { @parent.add(node.parent) }
}

// A node is never removed, and never changes its kind.
pub type Network {
  pub readonly nodes: store.Table<Text, Node, store.InMemory, NodeIndexes> = store.Table(),
}

pub Network is store.Tables

pub fn Network.new() -> Network { Network {} }

pub spec fn Network.knows(self, name: Str) -> Bool { name == root or @nodes.row(name) is not none }

pub spec fn Network.is_tower(self, name: Str) -> Bool {
  @nodes.row(name) is some(node) and node.kind is :tower
}

// Each node's parent exists, and no node can be taken for the root or for a phone.
pub spec fn Network.is_valid(self) -> Bool {
  @nodes.row(root) is none and every phone: Phone { not @knows(phone) } and every name: Text {
    if @nodes.row(name) is some(node) { @knows(node.parent) }
  }
}

// Whether this is the named node, then its parent, and so on for every link below the root.
pub spec fn Network.is_route(self, name: Str, route: [Text]) -> Bool {
  hop_at(route, 0) == name and every i in 0..route.size {
    route[i] != root and @nodes.row(route[i]) is some(node) and node.parent == hop_at(route, i + 1)
  }
}

pub spec fn hop_at(route: [Text], i: Int) -> Str {
  if 0 <= i < route.size { route[i] } else { root }
}

pub proof fn route_is_unique(network: Network, name: Str, one: [Text], other: [Text]) {
  require network.is_route(name, one), network.is_route(name, other)
  claim one == other
}

// A route that came back to a node would never reach the root.
pub proof fn route_has_no_repeats(network: Network, name: Str, route: [Text]) {
  require network.is_route(name, route)
  claim every j in 0..route.size {
    every i in 0..j { route[i] != route[j] }
  }

  prove every j in 0..route.size {
    every i in 0..j { route[i] != route[j] }
  } by {
    if route[i] == route[j] { route_is_unique(network, route[i], route[i..], route[j..]) }
  }
}

// Looks up a name that's known to be in the network.
pub fn Network.node(self, name: Str) -> Node {
  @nodes.get(name) else panic("a node is never removed")
}

// Returns the node and each link above it, from the bottom up.
pub fn Network.route_to(self, name: Str) -> List<Text> {
  claim @is_route(name, result)

  var route = List<Text>(), hop: Text = name
  while hop != root {
    invariant (if route.size > 0 { route[0] } else { hop }) == name
    invariant every i in 0..route.size {
      route[i] != root
        and @nodes.row(route[i]) is some(node)
        and node.parent == if i + 1 < route.size { route[i + 1] } else { hop }
    }

    route.push(hop)
    hop = @node(hop).parent
  }

  route
}

// Adds a node, or gives one a new parent and capacity.
pub fn Network.place(edit self, name: Name, take node: Node) {
  claim if (old self).is_valid() { @is_valid() }

  @check_place(name, node)
  @nodes.put(name, node)
}

pub fn Network.is_move(self, name: Name, node: Node) -> Bool {
  @nodes.get(name) is some(was) and was.parent != node.parent
}

pub fn Network.check_place(self, name: Name, node: Node) {
  was = @nodes.get(name)
  match was {
    some(existing) => if existing.kind != node.kind { fail Rejection.kind }
    none => if @nodes.size() >= max_nodes { fail Rejection.full }
  }

  if was?.parent != node.parent { @check_parent(name, node.parent) }
}

fn Network.check_parent(self, name: Name, parent: Str) {
  if parent != root {
    above = @nodes.get(parent) else fail Rejection.missing
    if above.kind is :tower { fail Rejection.kind }
  }

  route = @route_to(parent)
  if route.has(name) { fail Rejection.cycle }
  if route.size + @height(name) > max_route_size { fail Rejection.deep }
}

// Counts the nodes on the longest way down from this one, including itself.
fn Network.height(self, name: Str) -> Int {
  children = @nodes.all_with_key(it => it.parent, name).keys()

  // allow(may-not-terminate): `check_parent` rules out cycles, and limits the depth.
  1 + (children.map(child => @height(child)).max() else 0)
}
