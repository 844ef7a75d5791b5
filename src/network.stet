// The tree of shared links and towers. Its root is the message center itself.
import server/store
import ./terms { Capacity, Name, Rejection }

const max_nodes = 200_000
const max_route_size = 32

// Stands for the message center where a parent is named. No node can have this name.
pub const root = "-"

pub type NodeKind = link | tower
pub data Node { kind: NodeKind, parent: Text, capacity: Capacity }

data NodeIndexes { parent: store.Index<Text> }

NodeIndexes is store.Indexes<Text, Node> {
  fn add_keys(edit self, _name: Text, node: Node) { @parent.add(node.parent) }
}

// A node is never removed, and never changes its kind.
pub type Network {
  pub readonly nodes: store.Table<Text, Node, store.InMemory, NodeIndexes> = store.Table(),
}

pub Network is store.Tables

pub fn Network.new() -> Network { Network {} }

// Looks up a name that's known to be in the network.
pub fn Network.node(self, name: Str) -> Node {
  @nodes.get(name) else panic("a node is never removed")
}

// Returns the node and each link above it, from the bottom up.
pub fn Network.route_to(self, name: Str) -> List<Text> {
  var route = List<Text>(), hop: Text = name
  while hop != root {
    route.push(hop)
    hop = @node(hop).parent
  }

  route
}

// Adds a node, or gives one a new parent and capacity.
pub fn Network.place(edit self, name: Name, take node: Node) {
  was = @nodes.get(name)
  match was {
    some(existing) => if existing.kind != node.kind { fail Rejection.kind }
    none => if @nodes.size() >= max_nodes { fail Rejection.full }
  }

  if was?.parent != node.parent { @check_parent(name, node.parent) }
  @nodes.put(name, node)
}

fn Network.check_parent(self, name: Name, parent: Str) {
  if parent != root {
    above = @nodes.get(parent) else fail Rejection.missing
    if above.kind is :tower { fail Rejection.kind }
  }

  route = @route_to(parent)
  if route.has(name) { fail Rejection.cycle }
  if route.size + @height(name) > max_route_size { fail Rejection.deep }
}

// Counts the nodes on the longest way down from this one, including itself.
fn Network.height(self, name: Str) -> Int {
  children = @nodes.all_with_key(it => it.parent, name).keys()

  // allow(may-not-terminate): `check_parent` rules out cycles, and limits the depth.
  1 + (children.map(child => @height(child)).max() else 0)
}
