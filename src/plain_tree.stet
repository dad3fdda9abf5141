// The plain tree: the form of the context tree that takes one bin at a time. It's slower than the
// quick tree, but it takes any depth and any length of cell, and it can go on once it's full.
//
// Where only one history has ever passed through a node, every node below it would have the same
// counts and make the same prediction. So those aren't stored. The node remembers that history
// instead, and is split when a different one arrives. This saves memory, and changes no prediction.
import ./context_tree { Capacity, Depth, max_depth, max_nodes }
import ./evidence { Evidence }
import ./probability { Probability }

pub type Level = Int where 0 <= it < max_depth

// The root is nobody's child, so its index can stand for a missing one.
pub const root: u32 = 0
const no_child = root

// A child's position is the next older bin: 0 for silence, and 1 for a spike. `only_history` means
// something only while the node has no children.
type Node { evidence: Evidence, children: [u32; 2] = [no_child; 2], only_history: u64 }

// One node on the way from the root to the longest stored context, and what it predicted.
type Visit { node: u32 = root, own: Probability = 1, mixed: Probability = 1 }

// `history` holds the last `depth` bins, with the latest in its lowest bit. `path` is scratch
// space.
pub type PlainTree {
  depth: Depth,
  pub readonly capacity: Capacity,
  nodes: List<Node>,
  history: u64 = 0,
  path: [Visit; max_depth + 1] = [Visit {}; max_depth + 1],
}
  claim 1 <= @nodes.size <= @capacity

pub fn PlainTree.new(depth: Depth, capacity: Capacity = max_nodes) -> PlainTree {
  PlainTree { depth, capacity, nodes: [Node { evidence: Evidence(), only_history: 0 }] }
}

// A full tree adds no more contexts, but goes on learning in the ones that it has.
pub fn PlainTree.is_full(self) -> Bool { @nodes.size + 2 > @capacity }

// Passes the probability of a spike to `observe`, and learns from its answer, which is whether the
// bin has one. The encoder and the decoder both go through here, so they predict alike.
pub inline fn PlainTree.step(edit self, observe: fn(Probability) -> Bool) -> ignorable Bool {
  last = @find_path()
  is_spike = observe(@predict(last))
  @learn(last, is_spike)
  is_spike
}

// Steps until a bin has a spike. Returns how many silent bins came first, or none if all `max_bins`
// were silent.
pub inline fn PlainTree.run(edit self, max_bins: Size, observe: fn(Probability) -> Bool) -> Size? {
  for bin in 0..max_bins {
    if @step(observe) { return bin }
  }

  none
}

// Fills in the path's nodes and their own estimates, and returns the level of the last one. An
// estimate's division is done here so that it overlaps the wait for the next node.
inline fn PlainTree.find_path(edit self) -> Depth {
  // However large the tree has grown, a bin visits one node for each level, and adds at most two.
  claim result <= @depth and @nodes.size <= old @nodes.size + 2 * result

  var node = root, level: Depth = 0
  loop {
    @path[level].node = node
    @path[level].own = @nodes[node].evidence.estimate()
    if level >= @depth { return level }
    child = @nodes[node].children[bin_at(@history, level)]
    node = if child != no_child { child } else { @grow(node, level) else return level }
    level += 1
  }
}

// Gives a node the child that the current history leads to. Returns none if there's no need for
// one, or no room.
fn PlainTree.grow(edit self, parent: u32, level: Level) -> u32? {
  if @is_full() { return none }
  if @nodes[parent].children == [no_child; 2] {
    only_history = @nodes[parent].only_history
    if only_history == @history { return none }

    // Copying the parent whole would make `find_path` copy every node that it passes.
    heir = @attach(parent, level, Node { evidence: @nodes[parent].evidence, only_history })
    if bin_at(only_history, level) == bin_at(@history, level) { return heir }
  }

  @attach(parent, level, Node { evidence: Evidence(), only_history: @history })
}

// Stores a child on the side that its history leads to, and returns its index.
fn PlainTree.attach(edit self, parent: u32, level: Level, child: Node) -> u32 {
  proved require @nodes.size < @capacity

  index = u32(@nodes.size)
  @nodes[parent].children[bin_at(child.only_history, level)] = index
  @nodes.push(child)
  index
}

// Mixes the estimates from the longest context back to the root.
inline fn PlainTree.predict(edit self, last: Depth) -> Probability {
  var mixed = @path[last].own
  for level in reverse 0..last {
    edit visit = @path[level]
    mixed = @nodes[visit.node].evidence.mix(visit.own, mixed)
    visit.mixed = mixed
  }

  mixed
}

inline fn PlainTree.learn(edit self, last: Depth, is_spike: Bool) {
  for visit in @path[..last] {
    edit evidence = @nodes[visit.node].evidence
    evidence.reweigh(visit.own, visit.mixed, is_spike)
    evidence.count(is_spike)
  }

  // The last node had nothing deeper to be weighed against.
  @nodes[@path[last].node].evidence.count(is_spike)
  @history = ((@history <<% 1) | u64(is_spike)) & low_bits(@depth)
}

// Starts to rebuild a tree that has been kept in another form. `add_child` and `end_node` do the
// rest.
pub fn PlainTree.resume(
  depth: Depth,
  capacity: Capacity,
  evidence: Evidence,
  history: u64,
) -> PlainTree {
  var nodes: List<Node> = [Node { evidence, only_history: 0 }]
  nodes.reserve_exact(capacity - 1)
  PlainTree { depth, capacity, nodes, history: history & low_bits(depth) }
}

// `history` is any that has passed through the child. Returns the child's index.
pub fn PlainTree.add_child(
  edit self,
  parent: u32,
  level: Level,
  evidence: Evidence,
  history: u64,
) -> u32 {
  if @nodes.size >= @capacity { panic("a tree is rebuilt only if it fits") }
  @attach(parent, level, Node { evidence, only_history: history })
}

// Call this once all that's below a node has been added. If that's a single node, only one history
// has passed through, and the tree wouldn't have stored it.
pub fn PlainTree.end_node(edit self, node: u32) {
  if @nodes.size != Int(node) + 2 { return }
  @nodes[node] = @nodes[node + 1]
  @nodes.pop()
}

fn bin_at(history: u64, level: Level) -> Int { Int((history >> level) & 1) }

fn low_bits(count: Depth) -> u64 {
  if count == 0 { 0 } else { u64.max_value() >> (64 - count) }
}
