// The weighted hierarchy that a treemap shows.

part proofs/tree_proofs

// Refers to a leaf or a group. Use it only with the tree that it came from.
pub type Node = index of Hierarchy.entries

pub type Weight = Int where it >= 0

// A leaf has a weight and no children. A group has no weight of its own.
type Entry { parent: Node?, weight: Weight?, children: List<Node> = [] }

// A tree without its items, which is all that a layout needs. The root comes first, and every other
// node comes after its parent, so no walk over it needs recursion.
pub type Hierarchy { entries: List<Entry> = [], total_weight: Weight = 0 }
  // A node's children come after it, and name it as their parent.
  claim every number, entry in @entries {
    every child in entry.children {
      number < Int(child) < @entries.size
        and @entries[child].parent is some(parent)
        and Int(parent) == number
    }
  }
  claim @total_weight == @entries.sum(entry => entry.weight else 0)
  // Children are listed in the order that they were added.
  claim every entry in @entries { is_ascending(entry.children) }
  // Every node but the root is listed once, by its parent, which is a group.
  claim every number, entry in @entries {
    if entry.parent is some(parent) {
      Int(parent) < number
        and @entries[parent].weight is none
        and @entries[parent].children.count(child => Int(child) == number) == 1
    } else {
      number == 0
    }
  }

// A tree whose leaves have weights. Each node holds an item of the user's, such as a name or an id.
pub type Tree<Item: Owned> { items: List<Item>, internal readonly hierarchy: Hierarchy }
  claim @items.size == @hierarchy.entries.size

pub type WeightError = negative(Int) | total_too_large

WeightError is Shown {
  fn text(self) -> Text {
    match self {
      :negative(weight) => "a weight can't be negative, but one is {weight}"
      :total_too_large => "the weights add up to more than {Int.max_value()}"
    }
  }
}

// Returns a tree that has only its root, which is a group.
pub fn Tree.new(take root: Item) -> Tree<Item> {
  var hierarchy = Hierarchy {}
  _ = hierarchy.add(none, none)
  Tree { items: [root], hierarchy }
}

// Copies the shape of a tree of your own. A node with no children is a leaf, unless `is_group` says
// otherwise, and only leaves are asked for a weight. `item` picks what to keep of each node.
pub fn Tree.of<Item: Owned, Source>(
  root: Source,
  children: fn(Source) -> [Source],
  weight: fn(Source) -> Int,
  item: fn(Source) -> Item,
  is_group: fn(Source) -> Bool = says_nothing,
) -> Tree<Item> fails WeightError {
  var items = List<Item>(), hierarchy = Hierarchy {}
  var waiting = Deque<(Node?, read Source)>()
  waiting.push_back((none, root))
  while waiting.pop_front() is some((parent, source)) {
    below = children(source)
    node = if below.is_empty() and not is_group(source) {
      hierarchy.add_leaf(parent, weight(source))
    } else {
      hierarchy.add(parent, none)
    }

    items.push(item(source))
    for child in below { waiting.push_back((node, child)) }
  }

  Tree { items, hierarchy }
}

// The default for `is_group`, which leaves it to a node's children.
pub fn says_nothing<Source>(_source: Source) -> Bool { false }

// Adds a group as the last child of `parent`.
pub fn Tree.add_group(edit self, parent: Node, take item: Item) -> Node {
  require not @is_leaf(parent)
  claim @hierarchy.adds_one_to(old @hierarchy, result, parent, none)
  claim identical(@items, old @items + [old item])

  @items.push(item)
  @hierarchy.add(parent, none)
}

// Adds a leaf as the last child of `parent`. If its weight is refused, nothing changes.
pub fn Tree.add_leaf(edit self, parent: Node, take item: Item, weight: Int) -> Node
    fails WeightError {
  require not @is_leaf(parent)
  claim fails == not is_acceptable(weight, old @hierarchy.total_weight)
  claim if fails { identical(self, old self) }
  claim if succeeds {
    weight >= 0
      and @hierarchy.adds_one_to(old @hierarchy, result, parent, weight)
      and identical(@items, old @items + [old item])
  }

  leaf = @hierarchy.add_leaf(parent, weight)
  @items.push(item)
  leaf
}

// Gives a leaf a new weight. If that's refused, nothing changes.
pub fn Tree.set_weight(edit self, leaf: Node, weight: Int) fails WeightError {
  require @is_leaf(leaf)
  claim fails == not is_acceptable(weight, old @hierarchy.total_weight - (old @weight(leaf) else 0))
  claim if fails { identical(self, old self) }
  claim if succeeds {
    weight >= 0
      and @hierarchy.reweighs(old @hierarchy, leaf, weight)
      and identical(@items, old @items)
  }

  @hierarchy.set_weight(leaf, weight)
}

pub fn Tree.root(self) -> Node { @hierarchy.root() }

pub fn Tree.item(self, node: Node) -> read Item { @items[Int(node)] }

pub fn Tree.parent(self, node: Node) -> Node? { @hierarchy.entries[node].parent }

// Returns a group's children in the order that they were added. A leaf has none.
pub fn Tree.children(self, node: Node) -> [Node] { @hierarchy.children(node) }

pub fn Tree.is_leaf(self, node: Node) -> Bool { @hierarchy.is_leaf(node) }

// Returns a leaf's weight, or none for a group.
pub fn Tree.weight(self, node: Node) -> Weight? { @hierarchy.entries[node].weight }

// Returns every leaf in a group, however deep, from first to last. For a leaf, that's just itself.
pub fn Tree.leaves(self, node: Node) -> List<Node> {
  var leaves = List<Node>(), waiting: List<Node> = [node]
  while waiting.pop() is some(next) {
    if @is_leaf(next) { leaves.push(next) }
    for _, child in reverse @children(next) { waiting.push(child) }
  }

  leaves
}

pub fn Hierarchy.root(self) -> Node { Node.at(@entries, 0) }

pub fn Hierarchy.children(self, node: Node) -> [Node] { @entries[node].children }

pub fn Hierarchy.is_leaf(self, node: Node) -> Bool { @entries[node].weight is not none }

pub fn Hierarchy.has_group(self, node: Node) -> Bool {
  Int(node) < @entries.size and not @is_leaf(node)
}

// Returns none for the root, and for a node that this tree doesn't have.
pub fn Hierarchy.parent(self, node: Node) -> Node? { (try @entries.get(Int(node))).parent }

pub fn Hierarchy.parents(self) -> List<Node?> { @entries.map(entry => entry.parent) }

// Says whether this tree is one whose nodes had those parents, with at most some nodes added.
pub fn Hierarchy.has_grown_from(self, parents: [Node?]) -> Bool {
  parents.size <= @entries.size and every at, parent in parents { @entries[at].parent == parent }
}

// Returns the weight of each node by its number. A group weighs as much as its leaves.
pub fn Hierarchy.weights(self) -> List<Weight> {
  claim @weighs(result)

  var weights = List<Weight>.filled(@entries.size, 0)
  for number, entry in reverse @entries {
    invariant every done: Node {
      if number <= Int(done) < weights.size { weights[Int(done)] == @weight_of(done) }
    }

    proof weighs_its_parts(self, Node.at(@entries, number))
    weights[number] = entry.weight else entry.children.sum(child => weights[Int(child)])
  }

  weights
}

fn Hierarchy.add(edit self, parent: Node?, weight: Weight?) -> Node {
  require if parent is some(group) {
    Int(group) < @entries.size and not @is_leaf(group)
  } else {
    @entries.is_empty()
  }

  @entries.push(Entry { parent, weight })
  @total_weight += weight else 0
  node = Node.at(@entries, @entries.size - 1)
  if parent is some(group) { @entries[group].children.push(node) }
  node
}

fn Hierarchy.add_leaf(edit self, parent: Node?, weight: Int) -> Node fails WeightError {
  check_weight(weight, @total_weight)
  @add(parent, weight)
}

fn Hierarchy.set_weight(edit self, leaf: Node, weight: Int) fails WeightError {
  previous = @entries[leaf].weight else panic("only a leaf has a weight")
  others = @total_weight - previous
  check_weight(weight, others)
  @total_weight = others + weight
  @entries[leaf].weight = weight
}

// Checks a weight as it comes in. Since the total fits in an Int, so does every group's weight.
fn check_weight(weight: Int, others: Weight) fails WeightError {
  if weight < 0 { fail :negative(weight) }
  if weight > Int.max_value() - others { fail :total_too_large }
}
