data Folder { name: Text, bytes: Int = 0, inside: List<Folder> = [] }

fn tree_of(folder: Folder) -> Tree<Text> {
  Tree.of(folder, each => each.inside, each => each.bytes, each => each.name)
}

fn Tree.items_of<Item: Owned + Copy>(self, nodes: [Node]) -> List<Item> {
  nodes.map(node => @item(node))
}

test "a user's own tree is copied, and only its leaves are weighed" {
  songs: List<Folder> = [Folder { name: "a", bytes: 3 }, Folder { name: "b", bytes: 4 }]
  music = Folder { name: "music", bytes: -1, inside: songs }
  tree = tree_of(Folder { name: "home", inside: [music, Folder { name: "notes", bytes: 2 }] })

  expect tree.items_of(tree.children(tree.root())) == ["music", "notes"]
  expect tree.items_of(tree.leaves(tree.root())) == ["a", "b", "notes"]
  expect tree.hierarchy.weights() == [9, 7, 2, 3, 4]
}

test "a tree can be given as ids" {
  below: List<List<Int>> = [[2, 1], [], []]
  tree = Tree.of(0, id => below[id], id => id * 10, id => id)
  expect tree.items_of(tree.leaves(tree.root())) == [2, 1]
  expect tree.hierarchy.weights() == [30, 20, 10]
}

// Each node after the first picks an earlier one as its parent, and has a weight in case it's a
// leaf.
test "a copied tree has the shape, the items and the weights of any source" (
  picks: List<(u8, u8)>,
) {
  var below = List.filled(picks.size + 1, List<Int>())
  for at, (pick, _) in picks { below[Int(pick) % (at + 1)].insert(0, at + 1) }
  weights: List<Int> = [7] + picks.map(((_, weight)) => Int(weight))

  tree = Tree.of(0, id => below[id], id => weights[id], id => id)
  var waiting: List<Node> = [tree.root()], count = 0
  expect tree.item(tree.root()) == 0 and tree.parent(tree.root()) is none
  while waiting.pop() is some(node) {
    id = tree.item(node)
    expect tree.items_of(tree.children(node)) == below[id]
    expect tree.children(node).all(child => tree.parent(child) == node)
    expect tree.weight(node) == if below[id].is_empty() { some(weights[id]) } else { none }
    expect tree.items_of(tree.leaves(node)) == leaves_below(below, id)
    waiting.extend(tree.children(node))
    count += 1
  }

  expect count == below.size
}

fn leaves_below(below: [List<Int>], id: Int) -> List<Int> {
  if below[id].is_empty() { [id] } else { below[id].flat_map(child => leaves_below(below, child)) }
}

test "the root can be a leaf" {
  tree = tree_of(Folder { name: "only", bytes: 5 })
  expect tree.is_leaf(tree.root()) and tree.weight(tree.root()) == 5
}

test "a tree is built a node at a time, and its weights can change" {
  var tree = Tree<Text>.new("budget")
  home = tree.add_group(tree.root(), "home")
  empty = tree.add_group(tree.root(), "savings")
  rent = tree.add_leaf(home, "rent", 900)
  _ = tree.add_leaf(home, "heat", 100)
  tree.set_weight(rent, 950)

  expect tree.parent(rent) == home and tree.parent(tree.root()) is none
  expect tree.weight(rent) == 950 and tree.weight(home) is none
  expect not tree.is_leaf(empty) and tree.leaves(empty).is_empty()
  expect tree.hierarchy.weights() == [1050, 1050, 0, 950, 100]
}

test "a weight that's refused changes nothing" {
  var tree = Tree<Text>.new("all")
  most = tree.add_leaf(tree.root(), "most", Int.max_value() - 1)
  rest = tree.add_leaf(tree.root(), "rest", 1)
  before = tree

  expect tree.add_leaf(tree.root(), "debt", -3) fails :negative(-3)
  expect tree.add_leaf(tree.root(), "more", 1) fails :total_too_large
  expect tree.set_weight(rest, -1) fails :negative(-1)
  expect tree.set_weight(rest, 2) fails :total_too_large
  expect tree == before
  expect tree_of(Folder { name: "debt", bytes: -2 }) fails :negative(-2)

  tree.set_weight(most, 0)
  tree.set_weight(rest, Int.max_value())
}
