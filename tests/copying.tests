// A copy of a caller's own tree can grow as the original does.

import treemap { Layout, OpenError, Opened, Rect, ShapeChanged, Tree }
import ./samples { all_nodes, plain, rect }

data Entry { name: Text, is_folder: Bool = false, bytes: Int = 0, inside: List<Entry> = [] }

fn folder(name: Str, take inside: List<Entry>) -> Entry { Entry { name, is_folder: true, inside } }

fn file(name: Str, bytes: Int) -> Entry { Entry { name, bytes } }

fn home() -> Entry {
  folder("home", [folder("inbox", []), folder("music", [file("song", 3000)])])
}

fn copy_of(root: Entry, is_group: fn(Entry) -> Bool) -> Tree<Text> {
  Tree.of(root, entry => entry.inside, entry => entry.bytes, entry => entry.name, is_group)
}

fn place_of(name: Str, tree: Tree<Text>, layout: Layout) -> Rect? {
  (try layout.tiles.first_where(
    tile => tile.kind is :leaf(node) | :group(node, _) and tree.item(node) == name
  )).rect
}

test "a folder that was copied empty gets its first file" {
  var tree = copy_of(home(), entry => entry.is_folder)
  bounds = Rect { width: 400, height: 216 }
  first = Layout(tree, bounds)
  expect place_of("inbox", tree, first) is none
  expect place_of("music", tree, first) == rect(0, 16, 400, 200)

  _ = tree.add_leaf(tree.children(tree.root())[0], "letter", 1000)
  second = first.reuse(tree, bounds)
  expect place_of("music", tree, second) == rect(0, 16, 300, 200)
  expect place_of("inbox", tree, second) == rect(300, 16, 100, 200)
  expect place_of("letter", tree, second) == rect(300, 32, 100, 184)
  expect second.recut.is_empty()
}

test "a node with children is a group whatever I say, and one without is a leaf unless I say" {
  said = copy_of(home(), entry => entry.name == "inbox")
  expect said.children(said.root()).map(node => said.is_leaf(node)) == [false, false]

  unsaid = Tree.of(home(), entry => entry.inside, entry => entry.bytes, entry => entry.name)
  expect unsaid.children(unsaid.root()).map(node => unsaid.is_leaf(node)) == [true, false]
}

test "a root that was copied empty can get a file, and one that's a file can't be opened" {
  bounds = Rect { width: 400, height: 216 }
  var tree = copy_of(folder("home", []), entry => entry.is_folder)
  empty = Layout(tree, bounds)
  expect empty.tiles.is_empty()

  _ = tree.add_leaf(tree.root(), "letter", 5)
  grown = empty.reuse(tree, bounds)
  expect place_of("letter", tree, grown) == rect(0, 16, 400, 200) and grown.recut.is_empty()

  lone = copy_of(file("song", 7), entry => entry.is_folder)
  layout = Layout(lone, bounds)
  expect layout.opened() == Opened { group: lone.root() }
  expect layout.open_group(lone, lone.root(), bounds) fails OpenError.not_a_group
}

fn scan(take p: List<Entry>, take q: List<Entry>) -> Tree<Text> {
  copy_of(folder("home", [folder("p", p), folder("q", q)]), entry => entry.is_folder)
}

test "a new copy with one more file is refused, unless that's in the folder that's copied last" {
  (a, b, c, d) = (file("a", 30), file("b", 30), file("c", 60), file("d", 30))
  bounds = Rect { width: 120, height: 40 }
  first = Layout(scan([a], [c, d]), bounds, plain)
  expect first.reuse(scan([a, b], [c, d]), bounds) fails ShapeChanged {}

  // Nodes are known by their order, so b takes c's place, and c takes d's.
  tree = scan([a], [b, c, d])
  second = first.reuse(tree, bounds)
  expect ["q", "b", "c", "d", "a"].map(name => place_of(name, tree, second)) == [
    rect(0, 0, 96, 40),
    rect(0, 0, 24, 40),
    rect(24, 0, 72, 27),
    rect(24, 27, 72, 13),
    rect(96, 0, 24, 40),
  ]
}

// Each node after the first picks an earlier one as its parent, and says whether it's a group.
test "in any tree, each node that I call a group can take a child, and only leaves are weighed" (
  is_root_called: Bool,
  picks: List<(u8, Bool)>,
) {
  var below = List.filled(picks.size + 1, List<Int>())
  for at, (pick, _) in picks { below[Int(pick) % (at + 1)].push(at + 1) }
  called: List<Bool> = [is_root_called] + picks.map(((_, is_called)) => is_called)
  is_leaf = List.filled_by(below.size, id => below[id].is_empty() and not called[id])

  // Asking a group for its weight would fail the copy.
  var tree = Tree.of(
    0,
    id => below[id],
    id => if is_leaf[id] { id } else { -1 },
    id => id,
    is_group: id => called[id],
  )

  nodes = all_nodes(tree)
  expect nodes.map(node => tree.is_leaf(node)) == is_leaf
  for id, node in nodes {
    expect tree.children(node).map(child => tree.item(child)) == below[id]
    if called[id] {
      child = tree.add_leaf(node, -1, 1)
      expect tree.children(node).last() == child
    }
  }
}
