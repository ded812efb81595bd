// A copy of a caller's own tree can grow as the original does.

import treemap { Layout, Rect, Tree }
import ./samples { all_nodes, rect }

data Entry { name: Text, is_folder: Bool = false, bytes: Int = 0, inside: List<Entry> = [] }

fn folder(name: Str, take inside: List<Entry>) -> Entry { Entry { name, is_folder: true, inside } }

fn home() -> Entry {
  folder("home", [folder("inbox", []), folder("music", [Entry { name: "song", bytes: 3000 }])])
}

fn copy_of(root: Entry, is_group: fn(Entry) -> Bool) -> Tree<Text> {
  Tree.of(root, entry => entry.inside, entry => entry.bytes, entry => entry.name, is_group)
}

fn place_of(name: Str, tree: Tree<Text>, layout: Layout) -> Rect? {
  (try layout.tiles.first_where(
    tile => tile.kind is :leaf(node) | :group(node, _) and tree.item(node) == name
  )).rect
}

test "a folder that was copied empty gets its first file" {
  var tree = copy_of(home(), entry => entry.is_folder)
  bounds = Rect { width: 400, height: 216 }
  first = Layout(tree, bounds)
  expect place_of("inbox", tree, first) is none
  expect place_of("music", tree, first) == rect(0, 16, 400, 200)

  _ = tree.add_leaf(tree.children(tree.root())[0], "letter", 1000)
  second = first.reuse(tree, bounds)
  expect place_of("music", tree, second) == rect(0, 16, 300, 200)
  expect place_of("inbox", tree, second) == rect(300, 16, 100, 200)
  expect place_of("letter", tree, second) == rect(300, 32, 100, 184)
  expect second.recut.is_empty()
}

test "a node with children is a group whatever I say, and one without is a leaf unless I say" {
  said = copy_of(home(), entry => entry.name == "inbox")
  expect said.children(said.root()).map(node => said.is_leaf(node)) == [false, false]

  unsaid = Tree.of(home(), entry => entry.inside, entry => entry.bytes, entry => entry.name)
  expect unsaid.children(unsaid.root()).map(node => unsaid.is_leaf(node)) == [true, false]
}

// Each node after the first picks an earlier one as its parent, and says whether it's a group.
test "in any tree, each node that I call a group can take a child, and only leaves are weighed" (
  is_root_called: Bool,
  picks: List<(u8, Bool)>,
) {
  var below = List.filled(picks.size + 1, List<Int>())
  for at, (pick, _) in picks { below[Int(pick) % (at + 1)].push(at + 1) }
  called: List<Bool> = [is_root_called] + picks.map(((_, is_called)) => is_called)
  is_leaf = List.filled_by(below.size, id => below[id].is_empty() and not called[id])

  // Asking a group for its weight would fail the copy.
  var tree = Tree.of(
    0,
    id => below[id],
    id => if is_leaf[id] { id } else { -1 },
    id => id,
    is_group: id => called[id],
  )

  nodes = all_nodes(tree)
  expect nodes.map(node => tree.is_leaf(node)) == is_leaf
  for id, node in nodes {
    expect tree.children(node).map(child => tree.item(child)) == below[id]
    if called[id] {
      child = tree.add_leaf(node, -1, 1)
      expect tree.children(node).last() == child
    }
  }
}
