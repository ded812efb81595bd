// A copy of a caller's own tree can grow as the original does.

import treemap { Layout, Rect, Tree }
import ./samples { rect }

data Entry { name: Text, is_folder: Bool = false, bytes: Int = 0, inside: List<Entry> = [] }

fn folder(name: Str, take inside: List<Entry>) -> Entry { Entry { name, is_folder: true, inside } }

fn home() -> Entry {
  folder("home", [folder("inbox", []), folder("music", [Entry { name: "song", bytes: 3000 }])])
}

fn place_of(name: Str, tree: Tree<Text>, layout: Layout) -> Rect? {
  (try layout.tiles.first_where(
    tile => tile.kind is :leaf(node) | :group(node, _) and tree.item(node) == name
  )).rect
}

test "a folder that was copied empty gets its first file" {
  var tree = Tree.of(home(), entry => entry.inside, entry => entry.bytes, entry => entry.name)
  bounds = Rect { width: 400, height: 216 }
  first = Layout(tree, bounds)
  expect place_of("inbox", tree, first) is none
  expect place_of("music", tree, first) == rect(0, 16, 400, 200)

  _ = tree.add_leaf(tree.children(tree.root())[0], "letter", 1000)
  second = first.reuse(tree, bounds)
  expect place_of("music", tree, second) == rect(0, 16, 300, 200)
  expect place_of("inbox", tree, second) == rect(300, 16, 100, 200)
  expect place_of("letter", tree, second) == rect(300, 32, 100, 184)
  expect second.recut.is_empty()
}
