// How each failure reads.

import treemap { Layout, Rect }
import ./samples { flat_tree }

test "a layout says why it refuses a call" {
  tree = flat_tree([1, 1])
  bounds = Rect { width: 60, height: 40 }
  layout = Layout(tree, bounds)
  var said = List<Text>()
  _ = layout.reuse(flat_tree([1]), bounds) catch e { said.push("{e}") }
  _ = layout.open_group(tree, tree.children(tree.root())[0], bounds) catch e { said.push("{e}") }
  _ = layout.open_children(tree, [], bounds) catch e { said.push("{e}") }
  _ = layout.open_children(tree, [tree.root()], bounds) catch e { said.push("{e}") }
  _ = layout.go_back(tree, bounds) catch e { said.push("{e}") }
  expect said == [
    "the cuts were made for a tree of another shape",
    "only a group can be opened",
    "no children were chosen",
    "the chosen nodes aren't all children of one group",
    "this layout wasn't opened from another",
  ]
}

test "a tree says why it refuses a weight" {
  var tree = flat_tree([1]), said = List<Text>()
  _ = tree.add_leaf(tree.root(), 2, -3) catch e { said.push("{e}") }
  _ = tree.add_leaf(tree.root(), 2, Int.max_value()) catch e { said.push("{e}") }
  expect said == [
    "a weight can't be negative, but one is -3",
    "the weights add up to more than 9223372036854775807",
  ]
}
