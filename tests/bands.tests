// Title bands whose heights are listed by depth.

import treemap { Frame, Layout, Options, Rect, Tiling }
import ./samples { all_nodes, drawn, flat_tree, folders, rect }

const two_levels = Options { header_heights_by_depth: [30, 20] }
const panel = Rect { width: 200, height: 130 }

fn frames(layout: Layout) -> List<Frame> {
  layout.tiles.filter_map(tile => if tile.kind is :group(_, frame) { some(frame) } else { none })
}

fn bands(layout: Layout) -> List<Rect?> { frames(layout).map(frame => frame.header) }

test "each listed depth has its own height of band, even in a narrow group" {
  layout = Layout(folders(), panel, two_levels)
  expect bands(layout) == [rect(0, 0, 200, 30), rect(100, 30, 80, 20), rect(180, 30, 20, 20)]
  expect drawn(folders(), layout) == [
    (1, rect(0, 30, 100, 100)),
    (2, rect(100, 30, 80, 100)),
    (3, rect(180, 30, 20, 100)),
    (4, rect(100, 50, 48, 80)),
    (5, rect(148, 50, 32, 80)),
    (6, rect(180, 50, 20, 48)),
    (7, rect(180, 98, 20, 32)),
  ]
}

test "groups deeper than the list follow the ordinary height and least width" {
  layout = Layout(folders(), panel, Options { header_heights_by_depth: [30] })
  expect bands(layout) == [rect(0, 0, 200, 30), rect(100, 30, 80, 16), none]
  expect drawn(folders(), layout) == [
    (1, rect(0, 30, 100, 100)),
    (2, rect(100, 30, 80, 100)),
    (3, rect(180, 30, 20, 100)),
    (4, rect(100, 46, 80, 50)),
    (5, rect(100, 96, 80, 34)),
    (6, rect(180, 30, 20, 60)),
    (7, rect(180, 90, 20, 40)),
  ]
}

test "an ordinary height of 0 doesn't turn off the listed bands" {
  layout = Layout(folders(), panel, Options { header_heights_by_depth: [30], header_height: 0 })
  expect bands(layout) == [rect(0, 0, 200, 30), none, none]
  expect drawn(folders(), layout)[3] == (4, rect(100, 30, 80, 60))
}

test "a listed height of 0 means no band at that depth" {
  layout = Layout(folders(), rect(0, 0, 200, 100), Options { header_heights_by_depth: [0, 20] })
  expect bands(layout) == [none, rect(100, 0, 80, 20), rect(180, 0, 20, 20)]
  expect drawn(folders(), layout)[0] == (1, rect(0, 0, 100, 100))
}

test "padding goes below a listed band" {
  layout = Layout(folders(), rect(0, 0, 204, 134), Options { ..two_levels, padding: 2 })
  expect frames(layout) == [
    Frame { header: rect(0, 0, 204, 30), content: rect(2, 32, 200, 100) },
    Frame { header: rect(102, 32, 80, 20), content: rect(104, 54, 76, 76) },
    Frame { header: rect(182, 32, 20, 20), content: rect(184, 54, 16, 76) },
  ]
}

test "an opened group takes the first height, until I go back" {
  tree = folders()
  whole = Layout(tree, panel, two_levels)
  layout = whole.open_group(tree, all_nodes(tree)[2], panel)
  expect bands(layout) == [rect(0, 0, 200, 30)] and layout.recut.is_empty()
  expect drawn(tree, layout) == [(4, rect(0, 30, 120, 100)), (5, rect(120, 30, 80, 100))]
  expect layout.go_back(tree, panel).tiles == whole.tiles
}

test "an open choice's group takes the first height, and the chosen take the second" {
  tree = folders()
  layout = Layout(tree, panel, two_levels).open_children(tree, all_nodes(tree)[2..4], panel)
  expect bands(layout) == [rect(0, 0, 200, 30), rect(0, 30, 160, 20), rect(160, 30, 40, 20)]
  expect drawn(tree, layout)[2] == (4, rect(0, 50, 96, 80))
  expect drawn(tree, layout)[4] == (6, rect(160, 50, 40, 48))
}

test "a reuse keeps the listed heights" {
  tree = folders()
  layout = Layout(tree, panel, two_levels).reuse(tree, rect(0, 0, 400, 230))
  expect bands(layout) == [rect(0, 0, 400, 30), rect(200, 30, 160, 20), rect(360, 30, 40, 20)]
  expect drawn(tree, layout)[3..5] == [(4, rect(200, 50, 96, 180)), (5, rect(296, 50, 64, 180))]
  expect layout.recut.is_empty()
}

test "strips have the same bands, and heights for depths that have no group do nothing" {
  tree = folders()
  squares = Layout(tree, panel, two_levels)
  strips =
    Layout(tree, panel, Options { tiling: :strips, header_heights_by_depth: [30, 20, 10, 5] })
  expect strips.tiles[..4] == squares.tiles[..4] and strips.tiles[6..] == squares.tiles[6..]
  expect drawn(tree, strips)[3..5] == [(4, rect(100, 50, 80, 48)), (5, rect(100, 98, 80, 32))]
}

fn first_band(width: Int, height: Int, options: Options) -> Rect? {
  bands(Layout(flat_tree([1]), Rect { width, height }, options))[0]
}

test "a group with no room for its listed band gets none, and never a shorter one" {
  options = Options { ..two_levels, tiling: each(Tiling.all) }
  expect first_band(4, 60, options) == rect(0, 0, 4, 30)
  expect first_band(3, 60, options) is none

  // From 32 up, the ordinary band would fit.
  expect first_band(200, each(0, 29, 30, 32, 34, 59), options) is none
}

test "a listed band gives way to padding, and to a visible tile" {
  padded = Options { ..two_levels, padding: 2 }
  expect first_band(200, 64, padded) == rect(0, 0, 200, 30)
  expect first_band(200, 63, padded) is none

  coarse = Options { ..two_levels, min_side: 40 }
  expect first_band(200, 70, coarse) == rect(0, 0, 200, 30)
  expect first_band(200, 69, coarse) is none
}

test "a group keeps its depth's height when the one around it has no room for a band" {
  options = Options { header_heights_by_depth: [each(66, Int.max_value()), 20] }
  expect bands(Layout(folders(), panel, options)) == [none, rect(100, 0, 100, 20), none]
}
