// A fresh cut gathers only the children that it has no room for.

import treemap { Layout, Options, Rect }
import ./model { gathered_weight }
import ./samples { drawn, flat_tree, rect }

const touch_strips = Options { tiling: :strips, min_side: 44 }
const banner = Rect { width: 400, height: 116 }
const phone = Rect { width: 390, height: 860 }

fn gathered_of(weights: [Int], width: Int, height: Int, options: Options) -> Int {
  gathered_weight(Layout(flat_tree(weights), Rect { width, height }, options).tiles)
}

test "ten equal leaves make two strips of five, and stay there" {
  tree = flat_tree(List.filled(10, 1))
  layout = Layout(tree, banner, touch_strips)
  expect drawn(tree, layout)
    == List.filled_by(10, at => (some(at + 1), rect(at % 5 * 80, 16 + at / 5 * 50, 80, 50)))

  again = layout.reuse(tree, banner)
  expect again.tiles == layout.tiles and again.recut.is_empty()
}

test "strips show all of a group that's nearly full" {
  expect gathered_of([12, 10, 11, 9, 10, 12, 10, 9, 11, 10, 10], 400, 116, touch_strips) == 0
  expect gathered_of(List.filled(126, 1), 800, 600, touch_strips) == 0
  expect gathered_of(List.filled(82, 1), 120, 20, Options { tiling: :strips }) == 0
  for count in 26..=35 {
    expect gathered_of(List.filled(count, 1), 100, 9, Options { tiling: :strips }) == 0
  }
}

test "a light first child gets a strip of its own" {
  tree = flat_tree([1, 9])
  expect drawn(tree, Layout(tree, phone, touch_strips))
    == [(1, rect(0, 16, 390, 84)), (2, rect(0, 100, 390, 760))]

  lighter = flat_tree([1, 99])
  expect drawn(lighter, Layout(lighter, phone, Options { tiling: :strips }))
    == [(1, rect(0, 16, 390, 8)), (2, rect(0, 24, 390, 836))]
}

test "a first child that no strip fits is gathered" {
  tree = flat_tree([1, 29])
  expect drawn(tree, Layout(tree, phone, touch_strips))
    == [(2, rect(0, 16, 390, 816)), (none, rect(0, 832, 390, 28))]
}

test "runs of light children get strips between the heavy ones" {
  weights = List.filled_by(1217, at => if at % 62 == 61 { 304 } else { 1 })
  expect gathered_of(weights, 1155, 758, Options { tiling: :strips, header_height: 0 }) == 0
}
