// A fresh cut gathers only the children that it has no room for.

import random
import treemap { Layout, Options, Rect, Tile, Tree }
import ./checks { check_rules_but_cover, check_settled, weight_of }
import ./model { gathered_weight }
import ./samples { drawn, flat_tree, plain, random_weight, rect }

const touch_strips = Options { tiling: :strips, min_side: 44 }
const touch = Options { min_side: 44 }
const banner = Rect { width: 400, height: 116 }
const phone = Rect { width: 390, height: 860 }

fn gathered_of(weights: [Int], width: Int, height: Int, options: Options) -> Int {
  gathered_weight(Layout(flat_tree(weights), Rect { width, height }, options).tiles)
}

test "ten equal leaves make two strips of five, and stay there" {
  tree = flat_tree(List.filled(10, 1))
  layout = Layout(tree, banner, touch_strips)
  expect drawn(tree, layout)
    == List.filled_by(10, at => (some(at + 1), rect(at % 5 * 80, 16 + at / 5 * 50, 80, 50)))
  check_settled(tree, banner, layout)
}

test "strips show all of a group that's nearly full" {
  expect gathered_of([12, 10, 11, 9, 10, 12, 10, 9, 11, 10, 10], 400, 116, touch_strips) == 0
  expect gathered_of(List.filled(126, 1), 800, 600, touch_strips) == 0
  expect gathered_of(List.filled(82, 1), 120, 20, Options { tiling: :strips }) == 0
  for count in 26..=35 {
    expect gathered_of(List.filled(count, 1), 100, 9, Options { tiling: :strips }) == 0
  }
}

test "a light first child gets a strip of its own" {
  tree = flat_tree([1, 9])
  expect drawn(tree, Layout(tree, phone, touch_strips))
    == [(1, rect(0, 16, 390, 84)), (2, rect(0, 100, 390, 760))]

  lighter = flat_tree([1, 99])
  expect drawn(lighter, Layout(lighter, phone, Options { tiling: :strips }))
    == [(1, rect(0, 16, 390, 8)), (2, rect(0, 24, 390, 836))]
}

test "a first child that no strip fits is gathered" {
  tree = flat_tree([1, 29])
  expect drawn(tree, Layout(tree, phone, touch_strips))
    == [(2, rect(0, 16, 390, 816)), (none, rect(0, 832, 390, 28))]
}

test "runs of light children get strips between the heavy ones" {
  weights = List.filled_by(1217, at => if at % 62 == 61 { 304 } else { 1 })
  expect gathered_of(weights, 1155, 758, Options { tiling: :strips, header_height: 0 }) == 0
}

// Says whether a row that's `length` long fits an area that's `depth` deep and stands for `total`.
fn fits(row: [Int], length: Int, depth: Int, total: Int, min_side: Int) -> Bool {
  row_weight = row.sum()
  i128(depth) * row_weight >= i128(min_side) * total
    and row.all(weight => i128(length) * weight >= i128(min_side) * row_weight)
}

// Tries every strip that could follow every run of strips.
fn can_all_be_in_strips(weights: [Int], area: Rect, min_side: Int) -> Bool {
  row = weights.filter(weight => weight > 0)
  total = row.sum()
  var ends: List<Int> = [0]
  for end in 1..=row.size {
    if ends.any(start => fits(row[start..end], area.width, area.height, total, min_side)) {
      ends.push(end)
    }
  }

  ends.has(row.size)
}

// Returns the tiles of a fresh layout, and checks that it keeps the other rules.
fn checked_tiles(tree: Tree<Int>, area: Rect, options: Options) -> List<Tile> {
  layout = Layout(tree, area, options)
  check_rules_but_cover(tree, area, options, layout)
  check_settled(tree, area, layout)
  layout.tiles
}

fn gathered_in_strips(weights: [Int], area: Rect, min_side: Int) -> Int {
  options = Options { ..plain, tiling: :strips, min_side }
  gathered_weight(checked_tiles(flat_tree(weights), area, options))
}

// Some weigh nothing, and the others are alike enough that they might all be seen.
fn similar_weights(edit rng: random.Rng, most: Int) -> List<Int> {
  spread = [0, 1, 3, 6][rng.below(4)]
  least = [1, 5, 1 << 40][rng.below(3)]
  List
    .filled_by(1 + rng.below(most), _ => random_weight(edit rng, spread))
    .map(weight => if weight == 0 { 0 } else { weight * least + rng.below(least) })
}

test "if strips that fit could show four weights in a small rectangle, they're all shown" {
  weights: List<Int> = [each(1, 2, 7), each(0, 1, 3), each(1, 2), each(1, 5)]
  for width in 1..14 {
    for height in 1..14 {
      area = Rect { width, height }
      if can_all_be_in_strips(weights, area, 2) { expect gathered_in_strips(weights, area, 2) == 0 }
    }
  }
}

test "if strips that fit could show every child of a crowded group, they're all shown" (seed: u64) {
  var rng = random.new(seed)
  weights = similar_weights(edit rng, 30)
  min_side = [1, 4, 44][rng.below(3)]
  for _ in 0..10 {
    area = Rect { width: rng.below(30 * min_side), height: rng.below(30 * min_side) }
    if can_all_be_in_strips(weights, area, min_side) {
      expect gathered_in_strips(weights, area, min_side) == 0
    }
  }
}

// With no pixel to spare, a strip that's rounded the wrong way would be lost.
test "any strips are all shown in the smallest rectangle that they fit" (seed: u64) {
  var rng = random.new(seed)
  scale = [1, 1 << 40][rng.below(2)]
  strips = List.filled_by(1 + rng.below(12), _ => {
    List.filled_by(1 + rng.below(6), _ => scale * (4 + rng.below(6)) + rng.below(scale))
  })

  weights = strips.flat_map(strip => copy strip)
  min_side = [1, 2, 4, 44][rng.below(4)]
  var width = 0, height = 0
  for strip in strips {
    height = max(height, (min_side * weights.sum()).ceil_div(strip.sum()))
    for weight in strip {
      width = max(width, (min_side * strip.sum()).ceil_div(weight))
    }
  }

  expect gathered_in_strips(weights, Rect { width, height }, min_side) == 0
}

test "a group that a reuse or an opening cuts afresh gets strips that fit, and so does a choice" {
  tree = flat_tree(List.filled(10, 1))
  fresh = Layout(tree, banner, touch_strips)
  tall = Layout(tree, phone, touch_strips)
  reused = tall.reuse(tree, banner)
  expect reused.tiles == fresh.tiles and reused.recut == [tree.root()]
  expect tall.open_group(tree, tree.root(), banner, afresh: true).tiles == fresh.tiles
  expect tall.open_children(tree, tree.children(tree.root()), banner).tiles == fresh.tiles

  // With no pixels, the group got no rows to keep.
  grown = Layout(tree, Rect { width: 0, height: 0 }, touch_strips).reuse(tree, banner)
  expect grown.tiles == fresh.tiles and grown.recut.is_empty()
}

test "of the strips that fit, square ones are chosen" {
  // The first two each need a strip. The others would fit with anything from 1 to 40 in a strip.
  tree = flat_tree([40, 0, 4000] + List.filled(40, 100) + [0])
  options = Options { tiling: :strips, min_side: 10, header_height: 0 }
  tiles = drawn(tree, Layout(tree, Rect { width: 400, height: 2010 }, options))
  expect tiles[..2] == [(1, rect(0, 0, 400, 10)), (3, rect(0, 10, 400, 1000))]
  expect tiles[2..]
    == List.filled_by(40, at => (some(at + 4), rect(at % 4 * 100, 1010 + at / 4 * 100, 100, 100)))
}

test "squarified tiles go on until no row fits" {
  tree = flat_tree(List.filled(227, 1))
  layout = Layout(tree, Rect { width: 800, height: 600 }, touch)
  expect 227 - gathered_weight(layout.tiles) >= 221
  expect 25 - gathered_of(List.filled(25, 1), 276, 236, touch) >= 24

  // The rows that the published method gives come first, as five columns of 13.
  cuts = [16, 61, 106, 151, 196, 241, 286, 330, 375, 420, 465, 510, 555, 600]
  for at, tile in drawn(tree, layout)[..65] {
    top = cuts[at % 13]
    expect tile == (at + 1, rect(at / 13 * 46, top, 46, cuts[at % 13 + 1] - top))
  }
}

// Checks that no row of a remainder's heaviest children fits along its top or its left side.
fn check_no_row_fits(weights: [Int], area: Rect, min_side: Int) {
  tree = flat_tree(weights)
  for tile in checked_tiles(tree, area, Options { ..plain, min_side }) {
    :remainder(nodes) = tile.kind else continue
    Rect { width, height, .. } = tile.rect
    gathered = nodes.map(node => weight_of(tree, node)).sorted().reversed()
    for size in 1..=gathered.size {
      expect not fits(gathered[..size], width, height, tile.weight, min_side)
      expect not fits(gathered[..size], height, width, tile.weight, min_side)
    }
  }
}

test "no row fits in the remainder of four weights in a small rectangle" {
  weights: List<Int> = [each(1, 2, 7), each(0, 1, 3), each(1, 2), each(1, 5)]
  for width in 0..14 {
    for height in 0..14 { check_no_row_fits(weights, Rect { width, height }, 2) }
  }
}

test "no row fits in the remainder of a crowded group" (seed: u64) {
  var rng = random.new(seed)
  weights = similar_weights(edit rng, 80)
  min_side = [1, 4, 44][rng.below(3)]
  for _ in 0..5 {
    area = Rect { width: rng.below(15 * min_side), height: rng.below(15 * min_side) }
    check_no_row_fits(weights, area, min_side)
  }
}

test "reused cuts are judged against a fresh cut that goes on until no row fits" {
  screen = Rect { width: 800, height: 600 }
  tree = flat_tree(List.filled(227, 1))
  start = flat_tree([1])
  reused = Layout(start, screen, touch).reuse(tree, screen)
  expect reused.recut == [tree.root()] and reused.tiles == Layout(tree, screen, touch).tiles

  // The rows that are added after old ones stop where the published method does.
  kept = Layout(start, screen, Options { ..touch, allowance: 100 }).reuse(tree, screen)
  expect kept.recut.is_empty() and gathered_weight(kept.tiles) == 162
}

test "one child that no strip fits can cost others their tiles" {
  // Each of the seven is worth 40x40 pixels, and together they'd make a strip 14 high.
  weights = List.filled(7, 1600) + [468_800]
  options = Options { tiling: :strips, header_height: 0 }
  expect gathered_of(weights, 800, 600, options) == 0
  expect gathered_of(weights + [1], 800, 600, options) == 7 * 1600 + 1
}

test "a leaf that's added after strips that were searched for goes below the last of them" {
  tree = flat_tree([1, 9, 2])
  layout = Layout(flat_tree([1, 9]), phone, touch_strips).reuse(tree, phone)
  expect layout.recut.is_empty()
  expect drawn(tree, layout)
    == [(1, rect(0, 16, 390, 70)), (2, rect(0, 86, 390, 633)), (3, rect(0, 719, 390, 141))]
}

test "a squarified row goes along the longer side if none fits the shorter" {
  tree = flat_tree([1, 1, 1])
  layout = Layout(tree, Rect { width: 6, height: 8 }, plain)
  expect drawn(tree, layout)
    == [(1, rect(0, 0, 4, 4)), (2, rect(0, 4, 4, 4)), (none, rect(4, 0, 2, 8))]
  expect layout.tiles[3].kind == :remainder(tree.children(tree.root())[2..])
}
