// A layout could keep every rule about pixels and still mislead. These tests ask whether areas
// follow weights, shapes are good, and only slivers are hidden.

import random
import treemap { Layout, Options, Rect, Tile, Tiling }
import ./samples { flat_tree, random_weight }

fn random_weights(edit rng: random.Rng) -> List<Int> {
  spread = [0, 3, 8, 30][rng.below(4)]
  List.filled_by(1 + rng.below([5, 50, 400][rng.below(3)]), _ => random_weight(edit rng, spread))
}

fn tiles_for(weights: [Int], bounds: Rect, tiling: Tiling) -> List<Tile> {
  Layout(flat_tree(weights), bounds, Options { tiling, header_height: 0 }).tiles
    .filter(tile => tile.depth == 1)
}

fn area(rect: Rect) -> F64 { F64(rect.width) * F64(rect.height) }

test "a tile is within two pixels each way of its fair area, and only slivers are gathered" {
  tiling = each(Tiling.all)
  var rng = random.new(each(0..100))
  weights = random_weights(edit rng)
  bounds = Rect { width: 20 + rng.below(600), height: 20 + rng.below(600) }
  tree = flat_tree(weights)
  scale = area(bounds) / F64(weights.sum())
  for tile in Layout(tree, bounds, Options { tiling, min_side: 4, header_height: 0 }).tiles {
    if tile.kind is :remainder(nodes) {
      longest_sliver = F64(4 * max(bounds.width, bounds.height))
      expect nodes.all(
        node => tree.weight(node) is some(weight) and F64(weight) * scale < longest_sliver
      )
    } else {
      error = (area(tile.rect) - F64(tile.weight) * scale).abs()
      expect error <= F64(2 * (tile.rect.width + tile.rect.height))
    }
  }
}

test "a tile that follows many thin strips is no larger than its share" {
  weights = List.filled(22_934, 5) + [22_934]
  tiles = tiles_for(weights, Rect { width: 800, height: 600 }, :strips)

  // It's a sixth of the weight, so its fair height is 100.
  expect tiles.last() is some(last) and last.rect.width == 800 and 99 <= last.rect.height <= 101
}

test "equal weights at the two ends of a crowded bar get equal tiles" {
  weights: List<Int> = [500] + List.filled(220, 42) + [500]
  tiles = tiles_for(weights, Rect { width: 1000, height: 7 }, :strips)
  expect tiles.filter(tile => tile.weight == 500).map(tile => tile.rect.width) == [49, 49]
}

test "a remainder that follows many thin rows is within a line of pixels of its share" {
  weights = List.filled(25_000, 10) + List.filled(20_000, 1)
  bounds = Rect { width: 800, height: 600 }
  remainder = tiles_for(weights, bounds, :squarified).last() else panic("there are tiles")
  fair = area(bounds) * F64(remainder.weight) / F64(weights.sum())
  expect remainder.kind is :remainder(_)
  expect (area(remainder.rect) - fair).abs() <= 800.0
}

test "with pixels to spare, nothing is gathered and areas are all but exact" {
  var rng = random.new(each(0..20))
  weights = List.filled_by(1 + rng.below(100), _ => 1 + rng.below(1000))
  bounds = Rect { width: 3 << 30, height: 2 << 30 }
  tiles = tiles_for(weights, bounds, each(Tiling.all))
  expect tiles.size == weights.size
  for tile in tiles {
    fair = area(bounds) * F64(tile.weight) / F64(weights.sum())
    expect tile.kind is :leaf(_) and (area(tile.rect) / fair - 1.0).abs() < 0.0001
  }
}

test "tiles of similar weights are close to squares" {
  var rng = random.new(each(0..20))
  (tiling, limit) = each((Tiling.squarified, 1.2), (Tiling.strips, 1.5))
  tiles = tiles_for(
    List.filled_by(200, _ => 10 + rng.below(20)),
    Rect { width: 800, height: 600 },
    tiling,
  )
  var total = 0.0
  for tile in tiles { total += aspect(F64(tile.rect.width), F64(tile.rect.height)) }
  expect tiles.size == 200 and total / 200.0 < limit
}

fn aspect(a: F64, b: F64) -> F64 { max(a / b, b / a) }

fn sum_of(areas: [F64]) -> F64 {
  var total = 0.0
  for each in areas { total += each }
  total
}

fn worst_aspect(row: [F64], side: F64) -> F64 {
  thickness = sum_of(row) / side
  var worst = 1.0
  for each in row { worst = max(worst, aspect(thickness, each / thickness)) }
  worst
}

// The squarified method as its paper gives it, with no pixels. Returns each tile's width and
// height.
fn plain_squarified(areas: [F64], width: F64, height: F64) -> List<(F64, F64)> {
  if areas.is_empty() { return [] }

  side = min(width, height)
  var size = 1
  while size < areas.size
      and worst_aspect(areas[..size + 1], side) <= worst_aspect(areas[..size], side) {
    size += 1
  }

  thickness = sum_of(areas[..size]) / side
  if width >= height {
    areas[..size].map(each => (thickness, each / thickness))
      + plain_squarified(areas[size..], width - thickness, height)
  } else {
    areas[..size].map(each => (each / thickness, thickness))
      + plain_squarified(areas[size..], width, height - thickness)
  }
}

test "squarified tiles are those of the plain method, but for rounding" {
  var rng = random.new(each(0..50))
  weights = List.filled_by(1 + rng.below(60), _ => 1000 + rng.below(1_000_000))
  bounds = Rect { width: (1 << 30) + rng.below(1 << 32), height: (1 << 30) + rng.below(1 << 32) }
  areas = weights.sorted().reversed().map(weight => area(bounds) * F64(weight) / F64(weights.sum()))
  expected = plain_squarified(areas, F64(bounds.width), F64(bounds.height))

  tiles = tiles_for(weights, bounds, :squarified)
  expect tiles.size == expected.size
  for at, (width, height) in expected {
    expect (F64(tiles[at].rect.width) - width).abs() <= 3.0
    expect (F64(tiles[at].rect.height) - height).abs() <= 3.0
  }
}
