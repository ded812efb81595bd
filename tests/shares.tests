// Checks that size is shown as area in one group, from its tiles alone. It works out which rows
// they could have been cut in, so it suits any tiling, fresh or reused.

import treemap { Rect, Tile }

// The space that was still to be cut at some point, and the weight that it stood for.
data Stage { free: Rect, weight: Int }

// `gathered` holds the weight of each child in the remainder.
pub fn check_shares(content: Rect, tiles: [Tile], gathered: [Int], min_side: Int) {
  whole = Stage { free: content, weight: tiles.sum(tile => tile.weight) }
  stages = stages_of(whole, content, tiles)
  expect stages is not none

  for weight in gathered {
    expect (stages else []).any(stage => has_little_area(weight, stage, min_side))
  }
}

// Its share of the space is no more than the thinnest visible tile from one side to the other.
fn has_little_area(weight: Int, stage: Stage, min_side: Int) -> Bool {
  i128(weight) * min(stage.free.width, stage.free.height) <= i128(min_side) * stage.weight
}

// Returns the space before each row and the remainder, or none if the tiles aren't fair rows.
fn stages_of(whole: Stage, free: Rect, tiles: [Tile]) -> List<Stage>? {
  if tiles.is_empty() { return List<Stage>() }

  stage = Stage { free, weight: tiles.sum(tile => tile.weight) }
  if tiles[0].kind is :remainder(_) {
    return if tiles.size == 1 and tiles[0].rect == free { List.filled(1, stage) } else { none }
  }

  if stages_from_top(whole, free, tiles) is some(later) { return later + [stage] }

  // A row along the left is one along the top, with x and y swapped.
  swapped = tiles.map(tile => Tile { ..tile, rect: transposed(tile.rect) })
  (try stages_from_top(whole, transposed(free), swapped)) + [stage]
}

fn transposed(rect: Rect) -> Rect {
  Rect { x: rect.y, y: rect.x, width: rect.height, height: rect.width }
}

// Takes a fair row from the top, and returns the stages after it.
fn stages_from_top(whole: Stage, free: Rect, tiles: [Tile]) -> List<Stage>? {
  size = 1 + try tiles.find_where(tile => tile.rect.x + tile.rect.width == free.x + free.width)
  row_weight = tiles[..size].sum(tile => tile.weight)
  free_weight = tiles.sum(tile => tile.weight)
  height = tiles[0].rect.height

  // While any weight is left, so is a line of pixels.
  is_last = row_weight == free_weight
  is_held_back = not is_last
    and height == free.height - 1
    and i128(height) * free_weight < i128(free.height) * row_weight
  if height == free.height and not is_last { return none }
  stage = Stage { free, weight: free_weight }
  if not is_held_back and not is_fair_height(height, row_weight, stage, whole) { return none }

  var used = 0, so_far = 0
  for tile in tiles[..size] {
    if tile.kind is :remainder(_) { return none }
    if tile.rect != Rect { x: free.x + used, y: free.y, width: tile.rect.width, height } {
      return none
    }

    used += tile.rect.width
    so_far += tile.weight
    if not is_nearest(used, free.width, so_far, row_weight) { return none }
  }

  stages_of(whole, Rect { ..free, y: free.y + height, height: free.height - height }, tiles[size..])
}

// A row's height is the nearest to its share, unless that would leave the rest a line or more from
// their share of the whole. Then it's rounded the other way.
fn is_fair_height(height: Int, row_weight: Int, stage: Stage, whole: Stage) -> Bool {
  Rect { width, height: depth, .. } = stage.free
  exact = i128(depth) * row_weight
  down = exact.div_round(stage.weight, :floor) else panic("a stage has weight")
  up = exact.div_round(stage.weight, :ceiling) else panic("a stage has weight")
  whole_area = i128(whole.free.width) * whole.free.height
  fair = whole_area.mul_div(stage.weight - row_weight, whole.weight, :floor) else panic("it fits")

  if is_nearest(Int(up), depth, row_weight, stage.weight) {
    height == if (depth - up) * width <= fair - width { down } else { up }
  } else {
    height == if down > 0 and (depth - down) * width > fair + width { up } else { down }
  }
}

fn is_nearest(pixels: Int, length: Int, part: Int, whole: Int) -> Bool {
  error = i128(pixels) * whole - i128(length) * part
  -whole <= 2 * error <= whole
}
