// Decides how much of a group's tile goes to its header and padding, and how much to its children.

import ./options { Options }
import ./rect { Length, Rect }

// The header is a band across the top of the tile. The children cover the content area.
pub data Frame { header: Rect?, content: Rect }

spec fn height_asked_for(depth: Size, options: Options) -> Int {
  listed = options.header_heights_by_depth
  if depth < listed.size { listed[depth] } else { options.header_height }
}

// The header and the content are apart and inside the tile, and with no padding they fill it.
// Whatever is taken from the children, they keep room for a visible tile.
pub spec fn Frame.fits(self, tile: Rect, depth: Size, options: Options) -> Bool {
  band = if @header is some(header) { header.height } else { 0 }
  margin = @content.x - tile.x
  has_room = min(@content.width, @content.height) >= options.min_side
  (margin == 0 or (margin == options.padding and has_room))
    and @content.y == tile.y + band + margin
    and @content.width == tile.width - 2 * margin
    and @content.height == tile.height - band - 2 * margin
    and if @header is some(header) {
      header.x == tile.x
        and header.y == tile.y
        and header.width == tile.width
        and header.height == height_asked_for(depth, options)
        and has_room
        and @content.height >= header.height
    }
}

// A tile has its padding whenever there's room for that, and a header whenever there's room for
// that too. It's the whole tile that has to be wide enough for a title, unless its depth is listed.
pub spec fn Frame.is_all_that_fits(self, tile: Rect, depth: Size, options: Options) -> Bool {
  can_pad = min(tile.width, tile.height) >= options.min_side + 2 * options.padding
  margin = if can_pad { options.padding } else { 0 }
  band = height_asked_for(depth, options)
  can_title = band > 0
    and (depth < options.header_heights_by_depth.size or tile.width >= options.header_min_width)
    and tile.width >= options.min_side + 2 * margin
    and tile.height >= band + max(band, options.min_side) + 2 * margin
  @content.x == tile.x + margin and (@header is not none) == can_title
}

// A group that's short of room gives up its header first, and then its padding.
pub fn frame_of(tile: Rect, depth: Size, options: Options) -> Frame {
  claim result.fits(tile, depth, options) and result.is_all_that_fits(tile, depth, options)

  padding = if has_room_for_padding(tile, options) { options.padding } else { 0 }
  height = wanted_header_height(tile, depth, options)
  if height == 0 or not has_room_for_header(tile.inset(padding), height, options) {
    return Frame { header: none, content: tile.inset(padding) }
  }

  var body = tile
  header = body.cut(:top, height)
  Frame { header, content: body.inset(padding) }
}

// Returns the height of the header that a group gets if there's room, or 0 for none.
fn wanted_header_height(tile: Rect, depth: Size, options: Options) -> Length {
  if options.header_heights_by_depth.get(depth) is some(listed) { return listed }
  if tile.width >= options.header_min_width { options.header_height } else { 0 }
}

fn has_room_for_padding(tile: Rect, options: Options) -> Bool {
  (min(tile.width, tile.height) - options.min_side).floor_div(2) >= options.padding
}

// The children have to keep room for a visible tile, and at least as much height as the header.
fn has_room_for_header(inside: Rect, height: Length, options: Options) -> Bool {
  inside.width >= options.min_side and inside.height - height >= max(options.min_side, height)
}
