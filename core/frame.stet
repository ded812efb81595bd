// Decides how much of a group's tile goes to its header and padding, and how much to its children.

import ./options { Options }
import ./rect { Rect }

// The header is a band across the top of the tile. The children cover the content area.
pub data Frame { header: Rect?, content: Rect }

// The header and the content are apart and inside the tile, and with no padding they fill it.
// Whatever is taken from the children, they keep room for a visible tile.
pub spec fn Frame.fits(self, tile: Rect, options: Options) -> Bool {
  band = if @header is some(header) { header.height } else { 0 }
  margin = @content.x - tile.x
  has_room = min(@content.width, @content.height) >= options.min_side
  (margin == 0 or (margin == options.padding and has_room))
    and @content.y == tile.y + band + margin
    and @content.width == tile.width - 2 * margin
    and @content.height == tile.height - band - 2 * margin
    and if @header is some(header) {
      header.x == tile.x
        and header.y == tile.y
        and header.width == tile.width
        and header.height == options.header_height
        and has_room
        and @content.height >= header.height
    }
}

// A tile has its padding whenever there's room for that, and a header whenever there's room for
// that too. It's the whole tile that has to be wide enough for a title.
pub spec fn Frame.is_all_that_fits(self, tile: Rect, options: Options) -> Bool {
  can_pad = min(tile.width, tile.height) >= options.min_side + 2 * options.padding
  margin = if can_pad { options.padding } else { 0 }
  can_title = options.header_height > 0
    and tile.width >= max(options.header_min_width, options.min_side + 2 * margin)
    and tile.height
      >= options.header_height + max(options.header_height, options.min_side) + 2 * margin
  @content.x == tile.x + margin and (@header is not none) == can_title
}

// A group that's short of room gives up its header first, and then its padding.
pub fn frame_of(tile: Rect, options: Options) -> Frame {
  claim result.fits(tile, options) and result.is_all_that_fits(tile, options)

  padding = if has_room_for_padding(tile, options) { options.padding } else { 0 }
  if not has_room_for_header(tile.inset(padding), tile.width, options) {
    return Frame { header: none, content: tile.inset(padding) }
  }

  var body = tile
  header = body.cut(:top, options.header_height)
  Frame { header, content: body.inset(padding) }
}

fn has_room_for_padding(tile: Rect, options: Options) -> Bool {
  (min(tile.width, tile.height) - options.min_side).floor_div(2) >= options.padding
}

// The children have to keep room for a visible tile, and at least as much height as the header.
fn has_room_for_header(inside: Rect, tile_width: Int, options: Options) -> Bool {
  options.header_height > 0
    and tile_width >= options.header_min_width
    and inside.width >= options.min_side
    and inside.height - options.header_height >= max(options.min_side, options.header_height)
}
