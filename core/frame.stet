// Decides how much of a group's tile goes to its header and padding, and how much to its children.

import ./options { Options }
import ./rect { Rect }

// The header is a band across the top of the tile. The children cover the content area.
pub data Frame { header: Rect?, content: Rect }

// A group that's short of room gives up its header first, and then its padding.
pub fn frame_of(tile: Rect, options: Options) -> Frame {
  padding = if has_room_for_padding(tile, options) { options.padding } else { 0 }
  if not has_room_for_header(tile.inset(padding), tile.width, options) {
    return Frame { header: none, content: tile.inset(padding) }
  }

  var body = tile
  header = body.cut(:top, options.header_height)
  Frame { header, content: body.inset(padding) }
}

fn has_room_for_padding(tile: Rect, options: Options) -> Bool {
  (min(tile.width, tile.height) - options.min_side).floor_div(2) >= options.padding
}

// The children have to keep room for a visible tile, and at least as much height as the header.
fn has_room_for_header(inside: Rect, tile_width: Int, options: Options) -> Bool {
  options.header_height > 0
    and tile_width >= options.header_min_width
    and inside.width >= options.min_side
    and inside.height - options.header_height >= max(options.min_side, options.header_height)
}
