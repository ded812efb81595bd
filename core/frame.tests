test "a header takes at most half of the height" {
  frame = frame_of(Rect { x: 5, y: 7, width: 32, height: 32 }, 0, Options {})
  expect frame.header == Rect { x: 5, y: 7, width: 32, height: 16 }
  expect frame.content == Rect { x: 5, y: 23, width: 32, height: 16 }

  short = Rect { width: 32, height: 31 }
  expect frame_of(short, 0, Options {}) == Frame { header: none, content: short }
}

test "a header leaves room for a visible tile" {
  options = Options { header_height: 2, header_min_width: 0, min_side: 10 }
  expect frame_of(Rect { width: 10, height: 12 }, 0, options).header is not none
  expect frame_of(Rect { width: 10, height: 11 }, 0, options).header is none
  expect frame_of(Rect { width: 9, height: 12 }, 0, options).header is none
}

test "there's no header if it's too narrow for a title, or turned off" {
  expect frame_of(Rect { width: 31, height: 99 }, 0, Options {}).header is none
  expect frame_of(Rect { width: 99, height: 99 }, 0, Options { header_height: 0 }).header is none
}

test "as a group shrinks, it loses its header and then its padding" {
  options = Options { padding: 3 }
  expect frame_of(Rect { width: 40, height: 38 }, 0, options).content
    == Rect { x: 3, y: 19, width: 34, height: 16 }
  expect frame_of(Rect { width: 40, height: 37 }, 0, options).content
    == Rect { x: 3, y: 3, width: 34, height: 31 }
  expect frame_of(Rect { width: 40, height: 10 }, 0, options).content
    == Rect { x: 3, y: 3, width: 34, height: 4 }
  expect frame_of(Rect { width: 40, height: 9 }, 0, options).content
    == Rect { width: 40, height: 9 }
}

test "a group with no room for its padding may still have room for a header" {
  frame = frame_of(Rect { width: 43, height: 72 }, 0, Options { padding: 20 })
  expect frame.header == Rect { width: 43, height: 16 }
  expect frame.content == Rect { y: 16, width: 43, height: 56 }
}

test "options that are larger than any tile are just not met" {
  most = Int.max_value()
  tile = Rect { width: most, height: most }
  options = Options { min_side: each(1, most), header_height: most, padding: most }
  expect frame_of(tile, 0, options) == Frame { header: none, content: tile }
}
