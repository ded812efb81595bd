// What a caller can choose about a layout. All lengths are in pixels.

import ./rect { Length }

// Squarified tiles are the closest to squares, and go from heaviest to lightest. Strips keep the
// children in their own order, from left to right and then from top to bottom.
pub type Tiling = squarified | strips

// The least width and height that a tile needs in order to be seen.
pub type MinSide = Int where it >= 1

// A whole percentage of a group's weight.
pub type Allowance = Int where 0 <= it <= 100

pub data Options {
  tiling: Tiling = :squarified,
  // A child whose tile would be narrower or shorter than this goes into its group's remainder.
  min_side: MinSide = 4,
  // The height of a title band at any depth that `header_heights_by_depth` doesn't list. With 0,
  // the groups at those depths get none.
  header_height: Length = 16,
  // At those same depths, a narrower group gets no title band, since a title wouldn't fit.
  header_min_width: Length = 32,
  // The heights of the title bands at depth 0, 1 and so on, where 0 means none. At these depths,
  // `header_height` and `header_min_width` don't apply.
  header_heights_by_depth: List<Length> = [],
  // The margin on all four sides of a group's children, in groups that have room for it.
  padding: Length = 0,
  // How much more of a group reused cuts may gather than a fresh cut would. Beyond that, the group
  // is cut afresh. With 100, none ever is.
  allowance: Allowance = 10,
}
