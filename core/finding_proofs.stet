// The terms and lemmas that claims about finding use. None of this runs.

part of finding

// Each tile is inside its run's extent.
pub spec fn are_extents_of(extents: [Extent], tiles: [Tile]) -> Bool {
  extents.size == (tiles.size + run_size - 1) / run_size
    and every at, tile in tiles { extents[at / run_size].encloses(tile.rect) }
}

spec fn Extent.encloses(self, rect: Rect) -> Bool {
  @left <= rect.x
    and rect.x + rect.width <= @right
    and @top <= rect.y
    and rect.y + rect.height <= @bottom
}
