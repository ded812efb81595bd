// Rectangles of whole pixels. x grows to the right, and y grows downward.

pub type Length = Int where it >= 0

// The pixels from x up to but not including x + width, and the same for y.
pub data Rect { x: Int = 0, y: Int = 0, width: Length, height: Length }
  where x <= Int.max_value() - width, y <= Int.max_value() - height

// The edge of a rectangle that a slice is cut from.
pub type Edge = top | left

pub fn Rect.contains(self, x: Int, y: Int) -> Bool {
  @x <= x < @x + @width and @y <= y < @y + @height
}

pub fn Rect.is_empty(self) -> Bool { @width == 0 or @height == 0 }

// Returns how long an edge is.
internal fn Rect.breadth(self, edge: Edge) -> Length {
  match edge {
    :top => @width
    :left => @height
  }
}

// Returns how far it is from an edge to the opposite one.
internal fn Rect.depth(self, edge: Edge) -> Length { @breadth(edge.other()) }

// Removes a slice along an edge, and returns it.
internal fn Rect.cut(edit self, edge: Edge, depth: Length) -> Rect {
  require depth <= @depth(edge)

  whole = self
  match edge {
    :top => {
      self = Rect { ..whole, y: whole.y + depth, height: whole.height - depth }
      Rect { ..whole, height: depth }
    }
    :left => {
      self = Rect { ..whole, x: whole.x + depth, width: whole.width - depth }
      Rect { ..whole, width: depth }
    }
  }
}

// Returns what's inside a margin on all four sides.
internal fn Rect.inset(self, margin: Length) -> Rect {
  require margin <= min(@width, @height) / 2

  Rect { x: @x + margin, y: @y + margin, width: @width - 2 * margin, height: @height - 2 * margin }
}

pub fn Edge.other(self) -> Edge {
  match self {
    :top => :left
    :left => :top
  }
}
