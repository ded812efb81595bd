fn rect(x: Int, y: Int, width: Length, height: Length) -> Rect { Rect { x, y, width, height } }

test "rows are cut from either edge of what's free" {
  var space = Space.new(rect(-10, 5, 60, 40), 24, 1)
  space.add_row(:left, [6, 6])
  space.add_row(:top, [4, 0, 2])
  expect space.free == rect(20, 25, 30, 20) and space.free_weight == 6

  space.add_row(:top, [6])
  expect space.free.is_empty()
  expect space.places == [
    rect(-10, 5, 30, 20),
    rect(-10, 25, 30, 20),
    rect(20, 5, 20, 20),
    none,
    rect(40, 5, 10, 20),
    rect(20, 25, 30, 20),
  ]
}

test "pixels that don't divide evenly are spread along the row" {
  var space = Space.new(rect(0, 0, 10, 1), 4, 1)
  space.add_row(:top, [1, 1, 1, 1])
  expect space.places.filter_map(place => place?.width) == [3, 2, 3, 2]
}

test "a row drops only as many slivers as it has to, lightest first" {
  expect without_slivers([5, 5, 5, 5], 15, 4) == [5, 5, 5, 0]
  expect without_slivers([1, 20, 2, 10], 32, 2) == [0, 20, 2, 10]
  expect without_slivers([7], 3, 4) == [0]
}

test "a row that's too thin takes no space" {
  var space = Space.new(rect(0, 0, 100, 100), 100, 4)
  space.add_row(:top, [3])
  expect space.places == [none] and space.free == rect(0, 0, 100, 100)
}

test "the lightest weight still keeps a line of pixels free" {
  var space = Space.new(rect(0, 0, 10, 10), Int.max_value(), 1)
  space.add_row(:left, [Int.max_value() - 1])
  expect space.free == rect(9, 0, 1, 10)
}

test "the largest rectangle and the largest weights don't overflow" {
  most = Int.max_value()
  var space = Space.new(rect(0, Int.min_value(), most, most), most, 1)
  space.add_row(:top, [most - 1, 1])
  expect space.places.filter_map(place => place?.width) == [most - 1, 1]
}

test "a row is rounded the other way before the rest is more than a line from its share" {
  // Each row's share is 1.4 or 1.6 pixels.
  (weight, widths) = each((14, [1, 1, 2, 1, 1, 2]), (16, [2, 2, 1, 2, 1, 2]))
  var space = Space.new(rect(0, 0, 1000, 10), 10_000, 1)
  for _ in 0..6 { space.add_row(:left, [weight]) }
  expect space.places.filter_map(place => place?.width) == widths
}

test "a speck isn't given pixels to make up for an earlier row" {
  var space = Space.new(rect(0, 0, 1000, 10), 10_000, 1)
  space.add_row(:top, [5400])
  space.add_row(:left, [1])
  expect space.places == [rect(0, 0, 1000, 5), none]
}
