import ./rect { Length }

fn rect(x: Int, y: Int, width: Length, height: Length) -> Rect { Rect { x, y, width, height } }

test "the example in the paper on squarified treemaps" {
  division = divide(rect(0, 0, 600, 400), [6, 6, 4, 3, 2, 2, 1], :squarified, 1)
  expect division.remainder is none
  expect division.places == [
    rect(0, 0, 300, 200),
    rect(0, 200, 300, 200),
    rect(300, 0, 171, 233),
    rect(471, 0, 129, 233),
    rect(300, 233, 120, 167),
    rect(420, 233, 120, 167),
    rect(540, 233, 60, 167),
  ]
}

test "equal weights in a square make squares" {
  division = divide(rect(0, 0, 30, 30), List.filled(9, 1), :squarified, 1)
  expect division.places.all(place => place?.width == 10 and place?.height == 10)
}

test "slivers share a remainder that's as large as they would be together" {
  weights: List<Weight> = [900] + List.filled(100, 1)
  division = divide(rect(0, 0, 50, 20), weights, :squarified, 4)
  expect division.places.filter_map(place => place) == [rect(0, 0, 45, 20)]
  expect division.remainder == rect(45, 0, 5, 20)
}

test "weights of 0 get no place and no remainder" {
  division = divide(rect(0, 0, 9, 9), [3, 0, 0], :squarified, 1)
  expect division == Division { places: [rect(0, 0, 9, 9), none, none], remainder: none }
}
