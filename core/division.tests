import ./rect { Length }

fn rect(x: Int, y: Int, width: Length, height: Length) -> Rect { Rect { x, y, width, height } }

fn divide_afresh(content: Rect, weights: [Weight], tiling: Tiling, min_side: MinSide) -> Division {
  var rows = List<Row>()
  divide(content, weights, edit rows, tiling, min_side)
}

test "the example in the paper on squarified treemaps" {
  division = divide_afresh(rect(0, 0, 600, 400), [6, 6, 4, 3, 2, 2, 1], :squarified, 1)
  expect division.remainder is none
  expect division.places == [
    rect(0, 0, 300, 200),
    rect(0, 200, 300, 200),
    rect(300, 0, 171, 233),
    rect(471, 0, 129, 233),
    rect(300, 233, 120, 167),
    rect(420, 233, 120, 167),
    rect(540, 233, 60, 167),
  ]
}

test "equal weights in a square make squares" {
  division = divide_afresh(rect(0, 0, 30, 30), List.filled(9, 1), :squarified, 1)
  expect division.places.all(place => place?.width == 10 and place?.height == 10)
}

test "slivers share a remainder that's as large as they would be together" {
  weights: List<Weight> = [900] + List.filled(100, 1)
  division = divide_afresh(rect(0, 0, 50, 20), weights, :squarified, 4)
  expect division.places.filter_map(place => place) == [rect(0, 0, 45, 20)]
  expect division.remainder == rect(45, 0, 5, 20)
}

test "weights of 0 get no place and no remainder" {
  division = divide_afresh(rect(0, 0, 9, 9), [3, 0, 0], :squarified, 1)
  expect division == Division { places: [rect(0, 0, 9, 9), none, none], remainder: none }
}

test "strips keep the order, and make squares when they can" {
  division = divide_afresh(rect(0, 0, 40, 40), [1, 2, 1, 3, 1], :strips, 1)
  expect division.places == [
    rect(0, 0, 13, 15),
    rect(13, 0, 27, 15),
    rect(0, 15, 8, 25),
    rect(8, 15, 24, 25),
    rect(32, 15, 8, 25),
  ]

  even = divide_afresh(rect(0, 0, 40, 30), List.filled(12, 1), :strips, 1)
  expect even.places == List.filled_by(12, at => some(rect(at % 4 * 10, at / 4 * 10, 10, 10)))
}

test "slivers between the tiles of a strip are gathered at the end of the last one" {
  division = divide_afresh(rect(0, 0, 100, 20), [10, 490, 10, 0, 480, 10], :strips, 4)
  expect division.places == [none, rect(0, 0, 49, 20), none, none, rect(49, 0, 48, 20), none]
  expect division.remainder == rect(97, 0, 3, 20)
}

test "a last tile joins the strip above it, and doesn't get a thin one to itself" {
  division = divide_afresh(rect(0, 0, 130, 40), [4, 4, 4, 1], :strips, 1)
  expect division.places.all(place => place?.height == 40)
}

test "a strip isn't cut if the one below it would be too thin to see" {
  division = divide_afresh(rect(0, 0, 12, 10), [1, 1, 1], :strips, 4)
  expect division.places == [rect(0, 0, 4, 10), rect(4, 0, 4, 10), rect(8, 0, 4, 10)]
}

test "small tiles that follow a large one get strips of their own" {
  weights: List<Weight> = [5000] + List.filled(200, 25)
  division = divide_afresh(rect(0, 0, 100, 100), weights, :strips, 4)
  expect division.places[0] == rect(0, 0, 100, 50) and division.remainder is none
}

test "a weight that makes exactly the smallest visible square gets it" {
  division = divide_afresh(rect(0, 0, 8, 8), [1, 1, 1, 1], each(Tiling.all), 4)
  expect division.places.all(place => place?.width == 4 and place?.height == 4)
}

test "a squarified row stops before a weight that it would make a sliver" {
  division = divide_afresh(rect(0, 0, 8, 8), [5, 3, 3], :squarified, 4)
  expect division.places == [rect(0, 0, 4, 8), rect(4, 0, 4, 4), rect(4, 4, 4, 4)]
}

test "a strip grows until it's thick enough to see" {
  division = divide_afresh(rect(0, 0, 10, 8), [2, 2, 3, 3], :strips, 4)
  expect division.places == [rect(0, 0, 4, 4), none, rect(4, 0, 6, 4), rect(0, 4, 6, 4)]
}
