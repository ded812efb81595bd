// The claims about cover are written in terms of `contains`, so they're only as good as it is.
test "a rectangle has its top and left edges, but not its bottom and right ones" {
  rect = Rect { x: -1, y: 2, width: 3, height: 2 }
  for x in -3..5 {
    for y in 0..6 {
      expect rect.contains(x, y) == ([-1, 0, 1].has(x) and [2, 3].has(y))
    }
  }
}

test "a rectangle is empty if either side is 0" {
  expect Rect { width: 0, height: each(0, 5) }.is_empty()
  expect Rect { width: 5, height: 0 }.is_empty()
  expect not Rect { width: 1, height: 1 }.is_empty()
}
