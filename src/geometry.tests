fn leg(x1: Coordinate, y1: Coordinate, x2: Coordinate, y2: Coordinate) -> Leg {
  Leg { from: Point { x: x1, y: y1 }, to: Point { x: x2, y: y2 } }
}

test "legs meet if they cross, touch or overlap" {
  expect leg(0, 0, 3, 1).meets(leg(0, 1, 2, 0))
  expect leg(0, 0, 10, 0).meets(leg(5, 0, 5, 9))
  expect leg(0, 0, 10, 0).meets(leg(10, 0, 20, 0))
  expect leg(0, 0, 10, 10).meets(leg(8, 8, 2, 2))
  expect leg(0, 0, 10, 10).meets(leg(4, 4, 4, 4))
}

test "near misses don't meet" {
  expect not leg(0, 0, 10, 0).meets(leg(5, 1, 5, 9))
  expect not leg(0, 0, 10, 0).meets(leg(11, 0, 20, 0))
  expect not leg(0, 0, 10, 10).meets(leg(0, 1, 10, 11))
  expect not leg(4, 4, 4, 4).meets(leg(4, 5, 4, 5))
}

test "a gap of less than a nanometer is a miss, at the largest coordinates" {
  far = max_coordinate
  long = leg(-far, -far, far, far - 1)
  expect long.meets(leg(far - 1, far - 2, -far, far))
  expect not long.meets(leg(far - 1, far - 1, -far, far))
  expect not long.meets(leg(far - 1, far - 2, far, -far))
  expect leg(-far, -far, far, far).meets(leg(-far, far, far, -far))
}
