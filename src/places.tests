import random
import ./chart { Spot, expect_places }
import ./lines { Bends }
import ./samples { line }

fn described(a: [(Int, Int)], b: [(Int, Int)]) -> Text {
  between(line(a), line(b)).map(place => "{place}").join(", ")
}

test "a crossing is given to the nearest meter" {
  expect described([(0, 0), (10, 0)], [(2, -1), (3, 2), (9, -1)])
    == "crosses at (2 0), crosses at (7 0)"
  expect described([(0, 0), (-10, 0)], [(-2, -2), (-3, 1)]) == "crosses at (-3 0)"
}

test "a crossing at a bend is given once" {
  expect described([(0, 0), (5, 5), (10, 0)], [(0, 9), (5, 5), (10, 9)]) == "crosses at (5 5)"
  expect described([(0, 0), (5, 0)], [(5, 0), (9, 0)]) == "crosses at (5 0)"
}

test "an overlap is given by its ends, which aren't also crossings" {
  expect described([(0, 0), (10, 0)], [(7, 5), (7, 0), (3, 0), (3, -5)])
    == "overlaps (3 0) to (7 0)"
  expect described([(0, 9), (0, 0)], [(0, 5), (0, 20)]) == "overlaps (0 5) to (0 9)"
}

test "the largest coordinates don't overflow" {
  far = geometry.max_coordinate
  expect described([(-far, -far), (far, far)], [(far, -far), (-far, far)]) == "crosses at (0 0)"
}

test "lines have a place in common exactly when they cross" (a: Bends, b: Bends) {
  expect between(Line(a), Line(b)).is_empty() == not Line(a).crosses(Line(b))
}

fn draw(edit rng: random.Rng, reach: Int, center: Int) -> List<Spot> {
  List.filled_by(2 + rng.below(5), _ => {
    (center + rng.below(2 * reach + 1) - reach, rng.below(2 * reach + 1) - reach - center)
  })
}

// Small grounds make touches, overlaps and halves common, and large ones make awkward fractions.
test "the printed places are where drawn lines meet, to the nearest meter" (seed: u64) {
  far = geometry.max_coordinate
  var rng = random.new(seed)
  for (reach, center) in [(2, 0), (5, 0), (5, far - 5), (1000, 0), (far, 0)] {
    one = draw(edit rng, reach, center)
    other = draw(edit rng, reach, center)
    expect_places(described(one, other), one, other)
  }
}

test "the printed places are right for any bends" (a: Bends, b: Bends) {
  (one, other) =
    (a.map(bend => (Int(bend.x), Int(bend.y))), b.map(bend => (Int(bend.x), Int(bend.y))))
  expect_places(described(one, other), one, other)
}

test "crossings that round to the same meter, or onto an overlap, are given once" {
  expect described([(0, 0), (10, 0)], [(4, 9), (5, -1), (6, 9)]) == "crosses at (5 0)"
  expect described([(0, 0), (10, 0)], [(0, 0), (5, 0), (5, -1), (6, 9)])
    == "overlaps (0 0) to (5 0)"
}
