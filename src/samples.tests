// Short ways to write what the tests need.
import ./geometry { Point }
import ./lines { Line }

pub fn line(bends: [(Int, Int)]) -> Line { Line(bends.map(((x, y)) => Point { x, y })) }

pub fn minute(number: Int) -> Moment { Moment.epoch() + 1m * number }
