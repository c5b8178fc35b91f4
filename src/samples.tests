// Short ways to write what the tests need.
import ./geometry { Point }
import ./lines { Line }
import ./seabed { Laid, Owner, PotString }

pub fn line(bends: [(Int, Int)]) -> Line { Line(bends.map(((x, y)) => Point { x, y })) }

pub fn minute(number: Int) -> Moment { Moment.epoch() + 1m * number }

pub fn string(name: Str, bends: [(Int, Int)], owner: Str = "Ann") -> PotString {
  PotString { name, owner: Owner { name: owner, phone: "555" }, line: line(bends) }
}

// Every level string crosses every upright one.
pub fn level(y: Int, set_at: Int, owner: Str = "Ann") -> Laid {
  Laid {
    string: string("y={y}", [(0, y), (100, y)], owner),
    position_in_file: 0,
    set_at: minute(set_at),
  }
}

pub fn upright(x: Int, set_at: Int, owner: Str = "Ann") -> Laid {
  Laid {
    string: string("x={x}", [(x, 0), (x, 100)], owner),
    position_in_file: 0,
    set_at: minute(set_at),
  }
}
