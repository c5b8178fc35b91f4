// Short ways to write what the tests need.
import ./geometry { Point }
import ./lines { Line }
import ./logbook { StringId }
import ./seabed { Laid, Owner, PotString }

pub fn line(bends: [(Int, Int)]) -> Line { Line(bends.map(((x, y)) => Point { x, y })) }

pub fn minute(number: Int) -> Moment { Moment.epoch() + 1m * number }

pub fn string(name: Str, bends: [(Int, Int)], owner: Str = "Ann") -> PotString {
  PotString { name, owner: Owner { name: owner, phone: "555" }, line: line(bends) }
}

// A string, and the minute in which it was set.
pub data Gear { string: PotString, set_at: Int }

// Every level string crosses every upright one.
pub fn level(y: Int, set_at: Int, owner: Str = "Ann") -> Gear {
  Gear { string: string("y={y}", [(0, y), (100, y)], owner), set_at }
}

pub fn upright(x: Int, set_at: Int, owner: Str = "Ann") -> Gear {
  Gear { string: string("x={x}", [(x, 0), (x, 100)], owner), set_at }
}

// The water, if the file of strings begins with these.
pub fn laid(gear: [Gear]) -> List<Laid> {
  List.filled_by(gear.size, row => Laid {
    id: StringId(row),
    string: gear[row].string,
    set_at: minute(gear[row].set_at),
  })
}
