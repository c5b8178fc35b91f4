// Reads the cooperative's files. Any mistake stops the run, since a row that's skipped could be a
// neighbor's line.
import time
import unicode
import ./geometry { Coordinate, Point, max_coordinate }
import ./lines { Bends, Line }
import ./logbook { Event, StringId, WrittenEntry }
import ./proposals { Proposal }
import ./seabed { Owner, OwnerName, Phone, PotString }
import ./sheets { Row }

// The position of each row so far, by its name in lower case.
type Names { positions: Map<Text, Size> }

fn Names.add(edit self, row: Row, name: Str) {
  key = unicode.name_key(name)
  if @positions.has(key) { fail row.mistake("\"{name}\" is listed twice") }
  @positions[key] = @positions.size
}

// Each string is found by its own name, and a name finds no other string.
spec fn Names.is_index_of(self, strings: [PotString]) -> Bool {
  @positions.size == strings.size
    and (every at, string in strings { @positions.get(unicode.name_key(string.name)) == at })
    and every key, at in @positions {
      at < strings.size and unicode.name_key(strings[at].name) == key
    }
}

pub type Register { pub readonly strings: List<PotString>, names: Names }
  claim @names.is_index_of(@strings)
  claim @strings.all_distinct(string => string.name)

// Returns the string with this name, whatever its case.
pub fn Register.find(self, name: Str) -> StringId? {
  claim if result is some(id) { id.value < @strings.size }
  claim every at, string in @strings {
    (result == StringId(at)) == (unicode.name_key(string.name) == unicode.name_key(name))
  }

  StringId(try @names.positions.get(unicode.name_key(name)))
}

pub fn read_strings(text: Str) -> Register {
  var strings = List<PotString>(), names = Names { positions: Map() }
  sheets.read(text, ["string", "owner", "phone", "bends"], row => {
    invariant names.is_index_of(strings)

    name = row.cell("string")
    names.add(row, name)
    strings.push(PotString { name, owner: read_owner(row), line: read_line(row) })
  })

  Register { strings, names }
}

pub fn read_log(text: Str, register: Register, now: Moment) -> List<WrittenEntry> {
  claim if succeeds {
    every entry in result {
      entry.string.value < register.strings.size and not entry.is_in_future(now)
    }
  }

  var log = List<WrittenEntry>()
  sheets.read(text, ["time", "string", "event"], row => {
    (when, name, what) = (row.cell("time"), row.cell("string"), row.cell("event"))
    entry = WrittenEntry {
      time: parse_time(when) else fail row.mistake("\"{when}\" isn't a time like 2027-01-05 06:30"),
      has_seconds: when.count(":") == 2,
      string: register.find(name) else fail row.mistake("\"{name}\" isn't in the file of strings"),
      event: Event.from_name(what.lower_ascii())
        else fail row.mistake("\"{what}\" isn't set or haul"),
    }

    if entry.is_in_future(now) {
      fail row.mistake("\"{when}\" is in the future (this computer's date is {time.date(now)})")
    }

    log.push(entry)
  })

  log
}

pub fn read_proposals(text: Str) -> List<Proposal> {
  var proposed = List<Proposal>(), names = Names { positions: Map() }
  sheets.read(text, ["line", "bends"], row => {
    name = row.cell("line")
    names.add(row, name)
    proposed.push(Proposal { name, line: read_line(row) })
  })

  proposed
}

fn read_owner(row: Row) -> Owner {
  typed = row.cell("owner")
  name = OwnerName.of(typed) else fail row.mistake("the owner needs a name, and not just {typed}")
  number = row.cell("phone")
  phone = Phone.of(number)
    else fail row.mistake("the phone needs a letter or a digit, and not just {number}")
  Owner { name, phone }
}

fn read_line(row: Row) -> Line {
  points = row.cell("bends").split(';').map(bend => read_point(row, bend.trim()))
  Line(Bends.of(points) else fail row.mistake("a line needs at least two bends, as in 0 0; 100 50"))
}

fn read_point(row: Row, bend: Str) -> Point {
  [some(x), some(y)] = bend.words().map(word => word.to_int())
    else fail row.mistake("\"{bend}\" isn't a bend in whole meters, like 100 -50")

  (some(east), some(north)) = (Coordinate.of(x), Coordinate.of(y)) else fail row.mistake(
    "\"{bend}\" is more than {max_coordinate.with_commas()} meters from 0 on an axis"
  )

  Point { x: east, y: north }
}

// All times are read from one clock, so they need no zone.
fn parse_time(text: Str) -> Moment? {
  parts = text.replace("T", " ")
  [date, time_of_day] = parts.words().list() else return none
  (try time.Date.parse(date)).at(try time.TimeOfDay.parse(time_of_day))
}
