import random
import time
import ./samples { line, minute }

const header = "string,owner,phone,bends\n"

// It's later than any time in these tests.
const now = Moment.from_seconds(1 << 32)

fn strings_mistake(text: Str) -> Text {
  _ = read_strings(text) catch e { return "{e.line}: {e.message}" }
  "none"
}

fn log_of(rows: Str) -> List<WrittenEntry> {
  register = read_strings("{header}A1,Ann,1,0 0;1 1\nØ2,Bo,2,0 0;1 1")
  read_log("time,string,event\n{rows}", register, now)
}

fn log_mistake(rows: Str) -> Text {
  _ = log_of(rows) catch e { return "{e.line}: {e.message}" }
  "none"
}

test "strings are read as a spreadsheet saves them" {
  text =
    "\u{feff}Bends,Pots, String ,Owner,Phone\r\n0 0; 5 -7;9  9,40, A1 ,\"Lee, Ann\",555\r\n,,,,\r\n"
  [string] = read_strings(text).strings else panic("there's one row")
  expect string.name == "A1" and string.owner == Owner { name: "Lee, Ann", phone: "555" }
  expect string.line.legs == line([(0, 0), (5, -7), (9, 9)]).legs
}

test "an untidy header, or a line of spaces, doesn't stop a good file from being read" {
  row = "A1,Ann,1,0 0;1 1"
  text = each(
    "string,owner,phone,bends,note,Note\n{row},,",
    "string,owner\u{a0},phone,bends\n{row}",
    ",,,\n{header}{row}",
    "{header}{row}\n \n",
  )
  expect strings_mistake(text) == "none"
}

test "a mistake in the header is given with the header's own line" {
  expect strings_mistake("\n\nstring,owner,bends") == "3: the header has no column named phone"
}

fn bends_cell(bends: Bends) -> Text { bends.map(bend => "{bend.x} {bend.y}").join("; ") }

test "any bends read back as they were written" (bends: Bends) {
  cell = bends_cell(bends)
  expect read_strings("{header}A,B,C,{cell}").strings[0].line.legs == Line(bends).legs
}

// Writes the rows, of which the first is the header, as a spreadsheet or a person might: with the
// columns in any order, columns of notes, empty rows, and spaces or quotes around the cells.
fn untidy_file(rows: [List<Text>], seed: u64) -> Text {
  var rng = random.new(seed), text = ""
  var columns = List<Int>.filled_by(rows[0].size + rng.below(3), i => i)
  rng.shuffle(edit columns)
  for at, row in rows {
    note: Text = if at == 0 or rng.below(2) == 0 { "note" } else { "" }
    var cells = List<Text>()
    for column in columns {
      padding = ["", " ", "\t", "\u{a0}"][rng.below(4)]
      cell = "{padding}{row.get(column) else note}{padding}"
      is_quoted = cell.has(',') or cell.has('"') or rng.below(2) == 0
      cells.push(if is_quoted { "\"{cell.replace("\"", "\"\"")}\"" } else { cell })
    }

    ending = ["\n", "\r\n"][rng.below(2)]
    if rng.below(3) == 0 { text += empty_row(edit rng, columns.size) + ending }
    text += cells.join(",") + ending
  }

  text + empty_row(edit rng, columns.size)
}

fn empty_row(edit rng: random.Rng, width: Int) -> Text {
  " ".repeat(rng.below(2)) + ",".repeat(rng.below(width + 1))
}

table Member | called: Str                               | phone: Str {
  short      | "Bo"                                      | "16"
  long       | "Åse Ødegård-Haugland, F/V \"Havørn II\"" | "+47 555 01 234, or VHF 16 after 06:00"
}

test "every string of an untidy file is read, whole" (gear: List<(Member, Bends)>, seed: u64) {
  var rows: List<List<Text>> = [["string", "owner", "phone", "bends"]], written = List<PotString>()
  for at, (member, bends) in gear {
    name = "Outer ledge, no. {at}"
    rows.push([name, member.called, member.phone, bends_cell(bends)])
    owner = Owner { name: member.called, phone: member.phone }
    written.push(PotString { name, owner, line: Line(bends) })
  }

  expect read_strings(untidy_file(rows, seed)).strings == written
}

test "every proposal of an untidy file is read, whole" (paths: List<Bends>, seed: u64) {
  var rows: List<List<Text>> = [["line", "bends"]], written = List<Proposal>()
  for at, bends in paths {
    rows.push(["Outer ledge, no. {at}", bends_cell(bends)])
    written.push(Proposal { name: "Outer ledge, no. {at}", line: Line(bends) })
  }

  expect read_proposals(untidy_file(rows, seed)) == written
}

test "every entry of an untidy log is read, with or without seconds" (
  entries: List<(Bool, u32, Bool, Event)>,
  seed: u64,
) {
  register = read_strings("{header}A1,Ann,1,0 0;1 1\nA10,Bo,2,0 0;1 1")
  var rows: List<List<Text>> = [["time", "string", "event"]], written = List<WrittenEntry>()
  for (is_first, seconds, has_seconds, event) in entries {
    moment = (Moment.epoch() + 1s * Int(seconds)).round_down(if has_seconds { 1s } else { 1m })
    clock = "{time.time_of_day(moment)}"
    name: Text = if is_first { "A1" } else { "A10" }
    rows.push([
      "{time.date(moment)} {if has_seconds { clock } else { clock[..5] }}",
      name,
      event.name,
    ])
    string = StringId(if is_first { 0 } else { 1 })
    written.push(WrittenEntry { string, time: moment, has_seconds, event })
  }

  expect read_log(untidy_file(rows, seed), register, now) == written
}

test "a mistake in the strings is refused, with its line" {
  expect strings_mistake("") == "1: the header has no column named string"
  expect strings_mistake("string,owner,bends") == "1: the header has no column named phone"
  expect strings_mistake("string,owner,phone,bends,Owner")
    == "1: the header has two columns named owner"
  expect strings_mistake("{header}{each("A,B,1", "A,B,1,0 0;1 1,")}")
    == "2: a row has a different number of cells than the header"
  expect strings_mistake("{header}A, ,1,0 0;1 1") == "2: the column owner is blank"
  expect strings_mistake("{header}A,B,1,0 0;1 1\n\na,B,1,0 0;1 1") == `4: "a" is listed twice`
  expect strings_mistake("{header}A,B,1,0 0")
    == "2: a line needs at least two bends, as in 0 0; 100 50"
  expect strings_mistake("{header}A,B,1,0 0;1,1").starts_with("2: ")

  bend = each("1.5 2", "1", "1 2 3", "", "x y")
  expect strings_mistake("{header}A,B,1,0 0;{bend}")
    == "2: \"{bend}\" isn't a bend in whole meters, like 100 -50"
}

test "an owner's name may be in any script, or a boat's number, but not just a mark" {
  expect strings_mistake("{header}A,{each("Å", "林", "1042", "(Bo)")},1,0 0;1 1") == "none"
  mark = each("-", "?", "''", "”", "\u{3003}")
  expect strings_mistake("{header}A,{mark},1,0 0;1 1")
    == "2: the owner needs a name, and not just {mark}"
}

test "a phone may be any word or number, but not just a mark" {
  expect strings_mistake("{header}A,Bo,{each("none", "VHF 68", "+47", "٥٥٥")},0 0;1 1") == "none"
  mark = each("-", "?", "''", "”", "\u{3003}", "( ) -")
  expect strings_mistake("{header}A,Bo,{mark},0 0;1 1")
    == "2: the phone needs a letter or a digit, and not just {mark}"
}

test "a cell with nothing to see in it is blank" {
  phone = each("\u{200b}", "\u{feff} ", "\u{a0}")
  expect strings_mistake("{header}A,B,{phone},0 0;1 1") == "2: the column phone is blank"
}

test "coordinates are checked against their limit" {
  expect strings_mistake("{header}A,B,1,-1000000000 0;0 1000000000") == "none"
  bend = each("1000000001 0", "0 -1000000001")
  expect strings_mistake("{header}A,B,1,0 0;{bend}")
    == "2: \"{bend}\" is more than 1,000,000,000 meters from 0 on an axis"
}

test "the log names strings and events in any case" {
  expect log_of("1970-01-01 01:02,ø2,Set\n1970-01-02T00:00:30,a1,HAUL") == [
    WrittenEntry { string: StringId(1), time: minute(62), has_seconds: false, event: :set },
    WrittenEntry { string: StringId(0), time: minute(1440) + 30s, has_seconds: true, event: :haul },
  ]
}

test "a time has seconds even if they're 00, or have a fraction" {
  clock = each("06:30:00", "06:30:00.000", "06:30:20.5")
  expect log_of("2027-01-05{each(" ", "T")}{clock},A1,set")[0].has_seconds
}

test "a mistake in the log is refused, with its line" {
  expect log_mistake("2027-01-05 06:30,A2,set") == `2: "A2" isn't in the file of strings`
  expect log_mistake("2027-01-05 06:30,A1,lost") == `2: "lost" isn't set or haul`

  when = each(
    "2027-01-05",
    "2027-02-30 06:30",
    "2027-01-05 25:00",
    "2027-01-05T06:30:00+01:00",
    "2027-01-05T06:30+01:00",
    "2027-01-05 06:30:",
    "2027-01-05 06:30.5",
  )
  expect log_mistake("{when},A1,set") == "2: \"{when}\" isn't a time like 2027-01-05 06:30"
}

fn noted_log_mistake(text: Str) -> Text {
  register = read_strings("{header}A1,Ann,1,0 0;1 1")
  _ = read_log(text, register, now) catch e { return "{e.line}: {e.message}" }
  "none"
}

test "ditto marks in an ignored column can't hide a row" {
  column = each(0..=3)
  rows_between = each(0..=2)
  var text = ""
  for at, note in ["note", "new", "\""] + List<Text>.filled(rows_between, "") + ["\""] {
    var cells: List<Text> = if at == 0 {
      ["time", "string", "event"]
    } else {
      ["2027-01-05 06:30", "A1", "set"]
    }

    cells.insert(column, note)
    text += "{cells.join(",")}\n"
  }

  expect noted_log_mistake(text)
    == "3: a quote runs past the end of this line, and may hide other rows"
}

test "ditto marks can't hide a row when one of the rows is short" {
  rows = "2027-01-05 06:30,A1,set,\"\n2027-01-06 06:30,A1,set,\",fog\n"
  expect noted_log_mistake("time,string,event,boat,note\n{rows}")
    == "2: a quote runs past the end of this line, and may hide other rows"
}

test "a quote in the header can't hide a row" {
  expect noted_log_mistake("time,string,event,\"\n2027-01-05 06:30,A1,set,\"\n")
    == "1: a quote runs past the end of this line, and may hide other rows"
}

test "a note may have many commas, or several lines" {
  note = each("fog, rain, wind, swell, ice", "fog, rain,\nthen sun", "fog, rain, wind,\nthen sun")
  expect noted_log_mistake("time,string,event,note\n2027-01-05 06:30,A1,set,\"{note}\"") == "none"
}

test "damaged files are read or refused, and never crash" (position: u8, damage: Text) {
  rows = "A1,Ann,555,0 0; 10 -10\n"
  at = Int(position) % rows.size
  _ = strings_mistake("{header}{rows[..at]}{damage}{rows[at + 1..]}")

  entry = "2027-01-05 06:30,A1,set\n"
  _ = log_mistake("{entry[..at]}{damage}{entry[at + 1..]}")
}
