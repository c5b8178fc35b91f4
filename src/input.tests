import ./samples { line, minute }

const header = "string,owner,phone,bends\n"

fn strings_mistake(text: Str) -> Text {
  _ = read_strings(text) catch e { return "{e.line}: {e.message}" }
  "none"
}

fn log_of(rows: Str) -> List<Entry> {
  register = read_strings("{header}A1,Ann,1,0 0;1 1\nØ2,Bo,2,0 0;1 1")
  read_log("time,string,event\n{rows}", register)
}

fn log_mistake(rows: Str) -> Text {
  _ = log_of(rows) catch e { return "{e.line}: {e.message}" }
  "none"
}

test "strings are read as a spreadsheet saves them" {
  text =
    "\u{feff}Bends,Pots, String ,Owner,Phone\r\n0 0; 5 -7;9  9,40, A1 ,\"Lee, Ann\",555\r\n,,,,\r\n"
  [string] = read_strings(text).strings else panic("there's one row")
  expect string.name == "A1" and string.owner == Owner { name: "Lee, Ann", phone: "555" }
  expect string.line.legs == line([(0, 0), (5, -7), (9, 9)]).legs
}

test "any bends read back as they were written" (bends: Bends) {
  cell = bends.map(bend => "{bend.x} {bend.y}").join("; ")
  expect read_strings("{header}A,B,C,{cell}").strings[0].line.legs == Line(bends).legs
}

test "a mistake in the strings is refused, with its line" {
  expect strings_mistake("") == "1: the header has no column named string"
  expect strings_mistake("string,owner,bends") == "1: the header has no column named phone"
  expect strings_mistake("{header}A, ,1,0 0;1 1") == "2: the column owner is blank"
  expect strings_mistake("{header}A,B,1,0 0;1 1\n\na,B,1,0 0;1 1") == `4: "a" is listed twice`
  expect strings_mistake("{header}A,B,1,0 0")
    == "2: a line needs at least two bends, as in 0 0; 100 50"
  expect strings_mistake("{header}A,B,1,0 0;1,1").starts_with("2: ")

  bend = each("1.5 2", "1", "1 2 3", "", "x y")
  expect strings_mistake("{header}A,B,1,0 0;{bend}")
    == "2: \"{bend}\" isn't a bend in whole meters, like 100 -50"
}

test "coordinates are checked against their limit" {
  expect strings_mistake("{header}A,B,1,-1000000000 0;0 1000000000") == "none"
  bend = each("1000000001 0", "0 -1000000001")
  expect strings_mistake("{header}A,B,1,0 0;{bend}")
    == "2: \"{bend}\" is more than 1,000,000,000 meters from 0 on an axis"
}

test "the log names strings and events in any case" {
  expect log_of("1970-01-01 01:02,ø2,Set\n1970-01-02T00:00:30,a1,HAUL") == [
    Entry { string: 1, time: minute(62), event: :set },
    Entry { string: 0, time: minute(1440) + 30s, event: :haul },
  ]
}

test "a mistake in the log is refused, with its line" {
  expect log_mistake("2027-01-05 06:30,A2,set") == `2: "A2" isn't in the file of strings`
  expect log_mistake("2027-01-05 06:30,A1,lost") == `2: "lost" isn't set or haul`

  when = each("2027-01-05", "2027-02-30 06:30", "2027-01-05 25:00", "2027-01-05T06:30:00+01:00")
  expect log_mistake("{when},A1,set") == "2: \"{when}\" isn't a time like 2027-01-05 06:30"
}

fn noted_log_mistake(text: Str) -> Text {
  register = read_strings("{header}A1,Ann,1,0 0;1 1")
  _ = read_log(text, register) catch e { return "{e.line}: {e.message}" }
  "none"
}

test "ditto marks in an ignored column can't hide a row" {
  column = each(0..=3)
  rows_between = each(0..=2)
  var text = ""
  for at, note in ["note", "new", "\""] + List<Text>.filled(rows_between, "") + ["\""] {
    var cells: List<Text> = if at == 0 {
      ["time", "string", "event"]
    } else {
      ["2027-01-05 06:30", "A1", "set"]
    }

    cells.insert(column, note)
    text += "{cells.join(",")}\n"
  }

  expect noted_log_mistake(text)
    == "3: a quote runs past the end of this line, and may hide other rows"
}

test "a quote in the header can't hide a row" {
  expect noted_log_mistake("time,string,event,\"\n2027-01-05 06:30,A1,set,\"\n")
    == "1: a quote runs past the end of this line, and may hide other rows"
}

test "a note may have many commas, or several lines" {
  note = each("fog, rain, wind, swell, ice", "fog, rain,\nthen sun")
  expect noted_log_mistake("time,string,event,note\n2027-01-05 06:30,A1,set,\"{note}\"") == "none"
}

test "damaged files are read or refused, and never crash" (position: u8, damage: Text) {
  rows = "A1,Ann,555,0 0; 10 -10\n"
  at = Int(position) % rows.size
  _ = strings_mistake("{header}{rows[..at]}{damage}{rows[at + 1..]}")

  entry = "2027-01-05 06:30,A1,set\n"
  _ = log_mistake("{entry[..at]}{damage}{entry[at + 1..]}")
}
