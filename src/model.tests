// Compares what the commands print with a slow model of SPEC.md, which calls none of their code.
// The grounds are small and the times are few, so that touches, overlaps and ties are common.
import server/scenarios { run_command, write_file }
import ./main as command

type Meter = Int where -3 <= it <= 3
type Spot = (Meter, Meter)
type Hour = Int where 0 <= it <= 3
type Member = ann | bo | cy

data Rope { start: Spot, bend: Spot, end: Spot }
data Gear { owner: Member, rope: Rope, sets: (Hour, Hour?), haul: Hour? }

const string_count = 6

fn side(a: Spot, b: Spot, c: Spot) -> Int {
  ((b.0 - a.0) * (c.1 - a.1) - (b.1 - a.1) * (c.0 - a.0)).sign()
}

fn is_on(a: Spot, b: Spot, c: Spot) -> Bool {
  side(a, b, c) == 0 and (a.0 - c.0) * (b.0 - c.0) + (a.1 - c.1) * (b.1 - c.1) <= 0
}

fn legs_meet(a: Spot, b: Spot, c: Spot, d: Spot) -> Bool {
  (side(a, b, c) * side(a, b, d) < 0 and side(c, d, a) * side(c, d, b) < 0)
    or is_on(a, b, c)
    or is_on(a, b, d)
    or is_on(c, d, a)
    or is_on(c, d, b)
}

fn ropes_meet(one: Rope, other: Rope) -> Bool {
  [one.start, one.end].any(
    a => [other.start, other.end].any(c => legs_meet(a, one.bend, c, other.bend))
  )
}

// Lives through the day, an hour at a time.
fn down_since(gear: Gear) -> Hour? {
  var since: Hour? = none
  for hour in 0..=3 {
    if gear.haul == hour { since = none }
    if gear.sets.0 == hour or gear.sets.1 == hour { since = hour }
  }

  since
}

// How many hours after `lower` was set `upper` was, if both are down and they meet.
fn lead(upper: Gear, lower: Gear) -> Int? {
  if not ropes_meet(upper.rope, lower.rope) { return none }
  (try down_since(upper)) - (try down_since(lower))
}

fn in_the_way(all: [Gear], requested: Size, least_lead: Int) -> Set<Size> {
  var found = Set<Size>.of([requested])
  for _ in all {
    for upper, gear in all {
      if found.any(lower => lead(gear, all[lower]) is some(hours) and hours >= least_lead) {
        found.add(upper)
      }
    }
  }

  found
}

fn bends(rope: Rope) -> Text {
  [rope.start, rope.bend, rope.end].map(((x, y)) => "{x} {y}").join(";")
}

fn label(all: [Gear], string: Size) -> Text { "S{string} ({all[string].owner.name})" }

// Runs a command, and returns the cells of each line that it prints.
fn run(all: [Gear], arguments: Str, proposal: Rope? = none) -> List<List<Text>> {
  var strings = "string,owner,phone,bends\n", log = "time,string,event\n"
  for i, gear in all {
    strings += "S{i},{gear.owner.name},tel,{bends(gear.rope)}\n"
    for (when, event) in [(gear.sets.1, "set"), (gear.haul, "haul"), (some(gear.sets.0), "set")] {
      if when is some(hour) { log += "2000-01-01 0{hour}:00,S{i},{event}\n" }
    }
  }

  var output = ""
  scenarios.run(command.main, autostart: false, () => {
    write_file("strings", strings)
    write_file("log", log)
    if proposal is some(rope) { write_file("new", "line,bends\nN,{bends(rope)}") }
    output = run_command("-s strings -l log {arguments}").stdout
  })

  output.lines().map(
    line => line.split_text("  ").filter(cell => not cell.is_blank()).map(cell => "{cell.trim()}")
  )
}

test "crossings matches the model" (all: [Gear; string_count]) with scenarios {
  var on_top = List<(Text, Text)>(), tied = List<(Text, Text)>()
  for i, upper in all {
    for j, lower in all {
      hours = lead(upper, lower) else continue
      if hours > 0 { on_top.push((label(all, i), label(all, j))) }
      if hours == 0 and i < j { tied.push((label(all, i), label(all, j))) }
    }
  }

  lines = run(all, "crossings")
  ties_start =
    lines.find_where(cells => cells.any(cell => cell.starts_with("UNCERTAIN"))) else lines.size
  expect pairs(lines[..ties_start]) == on_top and pairs(lines[ties_start..]) == tied
}

fn pairs(lines: [List<Text>]) -> List<(Text, Text)> {
  lines.filter(cells => cells.size == 3 and cells[2] != "Where").map(cells => (cells[0], cells[1]))
}

test "order matches the model" (all: [Gear; string_count]) with scenarios {
  lines = run(all, "order S0")
  if down_since(all[0]) is none {
    expect lines.is_empty()
    return
  }

  needed = in_the_way(all, 0, least_lead: 0)
  sure = in_the_way(all, 0, least_lead: 1)
  steps = lines.filter(cells => cells.size == 4 and cells[0] != "Step")
  expect steps.size == needed.size and steps[steps.size - 1][1] == label(all, 0)

  row_of = Map.of(steps, cells => (cells[1], cells))
  for upper in needed {
    row = row_of.get(label(all, upper)) else panic("S{upper} is missing")
    expect row[3].starts_with("maybe") == not sure.has(upper)
    expect row[3].contains("UNCERTAIN")
      == needed.any(other => other != upper and lead(all[upper], all[other]) == 0)
    for lower in needed {
      hours = lead(all[upper], all[lower]) else continue
      other_row = row_of.get(label(all, lower)) else panic("S{lower} is missing")
      expect (row[0] < other_row[0]) == (hours > 0)
      expect row[3].contains("S{lower}") == (lower != upper and hours >= 0)
      if hours > 0 {
        expect steps.find(row) is some(first)
          and steps.find(other_row) is some(second)
          and first < second
      }
    }
  }

  called = lines.filter(cells => cells.get(1) == "tel").map(cells => cells[0])
  expect called.sorted()
    == Member.all
      .filter(member => member != all[0].owner and needed.any(i => all[i].owner == member))
      .map(member => "{member.name}")
}

test "check matches the model" (all: [Gear; string_count], proposal: Rope) with scenarios {
  var crossed = List<Text>()
  for i, gear in all {
    if down_since(gear) is not none and ropes_meet(gear.rope, proposal) {
      crossed.push(label(all, i))
    }
  }

  verdict: Text = if crossed.is_empty() { "clear" } else { "crosses {crossed.join(", ")}" }
  expect run(all, "check new", proposal)[3] == ["N", verdict]
}
