// Compares what the commands print with a slow model of SPEC.md, which calls none of their code.
// The grounds are small and each has few times, so that touches, overlaps and ties are common.
import random
import server/scenarios { CommandResult }
import ./chart { expect_places, legs_meet }
import ./commands/harness { Files, pots, with_files }

type Meter = Int where -3 <= it <= 3
type Spot = (Meter, Meter)

// In order, and as a report prints them. Neighbors differ in each part of a date or a time, and a
// later one often has smaller numbers in the parts after that.
const times: List<Text> = [
  "1969-12-31 23:59",
  "1969-12-31 23:59:59",
  "1970-01-01 00:00",
  "1999-12-31 23:59",
  "1999-12-31 23:59:59",
  "1999-12-31 23:59:59.999",
  "2000-01-01 00:00",
  "2000-01-01 00:00:00.001",
  "2000-01-01 00:00:20",
  "2000-01-01 00:01",
  "2000-01-01 09:59",
  "2000-01-01 21:59",
  "2000-01-02 09:59",
  "2000-01-02 09:59:30",
  "2000-01-31 09:00",
  "2000-02-29 08:00",
  "2000-03-01 07:00",
  "2000-04-01 07:00",
  "2001-04-01 07:00",
]

// One log uses four times in a row, starting at its era.
type Era = Int where 0 <= it <= 15
type Tick = Int where 0 <= it <= 3

// They aren't in alphabetical order, and one is the start of another.
const names: List<Text> = ["S10", "S1", "Z", "A2", "Ø", "M"]

table Member | called: Str | phone: Str {
  ann        | "Ann"       | "555-1"
  bo         | "Bo"        | "555-2"
  other_ann  | "Ann"       | "555-3"
  bos_crew   | "Cy"        | "555-2"
}

data Rope { start: Spot, bend: Spot, end: Spot }
data Gear { owner: Member, rope: Rope, sets: (Tick, Tick?), haul: Tick? }

// The seed shuffles the log, and chooses how each of its times is written.
data Grounds { gear: [Gear; 6], era: Era, seed: u8 }

fn ropes_meet(one: Rope, other: Rope) -> Bool {
  [one.start, one.end].any(
    a => [other.start, other.end].any(c => legs_meet(a, one.bend, c, other.bend))
  )
}

// Lives through the log, a tick at a time.
fn down_since(gear: Gear) -> Tick? {
  var since: Tick? = none
  for tick in 0..=3 {
    if gear.haul == tick { since = none }
    if gear.sets.0 == tick or gear.sets.1 == tick { since = tick }
  }

  since
}

fn is_down(gear: Gear) -> Bool { down_since(gear) is not none }

fn strings_down(all: [Gear]) -> List<Size> {
  List<Size>.filled_by(all.size, string => string).filter(string => is_down(all[string]))
}

// How many ticks after `lower` was set `upper` was, if both are down and they meet.
fn lead(upper: Gear, lower: Gear) -> Int? {
  if not ropes_meet(upper.rope, lower.rope) { return none }
  (try down_since(upper)) - (try down_since(lower))
}

fn in_the_way(all: [Gear], requested: Size, least_lead: Int) -> Set<Size> {
  var found = Set<Size>.of([requested])
  for _ in all {
    for upper, gear in all {
      if found.any(lower => lead(gear, all[lower]) is some(ticks) and ticks >= least_lead) {
        found.add(upper)
      }
    }
  }

  found
}

fn spots(rope: Rope) -> List<chart.Spot> { [rope.start, rope.bend, rope.end] }

fn bends(rope: Rope) -> Text { spots(rope).map(((x, y)) => "{x} {y}").join(";") }

fn label(all: [Gear], string: Size) -> Text { "{names[string]} ({all[string].owner.called})" }

fn string_in(label_cell: Str) -> Size? { names.find(label_cell.cut(' ').0) }

fn listed(strings: [Size]) -> Text { strings.map(string => names[string]).join(", ") }

fn counted(count: Int, noun: Str) -> Text {
  if count == 1 { "1 {noun}" } else { "{count} {noun}s" }
}

// One more string, which would cross most of the others, but is never logged.
const spare: List<Spot> = [(-3, -3), (3, 3), (3, -3), (-3, 3)]

fn spare_row(grounds: Grounds) -> Size { grounds.seed % 7 }

fn meets_spare(rope: Rope) -> Bool {
  [0, 1].any(i => ropes_meet(rope, Rope { start: spare[i], bend: spare[i + 1], end: spare[i + 2] }))
}

fn strings_file(grounds: Grounds) -> Text {
  var rows = List<Text>()
  for i, gear in grounds.gear {
    rows.push("{names[i]},{gear.owner.called},{gear.owner.phone},{bends(gear.rope)}\n")
  }

  spare_bends = spare.map(((x, y)) => "{x} {y}").join(";")
  rows.insert(spare_row(grounds), "Spare,Di,555-4,{spare_bends}\n")
  "string,owner,phone,bends\n{rows.join("")}"
}

data LogRow { tick: Tick, time: Text, string: Size, event: Text }

// Some logs have seconds throughout, and others leave them out rarely, often or wherever they can.
fn log_rows(grounds: Grounds) -> List<LogRow> {
  var rows = List<LogRow>(), rng = random.new(grounds.seed)
  eighths_by_hand = [0, 1, 4, 8][rng.below(4)]
  for i, gear in grounds.gear {
    for (when, event) in [(gear.sets.1, "set"), (gear.haul, "haul"), (some(gear.sets.0), "set")] {
      tick = when else continue
      var time = times[grounds.era + tick]
      if time.count(":") == 1 and rng.below(8) >= eighths_by_hand { time += ":00" }
      if rng.below(2) == 0 { time = time.replace(" ", "T") }
      rows.push(LogRow { tick, time, string: i, event })
    }
  }

  rng.shuffle(edit rows)
  rows
}

fn log_file(grounds: Grounds) -> Text {
  rows = log_rows(grounds).map(row => "{row.time},{names[row.string]},{row.event}\n")
  "time,string,event\n{rows.join("")}"
}

// If any row gives just the date, hour and minute of this tick, the tick has that row's time.
fn recorded_tick(grounds: Grounds, tick: Tick) -> Tick {
  minute = times[grounds.era + tick][.."2000-01-01 00:00".size]
  log_rows(grounds).first_where(row => row.time.replace("T", " ") == minute)?.tick else tick
}

fn recorded_gear(grounds: Grounds) -> List<Gear> {
  grounds.gear.map(gear => Gear {
    ..gear,
    sets: (
      recorded_tick(grounds, gear.sets.0),
      gear.sets.1.map(tick => recorded_tick(grounds, tick)),
    ),
    haul: gear.haul.map(tick => recorded_tick(grounds, tick)),
  })
}

fn files_of(grounds: Grounds) -> Files {
  Files { strings: strings_file(grounds), log: log_file(grounds) }
}

type Rows = List<List<Text>>

// Runs a command, and returns the cells of each line that it prints.
fn run(arguments: Str) -> Rows {
  outcome = pots(arguments)
  expect outcome.exit_code == 0 and outcome.stderr == ""
  outcome.stdout.lines().map(
    line => line.split_text("  ").filter(cell => not cell.is_blank()).map(cell => "{cell.trim()}")
  )
}

fn table_of(heading: Rows, rows: Rows) -> Rows {
  if rows.is_empty() { [] } else { [[]] + heading + rows }
}

const uncertain: Text = "UNCERTAIN: these have the same recorded time, so either may be on top."

test "crossings matches the model" (grounds: Grounds) with scenarios {
  all = recorded_gear(grounds)
  var on_top: Rows = [], tied: Rows = []
  for i, upper in all {
    for j, lower in all {
      ticks = lead(upper, lower) else continue
      if ticks > 0 { on_top.push([label(all, i), label(all, j)]) }
      if ticks == 0 and i < j { tied.push([label(all, i), label(all, j)]) }
    }
  }

  strings = counted(strings_down(all).size, "string")
  pairs = counted(on_top.size + tied.size, "crossing pair")
  with_files(files_of(grounds), () => {
    lines = run("crossings")
    for cells in lines.filter(cells => cells.size == 3 and cells[2] != "Where") {
      (some(one), some(other)) = (string_in(cells[0]), string_in(cells[1])) else panic("{cells}")
      expect_places(cells[2], spots(all[one].rope), spots(all[other].rope))
    }

    expect lines.map(cells => copy cells.first_items(2))
      == [["{strings} in the water, with {pairs}."]]
        + table_of([["On top", "Underneath"]], on_top)
        + table_of([[uncertain], ["String", "String"]], tied)
  })
}

test "the order for each string matches the model" (grounds: Grounds) with scenarios {
  all = recorded_gear(grounds)
  with_files(
    files_of(grounds),
    () => for requested, name in names {
      if not is_down(all[requested]) {
        refusal = pots("order {name}")
        expect refusal.exit_code == 1 and refusal.stdout == ""
        continue
      }

      // Within a step the order is the program's choice, so it's read from the report and checked.
      lines = run("order {name.lower_ascii()}")
      order: List<Size> =
        lines.filter(cells => cells.size == 4).filter_map(cells => string_in(cells[1]))
      expect order.sorted() == in_the_way(all, requested, least_lead: 0).keys().sorted()
      expect order.last() == requested
      for at, lower in order {
        expect not order[at..].any(
          upper => lead(all[upper], all[lower]) is some(ticks) and ticks > 0
        )
      }

      expect lines == order_report(grounds, requested, order)
    },
  )
}

fn order_report(grounds: Grounds, requested: Size, order: [Size]) -> Rows {
  all = recorded_gear(grounds)
  sure = in_the_way(all, requested, least_lead: 1)
  ticks = Set.of(order.filter_map(string => down_since(all[string])))
  var steps: Rows = [], ties: Rows = []
  for string in order {
    since = down_since(all[string]) else panic("it's in the water")
    step = "{ticks.count(tick => tick >= since)}"
    reason = why(all, string, order, string == requested, sure.has(string))
    steps.push([step, label(all, string), times[grounds.era + since], reason])
    ties += tie_rows(all, string, order, step)
  }

  [[first_line(label(all, requested), must: sure.size - 1, may: order.size - sure.size)]]
    + table_of([["Step", "String", "Set", "Why"]], steps)
    + ending(all, order, ties, all[requested].owner)
    + warnings(grounds, order)
}

fn tied_with(all: [Gear], string: Size, order: [Size]) -> List<Size> {
  order.sorted().filter(other => other != string and lead(all[string], all[other]) == 0)
}

fn why(all: [Gear], string: Size, order: [Size], is_requested: Bool, is_sure: Bool) -> Text {
  under = order.filter(other => lead(all[string], all[other]) is some(gap) and gap > 0)
  tied = tied_with(all, string, order)

  var reasons = List<Text>()
  if is_requested { reasons.push("requested") }
  if under.size > 0 { reasons.push("lies on {listed(under)}") }
  if tied.size > 0 { reasons.push("UNCERTAIN with {listed(tied)}") }
  "{if is_sure { "" } else { "maybe: " }}{reasons.join("; ")}"
}

fn tie_rows(all: [Gear], string: Size, order: [Size], step: Str) -> Rows {
  var rows: Rows = []
  for other in tied_with(all, string, order) {
    if string < other { rows.push([step, label(all, string), label(all, other)]) }
  }

  rows
}

fn ending(all: [Gear], order: [Size], ties: Rows, skipper: Member) -> Rows {
  var calls: Rows = []
  for owner in Set.of(order.map(string => all[string].owner)) {
    theirs = order.filter(string => all[string].owner == owner)
    if owner != skipper { calls.push([owner.called, owner.phone, listed(theirs)]) }
  }

  settle: Text = "Settle it between the owners before either is lifted."
  nobody: Rows = [[], ["Nobody to call."]]
  table_of([[uncertain], [settle], ["Step", "String", "String"]], ties)
    + if calls.is_empty() { nobody } else { table_of([["Call", "Phone", "About"]], calls) }
}

fn was_hauled_from_under(lower: Gear, upper: Gear) -> Bool {
  (some(since), some(haul)) = (down_since(upper), lower.haul) else return false
  sets = [lower.sets.0, lower.sets.1 else lower.sets.0]
  sets.any(set => set < since < haul and not sets.any(other => set < other < haul))
}

// `is_logged` and `was_lifted` tell what the log shows, whether or not the strings cross.
fn warning_table(
  grounds: Grounds,
  order: [Size],
  is_logged: fn(Size) -> Bool,
  was_lifted: fn(Size, Size) -> Bool,
) -> Rows {
  all = grounds.gear
  var rows: Rows = []
  for lower in order {
    for upper in 0..=all.size {
      if upper == spare_row(grounds) and meets_spare(all[lower].rope) {
        rows.push(["Spare (Di)", "555-4", names[lower], "never logged"])
      }

      gear = all.get(upper) else continue
      if upper == lower or not ropes_meet(gear.rope, all[lower].rope) { continue }
      cells: List<Text> = [label(all, upper), gear.owner.phone, names[lower]]
      if not is_logged(upper) { rows.push(cells + ["never logged"]) }
      if was_lifted(upper, lower) {
        rows.push(cells + ["{names[lower]} was hauled from under it"])
      }
    }
  }

  title: Text = "CHECK THE LOG: an entry may be missing."
  table_of([[title], ["String", "Phone", "May lie on", "Why"]], rows)
}

fn warnings(grounds: Grounds, order: [Size]) -> Rows {
  all = recorded_gear(grounds)
  warning_table(
    grounds,
    order,
    _ => true,
    (upper, lower) => was_hauled_from_under(all[lower], all[upper]),
  )
}

fn first_line(name: Str, must: Int, may: Int) -> Text {
  if must + may == 0 { return "Nothing lies on {name}." }
  if must == 0 {
    return "{counted(may, "string")} may have to come up before {name}."
  }

  more: Text = if may > 0 { ", and {may} more may have to" } else { "" }
  "{counted(must, "string")} must come up before {name}{more}."
}

// `ask` is an owner's name or phone, and each list may be empty or have repeats.
data TripAsked { ask: Ask, named: List<Position>, leave: List<Position> = [] }
type Named = List<Position> where it.size <= 4
type Position = Int where 0 <= it <= 5

table Ask   | typed: Str {
  ann_phone | "555-1"
  other_ann | "555-3"
  bo        | "bO"
  cy        | "Cy"
  anns      | "ann"
  bos_boat  | "555-2"
}

// Returns the owner and the requested strings, or none if the trip has to be refused.
fn understood(all: [Gear], asked: TripAsked) -> (Member, List<Size>)? {
  typed = asked.ask.typed
  [owner] = Set.of(all.map(gear => gear.owner))
      .keys()
      .filter(member => member.phone == typed or member.called.lower_ascii() == typed.lower_ascii())
    else return none

  var requested = Set<Size>.of(asked.named.map(string => Size(string))).keys()
  if requested.any(string => not is_down(all[string])) { return none }
  if asked.named.is_empty() {
    requested = strings_down(all).filter(string => all[string].owner == owner)
  }

  if not asked.leave.all(string => requested.has(string)) { return none }
  requested.retain(string => not asked.leave.any(left => left == string))
  if requested.is_empty() { none } else { (owner, requested) }
}

fn trip_command(asked: TripAsked) -> Text {
  named = asked.named.map(string => names[string].lower_ascii())
  options = asked.leave.map(string => "--leave {names[string].lower_ascii()}")
  "trip {asked.ask.typed} {(named + options).join(" ")}"
}

fn left_strings(asked: TripAsked) -> List<Size> {
  Set<Size>.of(asked.leave.map(string => Size(string))).keys().sorted()
}

// Returns the refusal if a left string would have to come up, or might.
fn held_down_refusal(all: [Gear], requested: [Size], left: [Size]) -> Text? {
  upper =
    try left.first_where(string => requested.any(lower => in_the_way(all, lower, 0).has(string)))
  must = requested.filter(lower => in_the_way(all, lower, least_lead: 1).has(upper))
  may = requested.filter(lower => in_the_way(all, lower, 0).has(upper) and not must.has(lower))

  var message = "pots: \"{names[upper]}\" can't be left, as it "
  if must.size > 0 { message += "must come up before {listed(must)}" }
  if must.size > 0 and may.size > 0 { message += ", and " }
  if may.size > 0 {
    message += "may have to come up before {listed(may)} (a tie makes that UNCERTAIN)"
  }

  "{message}\n"
}

fn expect_trip(grounds: Grounds, asked: TripAsked) {
  all = recorded_gear(grounds)
  (owner, requested) = understood(all, asked) else {
    refusal = pots(trip_command(asked))
    expect refusal.exit_code == 1 and refusal.stdout == ""
    return
  }

  if held_down_refusal(all, requested, left_strings(asked)) is some(stderr) {
    expect pots(trip_command(asked)) == CommandResult { exit_code: 1, stderr }
  } else {
    lines = run(trip_command(asked))
    for string, gear in all {
      if asked.named.is_empty() and gear.owner.phone == owner.phone {
        expect mentions(lines, names[string])
      }
    }

    expect lines == trip_report(grounds, owner, requested, asked)
  }
}

fn mentions(lines: Rows, name: Str) -> Bool {
  lines.any(cells => cells.join(" ").replace(",", "").replace(".", "").words().has(name))
}

test "each owner's trips match the model" (grounds: Grounds, named: Named) with scenarios {
  all = recorded_gear(grounds)
  down = named.filter(string => is_down(all[string]))
  with_files(
    files_of(grounds),
    () => for ask in Ask.all {
      for strings in Set<List<Position>>.of([[], named, down]) {
        expect_trip(grounds, TripAsked { ask, named: strings })
      }
    },
  )
}

test "trips that leave strings match the model" (grounds: Grounds, ask: Ask, leave: Named)
    with scenarios {
  all = recorded_gear(grounds)
  var down = strings_down(all).map(string => Position(string))
  var rng = random.new(grounds.seed)
  rng.shuffle(edit down)
  with_files(
    files_of(grounds),
    () => for named in [[], down] {
      expect_trip(grounds, TripAsked { ask, named, leave })

      // Most of those are refused, so try the strings that the trip requests too.
      (_, requested) = understood(all, TripAsked { ask, named }) else continue
      expect_trip(grounds, TripAsked { ask, named, leave: leave.filter(s => requested.has(s)) })
      for string in requested {
        expect_trip(grounds, TripAsked { ask, named, leave: [string] })
      }
    },
  )
}

fn crossed_by(all: [Gear], string: Size, among: [Size]) -> List<Size> {
  among.filter(other => other != string and lead(all[string], all[other]) is not none)
}

data Step { pile: Int, tick: Tick, strings: List<Size> }

fn trip_steps(all: [Gear], requested: [Size]) -> List<Step> {
  var unplanned =
    Set.of(requested.flat_map(string => in_the_way(all, string, 0).keys())).keys().sorted()
  var steps = List<Step>(), pile = 0
  for first in requested {
    if not unplanned.has(first) { continue }
    pile += 1
    var linked = Set<Size>.of([first])
    for _ in all {
      linked.extend(linked.keys().flat_map(string => crossed_by(all, string, unplanned)))
    }

    for tick in reverse 0..4 {
      strings = unplanned.filter(string => linked.has(string) and down_since(all[string]) == tick)
      if strings.size > 0 { steps.push(Step { pile, tick, strings }) }
    }

    unplanned.retain(string => not linked.has(string))
  }

  steps
}

fn trip_report(grounds: Grounds, owner: Member, requested: [Size], asked: TripAsked) -> Rows {
  all = recorded_gear(grounds)
  steps = trip_steps(all, requested)
  order = steps.flat_map(step => step.strings)
  sure = Set.of(requested.flat_map(string => in_the_way(all, string, least_lead: 1).keys()))

  // `deck` has, for each string that's out of the water, the last step that it's out for.
  var rows: Rows = [], ties: Rows = [], deck = List<Int>(), most = 0
  for at, step in steps {
    number = at + 1
    for string in step.strings {
      crossed = crossed_by(all, string, order)
      last = (steps.find_last_where(other => other.strings.any(s => crossed.has(s))) else -1) + 1
      back: Text = if last < number { "at once" } else { "after step {last}" }
      reason = why(all, string, order, requested.has(string), sure.has(string))
      time = times[grounds.era + step.tick]
      rows.push(["{step.pile}", "{number}", label(all, string), time, back, reason])
      ties += tie_rows(all, string, order, "{number}")
      deck.push(max(last, number))
    }

    most = max(most, deck.size)
    deck.retain(last => last > number)
  }

  counts = "{requested.size} requested, {sure.size - requested.size} in the way"
  var summary: Rows = [
    ["Trip for {owner.called}: {counts}, {order.size - sure.size} maybe."],
    ["Most out of the water at once: {most}."],
  ]
  ashore = List<Size>
    .filled_by(all.size, string => string)
    .filter(string => all[string].owner == owner and not is_down(all[string]))
  if asked.named.is_empty() and ashore.size > 0 { summary.push(["Ashore: {listed(ashore)}."]) }
  if asked.leave.size > 0 {
    summary.push(["Left to soak: {listed(left_strings(asked))}."])
  }

  var sharing = List<Text>()
  for string, gear in all {
    if gear.owner.phone == owner.phone and gear.owner != owner { sharing.push(label(all, string)) }
  }

  if asked.named.is_empty() and sharing.size > 0 {
    summary.push(["Same phone, other name: {sharing.join(", ")}."])
  }

  summary
    + table_of([["Pile", "Step", "String", "Set", "Set back", "Why"]], rows)
    + ending(all, order, ties, owner)
    + warnings(grounds, order)
}

// A row of a trip's table, as a skipper reads it.
data Told { pile: Int, step: Int, string: Size, back_after: Int? }

fn told(cells: [Text]) -> Told? {
  [pile, step, string, _, back, _] = cells else return none
  Told {
    pile: try pile.to_int(),
    step: try step.to_int(),
    string: try string_in(string),
    back_after: back.trim_prefix("after step ").to_int(),
  }
}

// Hauls these rows in turn, and returns whether each was free when it was lifted. Of two strings
// that cross, the one that's later in `bottom_up` is on top.
fn goes_safely(all: [Gear], take bottom_up: List<Size>, rows: [Told]) -> Bool {
  for step in rows.chunks_by(row => row.step) {
    for row in step {
      at = bottom_up.find(row.string) else panic("it's in the water")
      if crossed_by(all, row.string, bottom_up[at..]).size > 0 { return false }
      _ = bottom_up.remove(at)
      if row.back_after is none { bottom_up.push(row.string) }
    }

    bottom_up += rows.filter(row => row.back_after == step[0].step).map(row => row.string)
  }

  expect rows.all(row => bottom_up.has(row.string))
  true
}

// This goes by what's printed alone, and knows none of the rules for planning a trip.
test "a trip is safe with any piles in any order, and isn't if a string goes back sooner" (
  grounds: Grounds,
) with scenarios {
  all = recorded_gear(grounds)
  var rng = random.new(grounds.seed)
  var bottom_up = strings_down(all)
  with_files(
    files_of(grounds),
    () => for count in 1..=bottom_up.size {
      rng.shuffle(edit bottom_up)
      named = bottom_up[..count].map(string => names[string])
      var rows = run("trip Di {named.join(" ")}").filter_map(cells => told(cells))
      expect bottom_up[..count].all(string => rows.any(row => row.string == string))

      // Chance settles the ties, and within a step the upper string comes first.
      rng.shuffle(edit bottom_up)
      bottom_up.sort_by(string => down_since(all[string]) else panic("it's in the water"))
      rows.sort_by(row => (row.step, -(bottom_up.find(row.string) else panic("it's in the water"))))

      var piles = Set.of(rows.map(row => row.pile)).keys()
      rng.shuffle(edit piles)
      for skipped in 0..piles.size {
        taken = piles[skipped..].flat_map(pile => rows.filter(row => row.pile == pile))
        expect goes_safely(all, bottom_up, taken)
      }

      for at, row in rows {
        last = row.back_after else continue
        var hasty = copy rows
        hasty[at].back_after = if last > row.step { last - 1 } else { none }

        // With a tie, only the string that turns out to be on top had to wait.
        is_under = crossed_by(all, row.string, rows[at..].map(later => later.string)).is_empty()
        expect goes_safely(all, bottom_up, hasty) == (last == row.step and is_under)
      }
    },
  )
}

// A trip that names just the strings that remain is one of those that the test above follows.
test "leaving strings is like not naming them, unless that trip would haul one" (grounds: Grounds)
    with scenarios {
  all = recorded_gear(grounds)
  var down = strings_down(all), rng = random.new(grounds.seed)
  with_files(
    files_of(grounds),
    () => for count in 1..down.size {
      rng.shuffle(edit down)
      left = down[count..].sorted()
      options = left.map(string => "--leave {names[string]}").join(" ")
      arguments = "trip Di {down.map(string => names[string]).join(" ")} {options}"
      var plain = run("trip Di {down[..count].map(string => names[string]).join(" ")}")
      if plain.filter_map(cells => told(cells)).any(row => left.has(row.string)) {
        refusal = pots(arguments)
        expect refusal.exit_code == 1 and refusal.stdout == ""
      } else {
        plain.insert(2, ["Left to soak: {listed(left)}."])
        expect run(arguments) == plain
      }
    },
  )
}

// This lives through a longer log on a model seabed, and compares no times.
test "a report warns of just the strings that the log can't account for" (grounds: Grounds)
    with scenarios {
  all = grounds.gear
  var log = "time,string,event\n", logged = Set<Size>(), rng = random.new(grounds.seed)

  // `lifted` has (upper, lower) from when lower is hauled from under upper until upper is touched.
  var bottom_up = List<Size>(), lifted = Set<(Size, Size)>()
  for minute in 0..rng.below(60) {
    (string, event) = (Size(rng.below(all.size)), ["set", "set", "haul"][rng.below(3)])
    log += "2000-01-01 06:{minute.zero_pad(2)},{names[string]},{event}\n"
    logged.add(string)
    lifted.retain(((upper, _)) => upper != string)
    if bottom_up.find(string) is some(at) {
      _ = bottom_up.remove(at)
      if event == "haul" { lifted.extend(bottom_up[at..].map(upper => (upper, string))) }
    }

    if event == "set" { bottom_up.push(string) }
  }

  var commands = bottom_up.map(string => "order {names[string]}")
  if bottom_up.size > 0 {
    commands.push("trip Di {listed(bottom_up).replace(",", "")}")
  }

  with_files(Files { ..files_of(grounds), log }, () => {
    for arguments in commands {
      lines = run(arguments)
      column = lines[..4].filter_map(cells => cells.find("String"))[0]
      order = lines.filter_map(cells => step_string(cells, column))
      expected = warning_table(
        grounds,
        order,
        string => logged.has(string),
        (upper, lower) => lifted.has((upper, lower)),
      )
      title = lines.find_where(cells => cells.any(cell => cell.starts_with("CHECK")))
      expect lines[title.map(at => at - 1) else lines.size..] == expected
    }
  })
}

// Returns the string of a row in a table of steps. Only those rows begin with a number.
fn step_string(cells: [Text], column: Size) -> Size? {
  _ = try (try cells.first()).to_int()
  string_in(cells[column])
}

type Proposed = List<Rope> where it.size <= 6

// The proposals have the same names as the strings, which mustn't matter.
test "check matches the model" (grounds: Grounds, proposed: Proposed) with scenarios {
  var file = "line,bends\n", rows: Rows = [], clear = 0
  for at, rope in proposed {
    file += "{names[at]},{bends(rope)}\n"
    var crossed = List<Text>(), met = List<Size>()
    for i, gear in recorded_gear(grounds) {
      if is_down(gear) and ropes_meet(gear.rope, rope) { crossed.push(label(grounds.gear, i)) }
    }

    for i, other in proposed {
      if i != at and ropes_meet(other, rope) { met.push(i) }
    }

    if crossed.is_empty() { clear += 1 }
    var verdict: Text = if crossed.is_empty() { "clear" } else { "crosses {crossed.join(", ")}" }
    if met.size > 0 { verdict += "; would meet proposed {listed(met)}" }
    rows.push([names[at], verdict])
  }

  summary =
    "{counted(proposed.size, "proposed line")}, with {clear} clear of everything in the water."
  with_files(Files { ..files_of(grounds), proposals: file }, () => {
    expect run("check proposals.csv") == [[summary]] + table_of([["Line", "Result"]], rows)
  })
}
