// The text that each command prints.
import printf
import time
import unicode
import ./fisheries { Fishery }
import ./hauling
import ./places
import ./plans { Haul }
import ./proposals { Proposal, is_clear }
import ./requests { Request, Unrequested }
import ./seabed { Laid, Owner, PotString, names_of }
import ./trips { Stop }
import ./warnings

pub fn crossings(water: [Laid]) -> Text {
  // The first line counts the strings in the water, and the pairs that cross, tied or not.
  claim result.starts_with(crossings_summary(water.size, seabed.crossings(water).size))

  var certain = List<List<Text>>(), uncertain = List<List<Text>>()
  for at, crossing in seabed.crossings(water) {
    invariant certain.size + uncertain.size == at

    (upper, lower) = (water[crossing.upper].string, water[crossing.lower].string)
    meetings = places.between(upper.line, lower.line).map(place => "{place}")
    row: List<Text> = [with_owner(upper), with_owner(lower), meetings.join(", ")]
    match crossing.layer {
      :on_top => certain.push(row)
      :uncertain => uncertain.push(row)
    }
  }

  crossings_summary(water.size, certain.size + uncertain.size)
    + section("", ["On top", "Underneath", "Where"], certain)
    + section(uncertain_title, ["String", "String", "Where"], uncertain)
}

fn crossings_summary(string_count: Int, pair_count: Int) -> Text {
  pairs = pair_count.with_noun("crossing pair", "crossing pairs")
  "{string_count.with_noun("string", "strings")} in the water, with {pairs}.\n"
}

pub fn order(fishery: Fishery, requested: Size) -> Text {
  proved require requested < fishery.water.size

  // The first line counts the other strings that must come up, and those that depend on a tie.
  spec listed = hauling.order(fishery.water, requested)
  spec needed = hauling.surely_needed(fishery.water, requested)
  claim result.starts_with(
    order_summary(
      fishery.water[requested].string,
      listed.count(string => string != requested and needed.has(string)),
      listed.count(string => not needed.has(string)),
    )
  )

  // The harm: a string is called free while another lies on it, or may.
  claim result.starts_with("Nothing lies on") == hauling.is_free(fishery.water, requested)

  // The one who gets no call is the requested string's owner.
  claim before call_rows(_, _, skipper) { skipper == fishery.water[requested].string.owner }

  water = fishery.water
  hauls = plans.plan(water, requested)
  sure = hauls.count(haul => haul.string != requested and haul.is_sure)
  unsure = hauls.count(haul => not haul.is_sure)
  rows =
    hauls.map(haul => haul_cells(water, haul) + [why_text(water, haul, haul.string == requested)])

  // These steps aren't needed, but they make the proof several times as quick.
  prove sure == listed.count(string => string != requested and needed.has(string))
  prove unsure == listed.count(string => not needed.has(string))
  prove needed.has(requested)
  prove (sure == 0 and unsure == 0) == every string in listed { string == requested }
  prove (sure == 0 and unsure == 0) == hauling.is_free(water, requested)

  order_summary(water[requested].string, sure, unsure)
    + section("", ["Step", "String", "Set", "Why"], rows)
    + ties_and_calls(water, hauls, water[requested].string.owner)
    + warning_section(fishery, hauls)
}

fn order_summary(requested: PotString, sure: Int, unsure: Int) -> Text {
  claim result.starts_with("Nothing lies on") == (sure == 0 and unsure == 0)
  claim result.size >= "Nothing lies on".size

  name = printf.replace_control_chars(with_owner(requested))
  must = "{sure.with_noun("string", "strings")} must come up before {name}"
  match (sure, unsure) {
    (0, 0) => "Nothing lies on {name}.\n"
    (_, 0) => "{must}.\n"
    (0, _) => "{unsure.with_noun("string", "strings")} may have to come up before {name}.\n"
    else => "{must}, and {unsure.with_commas()} more may have to.\n"
  }
}

pub fn trip(fishery: Fishery, request: Request) -> Text {
  proved require request.is_about(fishery)
  claim before call_rows(_, _, skipper) { skipper == request.owner }
  claim before trips.plan(_, planned) { planned == request.requested }

  water = fishery.water
  Request { owner, requested, unrequested } = request
  stops = trips.plan(water, requested)
  hauls = stops.map(stop => stop.haul)
  in_the_way = hauls.count(haul => haul.is_sure and not requested.has(haul.string))
  maybe = hauls.count(haul => not haul.is_sure)
  counts = "{requested.size.with_commas()} requested, {in_the_way.with_commas()} in the way"
  var summary = safe_line("Trip for {owner.name}: {counts}, {maybe.with_commas()} maybe.")
  summary += "Most out of the water at once: {trips.most_out(stops).with_commas()}.\n"

  Unrequested { ashore, left, same_phone } = unrequested
  summary += mention("Ashore", ashore.map(id => fishery.string(id).name))
  summary += mention("Left to soak", left.map(id => fishery.string(id).name))
  summary += mention("Same phone, other name", same_phone.map(id => with_owner(fishery.string(id))))

  rows = stops.map(stop => stop_row(water, stop, requested.has(stop.haul.string)))
  summary
    + section("", ["Pile", "Step", "String", "Set", "Set back", "Why"], rows)
    + ties_and_calls(water, hauls, owner)
    + warning_section(fishery, hauls)
}

// A line under a trip's counts, or nothing if it would name no strings.
fn mention(title: Str, strings: [Text]) -> Text {
  if strings.is_empty() { "" } else { safe_line("{title}: {strings.join(", ")}.") }
}

fn safe_line(text: Str) -> Text { "{printf.replace_control_chars(text)}\n" }

fn stop_row(water: [Laid], stop: Stop, is_requested: Bool) -> List<Text> {
  proved require stop.haul.is_about(water)

  var row: List<Text> = ["{stop.pile}"]
  row += haul_cells(water, stop.haul)
  row.push(if stop.back_after is some(step) { "after step {step}" } else { "at once" })
  row.push(why_text(water, stop.haul, is_requested))
  row
}

fn haul_cells(water: [Laid], haul: Haul) -> List<Text> {
  proved require haul.is_about(water)

  laid = water[haul.string]
  ["{haul.step}", with_owner(laid.string), time_text(laid.set_at)]
}

fn why_text(water: [Laid], haul: Haul, is_requested: Bool) -> Text {
  proved require haul.is_about(water)

  var reasons = List<Text>()
  if is_requested { reasons.push("requested") }
  if not haul.lies_on.is_empty() { reasons.push("lies on {names_of(water, haul.lies_on)}") }
  if not haul.tied_with.is_empty() {
    reasons.push("UNCERTAIN with {names_of(water, haul.tied_with)}")
  }

  why = reasons.join("; ")
  if haul.is_sure { why } else { "maybe: {why}" }
}

fn ties_and_calls(water: [Laid], hauls: [Haul], skipper: Owner) -> Text {
  proved require every haul in hauls { haul.is_about(water) }

  title = uncertain_title + "Settle it between the owners before either is lifted.\n"
  ties = section(title, ["Step", "String", "String"], tie_rows(water, hauls))
  calls = call_rows(water, hauls, skipper)
  if calls.is_empty() { return ties + "\nNobody to call.\n" }
  ties + section("", ["Call", "Phone", "About"], calls)
}

fn call_rows(water: [Laid], hauls: [Haul], skipper: Owner) -> List<List<Text>> {
  proved require every haul in hauls { haul.string < water.size }

  // Each person gets one row, with their own phone and their own strings.
  spec owners = plans.owners_to_call(water, hauls, skipper)
  claim result.size == owners.size
  claim every i, owner in owners {
    result[i] == [owner.name, owner.phone, names_of(water, plans.strings_of(owner, water, hauls))]
  }

  plans.owners_to_call(water, hauls, skipper).map(owner => {
    row: List<Text> = [
      owner.name,
      owner.phone,
      names_of(water, plans.strings_of(owner, water, hauls)),
    ]
    row
  })
}

fn tie_rows(water: [Laid], hauls: [Haul]) -> List<List<Text>> {
  proved require every haul in hauls { haul.is_about(water) }

  var rows = List<List<Text>>()
  for haul in hauls {
    for other in haul.tied_with {
      if haul.string > other { continue }  // Each tie is in both strings' lists.
      rows.push([
        "{haul.step}",
        with_owner(water[haul.string].string),
        with_owner(water[other].string),
      ])
    }
  }

  rows
}

fn warning_section(fishery: Fishery, hauls: [Haul]) -> Text {
  proved require every haul in hauls { haul.is_about(fishery.water) }

  listed = hauls.map(haul => fishery.water[haul.string].id)
  rows = warnings.find(fishery, listed).map(warning => {
    (upper, lower) = (fishery.string(warning.upper), fishery.string(warning.lower))
    why: Text = match warning.reason {
      :hauled_from_under => "{lower.name} was hauled from under it"
      :never_logged => "never logged"
    }

    row: List<Text> = [with_owner(upper), upper.owner.phone, lower.name, why]
    row
  })

  title = "CHECK THE LOG: an entry may be missing.\n"
  section(title, ["String", "Phone", "May lie on", "Why"], rows)
}

pub fn check(water: [Laid], proposed: [Proposal]) -> Text {
  // The first line counts the proposals, and those that cross nothing.
  spec clear = proposed.count(proposal => is_clear(proposal, water))
  claim result.starts_with(check_summary(proposed.size, clear))

  // Each proposal has a row, which says "clear" just if it crosses nothing.
  claim before section(_, _, table_rows) {
    table_rows.size == proposed.size
      and every i, row in table_rows { gives_verdict(row, proposed[i], water) }
  }

  var rows = List<List<Text>>(), clear_count = 0
  for position, proposal in proposed {
    crossed =
      proposals.strings_crossed(proposal, water).map(string => with_owner(water[string].string))
    if crossed.is_empty() { clear_count += 1 }
    rivals = proposals.rivals(proposed, position).map(rival => proposed[rival].name)
    rows.push([proposal.name, verdict(crossed, rivals)])
  }

  check_summary(proposed.size, clear_count) + section("", ["Line", "Result"], rows)
}

spec fn gives_verdict(row: [Text], proposal: Proposal, water: [Laid]) -> Bool {
  row.size == 2
    and row[0] == proposal.name
    and row[1].starts_with("clear") == is_clear(proposal, water)
}

fn verdict(crossed: [Text], rivals: [Text]) -> Text {
  claim result.starts_with("clear") == crossed.is_empty()

  var text: Text = if crossed.is_empty() { "clear" } else { "crosses {crossed.join(", ")}" }
  if not rivals.is_empty() { text += "; would meet proposed {rivals.join(", ")}" }
  text
}

fn check_summary(line_count: Int, clear_count: Int) -> Text {
  lines = line_count.with_noun("proposed line", "proposed lines")
  "{lines}, with {clear_count.with_commas()} clear of everything in the water.\n"
}

// Leaves out seconds only if they're zero, so that different times never look the same.
fn time_text(moment: Moment) -> Text {
  clock = time.time_of_day(moment)
  if clock.second != 0 or clock.ms != 0 { return "{time.date(moment)} {clock}" }
  "{time.date(moment)} {clock.hour.zero_pad(2)}:{clock.minute.zero_pad(2)}"
}

const uncertain_title = "UNCERTAIN: these have the same recorded time, so either may be on top.\n"

fn with_owner(string: PotString) -> Text { "{string.name} ({string.owner.name})" }

// A table after a blank line, or nothing if it has no rows.
fn section(title: Str, take headings: List<Text>, take rows: List<List<Text>>) -> Text {
  if rows.is_empty() { return "" }
  rows.insert(0, headings)
  "\n{title}{unicode.format_table(rows, [])}"
}
