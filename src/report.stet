// The text that each command prints.
import unicode
import ./seabed { Laid, PotString }

pub fn crossings(water: [Laid]) -> Text {
  var certain = List<List<Text>>(), uncertain = List<List<Text>>()
  for crossing in seabed.crossings(water) {
    row: List<Text> = [
      with_owner(water[crossing.upper].string),
      with_owner(water[crossing.lower].string),
    ]
    match crossing.layer {
      :on_top => certain.push(row)
      :uncertain => uncertain.push(row)
    }
  }

  pairs = (certain.size + uncertain.size).with_noun("crossing pair", "crossing pairs")
  "{water.size.with_noun("string", "strings")} in the water, with {pairs}.\n"
    + section("", ["On top", "Underneath"], certain)
    + section(uncertain_title, ["String", "String"], uncertain)
}

const uncertain_title = "UNCERTAIN: these have the same recorded time, so either may be on top.\n"

fn with_owner(string: PotString) -> Text { "{string.name} ({string.owner.name})" }

// A table after a blank line, or nothing if it has no rows.
fn section(title: Str, take headings: List<Text>, take rows: List<List<Text>>) -> Text {
  if rows.is_empty() { return "" }
  rows.insert(0, headings)
  "\n{title}{unicode.format_table(rows, [])}"
}
