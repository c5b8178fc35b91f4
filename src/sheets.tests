import random

const needed: List<Text> = ["line", "owner", "bends"]

// Writes a header and `count` rows, a line for each, with the slips of someone who types them:
// stray quotes anywhere, and rows that leave off their last unneeded cells or have one too many.
fn typed_file(edit rng: random.Rng, count: Int) -> Text {
  var header = needed
  for at in 0..rng.below(5) { header.insert(rng.below(header.size + 1), "note {at}") }
  least = 1 + (header.find_last_where(name => needed.has(name)) else panic("it has them"))

  var rows: List<List<Text>> = [header]
  for _ in 0..count {
    size = if rng.below(2) == 0 { header.size } else { least + rng.below(header.size + 2 - least) }
    rows.push(List<Text>.filled_by(size, _ => "x"))
  }

  for _ in 0..rng.below(5) {
    edit row = rows[rng.below(rows.size)]
    at = rng.below(row.size)
    row[at] = ["\"", "\"x", "x\""][rng.below(3)]
  }

  rows.map(row => row.join(",")).join(["\n", "\r\n"][rng.below(2)])
}

test "a typed file is refused, or else each of its lines is read as a row" (seed: u64) {
  var rng = random.new(seed), accepted = 0
  for _ in 0..500 {
    count = 1 + rng.below(3)
    text = typed_file(edit rng, count)
    var lines = List<Int>()
    read(text, ["line", "owner", "bends"], row => lines.push(row.line)) catch _ { continue }
    expect lines == List<Int>.filled_by(count, i => i + 2)
    accepted += 1
  }

  expect accepted > 0
}
