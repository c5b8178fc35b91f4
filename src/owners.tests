import ./samples { laid, level }

fn owned(name: Str, phone: Str) -> PotString {
  PotString { ..level(0, 0).string, owner: Owner { name, phone } }
}

test "a name fits whatever its case, and a phone only as it's typed" {
  strings = [owned("Øy", "555 x1"), owned("Bo", "556"), owned("Øy", "555 x1")]
  expect fitting(strings, each("Øy", "øY", "555 x1")) == [strings[0].owner]
  expect fitting(strings, each("Oy", "Ø", "555 X1", "555x1", "555", "")).is_empty()
}

test "one owner's name can be another's phone" {
  strings = [owned("16", "555"), owned("Bo", "16")]
  expect fitting(strings, "16") == [strings[0].owner, strings[1].owner]
}

test "an owner's strings are in the water or ashore, in the file's order" {
  gear = [level(5, 1), level(4, 1, "Bo"), level(3, 2), level(2, 1), level(1, 1, "Bo"), level(0, 1)]
  (ann, water) = (gear[0].string.owner, laid(gear[..3]))
  expect strings_in_water(ann, water) == [0, 2]
  expect strings_ashore(ann, gear.map(one => one.string), water) == [StringId(3), StringId(5)]
}
