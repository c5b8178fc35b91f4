import ./samples { laid, level, minute, upright }

test "the later string lies on top, and equal times are uncertain" {
  expect crossings(laid([level(10, 1), upright(10, 2), level(20, 2), level(30, 3)])) == [
    Crossing { upper: 1, lower: 0, layer: :on_top },
    Crossing { upper: 1, lower: 2, layer: :uncertain },
    Crossing { upper: 3, lower: 1, layer: :on_top },
  ]
}

test "strings that don't cross aren't uncertain, even with equal times" {
  expect crossings(laid([level(10, 1), level(11, 1)])) == []
}

test "a haul takes a string away, and a reset puts it on top" {
  strings = [level(10, 0).string, upright(10, 0).string]
  var log: List<Entry> = [
    Entry { string: StringId(0), time: minute(1), event: :set },
    Entry { string: StringId(1), time: minute(2), event: :set },
  ]
  expect crossings(in_water(strings, log)) == [Crossing { upper: 1, lower: 0, layer: :on_top }]

  log.push(Entry { string: StringId(0), time: minute(3), event: :haul })
  expect crossings(in_water(strings, log)) == []

  log.push(Entry { string: StringId(0), time: minute(4), event: :set })
  expect crossings(in_water(strings, log)) == [Crossing { upper: 0, lower: 1, layer: :on_top }]
}
