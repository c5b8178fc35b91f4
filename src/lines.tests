import ./samples { line }

test "a line crosses another if any of its legs does" {
  hook = line([(0, 0), (100, 0), (100, 100)])
  expect hook.crosses(line([(0, 50), (50, 60), (150, 50)]))
  expect hook.crosses(line([(100, 100), (200, 200)]))
  expect not hook.crosses(line([(0, 1), (99, 1), (99, 100)]))
  expect not hook.crosses(line([(101, 0), (101, 100)]))
}

test "a line isn't closed from its last bend to its first" {
  expect not line([(0, 0), (100, 0), (100, 100)]).crosses(line([(40, 60), (60, 40)]))
}
