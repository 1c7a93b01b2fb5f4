// Adds the keys, and compares the table with a built-in Map of each key's number.
fn check_against_map(keys: [Key], others: [Key]) {
  var table = PointTable.new(), model = Map<Key, Int>()
  for key in keys {
    expected = model.get(key) else model.size
    model[key] = expected
    expect table.add(key) == expected
    expect table.slots.size <= max(initial_slots, 2 * min_slots_per_point * model.size)
  }

  expect table.keys == model.keys()
  expect table.slots.count(slot => slot != empty) == model.size
  for key in keys + others { expect table.find(key) == model.get(key) }
}

test "it stores each key once, and finds no others" (keys: List<Key>, others: List<Key>) {
  check_against_map(keys + keys.reversed(), others)
}

test "no key is lost or stored again as the table grows" {
  keys = List.filled_by(5000, i => (i % 7 - 3) * grid.steps[4] + (i % 401) * grid.steps[3])
  check_against_map(keys, keys.map(key => key + 1))
}

test "a search wraps around from the last slot to the first" {
  colliding =
    List.filled_by(200, i => i).filter(key => home_slot(key, initial_slots) == initial_slots - 1)
  var table = PointTable.new()
  for key in colliding[..3] { _ = table.add(key) }
  expect table.slots[..2] == [1, 2]
  check_against_map(colliding[..3].repeat(2), colliding[3..])
}
