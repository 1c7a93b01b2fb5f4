// Adds the keys, and compares the table with a built-in Map of each key's number.
fn check_against_map(keys: [Key], others: [Key]) {
  var table = PointTable.new(), model = Map<Key, Int>()
  for some_keys in keys.chunks(each(1 + keys.size / 40, 100)) {
    for i, number in table.add_all(some_keys) {
      expected = model.get(some_keys[i]) else model.size
      model[some_keys[i]] = expected
      expect number == expected
    }

    expect table.slots.size <= max(initial_slots, 8 * model.size)
  }

  expect table.keys == model.keys()
  expect table.slots.count(slot => slot != empty) == model.size

  wanted = keys + others
  var found = List.filled(wanted.size, u32(7))
  table.find_all(wanted, 0, edit found)
  for i, key in wanted {
    expect table.find(key) == model.get(key)
    expect found[i] == (model.get(key) else -1) + 1
  }
}

test "it stores each key once, and finds no others" (keys: List<Key>, others: List<Key>) {
  check_against_map(keys + keys.reversed(), others)
}

test "no key is lost or stored again as the table grows" {
  keys = List.filled_by(5000, i => (i % 7 - 3) * grid.steps[4] + (i % 401) * grid.steps[3])
  check_against_map(keys, keys.map(key => key + 1))
}

test "a search wraps around from the last slot to the first" {
  colliding =
    List.filled_by(200, i => i).filter(key => home_slot(key, initial_slots) == initial_slots - 1)
  var table = PointTable.new()
  _ = table.add_all(colliding[..3])
  expect table.slots[..2] == [1, 2]
  check_against_map(colliding[..3].repeat(2), colliding[3..])
}
