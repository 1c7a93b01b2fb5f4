// Adds the keys, and compares the table with a built-in Map of each key's number.
fn check_against_map(keys: [Key], others: [Key]) {
  var table = PointTable.new(), model = Map<Key, Int>()
  for some_keys in keys.chunks(each(1 + keys.size / 40, 100)) {
    for i, number in table.add_all(some_keys) {
      expected = model.get(some_keys[i]) else model.size
      model[some_keys[i]] = expected
      expect number == expected
    }

    expect table.slots.size <= max(initial_slots, 8 * model.size)
  }

  expect table.keys == model.keys()
  expect table.slots.count(slot => slot != empty) == model.size

  wanted = keys + others
  for key in wanted { expect table.find(key) == model.get(key) }

  check_find_all(table, model, wanted, 0)
}

fn check_find_all(table: PointTable, model: Map<Key, Int>, keys: [Key], step: Key) {
  var found = List.filled(keys.size, u32(7))
  table.find_all(keys, step, edit found)
  for i, key in keys { expect found[i] == (model.get(key + step) else -1) + 1 }
}

// The sizes lie on both sides of the 64 keys that vectors take at once.
test "it finds the neighbors that are there, a step either way along each axis" {
  step = grid.steps[each(0..grid.corner_count)] * each(1, -1)
  keys = List.filled_by(each(63, 64, 65, 200), i => (i + i / 3) * step)
  var table = PointTable.new(), model = Map<Key, Int>()
  check_find_all(table, model, keys, step)

  _ = table.add_all(keys)
  for number, key in keys { model[key] = number }

  check_find_all(table, model, keys, step)
}

test "it stores each key once, and finds no others" (keys: List<Key>, others: List<Key>) {
  check_against_map(keys + keys.reversed(), others)
}

test "no key is lost or stored again as the table grows" {
  keys = List.filled_by(5000, i => (i % 7 - 3) * grid.steps[4] + (i % 401) * grid.steps[3])
  check_against_map(keys, keys.map(key => key + 1))
}

test "a search wraps around from the last slot to the first" {
  colliding =
    List.filled_by(200, i => i).filter(key => home_slot(key, initial_slots) == initial_slots - 1)
  var table = PointTable.new()
  _ = table.add_all(colliding[..3])
  expect table.slots[..2] == [1, 2]
  check_against_map(colliding[..3].repeat(2), colliding[3..])
}
