import random

// Tags that share their top bits share a home slot, and the last slot's neighbor is the first.
test "each tag gets one number, however they collide, and clearing forgets them all" (seed: u32) {
  var rng = random.new(seed), table = TagTable.new()
  for _ in 0..2 {
    var numbers = Map<Tag, Int>(), all = List<Spots>()
    for n in 0..3 {
      var tags = [[u32(0); batch]; corner_count]
      for k in 0..corner_count {
        for i in 0..batch {
          tags[k][i] = u32.wrap(((rng.below(8) - 4) << 17) + rng.below(5))
        }
      }

      table.add_corners(tags, edit all)
      for touch, spot in all[n] {
        tag = tags[touch / batch][touch % batch]
        if not numbers.has(tag) { numbers.put(tag, numbers.size) }
        expect numbers.get(tag) == Int(spot / 4)
      }
    }

    expect table.tags() == numbers.keys()
    table.clear()
  }

  expect table.slots[..64].all(entry => entry == 0)
    and table.slots.last_items(4).all(entry => entry == 0)
}

test "clearing leaves no slot in use, whether it picks them out or wipes them all" {
  var table = TagTable.new()
  count = batch * each(43, 44, capacity / batch - 1)
  for first in 0..count by batch {
    // These go from the first slot to the last.
    var tags = [u32(0); batch]
    for i in 0..batch { tags[i] = u32((first + i) * u32.max_value() / (count - 1)) }
    _ = table.add_row(tags)
  }

  expect table.count == count and table.slots[0] != 0 and table.slots[slot_count - 1] != 0
  table.clear()
  expect table.count == 0 and table.slots.all(entry => entry == 0)
}
