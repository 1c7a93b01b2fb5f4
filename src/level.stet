// One level of the lattice, which is all its points at one height in the picture. A point's key
// says its level, so no two levels have the same point, and cores can work on several with no
// locks.
import ./grid { Key, corner_count, level_of, steps }
import ./patch { Patch, Sums, are_sorted, no_sums }
import ./point_table { PointTable }

// One more than a point's number in its table, or 0 for a point that isn't stored. Lists of sums
// are indexed by this and begin with zeros, so a missing neighbor needs no branch.
pub type Entry = u32

// `sums[n]` is what the points hold once they've been blurred along n axes. Each of those lists,
// and each link, is only kept while the blur needs it.
pub type Level {
  pub readonly number: Int,
  pub readonly points: PointTable,
  pub sums: [List<Sums>; corner_count + 1],
  pub links: [Link; corner_count],
}
  claim every key in @points.keys { level_of(key) == @number }

// The neighbors along one axis, between a level and the one that's a step above it. `up` has an
// item for each entry of the lower level, and `down` for each of the upper.
pub data Link { up: List<Entry> = [], down: List<Entry> = [] }

// The entries that a level gave to a band's points, and where each patch's begin.
pub data Receipt { entries: List<Entry> = [], starts: List<Int> = [] }

pub fn Level.new(number: Int) -> Level {
  claim result.number == number and result.points.keys.is_empty()

  Level {
    number,
    points: PointTable.new(),
    sums: [[no_sums], [], [], [], [], [], []],
    links: [Link {}, Link {}, Link {}, Link {}, Link {}, Link {}],
  }
}

// A level above the picture has no points, and is never blurred. But the blur of each axis looks in
// it for the neighbors of the levels below, so every list of sums needs its zeros from the start.
pub fn Level.above_picture(number: Int) -> Level {
  claim result.number == number and result.points.keys.is_empty()

  var level = Level.new(number)
  for edit sums in level.sums { sums = [no_sums] }
  level
}

// The step along an axis that goes up the picture, and how many levels it climbs.
fn step_up(axis: Int) -> Key {
  if level_of(steps[axis]) < 0 { steps[axis] } else { -steps[axis] }
}

pub fn climb(axis: Int) -> Int {
  claim 1 <= result <= 5

  level_of(steps[axis]).abs()
}

// Adds the patches' points that are on this level, which is the nth that their band touches.
pub simd fn Level.absorb(edit self, patches: [List<Patch>], n: Int) -> Receipt {
  proved require every of_tile in patches { are_sorted(of_tile, @number - n) }
  claim @number == old @number

  var keys = List<Key>(), starts = List<Int>()
  keys.reserve_exact(
    patches.sum(of_tile => of_tile.sum(patch => patch.starts[n + 1] - patch.starts[n]))
  )
  for of_tile in patches {
    invariant every key in keys { level_of(key) == @number }

    for patch in of_tile {
      starts.push(keys.size)
      keys.extend(patch.keys[patch.starts[n]..patch.starts[n + 1]])
    }
  }

  var entries = @points.add_all(keys), done = 0
  edit sums = @sums[0]
  sums.grow_to(@points.keys.size + 1, no_sums)
  for of_tile in patches {
    for patch in of_tile {
      shares = patch.sums[patch.starts[n]..patch.starts[n + 1]]
      for i, edit entry in entries[done..][..shares.size] {
        entry += 1
        var total = sums[Int(entry)]
        for c in 0..4 { total[c] += shares[i][c] }
        sums[Int(entry)] = total
      }

      done += shares.size
    }
  }

  Receipt { entries, starts }
}

pub fn Level.link(self, above: Level, axis: Int) -> Link {
  var up = List.filled(@points.keys.size + 1, Entry(0))
  above.points.find_all(@points.keys, step_up(axis), edit up[1..])

  var down = List.filled(above.points.keys.size + 1, Entry(0))
  for entry, neighbor in up { down[Int(neighbor)] = u32(entry) }

  down[0] = 0
  Link { up, down }
}

// Blurs along one axis, by 1, 2, 1. There's no need to divide by 4, as the weights grow too.
pub fn Level.blur(self, above: Level, below: Level, axis: Int) -> List<Sums> {
  (up, down) = (@links[axis].up[..], below.links[axis].down[..])

  // Very large sums are rounded, so the order is fixed: the step back, and then the step forward.
  if step_up(axis) == steps[axis] {
    blend(@sums[axis], below.sums[axis], down, above.sums[axis], up)
  } else {
    blend(@sums[axis], above.sums[axis], up, below.sums[axis], down)
  }
}

simd fn blend(
  own: [Sums],
  behind: [Sums],
  to_behind: [Entry],
  ahead: [Sums],
  to_ahead: [Entry],
) -> List<Sums> {
  require to_behind.size == own.size, to_ahead.size == own.size

  List.filled_by(own.size, entry => {
    (middle, first, second) =
      (own[entry], behind[Int(to_behind[entry])], ahead[Int(to_ahead[entry])])
    var total = no_sums
    for c in 0..4 { total[c] = middle[c].mul_add(2.0, first[c]) + second[c] }
    total
  })
}
