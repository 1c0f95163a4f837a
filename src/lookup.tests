import random

// Each row's line and value are its position.
fn table_of(given: [Size], patterns: [List<Size?>]) -> Table<Int> {
  rows =
    List.filled_by(patterns.size, at => Row<Int> { line: at, pattern: patterns[at], value: at })
  Table { given, rows }
}

test "the first row that matches wins" {
  costs = table_of([2, 0], [[1, 0], [1, none], [none, none]])
  expect costs.at([0, 9, 1]) == 0
  expect costs.at([1, 9, 1]) == 1
  expect costs.at([1, 9, 0]) == 2
  expect costs.flaw([2, 2]) is none
}

test "a gap is reported with a combination that falls in it" {
  expect table_of([], []).flaw([]) == :gap([])
  expect table_of([0, 1], [[0, none], [1, 0], [1, 2]]).flaw([2, 3]) == :gap([1, 1])
}

test "a row that can never win is reported" {
  expect table_of([0], [[0], [0], [1]]).flaw([2]) == :unused_row(1)
  expect table_of([0], [[0], [1], [none]]).flaw([2]) == :unused_row(2)
}

test "a wide table is checked without trying every combination" {
  wide = table_of(List.filled(60, 0), [List.filled(60, 1), List.filled(60, none)])
  expect wide.flaw(List.filled(60, 2)) is none
}

test "any table agrees with trying each combination against each row" (seed: u64) {
  var rng = random.new(seed), patterns = List<List<Size?>>(), combinations: List<List<Size>> = [[]]
  sizes: List<Size> = each([2, 3, 2], [2, 2, 1, 2, 3, 2])
  for _ in 0..rng.below(3 * sizes.size) {
    var pattern = List<Size?>()
    for size in sizes {
      pattern.push(if rng.below(5) < 3 { none } else { rng.below(size) })
    }

    patterns.push(pattern)
  }

  for size in sizes {
    combinations = combinations.flat_map(start => List.filled_by(size, state => start + [state]))
  }

  winners = combinations.map(states => {
    patterns.find_where(pattern => every at, state in states { (pattern[at] else state) == state })
  })

  tried = table_of(List.filled_by(sizes.size, id => id), patterns)
  for at, winner in winners {
    row = winner else continue
    states = combinations[at]
    expect tried.at(states) == row

    deciders = tried.deciders(states)
    for other, alike in combinations {
      if deciders.all(id => alike[id] == states[id]) { expect winners[other] == row }
    }
  }

  if winners.find_where(winner => winner is none) is some(gap) {
    expect tried.flaw(sizes) == :gap(combinations[gap])
  } else if tried.rows.find_where(row => not winners.any(winner => winner == row.line))
      is some(unused) {
    expect tried.flaw(sizes) == :unused_row(unused)
  } else {
    expect tried.flaw(sizes) is none
  }
}

// Forty columns each have a row that names one of their states, and the rows are shuffled. They may
// all name a state of one more column, which can be anywhere.
data Wide { sizes: List<Size>, patterns: List<List<Size?>>, first_gap: List<Size> }

fn random_wide(size: Size, has_shared_column: Bool, edit rng: random.Rng) -> Wide {
  named = List<Size>.filled_by(40, _ => rng.below(size))
  var wide = Wide {
    sizes: named.map(_ => size),
    patterns: List.filled_by(named.size, own => {
      List<Size?>.filled_by(named.size, column => if column == own { named[own] } else { none })
    }),
    first_gap: named.map(state => if state == 0 { 1 } else { 0 }),
  }

  rng.shuffle(edit wide.patterns)
  if has_shared_column {
    (at, state) = (rng.below(named.size + 1), rng.below(2))
    wide.sizes.insert(at, 2)
    for edit pattern in wide.patterns { pattern.insert(at, state) }
    wide.first_gap.insert(at, 0)

    var other_gap = List<Size>.filled(wide.sizes.size, 0)
    other_gap[at] = 1 - state
    if other_gap < wide.first_gap { wide.first_gap = other_gap }
  }

  wide
}

fn Wide.flaw_with(self, patterns: [List<Size?>]) -> Flaw? {
  table_of(List.filled_by(@sizes.size, id => id), patterns).flaw(@sizes)
}

// Trying every combination would take far longer than a test may.
test "in any order, a wide table's rows are accepted or refused at once" (seed: u64) {
  var rng = random.new(seed)
  wide = random_wide(each(2, 3), each(false, true), edit rng)
  stars = List<Size?>.filled(wide.sizes.size, none)
  expect wide.flaw_with(wide.patterns) == :gap(wide.first_gap)
  expect wide.flaw_with(wide.patterns + [stars]) is none

  var repeated = wide.patterns + [stars]
  at = 1 + rng.below(repeated.size)
  repeated.insert(at, copy repeated[rng.below(at)])
  expect wide.flaw_with(repeated) == :unused_row(at)
}

test "a wide table may spell out its last combination, in any row" (seed: u64) {
  var rng = random.new(seed)
  wide = random_wide(2, false, edit rng)
  var full = copy wide.patterns
  full.insert(rng.below(full.size + 1), wide.first_gap.map(state => some(state)))
  expect wide.flaw_with(full) is none
  expect wide.flaw_with(full + [List.filled(wide.sizes.size, none)]) == :unused_row(full.size)
}
