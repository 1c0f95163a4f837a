import random

// Each row's line and value are its position.
fn table_of(given: [Size], patterns: [List<Size?>]) -> Table<Int> {
  rows =
    List.filled_by(patterns.size, at => Row<Int> { line: at, pattern: patterns[at], value: at })
  Table { given, rows }
}

test "the first row that matches wins" {
  costs = table_of([2, 0], [[1, 0], [1, none], [none, none]])
  expect costs.at([0, 9, 1]) == 0
  expect costs.at([1, 9, 1]) == 1
  expect costs.at([1, 9, 0]) == 2
  expect costs.flaw([2, 2]) is none
}

test "a gap is reported with a combination that falls in it" {
  expect table_of([], []).flaw([]) == :gap([])
  expect table_of([0, 1], [[0, none], [1, 0], [1, 2]]).flaw([2, 3]) == :gap([1, 1])
}

test "a row that can never win is reported" {
  expect table_of([0], [[0], [0], [1]]).flaw([2]) == :unused_row(1)
  expect table_of([0], [[0], [1], [none]]).flaw([2]) == :unused_row(2)
}

test "a wide table is checked without trying every combination" {
  wide = table_of(List.filled(60, 0), [List.filled(60, 1), List.filled(60, none)])
  expect wide.flaw(List.filled(60, 2)) is none
}

test "any table agrees with trying each combination against each row" (seed: u64) {
  var rng = random.new(seed), patterns = List<List<Size?>>(), combinations: List<List<Size>> = [[]]
  sizes: List<Size> = [2, 3, 2]
  for _ in 0..rng.below(8) {
    var pattern = List<Size?>()
    for size in sizes {
      pattern.push(if rng.below(5) < 3 { none } else { rng.below(size) })
    }

    patterns.push(pattern)
  }

  for size in sizes {
    combinations = combinations.flat_map(start => List.filled_by(size, state => start + [state]))
  }

  winners = combinations.map(states => {
    patterns.find_where(pattern => every at, state in states { (pattern[at] else state) == state })
  })

  tried = table_of([0, 1, 2], patterns)
  for at, winner in winners {
    row = winner else continue
    states = combinations[at]
    expect tried.at(states) == row

    deciders = tried.deciders(states)
    for other, alike in combinations {
      if deciders.all(id => alike[id] == states[id]) { expect winners[other] == row }
    }
  }

  if winners.find_where(winner => winner is none) is some(gap) {
    expect tried.flaw(sizes) == :gap(combinations[gap])
  } else if tried.rows.find_where(row => not winners.any(winner => winner == row.line))
      is some(unused) {
    expect tried.flaw(sizes) == :unused_row(unused)
  } else {
    expect tried.flaw(sizes) is none
  }
}
