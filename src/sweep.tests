import random
import ./model { Length, Model, Movable, Moved }
import ./moves
import ./numbers { integer, ratio }
import ./reader

fn indented(swept: Sweep, range: Range) -> List<Text> {
  swept.lines(range).map(line => "{"  ".repeat(line.depth)}{line.text}")
}

// A random network, with one of its numbers moved over all or part of its span.
data Trial { generated: Model, movable: Movable, from: Fraction, to: Fraction, swept: Sweep }

fn random_trial(seed: u64, length: Length) -> Trial {
  var rng = random.new(seed)
  generated = model.generate(u64(rng.below(1 << 48)), length)
  is_cost = rng.below(2) == 0
  alike = generated.movables().filter(movable => (movable.outcome is none) == is_cost)
  movables = if alike.is_empty() { generated.movables() } else { alike }
  movable = movables[rng.below(movables.size)]

  // The ends are in twelfths, where flips and ties often are too.
  var (low, high) = if movable.outcome is none { (-120, 120) } else { (0, 12) }
  if rng.below(3) == 0 { low += rng.below(high - low) }
  if rng.below(3) == 0 { high -= rng.below(high - low) }
  request = moves.request_for(movable, "{low}/12", "{high}/12")
  swept = vary(reader.read(generated.source()), request)
  Trial { generated, movable, from: ratio(low, 12), to: ratio(high, 12), swept }
}

fn Trial.moved_to(self, number: Fraction) -> Moved {
  (top, bottom) = numbers.terms(number)
  @generated.moved(@movable, top, bottom)
}

fn Range.part_way(self, hundredths: Int) -> Fraction {
  @from.plus(@to.minus(@from).times(ratio(hundredths, 100)))
}

test "the ranges leave no gap, and each has the model's plan all the way across" (
  seed: u64,
  length: Length,
) {
  trial = random_trial(seed, length)
  ranges = trial.swept.ranges
  expect [trial.from] + ranges.map(range => range.to)
    == ranges.map(range => range.from) + [trial.to]
  for at, range in ranges {
    lines = indented(trial.swept, range)
    expect range.from.is_below(range.to)
    expect at == 0 or lines != indented(trial.swept, ranges[at - 1])
    for hundredths in [1, 50, 99] {
      expect lines == trial.generated.plan(trial.moved_to(range.part_way(hundredths)).worlds)
    }
  }
}

// Whether someone who follows these lines can end up in this world. At a tie, `pick` says which
// line they take. They only look at what each choice has observed.
fn Model.leads_to(self, lines: [Text], world: [Int], pick: Int, looked_at: [Int]) -> Bool {
  if lines.is_empty() { return true }

  starts = List.filled_by(lines.size, at => at).filter(at => not lines[at].starts_with(" "))
  id = integer(lines[0].trim_prefix("if ").cut(':').0)
  taken = starts.find_where(at => lines[at].contains(": s{world[id]}")) else return false
  under =
    lines[starts[taken] + 1..(starts.get(taken + 1) else lines.size)].map(line => "{line[2..]}")
  if lines[0].starts_with("if ") { return @leads_to(under, world, pick, looked_at + [id]) }

  expect @events[id].is_choice and looked_at.all(event => @events[id].sees.has(event))
  taken == pick % starts.size and @leads_to(under, world, pick, looked_at)
}

test "following a range's plan costs the least, at its ends too, and takes no peeking" (
  seed: u64,
  length: Length,
  pick: u8,
) {
  trial = random_trial(seed, length)
  generated = trial.generated
  for range in trial.swept.ranges {
    lines = indented(trial.swept, range)
    for number in [range.from, range.part_way(50), range.to] {
      moved = trial.moved_to(number)
      cheapest = generated.cheapest_by_groups(moved.worlds, generated.choices())
      expect range.cost.at(number) == ratio(cheapest, moved.weight * moved.unit)

      reached = moved.worlds.filter(world => generated.leads_to(lines, world.states, pick, []))
      expect reached.all(world => world.is_offered)
      expect reached.sum(world => world.weight) == moved.weight
      expect reached.sum(world => world.weight * world.cost) == cheapest
    }
  }
}

fn Trial.has_line(self, part: Str) -> Bool {
  @swept.ranges.any(range => @swept.lines(range).any(line => line.text.contains(part)))
}

test "the random trials often have flips, ties and observations" {
  trials = List.filled_by(100, seed => random_trial(u64(seed), :exercise))
  flipping = trials.filter(trial => trial.swept.ranges.size > 1)
  expect flipping.count(trial => trial.movable.outcome is none) >= 10
  expect flipping.count(trial => trial.movable.outcome is not none) >= 5
  expect flipping.count(trial => trial.swept.ranges.size > 2) >= 5
  expect flipping.count(trial => trial.has_line("(tie)")) >= 10
  expect flipping.count(trial => trial.has_line("if ")) >= 10
}

fn summary(source: Str, request: Request) -> List<Text> {
  swept = vary(reader.read(source), request)
  swept.ranges.map(range => "to {range.to}: {indented(swept, range).join("; ")}")
}

test "a flip at a choice that the plan never reaches splits no range" {
  source = """
    choice gun: shoot, hold fire
    choice road: closed, open
    cost harm
      given gun, road
      shoot, closed: 50
      shoot, open: 60
      *, closed: 40
      *, open: 0
    """

  expect summary(source, Request { line: 5, from: "-10", to: "100" })
    == ["to 0: gun: shoot;   road: closed", "to 100: gun: hold fire;   road: open"]
}

test "a network with no choice has one range, with no lines" {
  expect summary("chance slab: weak, strong\n  strong", Request { line: 2, outcome: "weak" })
    == ["to 1: "]
}
