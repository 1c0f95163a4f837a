// These tests work out the places in whole numbers, and look for them in what's printed and drawn.
import random
import ./drawing
import ./outline
import ./reader
import ./tree_viewer

// Costs are counted in millionths.
const exact_places = 6

// Counts in units of the last place, with halves going to even.
fn round_off(cost: Int, places: Size) -> Int {
  cost.mul_div(1, 10.pow(exact_places - places), :half_even) else panic("the test's cost is small")
}

// A choice between two gambles, each with two equally likely endings.
fn gambles(endings: [Int]) -> Text {
  """
    choice road: closed, open
    chance slide: small, large
      1/2 small, 1/2 large
    cost harm
      given road, slide
      closed, small: {endings[0]}/1000000
      closed, large: {endings[1]}/1000000
      open, small: {endings[2]}/1000000
      open, large: {endings[3]}/1000000
    """
}

fn stay_apart(costs: [Int], places: Size) -> Bool {
  Set.of(costs.map(cost => round_off(cost, places))).size == Set.of(costs).size
}

// Reads a number in millionths, and checks that one with a ≈ has just this many places.
fn read_number(written: Str, places: Size) -> Int {
  (units, decimals) = written.trim_prefix("≈").cut('.')
  digits = decimals else ""
  expect if written.starts_with("≈") { digits.size == places } else { digits.size <= places }
  "{units}{digits.pad_end(exact_places, '0')}".to_int() else panic("'{written}' isn't a number")
}

test "costs of any size get the fewest places that tell endings and options apart" (seed: u64) {
  asked: Size? = each(none, 0, 1, 2, 3, 4, 5, 6)
  var rng = random.new(seed)

  // The costs crowd around zero or a half, and they're even so that their means are whole.
  middle = 5 * 10.pow(1 + rng.below(4)) * (rng.below(5) - 2)
  endings = List.filled_by(4, _ => middle + 2 * 10.pow(rng.below(5)) * (rng.below(11) - 5))
  options: List<Int> = [(endings[0] + endings[1]) / 2, (endings[2] + endings[3]) / 2]
  var places: Size = asked else 2
  while not (stay_apart(endings, places) and stay_apart(options, places)) { places += 1 }

  unit = 10.pow(exact_places - places)
  due = Set.of(endings.map(cost => round_off(cost, places) * unit))
  lowest = round_off(min(options[0], options[1]), places) * unit
  solved = fan.unfold(reader.read(gambles(endings)))

  lines = outline.write(solved, asked).lines().map(line => copy line)
  printed = lines.filter(line => not line.has(':')).filter_map(line => line.cut_text(" → ").1)
  expect Set.of(printed.map(written => read_number(written, places))) == due
  expect read_number(lines[0].cut_last(' ').1 else "", places) == lowest

  picture = drawing.draw(solved, asked)
  drawn = tree_viewer.look_at(picture).filter(node => node.shape == "ending")
  expect drawn.map(node => read_number(node.label, places)).sorted() == due.keys().sorted()
  expect picture.contains(">{lines[0]}<")
}
