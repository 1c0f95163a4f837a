// These tests round in whole numbers, starting from the exact numbers in a report without --places.
import ./dial { Request }
import ./model { Length }
import ./reader
import ./fraction

// Writes an exact decimal or a fraction as the report should, with this many places.
fn rewritten(exact: Str, places: Size) -> Text {
  number = "{fraction.parse(exact) else panic("'{exact}' isn't a number")}"
  (above, below) = number.cut('/')
  top = above.to_int() else panic("the model's numbers are small")
  bottom = (below else "1").to_int() else panic("the model's numbers are small")
  unit = 10.pow(places)
  count = top.mul_div(unit, bottom, :half_even) else panic("the model's numbers are small")

  units = "{if count < 0 { "-" } else { "" }}{count.abs() / unit}"
  var digits: Text = if places == 0 { "" } else { (count.abs() % unit).zero_pad(places) }
  is_exact = unit % bottom == 0
  while is_exact and digits.ends_with("0") { _ = digits.pop() }

  decimal = if digits.is_empty() { units } else { "{units}.{digits}" }
  if is_exact { decimal } else { "{number} ≈{decimal}" }
}

// Rewrites each part of "A to B", or a lone number. A rounded one begins with its fraction.
fn all_rewritten(numbers: Str, places: Size) -> Text {
  numbers.split_text(" to ").map(number => rewritten(number.cut(' ').0, places)).join(" to ")
}

fn due_line(line: Str, number_places: Size, cost_places: Size) -> Text {
  if line.cut_text(", written as ") is (subject, some(written)) {
    return "{subject}, written as {all_rewritten(written, number_places)}"
  }

  (plan, some(rest)) = line.cut_text(", from ") else return line
  (ends, some(costs)) = rest.cut_text(", costs ") else panic("a plan has costs")
  "{plan}, from {all_rewritten(ends, number_places)}, costs {all_rewritten(costs, cost_places)}"
}

test "places change nothing in any report but its costs, which are rounded once" (
  seed: u64,
  length: Length,
  pick: u16,
) {
  generated = model.generate(seed, length)
  movables = generated.movables()
  movable = movables[Int(pick) % movables.size]
  request = if movable.outcome is some(state) {
    Request { line: movable.line, outcome: "s{state}" }
  } else {
    Request { line: movable.line, from: "-7/3", to: "2.5" }
  }

  swept = sweep.vary(reader.read(generated.source()), request)
  plain = write(swept)
  for places in 0..=6 {
    number_places = if movable.outcome is none { places } else { 4 }
    due = plain.split('\n').map(line => due_line(line, number_places, places))
    expect write(swept, places) == due.join("\n")
  }
}
