// These tests round in whole numbers, starting from the exact numbers in a report without --places.
import ./model { Length }
import ./moves
import ./numbers { number, terms }

// Writes an exact decimal or a fraction as the report should, with this many places.
fn rewritten(exact: Str, places: Size) -> Text {
  (top, bottom) = terms(number(exact))
  unit = 10.pow(places)
  count = top.mul_div(unit, bottom, :half_even) else panic("the model's numbers are small")

  units = "{if count < 0 { "-" } else { "" }}{count.abs() / unit}"
  var digits: Text = if places == 0 { "" } else { (count.abs() % unit).zero_pad(places) }
  is_exact = unit % bottom == 0
  while is_exact and digits.ends_with("0") { _ = digits.pop() }

  decimal = if digits.is_empty() { units } else { "{units}.{digits}" }
  if is_exact { decimal } else { "{number(exact)} ≈{decimal}" }
}

// Rewrites each part of "A to B", or a lone number. A rounded one begins with its fraction.
fn all_rewritten(written: Str, places: Size) -> Text {
  written.split_text(" to ").map(part => rewritten(part.cut(' ').0, places)).join(" to ")
}

fn due_line(line: Str, number_places: Size, cost_places: Size) -> Text {
  if line.cut_text(", written as ") is (subject, some(written)) {
    return "{subject}, written as {all_rewritten(written, number_places)}"
  }

  (plan, some(rest)) = line.cut_text(", from ") else return line
  (ends, some(costs)) = rest.cut_text(", costs ") else panic("a plan has costs")
  "{plan}, from {all_rewritten(ends, number_places)}, costs {all_rewritten(costs, cost_places)}"
}

test "places change nothing in any report but its costs, which are rounded once" (
  seed: u64,
  length: Length,
  pick: u16,
) {
  (movable, swept) = moves.random_sweep(seed, length, pick, "-7/3", "2.5")
  plain = write(swept)
  for places in 0..=6 {
    number_places = if movable.outcome is none { places } else { 4 }
    due = plain.split('\n').map(line => due_line(line, number_places, places))
    expect write(swept, places) == due.join("\n")
  }
}
