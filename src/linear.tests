import ./numbers { number }

fn line(at_zero: Str, at_one: Str) -> Linear { through(number(at_zero), number(at_one)) }

test "lines are added, read and crossed exactly" {
  expect sum([line("1", "2"), line("1/2", "-1")]) == line("3/2", "1")
  expect line("10", "40").at(number("-1/6")) == number("5")
  expect line("0", "200").crossing(line("40", "40")) == number("1/5")
}

test "a line that's cheapest at only one number never leads" {
  costs = [line("25", "75"), line("0", "100"), line("40", "60")]
  expect lead(costs, number("0"), number("1"))
    == Lead { cost: costs[1], is_cheapest: [false, true, false], to: number("1/2") }
  expect lead(costs, number("1/2"), number("1"))
    == Lead { cost: costs[2], is_cheapest: [false, false, true], to: number("1") }
}

test "equal lines tie, and parallel ones don't" {
  costs = [line("2", "3"), line("1", "2"), line("1", "2")]
  expect lead(costs, number("-5"), number("5"))
    == Lead { cost: costs[1], is_cheapest: [false, true, true], to: number("5") }
}

test "a lead ends at the first crossing, however close" {
  tiny = "1/1{"0".repeat(40)}"
  costs = [line("1", "-1"), line("0", "1"), line(tiny, tiny), line("1", "0")]
  expect lead(costs, number("0"), number("1")).to == number(tiny)
}
