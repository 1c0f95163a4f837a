import ./numbers { number }

test "every way to write a number gives its lowest terms" {
  expect "{number(each("3/10", "6/20", "0.3", ".30", "30%", "30.0%"))}" == "3/10"
  expect "{number("-2.50")}" == "-5/2"
  expect "{number(each("0", "-0", "0/7", "0%"))}" == "0"
}

test "anything else isn't a number" {
  text =
    each("", "-", ".", "%", "1/0", "1/-2", "--1", "1.2.3", "1/2%", "5%%", "1e3", "1,000", "1 2")
  expect parse(text) is none
}

test "nothing is rounded" {
  expect sum([number("0.1"), number("0.2")]) == number("0.3")

  tiny = number("1/1{"0".repeat(60)}")
  expect whole(1).is_below(whole(1).plus(tiny))
  expect tiny.times(tiny).divided_by(tiny) == tiny
}

type Positive = Int where 1 <= it <= 1000

test "arithmetic agrees with whole numbers" (a: i16, b: Positive, c: Positive, d: Positive) {
  left = number("{a}/{b}")
  right = number("{c}/{d}")
  expect left.plus(right) == number("{a * d + c * b}/{b * d}")
  expect left.minus(right) == number("{a * d - c * b}/{b * d}")
  expect left.times(right) == number("{a * c}/{b * d}")
  expect left.divided_by(right) == number("{a * d}/{b * c}")
  expect left.is_below(right) == (a * d < c * b)
}

expect normalized([number("24%"), number("7%")]) == [number("24/31"), number("7/31")]

test "a decimal says when it was rounded" {
  expect ["400", "0", "-1/20", "2/3", "-2/3", "9.999", "-0.001"].map(
    text => number(text).decimal(2)
  ) == ["400", "0", "-0.05", "≈0.67", "≈-0.67", "≈10.00", "≈0.00"]
  expect ["100", "27.5"].map(text => number(text).decimal(0)) == ["100", "≈28"]
}

test "a half rounds to even" {
  expect ["0.125", "0.135", "-0.125", "-0.135"].map(text => number(text).decimal(2))
    == ["≈0.12", "≈0.14", "≈-0.12", "≈-0.14"]
}

test "with no places there's no point, and zero has no sign" {
  expect ["2.5", "3.5", "-0.4", "-0.5", "-1.5", "9.5", "0", "-20"].map(
    text => number(text).decimal(0)
  ) == ["≈2", "≈4", "≈0", "≈0", "≈-2", "≈10", "0", "-20"]
}

type PlaceCount = Int where 0 <= it <= 8

test "a decimal is off by at most half of its last place" (
  top: i32,
  bottom: Positive,
  places: PlaceCount,
) {
  exact = number("{top}/{bottom}")
  written = exact.decimal(places)
  shown = number(written.trim_prefix("≈"))
  half = number("1/2{"0".repeat(places)}")
  expect written.starts_with("≈") == (shown != exact)
  decimals = written.cut('.').1
  if shown == exact {
    expect decimals is none or written.trim_suffix("0").trim_suffix(".") == written
  } else {
    expect (decimals else "").size == places and not written.ends_with(".")
  }

  expect not shown.plus(half).is_below(exact) and not exact.plus(half).is_below(shown)
}

// Sharing compares fractions with `==`, and a long run of chances makes their terms large.
test "a common factor of any size is cancelled" (top: i16, bottom: Positive, digits: [u64; 4]) {
  factor = number("1{digits.map(part => "{part}").join("")}")
  plain = number("{top}/{bottom}")
  expect plain.times(factor).divided_by(factor) == plain
  expect plain.divided_by(factor).times(factor) == plain

  tiny = whole(1).divided_by(factor)
  expect plain.plus(tiny).plus(tiny.times(whole(-1))) == plain
}
