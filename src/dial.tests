import ./numbers { number }
import ./reader

const snow = """
  title Snow
  chance snow: light, heavy, very heavy
    75% light, 25% heavy  # line 3

  choice road: closed, open
    knows snow
    given snow
    *: closed, open
  chance slide: yes, no
    given snow
    light: no
    *: 1/10 yes, 9/10 no  # line 12
  cost harm
    given road, slide
    # Not a row.
    open, yes: 200  # line 16
    *, *: -2.5
  """

fn find_in_snow(request: Request) -> Dial { find(reader.read(snow), request) }

fn refusal(request: Request) -> Text {
  _ = find_in_snow(request) catch Refusal(refused) { return refused.message }
  "accepted"
}

fn expect_to_rewrite(request: Request, value: Str, was: Str, now: Str) {
  expect find_in_snow(request).write_in(reader.read(snow), number(value))
    == reader.read(snow.replace(was, now))
}

test "a cost's amount moves, between any two numbers" {
  request = Request { line: 17, from: "-1/3", to: "250%" }
  found = find_in_snow(request)
  expect "{found.subject}, {found.written}, {found.from}, {found.to}"
    == "cost harm, -5/2, -1/3, 5/2"
  expect_to_rewrite(request, "7", "-2.5", "7")
}

test "a chance moves from 0 to 1, unless it's told otherwise" {
  found = find_in_snow(Request { line: 12, outcome: "no" })
  expect "{found.subject}, {found.written}, {found.from}, {found.to}"
    == "chance slide: no, 9/10, 0, 1"
  expect find_in_snow(Request { line: 12, outcome: "no", to: "5%" }).to == number("1/20")
}

test "the other outcomes share the rest in their written proportions" {
  row = "75% light, 25% heavy"
  left_out = Request { line: 3, outcome: "very  heavy" }
  expect_to_rewrite(left_out, "0.2", row, "0.6 light, 0.2 heavy, 0.2 very heavy")
  expect_to_rewrite(left_out, "1", row, "very heavy")
  expect_to_rewrite(Request { line: 3, outcome: "light" }, "0", row, "heavy")
  expect_to_rewrite(
    Request { line: 11, outcome: "yes" },
    "1/3",
    "light: no",
    "light: 1/3 yes, 2/3 no",
  )
}

test "only a row of a chance or a cost can move" {
  line = each(-3, 0, 1, 2, 4, 5, 6, 7, 8, 9, 10, 13, 14, 15, 18)
  expect refusal(Request { line, from: "0", to: "1" })
    == "--vary: line {line} isn't a row of a chance or a cost"
}

test "a chance's row needs an outcome that isn't certain, and a cost's row takes none" {
  expect refusal(Request { line: 3 }) == "a chance's row needs --outcome"
  expect refusal(Request { line: 12, outcome: "Yes" })
    == "--outcome: 'slide' has no 'Yes', only: yes, no"
  expect refusal(Request { line: 11, outcome: "no" })
    == "--outcome: 'no' is certain there, which leaves no proportions to share by"
  expect refusal(Request { line: 16, outcome: "yes", from: "0", to: "1" })
    == "--outcome is for a chance, but line 16 is a cost's row"
}

test "a cost's row needs two numbers, in order" {
  expect refusal(Request { line: 16 }) == "a cost's row needs --from and --to"
  expect refusal(Request { line: 16, to: "1" }) == "a cost's row needs --from"
  expect refusal(Request { line: 16, from: "1" }) == "a cost's row needs --to"
  expect refusal(Request { line: 16, from: "0", to: each("", "1e3", "1/0") })
    == "--to has to be a number, such as 0.25, 1/4 or 25%"
  expect refusal(Request { line: 16, from: each("0.5", "2"), to: "1/2" })
    == "--from has to be below --to"
}

test "a chance stays from 0 to 1" {
  light = Request { line: 3, outcome: "light" }
  outside = each("-0.001", "101%")
  expect refusal(Request { ..light, from: outside })
    == "--from is a chance here, so it has to be from 0 to 1"
  expect refusal(Request { ..light, to: outside })
    == "--to is a chance here, so it has to be from 0 to 1"
  expect refusal(Request { ..light, from: "1" }) == "--from has to be below --to"
  expect refusal(Request { ..light, from: "half" })
    == "--from has to be a number, such as 0.25, 1/4 or 25%"
}
