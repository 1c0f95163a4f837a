import ./numbers { number }

fn tick_labels(low: Str, high: Str) -> Text {
  Axis(number(low), number(high)).ticks().map(tick => tick.label).join(" ")
}

test tick_labels {
  "0", "1"             => "0 0.1 0.2 0.3 0.4 0.5 0.6 0.7 0.8 0.9 1"
  "-10", "200"         => "0 50 100 150 200"
  "-1/3", "2/3"        => "-0.3 -0.2 -0.1 0 0.1 0.2 0.3 0.4 0.5 0.6"
  "0.5", "0.500000021" => "0.5 0.500000005 0.50000001 0.500000015 0.50000002"
}

test "a span too large or too small for a float still has its pixels" {
  zeros = "0".repeat(400)
  unit = number(each("1{zeros}", "1/1{zeros}"))
  along = Axis(unit, unit.times(number("5")))
  expect along.pixel(unit.times(number("2")), 400) == 100 and along.ticks().size == 9
}

fn starts(wanted: [Int]) -> List<Int> {
  spread(wanted.map(at => Label { wanted: at, size: 10 }), 100)
}

test "a label only moves when it's crowded, and a crowd stays centered" {
  expect starts([]) == []
  expect starts([20, 50, 60]) == [15, 45, 55]
  expect starts([10, 50, 50, 50]) == [5, 35, 45, 55]
  expect starts([15, 50, 50, 50, 50, 50, 85]) == [10, 25, 35, 45, 55, 65, 80]
  expect starts([0, 0, 100, 100]) == [0, 10, 80, 90]
}
