// Where numbers and labels go along one side of a chart. Numbers stay exact until they're pixels,
// so a span can be of any size.
import ./fraction { Fraction }

// Ticks are at the multiples of `step`, which `places` decimal places hold exactly.
pub type Axis {
  pub readonly low: Fraction,
  pub readonly high: Fraction,
  step: Fraction,
  places: Size,
}

pub data Tick { number: Fraction, label: Text }

// The step is the smallest of 1, 2 or 5 times a power of ten that leaves at most ten steps.
pub fn Axis.new(low: Fraction, high: Fraction) -> Axis {
  require low.is_below(high)

  ten = fraction.whole(10)
  least = high.minus(low).divided_by(ten)
  var power = fraction.whole(1), places: Size = 0
  while least.is_below(power) {
    power = power.divided_by(ten)
    places += 1
  }

  loop {
    for factor in [1, 2, 5] {
      step = power.times(fraction.whole(factor))
      if not step.is_below(least) { return Axis { low, high, step, places } }
    }

    power = power.times(ten)
  }
}

pub fn Axis.has(self, number: Fraction) -> Bool {
  not number.is_below(@low) and not @high.is_below(number)
}

pub fn Axis.ticks(self) -> List<Tick> {
  var ticks = List<Tick>(), number = @low.divided_by(@step).nearest_whole().times(@step)
  while not @high.is_below(number) {
    if @has(number) { ticks.push(Tick { number, label: number.decimal(@places) }) }
    number = number.plus(@step)
  }

  ticks
}

// How many pixels from the low end a number is, on an axis of this length.
pub fn Axis.pixel(self, number: Fraction, length: Int) -> Int {
  require @has(number)

  share = number.minus(@low).divided_by(@high.minus(@low))
  share.times(fraction.whole(length)).rounded(0).to_int() else panic("it's within the length")
}

// A label that would like its middle to be at `wanted`. Its size includes the space around it.
pub data Label { wanted: Int, size: Size }

// Labels that touch, and so move together. A label's shift is how far it is from where it'd be if
// they were all packed at the start, and `total` adds up the shifts that these would like.
data Crowd { count: Int, total: Int } where count > 0

fn Crowd.shift(self) -> Int { @total / @count }

// Keeps labels in order within `length`, and moves crowded ones apart. Returns where each begins.
//
// `layout.settle` pools the tree's slots by the same method, but weighs them and uses floats. Here
// each label counts once, and whole numbers let the claims below be proved.
pub fn spread(labels: [Label], length: Int) -> List<Int> {
  claim result.size == labels.size
  claim every at, label in labels { 0 <= result[at] and result[at] + label.size <= length }
  claim every at in 1..labels.size { result[at - 1] + labels[at - 1].size <= result[at] }

  spare = length - labels.sum(label => label.size)
  if spare < 0 { panic("the chart grows to fit its labels") }

  var crowds = List<Crowd>(), packed = 0
  for label in labels {
    invariant every at in 1..crowds.size { crowds[at - 1].shift() <= crowds[at].shift() }

    var crowd = Crowd { count: 1, total: label.wanted - label.size / 2 - packed }
    while crowds.last() is some(before) and before.shift() > crowd.shift() {
      crowd = Crowd { count: before.count + crowd.count, total: before.total + crowd.total }
      _ = crowds.pop()
    }

    crowds.push(crowd)
    packed += label.size
  }

  var shifts = List<Int>()
  for at, crowd in crowds {
    invariant shifts.is_sorted() and shifts.all(shift => 0 <= shift <= spare)
    invariant every shift in shifts { at > 0 and shift <= crowds[at - 1].shift().clamp(0, spare) }

    shifts.grow_by(crowd.count, crowd.shift().clamp(0, spare))
  }

  var starts = List<Int>()
  packed = 0
  for at, label in labels {
    invariant packed == labels[..at].sum(passed => passed.size) and starts.size == at
    invariant at == 0 or starts[at - 1] + labels[at - 1].size == packed + shifts[at - 1]

    starts.push(packed + shifts[at])
    packed += label.size
  }

  starts
}
