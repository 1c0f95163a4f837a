// Asks the program to move a number in one of the model's networks. It's kept out of model.tests,
// which shares no code with the program.
import ./dial { Request }
import ./model { Length, Movable }
import ./reader
import ./sweep { Sweep }

pub fn request_for(movable: Movable, from: Text? = none, to: Text? = none) -> Request {
  Request { line: movable.line, outcome: movable.outcome.map(state => "s{state}"), from, to }
}

// Picks a number in a random network, and moves it. An amount goes from `from` to `to`, and a
// chance over its default span.
pub fn random_sweep(seed: u64, length: Length, pick: u16, from: Str, to: Str) -> (Movable, Sweep) {
  generated = model.generate(seed, length)
  movables = generated.movables()
  movable = movables[Int(pick) % movables.size]
  request = if movable.outcome is none {
    request_for(movable, from, to)
  } else {
    request_for(movable)
  }

  (movable, sweep.vary(reader.read(generated.source()), request))
}
