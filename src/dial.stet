// The one number that `--vary` moves, and how far it goes.
import ./fraction { Fraction }
import ./network { Network }

// The options, as they were typed.
pub data Request { line: Int, outcome: Text? = none, from: Text? = none, to: Text? = none }

// The message names the option at fault.
pub data Refusal { message: Text }

// Where the number is, by positions in the network.
pub type Spot = amount(cost: Size, row: Size) | chance(variable: Size, row: Size, outcome: Size)

// `subject` says what moves, as in "chance slab: weak".
pub type Dial {
  pub readonly line: Int,
  pub readonly spot: Spot,
  pub readonly subject: Text,
  pub readonly written: Fraction,
  pub readonly from: Fraction,
  pub readonly to: Fraction,
}

pub fn find(source: Network, request: Request) -> Dial {
  found = find_amount(source, request)
    else find_chance(source, request)
    else fail Refusal { message: "--vary: line {request.line} isn't a row of a chance or a cost" }
  if not found.from.is_below(found.to) { fail Refusal { message: "--from has to be below --to" } }
  found
}

fn find_amount(source: Network, request: Request) -> Dial? {
  for id, cost in source.costs {
    row = cost.amounts.row_on(request.line) else continue
    if request.outcome is not none {
      fail Refusal { message: "--outcome is for a chance, but line {request.line} is a cost's row" }
    }

    if request.from is none and request.to is none {
      fail Refusal { message: "a cost's row needs --from and --to" }
    }

    return Dial {
      line: request.line,
      spot: :amount(id, row),
      subject: "cost {cost.name}",
      written: cost.amounts.rows[row].value,
      from: read_amount("--from", request.from),
      to: read_amount("--to", request.to),
    }
  }

  none
}

fn find_chance(source: Network, request: Request) -> Dial? {
  for id, variable in source.variables {
    :chance(chances) = variable.kind else continue
    row = chances.row_on(request.line) else continue
    typed = request.outcome else fail Refusal { message: "a chance's row needs --outcome" }
    name = typed.words().list().join(" ")
    outcome = variable.states.find(name) else fail Refusal {
      message: "--outcome: '{variable.name}' has no '{name}', only: {variable.states.join(", ")}",
    }

    written = chances.rows[row].value[outcome]
    if not written.is_below(fraction.whole(1)) {
      fail Refusal {
        message: "--outcome: '{name}' is certain there, which leaves no proportions to share by",
      }
    }

    return Dial {
      line: request.line,
      spot: :chance(id, row, outcome),
      subject: "chance {variable.name}: {name}",
      written,
      from: read_chance("--from", request.from else "0"),
      to: read_chance("--to", request.to else "1"),
    }
  }

  none
}

fn read_number(option: Str, typed: Str) -> Fraction {
  fraction.parse(typed)
    else fail Refusal { message: "{option} has to be a number, such as 0.25, 1/4 or 25%" }
}

fn read_amount(option: Str, typed: Text?) -> Fraction {
  read_number(option, typed else fail Refusal { message: "a cost's row needs {option}" })
}

fn read_chance(option: Str, typed: Str) -> Fraction {
  chance = read_number(option, typed)
  if chance.is_below(fraction.whole(0)) or fraction.whole(1).is_below(chance) {
    fail Refusal { message: "{option} is a chance here, so it has to be from 0 to 1" }
  }

  chance
}

// The network that the dial was found in, with `number` written in its row.
pub fn Dial.write_in(self, source: Network, number: Fraction) -> Network {
  var changed = copy source
  match @spot {
    :amount(cost, row) => changed.costs[cost].amounts.rows[row].value = number
    :chance(variable, row, outcome) => {
      :chance(chances) = edit changed.variables[variable].kind else panic("the spot is a chance's")
      edit listed = chances.rows[row].value
      listed = with_chance(listed, outcome, number)
    }
  }

  changed
}

// The other outcomes share the rest in their written proportions.
fn with_chance(written: [Fraction], outcome: Size, chance: Fraction) -> List<Fraction> {
  one = fraction.whole(1)
  scale = one.minus(chance).divided_by(one.minus(written[outcome]))
  var chances = written.map(other => other.times(scale))
  chances[outcome] = chance
  chances
}
