// A network of choices, chances and costs, which is also called an influence diagram. Variables and
// their states are referred to by position.
import ./fraction { Fraction }
import ./lookup { Table }

pub type Kind =
  // Each row has a chance for every state.
  | chance(chances: Table<List<Fraction>>)
  // Each row lists the states that are on offer. `knows` is what's observed before choosing.
  | choice(offered: Table<List<Size>>, knows: List<Size>)

// Where a variable was written. A `given` or a `knows` that was left out is at the heading.
pub data Lines { heading: Int, given: Int, knows: Int }

// A variable's states are a choice's options, or a chance's outcomes.
pub data Variable { name: Text, lines: Lines, states: List<Text>, kind: Kind }

pub data Cost { name: Text, amounts: Table<Fraction> }

// Choices are made in the order of `variables`. An ending costs the sum of all the `costs`.
pub data Network {
  title: Text? = none,
  unit: Text? = none,
  variables: List<Variable> = [],
  costs: List<Cost> = [],
}

pub fn Variable.is_choice(self) -> Bool { @kind is :choice(_, _) }

pub fn Variable.given(self) -> [Size] {
  match @kind {
    :chance(chances) => chances.given
    :choice(offered, _) => offered.given
  }
}

pub fn Variable.knows(self) -> [Size] {
  match @kind {
    :chance(_) => []
    :choice(_, knows) => knows
  }
}

pub fn Network.chances_of(self, id: Size) -> read Table<List<Fraction>> {
  :chance(chances) = @variables[id].kind else panic("a choice has no chances")
  chances
}

// What a chance's table lists for its own state, given the states of its causes. `states` is
// indexed by variable.
pub fn Network.chance_at(self, id: Size, states: [Size]) -> read Fraction {
  @chances_of(id).at(states)[states[id]]
}

// Lists for each step the chances whose tables can first be looked up there. `order` may leave out
// variables that don't influence the rest.
pub fn Network.chances_by_step(self, order: [Size]) -> List<List<Size>> {
  var counted_at = List<List<Size>>.filled(order.size, [])
  for id in order {
    variable = @variables[id]
    if variable.is_choice() { continue }

    step = order.find_last_where(other => other == id or variable.given().has(other))
      else panic("the order has this variable")
    counted_at[step].push(id)
  }

  counted_at
}
