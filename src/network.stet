// A network of choices, chances and costs, which is also called an influence diagram. Variables and
// their states are referred to by position.
import ./fraction { Fraction }
import ./lookup { Table }

pub type Kind =
  // Each row has a chance for every state.
  | chance(chances: Table<List<Fraction>>)
  // Each row lists the states that are on offer. `knows` is what's observed before choosing.
  | choice(offered: Table<List<Size>>, knows: List<Size>)

// Where a variable was written. A `given` or a `knows` that was left out is at the heading.
pub data Lines { heading: Int, given: Int, knows: Int }

// A variable's states are a choice's options, or a chance's outcomes.
pub data Variable { name: Text, lines: Lines, states: List<Text>, kind: Kind }

pub data Cost { name: Text, amounts: Table<Fraction> }

// Choices are made in the order of `variables`. An ending costs the sum of all the `costs`.
pub data Network {
  title: Text? = none,
  unit: Text? = none,
  variables: List<Variable> = [],
  costs: List<Cost> = [],
}

pub fn Variable.is_choice(self) -> Bool { @kind is :choice(_, _) }

pub fn Variable.given(self) -> [Size] {
  match @kind {
    :chance(chances) => chances.given
    :choice(offered, _) => offered.given
  }
}

pub fn Variable.knows(self) -> [Size] {
  match @kind {
    :chance(_) => []
    :choice(_, knows) => knows
  }
}
