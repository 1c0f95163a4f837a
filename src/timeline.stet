// Puts a network's variables in the order that the forecaster would learn them.
import graph { Graph }
import ./network { Variable }
import ./syntax { Mistake }

// Nothing is forgotten, so a choice knows the earlier choices, and all that they knew.
pub spec fn is_known_at(variables: [Variable], choice: Int, other: Size) -> Bool {
  if variables[other].kind is :choice(_, _) { return other < choice }

  any earlier, variable in variables {
    earlier <= choice and variable.kind is :choice(_, knows) and knows.has(other)
  }
}

// Nothing comes before a choice unless the forecaster knows it by then.
pub spec fn never_peeks(variables: [Variable], steps: [Size]) -> Bool {
  every late, choice in steps {
    if variables[choice].is_choice() {
      every early in 0..late { is_known_at(variables, choice, steps[early]) }
    }
  }
}

// All that the forecaster knows at a choice comes before it.
pub spec fn never_lags(variables: [Variable], steps: [Size]) -> Bool {
  every late, choice in steps {
    if variables[choice].is_choice() {
      every other in 0..variables.size {
        if is_known_at(variables, choice, other) or variables[choice].knows().has(other) {
          any early in 0..late { steps[early] == other }
        }
      }
    }
  }
}

// All that a choice's options depend on comes before it.
pub spec fn settles_options(variables: [Variable], steps: [Size]) -> Bool {
  every late, choice in steps {
    if variables[choice].kind is :choice(offered, _) {
      every needed in offered.given {
        any early in 0..late { steps[early] == needed }
      }
    }
  }
}

pub spec fn has_no_repeats(steps: [Size]) -> Bool {
  every late in 0..steps.size {
    every early in 0..late { steps[early] != steps[late] }
  }
}

// Each choice comes just after what's newly observed for it. The chances that no choice observes
// come last, with causes before their effects.
pub fn order(variables: [Variable]) -> List<Size> {
  claim if succeeds { result.all(step => step < variables.size) }
  claim if succeeds {
    every id in 0..variables.size { result.has(id) }
  }

  claim if succeeds { has_no_repeats(result) }
  claim if succeeds { never_peeks(variables, result) }
  claim if succeeds { never_lags(variables, result) }
  claim if succeeds { settles_options(variables, result) }

  by_cause = causes_first(variables)
  var learned = List<Size>()
  for choice, variable in variables {
    invariant every step in learned {
      step < variables.size and is_known_at(variables, choice, step)
    }

    invariant every earlier in 0..choice {
      if variables[earlier].is_choice() {
        learned.has(earlier) and every seen in variables[earlier].knows() { learned.has(seen) }
      }
    }

    // The order only grows at its end, so what's true of a choice's past stays true.
    invariant has_no_repeats(learned) and never_lags(variables, learned)

    if not variable.is_choice() { continue }

    for seen in variable.knows() { check_observable(variables, choice, seen) }

    // Any choice that this one knows is an earlier one, so only the chances are left to add.
    prove every seen in variable.knows() {
      seen < variables.size and (learned.has(seen) or not variables[seen].is_choice())
    }

    learn_chances(edit learned, variable.knows(), variables)
    if variable.given().first_where(needed => not learned.has(needed)) is some(unseen) {
      reason = "depends on '{variables[unseen].name}', which isn't known by then"
      fail refusal(variable, variable.lines.given, reason)
    }

    learned.push(choice)
  }

  learn_chances(edit learned, by_cause, variables)
  learned
}

// Adds those of `events` that are chances, and haven't been learned yet.
fn learn_chances(edit learned: List<Size>, events: [Size], variables: [Variable]) {
  claim (old learned).is_prefix_of(learned)
  claim every at in (old learned).size..learned.size {
    learned[at] < variables.size
      and not variables[learned[at]].is_choice()
      and events.has(learned[at])
  }

  claim every event in events {
    event < variables.size and (variables[event].is_choice() or learned.has(event))
  }

  claim if has_no_repeats(old learned) { has_no_repeats(learned) }

  for event in events {
    if not variables[event].is_choice() { learned.push_unique(event) }
  }
}

fn refusal(variable: Variable, line: Int, reason: Str) -> Mistake {
  Mistake { line, message: "'{variable.name}' {reason}" }
}

pub fn causes_first(variables: [Variable]) -> List<Size> {
  claim if succeeds {
    every id in 0..variables.size { result.has(id) }
  }

  causes = Graph.of(variables, (edit edges, variable) => {
    for cause in variable.given() { edges.add(cause) }
  })

  sorted = causes.reverse_toposort() catch cycle {
    names = (cycle.nodes + [cycle.nodes[0]]).map(variable => variables[variable].name)
    first = variables[cycle.nodes[0]]
    fail refusal(first, first.lines.heading, "influences itself: {names.join(" given ")}")
  }

  sorted.map(variable => Size(variable))
}

// An event can't be observed until every choice that influences it has been made.
fn check_observable(variables: [Variable], choice: Size, seen: Size) {
  claim if succeeds {
    seen < variables.size and (seen < choice or not variables[seen].is_choice())
  }

  line = variables[choice].lines.knows
  problem = "can't know '{variables[seen].name}'"
  if variables[seen].is_choice() and seen >= choice {
    fail refusal(variables[choice], line, "{problem}, which hasn't been chosen yet")
  }

  pending = graph.first_reachable(
    [seen],
    cause => variables[cause].is_choice() and cause >= choice,
    effect => copy variables[effect].given(),
  ) else return

  fail refusal(
    variables[choice],
    line,
    "{problem}, which isn't settled until '{variables[pending].name}' is chosen",
  )
}
