// Steps along the paths through a network that can happen.
//
// The paths are walked in the timeline's order, where evidence may come before its cause. So a
// listed chance is counted at the step where the last variable in its table gets a state. Before it
// takes a branch, the walk looks ahead at the causes of what it has passed, to see that the branch
// can happen. That search learns from its dead ends, so it seldom matters how causes are listed.
import graph
import ./fraction { Fraction }
import ./lookup { Table }
import ./network { Network, Variable }
import ./timeline

// `states` is indexed by variable, and is current for the steps that the walk has passed.
// `clashes` has the latest that ruled out each state of each variable.
pub type Walk {
  pub readonly source: read Network,
  pub readonly order: [Size],
  counted_at: List<List<Size>>,
  ahead: List<List<Cause>>,
  states: List<Size>,
  clashes: List<List<Clash?>>,
}

pub fn Walk.new(source: Network, order: [Size]) -> Walk {
  by_cause = timeline.causes_first(source.variables)
  Walk {
    source,
    order,
    counted_at: chances_by_step(source, order),
    ahead: List.filled_by(order.size, step => causes_ahead(source, order[..step + 1], by_cause)),
    states: List.filled(order.size, 0),
    clashes: source.variables.map(variable => List<Clash?>.filled(variable.states.size, none)),
  }
}

pub fn Walk.open_states(self, step: Size) -> List<Size> {
  variable = @source.variables[@order[step]]
  match variable.kind {
    :choice(offered, _) => offered.at(@states)
    :chance(_) => List.filled_by(variable.states.size, state => state)
  }
}

// Takes a branch, and returns the chance that's counted there, or none if it can't happen.
pub fn Walk.enter(edit self, step: Size, state: Size) -> Fraction? {
  @states[@order[step]] = state
  listed = @listed_chance(@source, step)
  if listed.is_positive() and @find_clash(step, 0) is none { listed } else { none }
}

// `numbers` is the walk's network, or one that differs from it only in its chances and amounts.
pub fn Walk.listed_chance(self, numbers: Network, step: Size) -> Fraction {
  [first, ..] = @counted_at[step] else return fraction.whole(1)
  var product = copy chance_of(numbers, first, @states)
  for id in @counted_at[step][1..] { product = product.times(chance_of(numbers, id, @states)) }
  product
}

// What the path costs, once it has passed every step.
pub fn Walk.total_cost(self, numbers: Network) -> Fraction {
  fraction.sum(numbers.costs.map(part => copy part.amounts.at(@states)))
}

// Lists for each step the chances whose tables can first be looked up there. `order` may leave out
// variables that don't influence the rest.
fn chances_by_step(source: Network, order: [Size]) -> List<List<Size>> {
  var counted_at = List<List<Size>>.filled(order.size, [])
  for id in order {
    variable = source.variables[id]
    if variable.is_choice() { continue }

    step = order.find_last_where(other => other == id or variable.given().has(other))
      else panic("the order has this variable")
    counted_at[step].push(id)
  }

  counted_at
}

// `counted` has the chances whose tables can first be looked up once this variable has a state.
// Those whose other causes come soonest are first, so that a dead end goes as far back as it can.
data Cause { variable: Size, counted: List<Size> }

// The chances that haven't been passed yet but influence one that has, in the order of `by_cause`.
fn causes_ahead(source: Network, passed: [Size], by_cause: [Size]) -> List<Cause> {
  influences = graph.reachable(passed, effect => copy source.variables[effect].given())
  ahead = by_cause.filter(id => influences.has(id) and not passed.has(id))
  counted_at = chances_by_step(source, passed + ahead)
  List.filled_by(ahead.size, at => Cause {
    variable: ahead[at],
    counted: counted_at[passed.size + at].sorted_by(id => {
      last_cause(source.variables[id], ahead[..at]) else -1
    }),
  })
}

fn last_cause(effect: Variable, among: [Size]) -> Int? {
  among.find_last_where(id => effect.given().has(id))
}

data Setting { variable: Size, state: Size }

// Settings that can't all happen together. It was found while looking ahead from `step`.
data Clash { step: Size, settings: List<Setting> }

// At an earlier step, some of its variables may only have states that are left from another path.
fn Clash.applies(self, step: Size, states: [Size]) -> Bool {
  @step <= step and @settings.all(setting => states[setting.variable] == setting.state)
}

// Searches for a way that the causes ahead of a step can turn out, from the one at `depth` on. If
// there's none, it blames some of the states before them. It overwrites the causes' own states.
fn Walk.find_clash(edit self, step: Size, depth: Size) -> Clash? {
  if depth == @ahead[step].size { return none }

  variable = @ahead[step][depth].variable
  for state in 0..@clashes[variable].size {
    @states[variable] = state
    if @clashes[variable][state] is some(known) and known.applies(step, @states) { continue }

    clash = @clash_in_tables(step, depth) else @find_clash(step, depth + 1) else return none

    // If this cause isn't to blame, its other states would only fail in the same way.
    if not clash.settings.has(Setting { variable, state }) { return clash }
    @clashes[variable][state] = clash
  }

  @blame_dead_end(step, variable)
}

// Blames the first table that's counted at this cause and lists a chance of zero, if there is one.
fn Walk.clash_in_tables(self, step: Size, depth: Size) -> Clash? {
  counted = @ahead[step][depth].counted
  zero = try counted.first_where(id => not chance_of(@source, id, @states).is_positive())
  var blamed = table_of(@source, zero).deciders(@states)
  blamed.push(zero)
  Clash { step, settings: blamed.map(variable => Setting { variable, state: @states[variable] }) }
}

// Each state of this variable has just been ruled out. The rest of those clashes make a new one.
fn Walk.blame_dead_end(self, step: Size, variable: Size) -> Clash {
  var settings = List<Setting>(), is_seen = List.filled(@states.size, false)
  is_seen[variable] = true
  for known in @clashes[variable] {
    clash = known else panic("every state has a clash")
    settings.reserve(clash.settings.size)
    for setting in clash.settings {
      if not replace(edit is_seen[setting.variable], true) { settings.push(setting) }
    }
  }

  Clash { step, settings }
}

fn table_of(source: Network, id: Size) -> read Table<List<Fraction>> {
  :chance(chances) = source.variables[id].kind else panic("only chances are counted")
  chances
}

// What a chance's table lists for its own state, given the states of its causes.
fn chance_of(source: Network, id: Size, states: [Size]) -> read Fraction {
  table_of(source, id).at(states)[states[id]]
}
