// Says whether the hidden causes of what a path has passed could turn out so as to explain it.
//
// It tries the causes' states in turn. A dead end blames a few states, as a clash. The search goes
// straight back to the last of those, and remembers the clash, so it seldom matters how causes are
// listed.
import graph
import ./network { Network, Variable }
import ./timeline

// A chance that hasn't been passed yet, but influences one that has. `counted` has the chances
// whose tables can first be looked up once it has a state. Those whose other causes come soonest
// are first, so that a dead end goes as far back as it can.
data Cause { variable: Size, state_count: Size, counted: List<Size> }

data Setting { variable: Size, state: Size }

// Settings that can't all happen together, on any path. It was found while searching from `step`.
data Clash { step: Size, settings: List<Setting> }

// `causes` has those to try from each step. `trial` is indexed by variable, and has the states of
// the path and of the causes tried so far. Its other items mean nothing. `clashes` has the latest
// that ruled out each state of each variable.
pub type Lookahead {
  source: read Network,
  causes: List<List<Cause>>,
  trial: List<Size>,
  clashes: List<List<Clash?>>,
}

// `order` is the timeline.
pub fn Lookahead.new(source: Network, order: [Size]) -> Lookahead {
  by_cause = timeline.causes_first(source.variables)
  Lookahead {
    source,
    causes: List.filled_by(order.size, step => causes_ahead(source, order[..step + 1], by_cause)),
    trial: List.filled(order.size, 0),
    clashes: source.variables.map(variable => List<Clash?>.filled(variable.states.size, none)),
  }
}

// The causes keep the order of `by_cause` at every step, which `Clash.applies` relies on.
fn causes_ahead(source: Network, passed: [Size], by_cause: [Size]) -> List<Cause> {
  influences = graph.reachable(passed, effect => copy source.variables[effect].given())
  ahead = by_cause.filter(id => influences.has(id) and not passed.has(id))
  counted_at = source.chances_by_step(passed + ahead)
  List.filled_by(ahead.size, at => Cause {
    variable: ahead[at],
    state_count: source.variables[ahead[at]].states.size,
    counted: counted_at[passed.size + at].sorted_by(id => {
      last_cause(source.variables[id], ahead[..at]) else -1
    }),
  })
}

fn last_cause(effect: Variable, among: [Size]) -> Int? {
  among.find_last_where(id => effect.given().has(id))
}

// `path` is indexed by variable, and has the states up to and including `step`.
pub fn Lookahead.can_explain(edit self, step: Size, path: [Size]) -> Bool {
  if @causes[step].is_empty() { return true }

  @trial.copy_from(path)
  @find_clash(step, 0) is none
}

// Searches for a way that a step's causes can turn out, from the one at `depth` on. If there's
// none, it blames some of the states of the path and of the causes before that one.
fn Lookahead.find_clash(edit self, step: Size, depth: Size) -> Clash? {
  if depth == @causes[step].size { return none }

  variable = @causes[step][depth].variable
  for state in 0..@causes[step][depth].state_count {
    @trial[variable] = state
    if @clashes[variable][state] is some(known) and known.applies(step, @trial) { continue }

    clash = clash_in_tables(@source, @causes[step][depth], step, @trial)
      else @find_clash(step, depth + 1)
      else return none

    // If this cause isn't to blame, its other states would only fail in the same way.
    if not clash.settings.has(Setting { variable, state }) { return clash }
    @clashes[variable][state] = clash
  }

  @blame_dead_end(step, variable)
}

// A clash that's kept for a cause names that cause, earlier ones, and what its own step had passed.
// At that step or a later one, each of those has been passed or tried by the time that the cause
// is. At an earlier step, some may not have been, and would match only by accident.
fn Clash.applies(self, step: Size, trial: [Size]) -> Bool {
  @step <= step and @settings.all(setting => trial[setting.variable] == setting.state)
}

// Blames the first table that's counted at this cause and lists a chance of zero, if there is one.
// This is the search's busiest loop, and is a little slower as a method.
fn clash_in_tables(source: Network, cause: Cause, step: Size, trial: [Size]) -> Clash? {
  zero = try cause.counted.first_where(id => not source.chance_at(id, trial).is_positive())
  var blamed = source.chances_of(zero).deciders(trial)
  blamed.push(zero)
  Clash { step, settings: blamed.map(variable => Setting { variable, state: trial[variable] }) }
}

// Each state of this variable has just been ruled out. The rest of those clashes make a new one.
fn Lookahead.blame_dead_end(self, step: Size, variable: Size) -> Clash {
  var settings = List<Setting>(), is_seen = List.filled(@trial.size, false)
  is_seen[variable] = true
  for known in @clashes[variable] {
    clash = known else panic("every state has a clash")
    settings.reserve(clash.settings.size)
    for setting in clash.settings {
      if not replace(edit is_seen[setting.variable], true) { settings.push(setting) }
    }
  }

  Clash { step, settings }
}
