import random
import ./model { Length, Model, World }
import ./numbers { ratio }
import ./reader
import ./tree { Node }

const storm: Str = embed "../examples/storm.txt"

// Follows the branches with these names from the root.
pub fn node_after(solved: Fan, path: [Str]) -> Node {
  var id = solved.root
  for name in path {
    node = solved.tree.nodes[id]
    branch = node.branches.first_where(
      branch => solved.steps[node.step].states[branch.state] == name
    ) else panic("the test's path exists")
    id = branch.next
  }

  solved.tree.nodes[id]
}

pub fn chances(node: Node) -> Text {
  if node.kind is :chance(list) { "{list}" } else { "none" }
}

// These numbers were worked out by hand.
test "the pit's evidence is reversed into the chance of a weak slab" {
  solved = unfold(reader.read(storm))
  expect chances(node_after(solved, ["dig a pit"])) == "[11/40, 29/40]"
  expect chances(node_after(solved, ["dig a pit", "propagates", "open"])) == "[8/11, 3/11]"
  expect chances(node_after(solved, ["dig a pit", "holds", "open"])) == "[2/29, 27/29]"
  expect solved.steps.map(step => step.role)
    == [:choice, :observed, :observed, :choice, :hidden, :hidden]
  expect solved.steps.map(step => step.evidence.join(", "))
    == ["", "", "", "", "test pit, nearby slopes", ""]
}

test "a report of what has already been seen isn't named as evidence" {
  solved = unfold(reader.read("""
    chance slab: weak, strong
      1/4 weak, 3/4 strong
    chance pit: fails, holds
      given slab
      weak: 4/5 fails, 1/5 holds
      strong: holds
    chance rumor: grim, cheerful
      given pit
      fails: grim
      holds: 1/2 grim, 1/2 cheerful
    choice road: closed, open
      knows pit, rumor
    """))

  expect solved.steps[3].name == "slab" and solved.steps[3].evidence == ["pit"]
}

test "digging beats waiting, which beats closing" {
  solved = unfold(reader.read(storm))
  expect "{node_after(solved, ["close now"]).cost}" == "40"
  expect "{node_after(solved, ["wait"]).cost}" == "194/5"
  expect "{node_after(solved, []).cost}" == "157/5"
  expect node_after(solved, []).kind == :choice([false, false, true])
}

test "the order in which a row lists its options doesn't stop forks from being shared" {
  solved = unfold(reader.read("""
    chance wind: calm, gusty
      1/2 calm, 1/2 gusty
    choice road: closed, open
      knows wind
      given wind
      calm: open, closed
      gusty: closed, open
    cost delay
      given road
      closed: 40
      open: 0
    """))

  expect solved.tree.nodes.size == 3
  expect node_after(solved, []).kind == :choice([false, true])
}

fn Fan.event_at(self, step: Size) -> Int {
  @steps[step].name.to_int() else panic("the model's events are named by number")
}

// What some worlds weigh together. The choices that aren't in `history` haven't been made yet, and
// are held at their first option.
fn weight_of(generated: Model, worlds: [World], history: [Int]) -> Int {
  unmade = generated.choices().filter(choice => not history.has(choice))
  worlds.sum(world => if unmade.all(choice => world.states[choice] == 0) {
    world.weight
  } else {
    0
  })
}

// Checks every path from a node. `history` has the events on the way to it, and `worlds` those that
// agree with how they turned out.
fn Fan.expect_to_match(self, generated: Model, id: NodeId, history: [Int], worlds: [World]) {
  node = @tree.nodes[id]
  weight = weight_of(generated, worlds, history)
  unmade = generated.choices().filter(choice => not history.has(choice))
  expect node.cost == ratio(generated.cheapest_by_groups(worlds, unmade), weight * model.sixths)
  if history.size == generated.events.size {
    expect node.kind == :ending and worlds.size == 1
    return
  }

  event = @event_at(history.size)
  by_state = worlds.group_by(world => world.states[event])
  open = by_state.keys().filter(state => by_state[state].any(world => world.is_offered)).sorted()
  has_fork = node.step == history.size
  if has_fork {
    expect node.branches.map(branch => Int(branch.state)) == open
  }

  expect generated.events[event].is_choice == (has_fork and node.kind is :choice(_))
  if generated.events[event].is_choice {
    earlier_choices = generated.choices().filter(choice => choice < event)
    expect history.sorted() == (generated.events[event].sees + earlier_choices).sorted()
  }

  for at, state in open {
    if has_fork and node.kind is :chance(listed) {
      expect listed[at] == ratio(weight_of(generated, by_state[state], history + [event]), weight)
    }

    // Where a chance has no fork, the same node has to be right for each of its outcomes.
    next = if has_fork { node.branches[at].next } else { id }
    @expect_to_match(generated, next, history + [event], by_state[state])
  }
}

test "every path has the right branches, chances and costs, and no peeking" (
  seed: u64,
  length: Length,
) {
  generated = model.generate(seed, length)
  solved = unfold(reader.read(generated.source()))
  solved.expect_to_match(generated, solved.root, [], generated.possible_worlds())
}

// Whether a forecaster who always takes the first thickened option can end up in this world.
fn Fan.leads_to(self, world: [Int]) -> Bool {
  var id = @root
  while @tree.nodes[id].kind != :ending {
    node = @tree.nodes[id]
    at = node.branches.find_where(branch => branch.state == world[@event_at(node.step)])
      else return false
    if node.kind is :choice(is_chosen) and is_chosen.find(true) != at { return false }
    id = node.branches[at].next
  }

  true
}

test "no plan is cheaper than the thickened one" (seed: u64, length: Length) {
  generated = model.generate_with_few_plans(seed, length)
  solved = unfold(reader.read(generated.source()))
  cheapest = generated.cheapest()
  expect node_after(solved, []).cost == ratio(cheapest, model.sixths * generated.scale())

  worlds = generated.possible_worlds()
  expect generated.cheapest_by_groups(worlds, generated.choices()) == cheapest

  reached = worlds.filter(world => solved.leads_to(world.states))
  expect reached.sum(world => world.weight * world.cost) == cheapest
  expect reached.all(world => world.is_offered)
}

fn has_wide_observation(generated: Model) -> Bool {
  generated.observed().any(id => generated.events[id].size > 2)
}

test "the random networks often have what a real exercise has" {
  models = List.filled_by(100, seed => model.generate(u64(seed), :exercise))
  expect models.count(generated => generated.choices().size == 4) >= 10
  expect models.count(generated => generated.observed().size >= 3) >= 10
  expect models.count(has_wide_observation) >= 10
  expect models.count(generated => generated.has_overlap()) >= 20

  tried_in_full = List.filled_by(100, seed => model.generate_with_few_plans(u64(seed), :exercise))
  expect tried_in_full.all(generated => generated.choices().size >= 3)
  expect tried_in_full.count(generated => generated.observed().size >= 2) >= 10
  expect tried_in_full.count(has_wide_observation) >= 10
  expect tried_in_full.count(generated => generated.has_overlap()) >= 20
}

test "however it's wired, a network is refused exactly when it couldn't be played out" (seed: u64) {
  var rng = random.new(seed), source = ""
  events: List<Text> = ["a", "b", "c", "d"]
  var waits_for = Map<Text, List<Text>>(), known = List<Text>(), peeks = false
  for event in events {
    is_choice = rng.below(2) == 0
    given = events.filter(_ => rng.below(7) == 0)
    knows = events.filter(_ => is_choice and rng.below(5) == 0)
    source += "{if is_choice { "choice" } else { "chance" }} {event}: yes, no\n"
    if knows.size > 0 { source += "  knows {knows.join(", ")}\n" }
    if given.size > 0 {
      source += "  given {given.join(", ")}\n  {given.map(_ => "no").join(", ")}: no\n"
      source += "  {given.map(_ => "*").join(", ")}:"
    }

    source += if is_choice { "  yes, no\n" } else { "  1/3 yes, 2/3 no\n" }
    waits_for[event] = if is_choice { known + knows } else { given }
    if is_choice {
      peeks = peeks or given.any(needed => not (known + knows).has(needed))
      known += knows + [event]
    }
  }

  var happened = Set<Text>()
  for _ in events {
    for event, earlier in waits_for {
      if earlier.all(other => happened.has(other)) { happened.add(event) }
    }
  }

  wired = reader.read(source)
  if peeks or happened.size < events.size {
    expect unfold(wired) fails
  } else {
    expect unfold(wired).steps.map(step => step.name).sorted() == events
  }
}
