import random
import ./model { Model }
import ./reader
import ./tree { Node }

const storm: Str = embed "../examples/storm.txt"

// Follows the branches with these names from the root.
fn Fan.after(self, path: [Str]) -> Node {
  var id = @root
  for name in path {
    node = @tree.nodes[id]
    branch = node.branches.first_where(branch => @steps[node.step].states[branch.state] == name)
      else panic("the test's path exists")
    id = branch.next
  }

  @tree.nodes[id]
}

fn chances(node: Node) -> Text {
  if node.kind is :chance(list) { "{list}" } else { "none" }
}

// These numbers were worked out by hand.
test "the pit's evidence is reversed into the chance of a weak slab" {
  solved = unfold(reader.read(storm))
  expect chances(solved.after(["dig a pit"])) == "[11/40, 29/40]"
  expect chances(solved.after(["dig a pit", "propagates", "open"])) == "[8/11, 3/11]"
  expect chances(solved.after(["dig a pit", "holds", "open"])) == "[2/29, 27/29]"
  expect solved.steps.map(step => step.role)
    == [:choice, :observed, :observed, :choice, :hidden, :hidden]
  expect solved.steps.map(step => step.evidence.join(", "))
    == ["", "", "", "", "test pit, nearby slopes", ""]
}

test "digging beats waiting, which beats closing" {
  solved = unfold(reader.read(storm))
  expect "{solved.after(["close now"]).cost}" == "40"
  expect "{solved.after(["wait"]).cost}" == "194/5"
  expect "{solved.after([]).cost}" == "157/5"
  expect solved.after([]).kind == :choice([false, false, true])
}

test "an observation that can't happen has no branch" {
  solved = unfold(reader.read("""
    chance slab: weak, strong, icy
      1/3 weak, 2/3 strong
    chance probe: soft, firm, slick
      given slab
      weak: soft
      strong: firm
      icy: slick
    choice road: closed, open
      knows probe
    cost harm
      given road, slab
      open, weak: 9
      *, *: 0
    """))

  expect chances(solved.after([])) == "[1/3, 2/3]"
  expect solved.after(["soft", "open"]).kind == :ending
}

fn ratio(top: Int, bottom: Int) -> Fraction {
  fraction.parse("{top}/{bottom}") else panic("the model's history is possible")
}

fn Fan.event_at(self, node: Node) -> Int {
  @steps[node.step].name.to_int() else panic("the model's events are named by number")
}

// The weight of the worlds that agree with `world` on the events in `history`. The choices that
// haven't been made yet are held at their first option.
fn weight_of(generated: Model, worlds: [List<Int>], world: [Int], history: [Int]) -> Int {
  worlds.sum(other => {
    agrees = every id, event in generated.events {
      if history.has(id) { other[id] == world[id] } else { not event.is_choice or other[id] == 0 }
    }

    if agrees { generated.weight(other) } else { 0 }
  })
}

test "every possible world has a path with the right chances and cost, and no peeking" (seed: u64) {
  generated = model.generate(seed)
  solved = unfold(reader.read(generated.source()))
  worlds = generated.combinations(generated.ids())
  for world in worlds {
    if generated.weight(world) == 0 or not generated.is_offered(world) { continue }

    var id = solved.root, history = List<Int>()
    while solved.tree.nodes[id].kind != :ending {
      node = solved.tree.nodes[id]
      event = solved.event_at(node)
      at = node.branches.find_where(branch => branch.state == world[event])
        else panic("a possible world has lost its branch")

      if node.kind is :chance(listed) {
        before = weight_of(generated, worlds, world, history)
        expect listed[at] == ratio(weight_of(generated, worlds, world, history + [event]), before)
      } else {
        sees = generated.events[event].sees
        expect history.all(
          past => sees.has(past) or (generated.events[past].is_choice and past < event)
        )
      }

      history.push(event)
      id = node.branches[at].next
    }

    expect solved.tree.nodes[id].cost == ratio(generated.cost(world), model.sixths)
  }
}

// Whether a forecaster who always takes the first thickened option can end up in this world.
fn Fan.leads_to(self, world: [Int]) -> Bool {
  var id = @root
  while @tree.nodes[id].kind != :ending {
    node = @tree.nodes[id]
    at = node.branches.find_where(branch => branch.state == world[@event_at(node)])
      else return false
    if node.kind is :choice(is_chosen) and is_chosen.find(true) != at { return false }
    id = node.branches[at].next
  }

  true
}

test "no plan is cheaper than the thickened one" (seed: u64) {
  generated = model.generate(seed)
  solved = unfold(reader.read(generated.source()))
  cheapest = generated.cheapest()
  expect solved.after([]).cost == ratio(cheapest, model.sixths * generated.scale())

  reached = generated.combinations(generated.ids()).filter(world => solved.leads_to(world))
  expect reached.sum(world => generated.weight(world) * generated.cost(world)) == cheapest
  expect reached.all(world => generated.weight(world) == 0 or generated.is_offered(world))
}

test "the random networks often have what a real exercise has" {
  models = List.filled_by(100, seed => model.generate(u64(seed)))
  expect models.count(generated => generated.has_overlap()) >= 20
}

test "however it's wired, a network is refused exactly when it couldn't be played out" (seed: u64) {
  var rng = random.new(seed), source = ""
  events: List<Text> = ["a", "b", "c", "d"]
  var waits_for = Map<Text, List<Text>>(), known = List<Text>(), peeks = false
  for event in events {
    is_choice = rng.below(2) == 0
    given = events.filter(_ => rng.below(7) == 0)
    knows = events.filter(_ => is_choice and rng.below(5) == 0)
    source += "{if is_choice { "choice" } else { "chance" }} {event}: yes, no\n"
    if knows.size > 0 { source += "  knows {knows.join(", ")}\n" }
    if given.size > 0 {
      source += "  given {given.join(", ")}\n  {given.map(_ => "no").join(", ")}: no\n"
      source += "  {given.map(_ => "*").join(", ")}:"
    }

    source += if is_choice { "  yes, no\n" } else { "  1/3 yes, 2/3 no\n" }
    waits_for[event] = if is_choice { known + knows } else { given }
    if is_choice {
      peeks = peeks or given.any(needed => not (known + knows).has(needed))
      known += knows + [event]
    }
  }

  var happened = Set<Text>()
  for _ in events {
    for event, earlier in waits_for {
      if earlier.all(other => happened.has(other)) { happened.add(event) }
    }
  }

  wired = reader.read(source)
  if peeks or happened.size < events.size {
    expect unfold(wired) fails
  } else {
    expect unfold(wired).steps.map(step => step.name).sorted() == events
  }
}
