import ./numbers { number }

// Returns a branch to an ending with each of these costs.
fn Tree.endings(edit self, costs: [Str]) -> List<Branch> {
  List.filled_by(costs.size, state => Branch { state, next: @add_ending(2, number(costs[state])) })
}

test "a chance fork costs the average of its branches" {
  var tree = Tree()
  fork = tree.add_chance(1, tree.endings(["400", "0"]), [number("0.2"), number("0.5")])
  expect tree.nodes[fork].kind == :chance([number("2/7"), number("5/7")])
  expect tree.nodes[fork].cost == number("800/7")
}

test "every cheapest option is chosen, and the plan goes only there" {
  var tree = Tree()
  fork = tree.add_choice(1, tree.endings(["-1/2", "0", "-0.5"]))
  expect tree.nodes[fork].kind == :choice([true, false, true])
  expect [0, 1, 2].map(at => tree.nodes[fork].is_tied_at(at)) == [true, false, true]
  expect tree.nodes[fork].cost == number("-1/2")
  expect tree.reached_by_plan(fork) == [true, false, true]
}

test "a near miss isn't a tie" {
  var tree = Tree()
  fork = tree.add_choice(1, tree.endings(["1/3", "0.{"3".repeat(40)}"]))
  expect tree.nodes[fork].kind == :choice([false, true]) and not tree.nodes[fork].is_tied_at(1)
}

test "identical forks are shared, but not forks that only cost the same" {
  var tree = Tree()
  first = tree.add_chance(1, tree.endings(["0", "10"]), [number("1"), number("1")])
  same = tree.add_chance(1, tree.endings(["0", "10.0"]), [number("1/8"), number("1/8")])
  other = tree.add_chance(1, tree.endings(["4", "6"]), [number("1"), number("1")])
  expect first == same and first != other and tree.nodes.size == 6
}

test "an event that makes no difference has no fork" {
  var tree = Tree()
  id = tree.add_chance(1, tree.endings(["40", "40"]), [number("1/4"), number("3/4")])
  expect tree.nodes[id].kind == :ending and tree.nodes.size == 1
}
