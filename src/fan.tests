import ./reader
import ./tree { Node }

const storm: Str = embed "../examples/storm.txt"

// Follows the branches with these names from the root.
fn Fan.after(self, path: [Str]) -> Node {
  var id = @root
  for name in path {
    node = @tree.nodes[id]
    branch = node.branches.first_where(branch => @steps[node.step].states[branch.state] == name)
      else panic("the test's path exists")
    id = branch.next
  }

  @tree.nodes[id]
}

fn chances(node: Node) -> Text {
  if node.kind is :chance(list) { "{list}" } else { "none" }
}

// These numbers were worked out by hand.
test "the pit's evidence is reversed into the chance of a weak slab" {
  solved = unfold(reader.read(storm))
  expect chances(solved.after(["dig a pit"])) == "[11/40, 29/40]"
  expect chances(solved.after(["dig a pit", "propagates", "open"])) == "[8/11, 3/11]"
  expect chances(solved.after(["dig a pit", "holds", "open"])) == "[2/29, 27/29]"
  expect solved.steps.map(step => step.role)
    == [:choice, :observed, :observed, :choice, :hidden, :hidden]
  expect solved.steps.map(step => step.evidence.join(", "))
    == ["", "", "", "", "test pit, nearby slopes", ""]
}

test "digging beats waiting, which beats closing" {
  solved = unfold(reader.read(storm))
  expect "{solved.after(["close now"]).cost}" == "40"
  expect "{solved.after(["wait"]).cost}" == "194/5"
  expect "{solved.after([]).cost}" == "157/5"
  expect solved.after([]).kind == :choice([false, false, true])
}

test "an observation that can't happen has no branch" {
  solved = unfold(reader.read("""
    chance slab: weak, strong, icy
      1/3 weak, 2/3 strong
    chance probe: soft, firm, slick
      given slab
      weak: soft
      strong: firm
      icy: slick
    choice road: closed, open
      knows probe
    cost harm
      given road, slab
      open, weak: 9
      *, *: 0
    """))

  expect chances(solved.after([])) == "[1/3, 2/3]"
  expect solved.after(["soft", "open"]).kind == :ending
}
