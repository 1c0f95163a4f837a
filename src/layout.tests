import ./fan
import ./model
import ./reader

test "each node has one slot, no slots overlap, and each branch leads to its node" (
  seed: u64,
  length: model.Length,
) {
  solved = fan.unfold(reader.read(model.generate(seed, length).source()))
  nodes = solved.tree.nodes
  columns = arrange(nodes, solved.root)
  var placed = List<NodeId>()
  for at, column in columns {
    var free_from = 0
    for slot in column.slots {
      expect slot.top() >= free_from
      free_from = slot.bottom()

      reached = slot.exits.map(exit => columns[at + 1].slots[exit].node)
      if slot.is_lane {
        expect reached == [slot.node]
      } else {
        expect reached == nodes[slot.node].branches.map(branch => branch.next)
        expect nodes[slot.node].step == column.step
        placed.push(slot.node)
      }
    }
  }

  expect placed.sorted() == List<NodeId>.filled_by(nodes.size, id => id)
}

test "lines are level where there's room" {
  source = "choice x: a, b, c\ncost fee\n  given x\n  a: 3\n  b: 1\n  c: 2"
  solved = fan.unfold(reader.read(source))
  [forks, endings] = arrange(solved.tree.nodes, solved.root) else panic("there are two columns")
  expect endings.slots.map(slot => slot.y) == [0, 1, 2].map(exit => forks.slots[0].exit_y(exit))
}
