// Arranges a tree in columns, one for each step that has a node.
//
// A branch that skips a column gets a lane through it, so a line never runs over a node or a label.
// Lines only bend or cross in the gutters between columns.
import ./tree { Node, NodeId }

pub const branch_height = 44
const fork_padding = 8
const ending_height = 28
const lane_height = 20
const relaxing_rounds = 40

// A place in a column. It holds `node`, or a lane for all the branches on their way to that node.
// `exits` has a slot of the next column for each of a fork's branches, or the one that a lane leads
// to. `y` is its middle.
pub data Slot { node: NodeId, is_lane: Bool, exits: List<Size> = [], y: Int = 0 }

// The slots run from top to bottom.
pub data Column { step: Size, slots: List<Slot> }

pub fn Slot.height(self) -> Int {
  if @is_lane { return lane_height }
  if @exits.is_empty() { ending_height } else { @exits.size * branch_height + fork_padding }
}

pub fn Slot.top(self) -> Int { @y - @height() / 2 }
pub fn Slot.bottom(self) -> Int { @y + @height() / 2 }

pub fn Slot.exit_y(self, exit: Int) -> Int { @y + (2 * exit + 1 - @exits.size) * branch_height / 2 }

// The highest slot's top is at 0.
pub fn arrange(nodes: [Node], root: NodeId) -> List<Column> {
  var columns = fill_columns(nodes, root)
  for _ in 0..relaxing_rounds {
    for at in 1..columns.size { relax(edit columns, at) }
    for at in reverse 0..columns.size - 1 { relax(edit columns, at) }
  }

  top = columns.map(column => column.slots[0].top()).min() else panic("the root has a column")
  for edit column in columns {
    for edit slot in column.slots { slot.y -= top }
  }

  columns
}

// Each column is sorted by where the lines into it come from, so only sharing makes lines cross.
fn fill_columns(nodes: [Node], root: NodeId) -> List<Column> {
  var columns = List<Column>(), arriving: List<NodeId> = [root]
  for step in Set.of(nodes.map(node => node.step)).keys().sorted() {
    var slots = arriving.map(node => Slot { node, is_lane: nodes[node].step != step })
    arriving = by_mean_position(slots.flat_map(slot => slot.targets(nodes)))

    var positions = Map<NodeId, Size>()
    for position, node in arriving { positions[node] = position }
    for edit slot in slots {
      slot.exits = slot.targets(nodes).map(node => positions.get(node) else panic("it's arriving"))
    }

    columns.push(Column { step, slots })
  }

  columns
}

fn Slot.targets(self, nodes: [Node]) -> List<NodeId> {
  if @is_lane { [@node] } else { nodes[@node].branches.map(branch => branch.next) }
}

// Lists each node once, in the order of its mean position in `targets`.
fn by_mean_position(targets: [NodeId]) -> List<NodeId> {
  var positions = Map<NodeId, Mean>()
  for position, node in targets { positions.get_or_insert(node, Mean {}).add(position) }
  positions.entry_list().sorted_by(entry => entry.value.get()).map(entry => entry.key)
}

data Mean { total: Int = 0, count: Int = 0 }

fn Mean.add(edit self, value: Int) {
  @total += value
  @count += 1
}

fn Mean.get(self) -> F64 { F64(@total) / F64(@count) }

// Moves one column's slots to where the lines on both sides of them are closest to level.
fn relax(edit columns: [Column], at: Int) {
  var wishes = List.filled(columns[at].slots.size, Mean {})
  if at > 0 {
    for source in columns[at - 1].slots {
      for exit, target in source.exits { wishes[target].add(source.exit_y(exit)) }
    }
  }

  for position, slot in columns[at].slots {
    for exit, target in slot.exits {
      wishes[position].add(columns[at + 1].slots[target].y - (slot.exit_y(exit) - slot.y))
    }
  }

  settle(edit columns[at].slots, wishes)
}

// Slots that touch and so move together, from `first` on, and how far they'd like to move.
data Crowd { first: Size, shift: Mean }

// Puts the slots as near to their wishes as they can be without overlapping. It stacks them, and
// then shifts them, pooling neighbors whose shifts would make them collide.
//
// `axis.spread` pools labels by the same method, but the two would give different pixels. Here a
// slot pulls once for each of its lines, a shift is rounded to the nearest pixel, and a column has
// no ends to stay within.
fn settle(edit slots: [Slot], wishes: [Mean]) {
  var crowds = List<Crowd>(), stacked = 0
  for position, wish in wishes {
    edit slot = slots[position]
    slot.y = stacked + slot.height() / 2
    stacked += slot.height()

    var crowd = Crowd {
      first: position,
      shift: Mean { ..wish, total: wish.total - wish.count * slot.y },
    }

    while crowds.last() is some(above) and above.shift.get() > crowd.shift.get() {
      crowd.first = above.first
      crowd.shift.total += above.shift.total
      crowd.shift.count += above.shift.count
      _ = crowds.pop()
    }

    crowds.push(crowd)
  }

  var end = slots.size
  for crowd in reverse crowds {
    shift = crowd.shift.get().round().to_int() else panic("every slot has a line to follow")
    for edit slot in slots[crowd.first..end] { slot.y += shift }
    end = crowd.first
  }
}
