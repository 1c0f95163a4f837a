// Finds the cheapest plans as one number moves, in one walk of the network's paths.
//
// A path uses the moving row at most once, so its chance times its cost is a straight line in the
// number. So is any plan's expected cost, which adds those up. Each step splits the number's span
// into ranges with one cheapest plan from there on, and so no flip is too narrow to be found. The
// options at a choice share the chance of getting there, so nothing has to be reversed.
import ./dial { Dial, Request }
import ./fraction { Fraction }
import ./linear { Linear }
import ./network { Network, Variable }
import ./playbook { Branch, PlanId, PlanLine, Playbook }
import ./timeline
import ./walk { Walk }

pub data Range { from: Fraction, to: Fraction, plan: PlanId, cost: Linear }

// `steps` has the network's variables in the timeline's order.
pub data Sweep {
  title: Text?,
  unit: Text?,
  dial: Dial,
  steps: List<Variable>,
  book: Playbook,
  ranges: List<Range>,
}

pub fn Sweep.lines(self, range: Range) -> List<PlanLine> { @book.lines(range.plan, @steps) }

pub fn vary(source: Network, request: Request) -> Sweep {
  order = timeline.order(source.variables)
  moving = dial.find(source, request)

  // The same paths can happen at every chance that's strictly between 0 and 1.
  halfway = moving.write_in(source, fraction.whole(1).divided_by(fraction.whole(2)))
  var search = Search {
    walk: Walk(halfway, order),
    at_zero: moving.write_in(source, fraction.whole(0)),
    at_one: moving.write_in(source, fraction.whole(1)),
    from: moving.from,
    to: moving.to,
    book: Playbook(order.size),
  }

  ranges = search.ranges_from(0, fraction.whole(1), fraction.whole(1))
  Sweep {
    title: source.title,
    unit: source.unit,
    dial: moving,
    steps: order.map(id => source.variables[id]),
    book: take search.book,
    ranges,
  }
}

// A straight line is known from two points, so each path is priced with 0 and with 1 written in.
type Search {
  walk: Walk,
  at_zero: Network,
  at_one: Network,
  from: Fraction,
  to: Fraction,
  book: Playbook,
}

// A branch of a fork, and the ranges that follow it. `current` is the one that's being joined.
data Way { state: Size, ranges: List<Range>, current: Size = 0 }

// The weights multiply the chances that have been counted so far. The ranges' costs include them.
fn Search.ranges_from(
  edit self,
  step: Size,
  weight_at_zero: Fraction,
  weight_at_one: Fraction,
) -> List<Range> {
  if step == @walk.order.size {
    cost = linear.through(
      weight_at_zero.times(@walk.total_cost(@at_zero)),
      weight_at_one.times(@walk.total_cost(@at_one)),
    )

    return [Range { from: @from, to: @to, plan: playbook.done, cost }]
  }

  var ways = List<Way>()
  for state in @walk.open_states(step) {
    if @walk.enter(step, state) is none { continue }

    ranges = @ranges_from(
      step + 1,
      weight_at_zero.times(@walk.listed_chance(@at_zero, step)),
      weight_at_one.times(@walk.listed_chance(@at_one, step)),
    )

    ways.push(Way { state, ranges })
  }

  @join(step, ways)
}

// Works out a fork's ranges from those of its branches.
fn Search.join(edit self, step: Size, take ways: List<Way>) -> List<Range> {
  var joined = List<Range>(), from = @from
  while from.is_below(@to) {
    var limit = @to
    for edit way in ways {
      while not from.is_below(way.ranges[way.current].to) { way.current += 1 }
      if way.ranges[way.current].to.is_below(limit) { limit = way.ranges[way.current].to }
    }

    range = @next_range(step, ways, from, limit)
    from = range.to
    if edit joined.last() is some(last) and last.plan == range.plan {
      last.to = range.to
    } else {
      joined.push(range)
    }
  }

  joined
}

// No branch changes its plan between `from` and `limit`, but a choice may change its branch.
fn Search.next_range(edit self, step: Size, ways: [Way], from: Fraction, limit: Fraction) -> Range {
  costs = ways.map(way => way.ranges[way.current].cost)
  branches = ways.map(way => Branch { state: way.state, next: way.ranges[way.current].plan })
  if not @walk.source.variables[@walk.order[step]].is_choice() {
    return Range {
      from,
      to: limit,
      plan: @book.add_chance(step, branches),
      cost: linear.sum(costs),
    }
  }

  lead = linear.lead(costs, from, limit)
  var cheapest = List<Branch>()
  for at, branch in branches {
    if lead.is_cheapest[at] { cheapest.push(branch) }
  }

  Range { from, to: lead.to, plan: @book.add_choice(step, cheapest), cost: lead.cost }
}
