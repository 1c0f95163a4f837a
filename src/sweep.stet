// Finds the cheapest plans as one number moves, in one walk of the network's paths.
//
// A path uses the moving row at most once, so its chance times its cost is a straight line in the
// number. So is any plan's expected cost, which adds those up. Each step splits the number's span
// into ranges with one cheapest plan from there on, and so no flip is too narrow to be found. The
// options at a choice share the chance of getting there, so nothing has to be reversed.
import ./dial { Dial, Request }
import ./fraction { Fraction }
import ./linear { Linear }
import ./network { Network, Variable }
import ./playbook { Branch, Plan, PlanId, PlanLine, Playbook }
import ./ratio
import ./timeline
import ./walk { Walk }

pub data Range { from: Fraction, to: Fraction, plan: PlanId, cost: Linear }

// `order` is the timeline, as positions in the network, and `steps` has the variables there.
pub data Sweep {
  title: Text?,
  unit: Text?,
  dial: Dial,
  order: List<Size>,
  steps: List<Variable>,
  book: Playbook,
  ranges: List<Range>,
}

pub fn Sweep.lines(self, range: Range) -> List<PlanLine> { @book.lines(range.plan, @steps) }

// The ranges run from `from` to `to` with no gap or overlap, and neighbors have different plans.
spec fn covers(ranges: [Range], from: Fraction, to: Fraction) -> Bool {
  ranges.size > 0
    and ranges[0].from == from
    and ranges[ranges.size - 1].to.value().equals(to.value())
    and ranges.all(range => not range.to.is_at_most(range.from))
    and every at in 1..ranges.size {
      ranges[at].from == ranges[at - 1].to and ranges[at].plan != ranges[at - 1].plan
    }
}

spec fn all_start_from(ranges: [Range], step: Int, plans: [Plan]) -> Bool {
  every range in ranges { playbook.starts_from(range.plan, step, plans) }
}

// A choice knows all that's in the lines that it goes under.
spec fn Sweep.never_peeks(self, source: Network, route: [PlanId]) -> Bool {
  every late, id in route {
    if @order.get(@book.plans[id].step) is some(choice) and source.variables[choice].is_choice() {
      every early in 0..late {
        @order.get(@book.plans[route[early]].step) is some(seen)
          and timeline.is_known_at(source.variables, choice, seen)
      }
    }
  }
}

pub fn vary(source: Network, request: Request) -> Sweep {
  claim if succeeds { covers(result.ranges, result.dial.from, result.dial.to) }
  claim if succeeds { all_start_from(result.ranges, 0, result.book.plans) }
  claim if succeeds { result.steps == result.order.map(id => source.variables[id]) }
  claim if succeeds {
    every route: List<PlanId> {
      if result.book.has_route(route) { result.never_peeks(source, route) }
    }
  }

  order = timeline.order(source.variables)
  moving = dial.find(source, request)

  // The same paths can happen at every chance that's strictly between 0 and 1.
  halfway = moving.write_in(source, fraction.whole(1).divided_by(fraction.whole(2)))
  var search = Search {
    walk: Walk(halfway, order),
    at_zero: moving.write_in(source, fraction.whole(0)),
    at_one: moving.write_in(source, fraction.whole(1)),
    from: moving.from,
    to: moving.to,
    book: Playbook(order.size),
  }

  ranges = search.ranges_from(0, fraction.whole(1), fraction.whole(1))
  steps = order.map(id => source.variables[id])
  swept = Sweep {
    title: source.title,
    unit: source.unit,
    dial: moving,
    order,
    steps,
    book: take search.book,
    ranges,
  }

  prove every route: List<PlanId> {
    if swept.book.has_route(route) { swept.never_peeks(source, route) }
  } by {
    route_never_peeks(swept, source, route)
  }

  swept
}

// A straight line is known from two points, so each path is priced with 0 and with 1 written in.
type Search {
  walk: Walk,
  at_zero: Network,
  at_one: Network,
  from: Fraction,
  to: Fraction,
  book: Playbook,
}
  claim not @to.is_at_most(@from)

// All that has changed is the walk's place, and any plans that were added.
spec fn Search.continues(self, was: Search) -> Bool {
  @from == was.from
    and @to == was.to
    and @walk.order == was.walk.order
    and was.book.plans.is_prefix_of(@book.plans)
}

// A branch of a fork, and the ranges that follow it. `current` is the one that's being joined.
data Way { state: Size, ranges: List<Range>, current: Size = 0 }

spec fn all_follow(ways: [Way], step: Int, plans: [Plan]) -> Bool {
  every way in ways { all_start_from(way.ranges, step + 1, plans) }
}

// The weights multiply the chances that have been counted so far. The ranges' costs include them.
fn Search.ranges_from(
  edit self,
  step: Size,
  weight_at_zero: Fraction,
  weight_at_one: Fraction,
) -> List<Range> {
  proved require playbook.starts_from(playbook.done, @walk.order.size, @book.plans)
  claim @continues(old self)
  claim covers(result, @from, @to) and all_start_from(result, step, @book.plans)

  if step == @walk.order.size {
    cost = linear.through(
      weight_at_zero.times(@walk.total_cost(@at_zero)),
      weight_at_one.times(@walk.total_cost(@at_one)),
    )

    return [Range { from: @from, to: @to, plan: playbook.done, cost }]
  }

  var ways = List<Way>()
  for state in @walk.open_states(step) {
    if @walk.enter(step, state) is none { continue }

    ranges = @ranges_from(
      step + 1,
      weight_at_zero.times(@walk.listed_chance(@at_zero, step)),
      weight_at_one.times(@walk.listed_chance(@at_one, step)),
    )

    ways.push(Way { state, ranges })
  }

  @join(step, ways)
}

// Works out a fork's ranges from those of its branches.
fn Search.join(edit self, step: Size, take ways: List<Way>) -> List<Range> {
  proved require all_follow(ways, step, @book.plans)
  claim @continues(old self)
  claim covers(result, @from, @to) and all_start_from(result, step, @book.plans)

  var joined = List<Range>(), from = @from
  while from.is_below(@to) {
    invariant from.is_at_most(@to) and all_start_from(joined, step, @book.plans)
    invariant if joined.last() is some(last) {
      last.to == from and covers(joined, @from, from)
    } else {
      from == @from
    }

    limit = catch_up(edit ways, from, @to)
    range = @next_range(step, ways, from, limit)
    from = range.to
    if edit joined.last() is some(last) and last.plan == range.plan {
      proof if range.to.is_at_most(last.from) {
        ratio.order_carries(range.to.value(), last.from.value(), last.to.value())
      }

      last.to = range.to
    } else {
      joined.push(range)
    }
  }

  joined
}

// Moves each way on to the range that goes past `from`. Returns where the first of those ends.
fn catch_up(edit ways: [Way], from: Fraction, to: Fraction) -> Fraction {
  proved require not to.is_at_most(from)
  claim not result.is_at_most(from) and result.is_at_most(to)
  claim every at, way in ways { way.ranges == (old ways)[at].ranges }

  var limit = to
  for edit way in ways {
    while not from.is_below(way.ranges[way.current].to) { way.current += 1 }
    end = way.ranges[way.current].to
    if end.is_below(limit) {
      proof ratio.order_carries(end.value(), limit.value(), to.value())
      limit = end
    }
  }

  limit
}

// No branch changes its plan between `from` and `limit`, but a choice may change its branch.
fn Search.next_range(edit self, step: Size, ways: [Way], from: Fraction, limit: Fraction) -> Range {
  proved require all_follow(ways, step, @book.plans), not limit.is_at_most(from)
  claim @continues(old self) and playbook.starts_from(result.plan, step, @book.plans)
  claim result.from == from and not result.to.is_at_most(from) and result.to.is_at_most(limit)

  costs = ways.map(way => way.ranges[way.current].cost)
  branches = ways.map(way => Branch { state: way.state, next: way.ranges[way.current].plan })
  if not @walk.source.variables[@walk.order[step]].is_choice() {
    return Range {
      from,
      to: limit,
      plan: @book.add_chance(step, branches),
      cost: linear.sum(costs),
    }
  }

  lead = linear.lead(costs, from, limit)
  var cheapest = List<Branch>()
  for at, branch in branches {
    if lead.is_cheapest[at] { cheapest.push(branch) }
  }

  Range { from, to: lead.to, plan: @book.add_choice(step, cheapest), cost: lead.cost }
}

proof fn route_never_peeks(swept: Sweep, source: Network, route: [PlanId]) {
  require swept.book.has_route(route), swept.order.all(id => id < source.variables.size)
  require timeline.never_peeks(source.variables, swept.order)
  claim swept.never_peeks(source, route)

  plans = swept.book.plans
  prove every late in 0..route.size {
    every early in 0..late { plans[route[early]].step < plans[route[late]].step }
  } by {
    playbook.routes_run_forward(swept.book, route, early, late)
  }
}
