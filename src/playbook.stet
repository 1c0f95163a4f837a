// Plans that say what to do, as far as the last choice. A plan is stored once, so two plans have
// the same lines just when they have the same id.
import ./network { Variable }

// A plan's position in its playbook.
pub type PlanId = Size

// The plan with no lines, for when no choice is left.
pub const done: PlanId = 0

pub data Branch { state: Size, next: PlanId }

// A choice's branches are its cheapest options, and an observation's are the outcomes that can
// happen. `step` is the place on the timeline.
pub data Plan { step: Size, branches: List<Branch> }

pub type Playbook { pub readonly plans: List<Plan>, ids: Map<Plan, PlanId> }
  claim every plan in @plans { all_follow(plan.branches, plan.step, @plans) }
  // A plan has only one id, so none is stored twice.
  claim every id, plan in @plans { @ids.get(plan) == id }
  claim every plan, id in @ids { id < @plans.size and @plans[id] == plan }

// Whether this plan mentions nothing from before `step`.
pub spec fn starts_from(id: PlanId, step: Int, plans: [Plan]) -> Bool {
  id < plans.size and plans[id].step >= step
}

pub spec fn all_follow(branches: [Branch], step: Int, plans: [Plan]) -> Bool {
  every branch in branches { starts_from(branch.next, step + 1, plans) }
}

// Whether each of these plans goes under a line of the one before it.
pub spec fn Playbook.has_route(self, route: [PlanId]) -> Bool {
  route.all(id => id < @plans.size) and every at in 1..route.size {
    @plans[route[at - 1]].branches.any(branch => branch.next == route[at])
  }
}

pub fn Playbook.new(step_count: Size) -> Playbook {
  claim starts_from(done, step_count, result.plans)

  var book = Playbook { plans: [], ids: Map() }
  _ = book.share(Plan { step: step_count, branches: [] })
  book
}

fn Playbook.share(edit self, take plan: Plan) -> PlanId {
  proved require all_follow(plan.branches, plan.step, @plans)
  claim (old @plans).is_prefix_of(@plans) and result <= (old @plans).size
  claim result < @plans.size and @plans[result] == old plan

  if @ids.get(plan) is some(known) { return known }

  id = @plans.size
  @ids[plan] = id
  @plans.push(plan)
  id
}

pub fn Playbook.add_choice(edit self, step: Size, cheapest: [Branch]) -> PlanId {
  proved require all_follow(cheapest, step, @plans)
  claim (old @plans).is_prefix_of(@plans) and starts_from(result, step, @plans)

  @share(Plan { step, branches: cheapest })
}

pub fn Playbook.add_chance(edit self, step: Size, outcomes: [Branch]) -> PlanId {
  proved require all_follow(outcomes, step, @plans)
  claim (old @plans).is_prefix_of(@plans) and starts_from(result, step, @plans)

  // If it changes nothing that's done, it isn't mentioned. Nor is any chance after the last choice.
  if outcomes.all(outcome => outcome.next == outcomes[0].next) { return outcomes[0].next }

  @share(Plan { step, branches: outcomes })
}

// `depth` counts the lines that this one goes under.
pub data PlanLine { depth: Size, text: Text }

// `steps` has the network's variables in the timeline's order.
pub fn Playbook.lines(self, id: PlanId, steps: [Variable]) -> List<PlanLine> {
  var lines = List<PlanLine>()
  @add_lines(id, steps, 0, edit lines)
  lines
}

fn Playbook.add_lines(
  self,
  id: PlanId,
  steps: [Variable],
  depth: Size,
  edit lines: List<PlanLine>,
) {
  plan = @plans[id]
  for branch in plan.branches {
    variable = steps[plan.step]
    var text = "{variable.name}: {variable.states[branch.state]}"
    if not variable.is_choice() {
      text = "if {text}"
    } else if plan.branches.size > 1 {
      text += " (tie)"
    }

    lines.push(PlanLine { depth, text })
    @add_lines(branch.next, steps, depth + 1, edit lines)
  }
}

pub proof fn routes_run_forward(book: Playbook, route: [PlanId], early: Int, late: Int) {
  require book.has_route(route), 0 <= early < late < route.size
  decreases late
  claim book.plans[route[early]].step < book.plans[route[late]].step

  if early < late - 1 { routes_run_forward(book, route, early, late - 1) }
}
