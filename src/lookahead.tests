// These tests reach the look-ahead as the program does, by unfolding a tree or by stepping a walk.
import random
import ./fan { chances, node_after, unfold }
import ./reader
import ./walk { Walk }

test "an observation that can't happen has no branch" {
  solved = unfold(reader.read("""
    chance slab: weak, strong, icy
      1/3 weak, 2/3 strong
    chance probe: soft, firm, slick
      given slab
      weak: soft
      strong: firm
      icy: slick
    choice road: closed, open
      knows probe
    cost harm
      given road, slab
      open, weak: 9
      *, *: 0
    """))

  expect chances(node_after(solved, [])) == "[1/3, 2/3]"
  expect node_after(solved, ["soft", "open"]).kind == :ending
}

test "an observation keeps its branch if just one mix of hidden causes can explain it" {
  (wind, slab) = (each(0..3), each(0..3))
  solved = unfold(reader.read("""
    chance wind: 0, 1, 2
      1/3 0, 1/3 1, 1/3 2
    chance slab: 0, 1, 2
      given wind
      *: 1/3 0, 1/3 1, 1/3 2
    chance pit: fails, holds
      given wind, slab
      {wind}, {slab}: 1/2 fails, 1/2 holds
      *, *: holds
    choice road: closed, open
      knows pit
    cost worry
      given pit
      fails: 1
      holds: 0
    """))

  expect chances(node_after(solved, [])) == "[1/18, 17/18]"
}

// One pit is dug, at any of the sites.
fn choice_of_sites(count: Size) -> Text {
  sites = List.filled_by(count, site => "site {site}")
  var source = """
    choice dig at: {sites.join(", ")}
    chance slab: weak, strong
      1/4 weak, 3/4 strong
    choice road: closed, open
      knows {sites.join(", ")}
    cost harm
      given road, slab
      closed, *: 40
      open, weak: 200
      open, strong: 0

    """

  for site in sites {
    source += """
      chance {site}: fails, holds, not dug
        given dig at, slab
        {site}, weak: 4/5 fails, 1/5 holds
        {site}, strong: 1/10 fails, 9/10 holds
        *, *: not dug

      """
  }

  source
}

// It has 160 possible paths, among 280 billion combinations.
test "pits that weren't dug take no time" {
  solved = unfold(reader.read(choice_of_sites(20)))
  expect "{node_after(solved, []).cost}" == "21"
  expect chances(node_after(solved, ["site 19"])) == "[11/40, 29/40]"
}

fn coin(name: Str) -> Text { "chance {name}: y, n\n  1/2 y, 1/2 n\n" }

fn effect(name: Str, causes: Str, rows: [Str]) -> Text {
  "chance {name}: y, n\n  given {causes}\n  {rows.join("\n  ")}\n"
}

fn both(name: Str, causes: Str) -> Text { effect(name, causes, ["y, y: y", "*, *: n"]) }
fn same(name: Str, cause: Str) -> Text { effect(name, cause, ["y: y", "n: n"]) }

// How the storms and its own slab decide whether a path slides.
type Link = direct | by_region | either_storm | through_wind | through_slide | by_luck | wide_table

fn path_entries(link: Link, at: Int, count: Size) -> List<Text> {
  (slab, path) = ("slab {at}", "path {at}")
  match link {
    :direct => [both(path, "storm 0, {slab}")]
    :by_region => [both(path, "{slab}, storm {at % 2}")]
    :either_storm => [
      effect(path, "storm 0, storm 1, {slab}", ["n, n, *: n", "*, *, y: y", "*, *, n: n"]),
    ]
    :through_wind => [same("wind {at}", "storm 0"), both(path, "wind {at}, {slab}")]
    :through_slide => [both("slide {at}", "storm 0, {slab}"), same(path, "slide {at}")]
    :by_luck => [effect(path, "storm 0, {slab}", ["y, y: 1/2 y, 1/2 n", "*, *: n"])]
    :wide_table => {
      slabs = List.filled_by(count, other => "slab {other}").join(", ")
      own = List.filled_by(count, other => if other == at { "y" } else { "*" }).join(", ")
      [effect(path, "{slabs}, storm 0", ["{own}, y: y", "{"*, ".repeat(count)}*: n"])]
    }
  }
}

type Listing = storms_last | shuffled

fn storm_network(count: Size, link: Link, listing: Listing, edit rng: random.Rng) -> Text {
  var slabs = List.filled_by(count, at => coin("slab {at}"))
  var effects = List.filled_by(count, at => path_entries(link, at, count)).join([])
  var seen = List.filled_by(count, at => "path {at}")
  rng.shuffle(edit slabs)
  rng.shuffle(edit effects)
  rng.shuffle(edit seen)

  var entries = slabs + [coin("storm 0"), coin("storm 1")] + effects
  if listing == :shuffled { rng.shuffle(edit entries) }
  "{entries.join("")}choice road: open\n  knows {seen.join(", ")}\n"
}

// Trying every mix of 30 slabs would take far longer than a test may.
test "however shared causes are linked and listed, one path is walked at once" (seed: u64) {
  var rng = random.new(seed)
  source = reader.read(storm_network(30, each(Link.all), each(Listing.all), edit rng))
  order = timeline.order(source.variables)
  var walking = Walk(source, order)
  for step in 0..order.size {
    var possible = List<Size>()
    for state in walking.open_states(step) {
      if walking.enter(step, state) is not none { possible.push(state) }
    }

    expect possible.size > 0
    expect walking.enter(step, possible[rng.below(possible.size)]) is not none
  }
}

// Most rows rule an outcome out. The road knows some of the chances, in any order.
fn tangled_network(edit rng: random.Rng) -> Text {
  var entries = List<Text>(), seen = List<Text>()
  for id in 0..9 {
    var causes = List.filled_by(id, cause => "{cause}")
    rng.shuffle(edit causes)
    causes.truncate(rng.below(4))
    if rng.below(9) < id { seen.push("{id}") }
    if causes.is_empty() {
      entries.push(coin("{id}"))
      continue
    }

    var rows = List<Text>()
    for mix in 0..1 << causes.size {
      pattern = List.filled_by(causes.size, at => if (mix >> at) % 2 == 0 { "y" } else { "n" })
      rows.push("{pattern.join(", ")}: {["y", "n", "y", "n", "1/2 y, 1/2 n"][rng.below(5)]}")
    }

    entries.push(effect("{id}", causes.join(", "), rows.map(row => row[..])))
  }

  rng.shuffle(edit entries)
  rng.shuffle(edit seen)
  knows = if seen.is_empty() { "" } else { "  knows {seen.join(", ")}\n" }
  "{entries.join("")}choice road: y, n\n{knows}"
}

// Whether every chance allows these states, which are indexed by variable.
fn can_happen(source: Network, states: [Size]) -> Bool {
  every id, variable in source.variables {
    variable.kind is not :chance(chances) or chances.at(states)[states[id]].is_positive()
  }
}

// `worlds` has all that can happen, and agree with the steps so far.
fn Walk.expect_to_enter(edit self, step: Size, worlds: [List<Size>]) {
  if step == @order.size { return }

  for state in @open_states(step) {
    agreeing = worlds.filter(world => world[@order[step]] == state)
    expect (@enter(step, state) is none) == agreeing.is_empty()
    if not agreeing.is_empty() { @expect_to_enter(step + 1, agreeing) }
  }
}

test "a branch is entered just when some world that can happen takes it" (seed: u64) {
  var rng = random.new(seed)
  source = reader.read(tangled_network(edit rng))
  order = timeline.order(source.variables)
  worlds =
    List.filled_by(1 << order.size, mix => List<Size>.filled_by(order.size, id => (mix >> id) % 2))
  var walking = Walk(source, order)
  walking.expect_to_enter(0, worlds.filter(world => can_happen(source, world)))
}
