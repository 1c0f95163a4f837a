import random
import ./reader

const storm: Str = embed "../examples/storm.txt"

fn ordered(source: Str) -> Text {
  variables = reader.read(source).variables
  steps = order(variables) catch mistake { return "{mistake.line}: {mistake.message}" }
  steps.map(variable => variables[variable].name).join(", ")
}

fn coin(name: Str) -> Text { "chance {name}: yes, no\n  1/2 yes, 1/2 no\n" }
fn echo(name: Str, cause: Str) -> Text { "chance {name}: yes, no\n  given {cause}\n  *: yes\n" }
fn choice(name: Str, detail: Str = "") -> Text { "choice {name}: yes, no\n  {detail}\n" }

test "evidence comes before the choice that it informs, and the truth comes after" {
  expect ordered(storm) == "first move, test pit, nearby slopes, road, slab, avalanche"
}

test "observations keep the order of their list, and are made once" {
  source =
    coin("a") + coin("b") + coin("c") + choice("x", "knows b, a") + choice("y", "knows a, x, c")
  expect ordered(source) == "b, a, x, c, y"
}

test "hidden causes come before their effects" {
  expect ordered(echo("slide", "slab") + coin("slab") + coin("bus") + choice("road"))
    == "road, slab, slide, bus"
}

test "a choice can't depend on what it hasn't observed" {
  road = choice("road", "given other\n  *: yes")
  expect ordered(
    road + each(coin("other"), choice("other"), coin("other") + choice("x", "knows other"))
  ) == "2: 'road' depends on 'other', which isn't known by then"
}

test "a choice can't know itself or a later choice" {
  expect ordered(choice("x", "knows x")) == "2: 'x' can't know 'x', which hasn't been chosen yet"
  expect ordered(choice("x", "knows y") + choice("y"))
    == "2: 'x' can't know 'y', which hasn't been chosen yet"
}

test "a choice can't know what it or a later choice brings about, however indirectly" {
  cause = each("x", "y")
  expect ordered(choice("x", "knows b") + choice("y") + echo("a", cause) + echo("b", "a"))
    == "2: 'x' can't know 'b', which isn't settled until '{cause}' is chosen"
}

test "influence can't run in a circle" {
  expect ordered(echo("a", "a")) == "1: 'a' influences itself: a given a"
  expect ordered(echo("a", "b") + echo("b", "c") + echo("c", "a"))
    == "1: 'a' influences itself: a given b given c given a"
}

test "what a choice can't know is refused at its 'knows'" {
  expect ordered("""
    choice road: closed, open
      # what has been seen
      knows slide
    chance slide: yes, no
      given road
      *: 1/2 yes, 1/2 no
    """)
    == "3: 'road' can't know 'slide', which isn't settled until 'road' is chosen"
}

test "what a choice can't depend on is refused at its 'given'" {
  expect ordered("""
    chance slab: weak, strong
      1/4 weak, 3/4 strong
    chance pit: fails, holds
      1/2 fails, 1/2 holds
    choice road: closed, open
      knows pit
      given slab
      weak: closed
      strong: closed, open
    """)
    == "7: 'road' depends on 'slab', which isn't known by then"
}

// Writes a line, perhaps after comments and blank lines, and returns its number.
fn write_line(edit lines: List<Text>, text: Str, edit rng: random.Rng) -> Int {
  for _ in 0..rng.below(3) {
    lines.push(if rng.below(2) == 0 { "" } else { "  # a note" })
  }

  lines.push(text)
  lines.size
}

// These events, and all that influence them.
fn with_causes(events: [Text], causes: Map<Text, List<Text>>) -> List<Text> {
  var found = copy events
  for _ in 0..causes.size {
    for cause in found.flat_map(event => copy causes[event]) { found.push_unique(cause) }
  }

  found
}

test "however it's wired and laid out, a network is refused at a line that's at fault" (seed: u64) {
  var rng = random.new(seed), causes = Map<Text, List<Text>>()
  events: List<Text> = ["a", "b", "c", "d"]
  for event in events { causes[event] = events.filter(_ => rng.below(7) == 0) }

  var unmade = events.filter(_ => rng.below(2) == 0)
  var known = List<Text>(), lines = List<Text>(), at_fault = List<Int>()
  for event in events {
    is_choice = unmade.has(event)
    given = causes[event]
    knows = events.filter(_ => is_choice and rng.below(5) == 0)
    known += knows

    keyword = if is_choice { "choice" } else { "chance" }
    heading = write_line(edit lines, "{keyword} {event}: yes, no", edit rng)
    if with_causes(given, causes).has(event) { at_fault.push(heading) }

    // Each indented line, and whether it's at fault.
    var details = List<(Text, Bool)>()
    if knows.size > 0 {
      is_too_early = with_causes(knows, causes).any(cause => unmade.has(cause))
      details.push(("knows {knows.join(", ")}", is_too_early))
    }

    if given.size > 0 {
      is_unseen = is_choice and given.any(needed => not known.has(needed))
      details.push(("given {given.join(", ")}", is_unseen))
      details.push(("{given.map(_ => "*").join(", ")}: yes", false))
    } else {
      details.push(("yes", false))
    }

    rng.shuffle(edit details)
    for (text, is_faulty) in details {
      number = write_line(edit lines, "  {text}", edit rng)
      if is_faulty { at_fault.push(number) }
    }

    if is_choice { known.push(unmade.remove(0)) }
  }

  _ = order(reader.read(lines.join("\n")).variables) catch mistake {
    expect at_fault.has(mistake.line)
    return
  }

  expect at_fault.is_empty()
}
