import ./reader

const storm: Str = embed "../examples/storm.txt"

fn ordered(source: Str) -> Text {
  variables = reader.read(source).variables
  steps = order(variables) catch mistake { return "{mistake.line}: {mistake.message}" }
  steps.map(variable => variables[variable].name).join(", ")
}

fn coin(name: Str) -> Text { "chance {name}: yes, no\n  1/2 yes, 1/2 no\n" }
fn echo(name: Str, cause: Str) -> Text { "chance {name}: yes, no\n  given {cause}\n  *: yes\n" }
fn choice(name: Str, detail: Str = "") -> Text { "choice {name}: yes, no\n  {detail}\n" }

test "evidence comes before the choice that it informs, and the truth comes after" {
  expect ordered(storm) == "first move, test pit, nearby slopes, road, slab, avalanche"
}

test "observations keep the order of their list, and are made once" {
  source =
    coin("a") + coin("b") + coin("c") + choice("x", "knows b, a") + choice("y", "knows a, x, c")
  expect ordered(source) == "b, a, x, c, y"
}

test "hidden causes come before their effects" {
  expect ordered(echo("slide", "slab") + coin("slab") + coin("bus") + choice("road"))
    == "road, slab, slide, bus"
}

test "a choice can't depend on what it hasn't observed" {
  road = choice("road", "given other\n  *: yes")
  expect ordered(
    road + each(coin("other"), choice("other"), coin("other") + choice("x", "knows other"))
  ) == "2: 'road' depends on 'other', which isn't known by then"
}

test "a choice can't know itself or a later choice" {
  expect ordered(choice("x", "knows x")) == "2: 'x' can't know 'x', which hasn't been chosen yet"
  expect ordered(choice("x", "knows y") + choice("y"))
    == "2: 'x' can't know 'y', which hasn't been chosen yet"
}

test "a choice can't know what it or a later choice brings about, however indirectly" {
  cause = each("x", "y")
  expect ordered(choice("x", "knows b") + choice("y") + echo("a", cause) + echo("b", "a"))
    == "2: 'x' can't know 'b', which isn't settled until '{cause}' is chosen"
}

test "influence can't run in a circle" {
  expect ordered(echo("a", "a")) == "1: 'a' influences itself: a given a"
  expect ordered(echo("a", "b") + echo("b", "c") + echo("c", "a"))
    == "1: 'a' influences itself: a given b given c given a"
}

test "what a choice can't know is refused at its 'knows'" {
  expect ordered("""
    choice road: closed, open
      # what has been seen
      knows slide
    chance slide: yes, no
      given road
      *: 1/2 yes, 1/2 no
    """)
    == "3: 'road' can't know 'slide', which isn't settled until 'road' is chosen"
}

test "what a choice can't depend on is refused at its 'given'" {
  expect ordered("""
    chance slab: weak, strong
      1/4 weak, 3/4 strong
    chance pit: fails, holds
      1/2 fails, 1/2 holds
    choice road: closed, open
      knows pit
      given slab
      weak: closed
      strong: closed, open
    """)
    == "7: 'road' depends on 'slab', which isn't known by then"
}
