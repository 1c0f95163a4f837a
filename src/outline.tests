import ./model { Length }
import ./reader

const tie: Str = embed "../examples/tie.txt"

fn outlined(source: Str) -> Text { write(fan.unfold(reader.read(source))) }

test "ties are named, and a shared fork is written once" {
  expect outlined(tie) == """
    Is the pit worth digging?
    Lowest expected cost: 36 (thousands of dollars)
    Reversed: slab, given test pit

    first move: 36
    ├━ close now (tie) → road: 36
    │  └━ closed (best) → 36
    └━ dig a pit (tie) → test pit: 36
       ├─ 5/18 collapses → road: 42 [1]
       │  ├━ closed (best) → 42
       │  └─ open → slab: 114
       │     ├─ 3/5 weak → 186
       │     └─ 2/5 strong → 6
       ├─ 5/36 cracks → road: 42, same as [1]
       └─ 7/12 holds → road: ≈31.71
          ├─ closed → 42
          └━ open (best) → slab: ≈31.71
             ├─ 1/7 weak → 186
             └─ 6/7 strong → 6

    """
}

test "a near miss gets enough places to show that it isn't a tie" {
  expect outlined("choice x: a, b\ncost fee\n  given x\n  a: 1/3\n  b: 0.3334") == """
    Lowest expected cost: 1/3 ≈0.3333

    x: ≈0.3333
    ├━ a (best) → ≈0.3333
    └─ b → 0.3334

    """
}

// `numbered` has the forks that have been given a number so far, in order.
data Reading { lines: List<Text>, next_line: Size, places: Size, numbered: List<NodeId> = [] }

// Reads a node's own text, and then the lines below it.
fn Reading.expect_node(edit self, solved: Fan, id: NodeId, written: Str, depth: Int) {
  node = solved.tree.nodes[id]
  cost = node.cost.decimal(@places)
  heading: Text = if node.kind == :ending { cost } else { "{solved.steps[node.step].name}: {cost}" }
  if @numbered.find(id) is some(earlier) {
    expect written == "{heading}, same as [{earlier + 1}]"
    return
  }

  if written != heading {
    @numbered.push(id)
    expect written == "{heading} [{@numbered.size}]"
  }

  for at, branch in node.branches {
    line = copy @lines[@next_line]
    @next_line += 1
    (label, some(rest)) = line.cut_text(" → ") else panic("a branch has an arrow")
    due: Text = match node.kind {
      :chance(chances) => "─ {chances[at]} s{branch.state}"
      :choice(is_chosen) if is_chosen[at] => {
        "━ s{branch.state} ({if is_chosen.count(chosen => chosen) > 1 { "tie" } else { "best" }})"
      }
      else => "─ s{branch.state}"
    }

    expect label.strip_suffix(due)?.char_count() == 3 * depth + 1
    @expect_node(solved, branch.next, rest, depth + 1)
  }
}

test "any outline reads back as its tree" (seed: u64, length: Length) {
  asked: Size? = each(none, 0, 1, 6)
  solved = fan.unfold(reader.read(model.generate(seed, length).source()))
  lines: List<Text> =
    (write(solved, asked).cut_text("\n\n").1 else "").lines().map(line => copy line)
  var reading = Reading { lines, next_line: 1, places: wording.cost_places(solved, asked) }
  reading.expect_node(solved, solved.root, lines[0], 0)
  expect reading.next_line == lines.size
}

test "small endings get enough places to tell them apart" {
  expect outlined("""
    unit millions of dollars
    chance slide: small, large
      1/2 small, 1/2 large
    cost cleanup
      given slide
      small: 0.001
      large: 0.004
    """)
    == """
      Lowest expected cost: 1/400 ≈0.002 (millions of dollars)

      slide: ≈0.002
      ├─ 1/2 small → 0.001
      └─ 1/2 large → 0.004

      """
}

// The first two differ at two places, where the last two don't, and then meet again at three.
test "endings are all told apart at once" {
  expect outlined("""
    chance slide: small, medium, large
      1/3 small, 1/3 medium, 1/3 large
    cost cleanup
      given slide
      small: 0.0049
      medium: 0.0051
      large: 0.0111
    """)
    == """
      Lowest expected cost: 211/30000 ≈0.0070

      slide: ≈0.0070
      ├─ 1/3 small → 0.0049
      ├─ 1/3 medium → 0.0051
      └─ 1/3 large → 0.0111

      """
}

test "a fork may round like an ending" {
  expect outlined("""
    chance slide: small, large
      99.9% small, 0.1% large
    cost cleanup
      given slide
      small: 1/3
      large: 2/3
    """)
    == """
      Lowest expected cost: 1001/3000 ≈0.33

      slide: ≈0.33
      ├─ 999/1000 small → ≈0.33
      └─ 1/1000 large → ≈0.67

      """
}
