import ./reader

const tie: Str = embed "../examples/tie.txt"

fn outlined(source: Str) -> Text { write(fan.unfold(reader.read(source))) }

test "ties are named, and a shared fork is written once" {
  expect outlined(tie) == """
    Is the pit worth digging?
    Lowest expected cost: 36 (thousands of dollars)
    Reversed: slab, given test pit

    first move: 36
    ├━ close now (tie) → road: 36
    │  └━ closed (best) → 36
    └━ dig a pit (tie) → test pit: 36
       ├─ 5/18 collapses → road: 42 [1]
       │  ├━ closed (best) → 42
       │  └─ open → slab: 114
       │     ├─ 3/5 weak → 186
       │     └─ 2/5 strong → 6
       ├─ 5/36 cracks → road: 42, same as [1]
       └─ 7/12 holds → road: ≈31.71
          ├─ closed → 42
          └━ open (best) → slab: ≈31.71
             ├─ 1/7 weak → 186
             └─ 6/7 strong → 6

    """
}

test "a near miss gets enough places to show that it isn't a tie" {
  expect outlined("choice x: a, b\ncost fee\n  given x\n  a: 1/3\n  b: 0.3334") == """
    Lowest expected cost: 1/3 ≈0.3333

    x: ≈0.3333
    ├━ a (best) → ≈0.3333
    └─ b → 0.3334

    """
}
