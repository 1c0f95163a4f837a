test "text can't become markup" {
  var canvas = Canvas()
  canvas.text(:plain, Point { x: 0, y: 0 }, "<30 cm & rising")
  svg = canvas.svg("</title>", 10, 10)
  expect svg.contains(">&lt;30 cm &amp; rising</text>") and svg.count("</title>") == 1
}

test "a thick line is drawn over a thin one" {
  var canvas = Canvas()
  canvas.line(:chosen, [Point { x: 0, y: 0 }, Point { x: 10, y: 4 }, Point { x: 20, y: 4 }])
  canvas.line(:aside, [Point { x: 0, y: 2 }, Point { x: 20, y: 2 }])
  expect canvas.svg("", 20, 10).contains("""
    <path d='M0 2H20' stroke='#a3adb8' stroke-width='1.2'/>
    <path d='M0 0C5 0 5 4 10 4H20' stroke='#1660a8' stroke-width='5'/>
    """)
}

test "wide letters get more room" {
  expect Font.plain.measure("ii") < Font.plain.measure("aa") < Font.plain.measure("WW")
  expect Font.plain.measure("雪崩") >= 2 * Font.plain.size
}
