import ./chart_viewer { Sheet }
import ./numbers { number }

fn framed(low: Str, high: Str, name: Str) -> Frame {
  span = Axis(number(low), number(high))
  across = Scale { axis: span, name: "across {name}" }
  Frame(across, Scale { axis: span, name: "up {name}" }, Point { x: 0, y: 20 }, 400, 200)
}

fn Frame.seen(self) -> Sheet {
  var drawn = Canvas()
  corner = @draw(edit drawn)
  chart_viewer.read(drawn.svg("", corner.x + 1, corner.y))
}

test "numbers run across and up, past their ticks" {
  area = framed("-10", "30", "cost")
  expect area.x(number("0")) == area.corner.x + 100 and area.y(number("0")) == 170

  zeros = area.seen().labels.filter(label => label.text == "0")
  [beside, below] = zeros else panic("each axis has a zero")
  expect beside.right < area.corner.x and beside.top < 170 < beside.bottom
  expect below.top > area.bottom() and below.middle().x == area.x(number("0"))
  expect area.seen().label("up cost").right < beside.left
  expect area.seen().label("across cost").top > below.bottom
}

test "the frame grows until long ticks and names fit" {
  (low, high) = each(("0", "1"), ("0.{"3".repeat(30)}", "1/3"), ("-1{"0".repeat(30)}", "0"))
  expect framed(low, high, each("cost", "a long name ".repeat(20))).seen().clashes() == []
}
