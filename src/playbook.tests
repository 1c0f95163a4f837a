import ./reader

fn written(book: Playbook, id: PlanId) -> Text {
  source = reader.read("chance snow: light, heavy\n  light\nchoice road: closed, open")
  book.lines(id, source.variables).map(line => "{line.depth} {line.text}").join("; ")
}

fn Playbook.road(edit self, options: [Size]) -> PlanId {
  @add_choice(1, options.map(state => Branch { state, next: done }))
}

fn Playbook.snow(edit self, light: PlanId, heavy: PlanId) -> PlanId {
  @add_chance(0, [Branch { state: 0, next: light }, Branch { state: 1, next: heavy }])
}

test "what follows an outcome goes under it, and tied options each get a line" {
  var book = Playbook(2)
  (either, closed) = (book.road([0, 1]), book.road([0]))
  plan = book.snow(either, closed)
  expect written(book, plan)
    == "0 if snow: light; 1 road: closed (tie); 1 road: open (tie); 0 if snow: heavy; 1 road: closed"
}

test "an observation that changes nothing isn't mentioned" {
  var book = Playbook(2)
  (light, heavy) = (book.road([1]), book.road([1]))
  plan = book.snow(light, heavy)
  expect plan == light and written(book, plan) == "0 road: open"
  expect book.snow(done, done) == done and written(book, done) == ""
}
