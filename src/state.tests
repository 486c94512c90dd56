import ./requests

// Makes the change that a host's line asks for.
fn State.run(edit self, line: Str, host: Str = "ann") {
  :change(change) = requests.parse_host_command(line) else panic("not a change")
  @edit_show("id", host, change)
}

fn show_after(lines: [Str]) -> State {
  var state = State {}
  state.create_show("id", "ann", "bread", 4)
  for line in lines { state.run(line) }

  state
}

test "a recipe has at least one ingredient, at most 100, and none twice" {
  var state = show_after([])
  expect state.run("OPEN") fails Refusal { code: :missing, .. }
  for number in 0..100 { state.run("INGREDIENT spice-{number} 1tsp") }

  expect state.run("INGREDIENT spice-0 2tsp") fails Refusal { code: :exists, .. }
  expect state.run("INGREDIENT salt 1tsp") fails Refusal { code: :full, .. }
}

test "one host's shows don't use up another's quota" {
  var state = State {}
  for number in 0..100 {
    state.create_show("{number}", "ann", Name("show-{number}"), 4)
  }

  expect state.create_show("a", "ann", "soup", 4) fails Refusal { code: :full, .. }
  state.create_show("b", "bo", "soup", 4)
}

test "another host can't change a show" {
  var state = show_after(["INGREDIENT flour 500g"])
  line = each("INGREDIENT salt 1tsp", "OPEN")
  expect state.run(line, host: "bo") fails Refusal { code: :denied, .. }
}
