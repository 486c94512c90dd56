import ./requests
import ./samples

// Makes the change that a host's line asks for.
fn State.run(edit self, line: Str, host: Str = "ann", id: Str = "id") {
  :change(change) = requests.parse_host_command(line) else panic("not a change")
  _ = @edit_show(id, host, change)
}

fn show_after(lines: [Str]) -> State {
  var state = State {}
  state.create_show("id", "ann", "bread", 4)
  for line in lines { state.run(line) }

  state
}

test "a recipe has at least one ingredient, at most 100, and none twice" {
  var state = show_after([])
  expect state.run("OPEN") fails Refusal { code: :missing, .. }
  for number in 0..100 { state.run("INGREDIENT spice-{number} 1tsp") }

  expect state.run("INGREDIENT spice-0 2tsp") fails Refusal { code: :exists, .. }
  expect state.run("INGREDIENT salt 1tsp") fails Refusal { code: :full, .. }
}

test "one host's shows don't use up another's quota" {
  var state = State {}
  for number in 0..100 {
    state.create_show("{number}", "ann", Name("show-{number}"), 4)
  }

  expect state.create_show("a", "ann", "soup", 4) fails Refusal { code: :full, .. }
  state.create_show("b", "bo", "soup", 4)
}

test "another host can't change a show" {
  var state = show_after(["INGREDIENT flour 500g"])
  line = each("INGREDIENT salt 1tsp", "OPEN", "ADD all of flour", "END")
  expect state.delete_show("id", "bo") fails Refusal { code: :denied, .. }
  expect state.run(line, host: "bo") fails Refusal { code: :denied, .. }
}

fn open_show() -> State {
  show_after(["INGREDIENT flour 500g", "INGREDIENT eggs 4", "OPEN"])
}

// Publishes a cue, and returns how much of its ingredient has then been used.
fn State.add(edit self, words: Str) -> Text {
  @run("ADD {words}")
  some(Cue { action: :add(_, used), .. }) =
    @cues.get(("id", @progress("id").cue_count)) else panic("no cue was saved")
  used.mixed_text()
}

test "shares, amounts and the rest all count toward the whole" {
  var state = open_show()
  expect state.add("1/2 of flour") == "1/2"
  expect state.add("1 of eggs") == "1/4"
  expect state.add("0.1kg flour") == "7/10"
  expect state.add("1/2 eggs") == "3/8"
  expect state.add("rest of flour") == "1"
}

test "four quarters of the eggs are all of them, and not one egg" {
  var state = open_show()
  expect state.add(each("4/4 of eggs", "1/1 of eggs", "2/2 of flour")) == "1"
}

test "seven sevenths leave nothing" {
  var state = open_show()
  for _ in 0..6 { _ = state.add("1/7 of flour") }

  expect state.add("1/7 of flour") == "1"
  expect state.add("rest of flour") fails Refusal { code: :over, .. }
}

test "a cue can't use what the recipe doesn't have" {
  var state = open_show()
  _ = state.add("300g flour")
  expect state.add(each("201g flour", "1/2 of flour", "all of flour", "5 eggs")) fails Refusal {
    code: :over,
    ..,
  }

  expect state.add("1/2 flour") fails Refusal { code: :bad, .. }
  expect state.add("all of salt") fails Refusal { code: :missing, .. }
  expect state.add("200g flour") == "1"
}

test "cues wait for the show to open" {
  var state = show_after(["INGREDIENT flour 500g"])
  expect state.add("all of flour") fails Refusal { code: :stage, .. }
}

test "deleting a show removes its cues" {
  var state = show_after(["INGREDIENT flour 500g", "OPEN", "SAY hello"])
  state.delete_show("id", "ann")
  expect state.shows.size() == 0 and state.cues.size() == 0
}

// Ann's show "id" has neighbors on both sides, one of whose IDs begins with "id".
fn with_neighbors() -> State {
  var state = show_after(["INGREDIENT flour 500g", "OPEN", "SAY hello"])
  for (id, host) in [("i", "bo"), ("id2", "ann"), ("j", "bo")] {
    state.create_show(id, host, Name("soup-{id}"), 2)
    for line in ["INGREDIENT leeks 2", "OPEN", "ADD 1 leeks"] { state.run(line, host, id) }
  }

  state
}

test "deleting a show leaves the others and their cues" {
  var state = with_neighbors()
  state.delete_show("id", "ann")
  expect state.shows.all().keys() == ["i", "id2", "j"]
  expect state.cues.all().keys() == [("i", 1), ("id2", 1), ("j", 1)]
}

test "a show that's out of cues can still be finished" {
  var state = open_show()
  for _ in 0..2_000 { state.run("SAY stir") }

  expect state.run("SAY stir") fails Refusal { code: :full, .. }
  expect state.run("ADD 1/2 of flour") fails Refusal { code: :full, .. }
  expect state.run("FETCH salt 1tsp") fails Refusal { code: :full, .. }
  for line in ["ADD rest of flour", "ADD rest of eggs", "END"] { state.run(line) }
}

test "changes to the recipe count toward the quotas, but the rest can always be left out" {
  var state = show_after(["INGREDIENT flour 500g"])
  for number in 1..99 { state.run("INGREDIENT spice-{number} 1tsp") }

  for line in ["OPEN", "CUE 1 FETCH salt 1tsp"] { state.run(line) }

  expect state.run("FETCH flour 1cup") fails Refusal { code: :exists, .. }
  expect state.run("FETCH rice 1cup") fails Refusal { code: :full, .. }
  for _ in 1..2_000 { state.run("SAY stir") }

  expect state.run("MORE 30g flour") fails Refusal { code: :full, .. }
  state.run("LEAVE salt")
  expect state.progress("id").cue_count == 2_001
}

fn is_allowed(make_edit: fn(edit State) fails Refusal) -> Bool {
  before = with_neighbors()
  var after = copy before, tx = saved_state.fake_tx("", Moment.epoch())
  make_edit(edit after)
  saved_state.run_rules(before, after, edit tx)
  tx.broken_rule is none
}

test "the store refuses to change what cooks have already been told" {
  expect is_allowed(state => state.run("SAY goodbye"))
  expect not is_allowed(state => state.cues.remove(("id", 1)))
  expect not is_allowed(state => {
    _ = state.cues.update(("id", 1), first => { first.call.note = "goodbye" })
  })

  expect not is_allowed(state => state.shows.put("id", Show("bread", "ann", 8)))
}

// An open show with the recipe of the one that `is_allowed` starts from, and some cues.
fn lookalike(name: Name, host: Str, cues: Int) -> Show {
  var show = Show(name, host, 4)
  show.add_ingredient(samples.ingredient_of("flour 500g"))
  show.open()
  for _ in 0..cues { _ = show.publish(Call { direction: :say, note: "hello" }) }

  show
}

test "the store refuses to hand a show over, rename it or wind it back" {
  expect is_allowed(state => state.shows.put("id", lookalike("bread", "ann", 1)))
  expect not is_allowed(state => state.shows.put("id", lookalike("bread", "bo", 1)))
  expect not is_allowed(state => state.shows.put("id", lookalike("buns", "ann", 1)))
  expect not is_allowed(state => state.shows.put("id", lookalike("bread", "ann", 0)))
}

test "the store refuses a change that reaches into another show" {
  expect is_allowed(state => state.delete_show("id", "ann"))
  expect not is_allowed(state => {
    state.delete_show("id", "ann")
    state.shows.remove("j")
  })

  expect not is_allowed(state => {
    state.run("SAY goodbye")
    state.cues.put(("j", 2), Cue { call: Call { direction: :say, note: "hi" }, action: :say })
  })
}

test "a cue from before there were figures keeps its braces, even if it's sent again" {
  var state = show_after(["INGREDIENT flour 500g", "OPEN", "SAY hello"])
  note = `cut {8} slices`
  state.cues.put(("id", 1), Cue { call: Call { direction: :say, note }, action: :say })
  for number in 1..=2 { state.run("CUE {number} SAY {note}") }

  expect state.cue("id", 1)?.note_for(4, each(2, 4)) == note
  expect state.cue("id", 2)?.note_for(4, 2) == "cut 4 slices"
}

test "a saved cue that scales a time reads as it did and can be sent again, but not as a new one" {
  var state = show_after(["INGREDIENT flour 500g", "OPEN", "SAY hello"])
  (note, scales_figures) = (`bake {25} minutes`, each(false, true))
  call = Call { direction: :say, note }
  state.cues.put(("id", 1), Cue { call, action: :say, scales_figures })
  state.run("CUE 1 SAY {note}")
  expect state.run("{each("", "CUE 2 ")}SAY {note}") fails Refusal { code: :bad, .. }
  expect state.progress("id").cue_count == 1
  expect state.cue("id", 1)?.note_for(4, 8) == if scales_figures { "bake 50 minutes" } else { note }
}

test "a numbered cue can be repeated, but not replaced or sent early" {
  var state = open_show()
  for line in ["CUE 1 ADD 1/3 of flour", "CUE 2 TIME 5min", "CUE 1 ADD 1/3 of flour"] {
    state.run(line)
  }

  wrong = each("CUE 1 ADD 1/2 of flour", "CUE 2 TIME 5min | longer", "CUE 4 SAY hi", "CUE 0 SAY hi")
  expect state.run(wrong) fails Refusal { code: :number, .. }
  expect state.progress("id").cue_count == 2 and state.add("1/3 of flour") == "2/3"
}
