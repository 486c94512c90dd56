// Runs the built broker on real sockets, with a crowd of cooks, the largest show and a full house.
// PROGRAM is its path, and PORT is a free port.
import exec
import net
import settings
import tasks

const token: Literal = "0123456789abcdef0123456789abcdef"

// A broker that may open only this many is soon full.
const few_files = 256

fn connect(port: net.Port, lines: [Text]) -> net.Conn {
  client = net.connect("127.0.0.1", port)
  client.add("{lines.join("\n")}\n".bytes)
  client
}

fn read_through(client: net.Conn, last_line: Str) -> Text {
  var received = List<u8>()
  while not received.ends_with("{last_line}\n") {
    received.extend(client.next() else panic("the broker closed the connection early"))
  }

  received.utf8_lossy()
}

// Sends a host's commands, and checks that each is accepted.
fn host(port: net.Port, commands: [Text]) {
  client = connect(port, ["HOST {token}", commands.join("\n"), "GOODBYE"])
  replies = read_through(client, "ERR unknown that isn't a host's command")
  if replies.lines().count(reply => reply.starts_with("OK")) != commands.size + 1 {
    panic("a command was refused")
  }
}

fn feed_a_crowd(port: net.Port) {
  host(port, ["NEW bread 1", "INGREDIENT flour 300g", "OPEN"])
  var cooks = List<net.Conn>()
  for servings in 1..=500 {
    cooks.push(connect(port, ["JOIN bread {servings} metric scale=1g"]))
  }

  for cook in cooks { _ = read_through(cook, "LIVE") }

  host(port, ["RESUME bread", "ADD 1/3 of flour", "ADD rest of flour", "TIME 40min", "END"])
  for at, cook in cooks {
    expected = """
      CUE 1 ADD flour: {100 * (at + 1)}g on the scale
      CUE 2 ADD flour: {200 * (at + 1)}g on the scale
      CUE 3 TIME 40min
      END
      """
    if read_through(cook, "END").trim_end() != expected { panic("a cook got the wrong cues") }
  }
}

// The most ingredients, cues, servings and tools, with the longest notes. The cook reads nothing
// until the host has finished. Returns their list.
fn play_the_largest_show(port: net.Port, amount: Str, tools: Str) -> Text {
  ingredients = List.filled_by(100, i => "INGREDIENT food-{i} {amount}")
  host(port, ["NEW feast 1"] + ingredients + ["OPEN"])

  cook = connect(port, ["JOIN feast 1000 metric {tools}"])
  list = read_through(cook, "LIVE")

  note = "x".repeat(990)
  shares = List.filled_by(2_000, i => "ADD 1/41 of food-{i % 100} | {note}")
  rests = List.filled_by(100, i => "ADD rest of food-{i} | {note}")
  host(port, ["RESUME feast"] + shares + rests + ["END"])
  if read_through(cook, "END").lines().size != 2_101 { panic("the cook missed a cue") }
  host(port, ["DELETE feast"])
  list
}

// The same, with all but one ingredient fetched, extras for most of the cues, and every rest left
// out. A latecomer has to get the same lines.
fn change_the_largest_show(
  port: net.Port,
  amount: Str,
  extra: Str,
  tools: Str,
  extra_count: Size = 1_801,
) {
  host(port, ["NEW feast 1", "INGREDIENT food-0 {amount}", "OPEN"])
  join = "JOIN feast 1000 metric {tools}"
  cook = connect(port, [join])
  list = read_through(cook, "LIVE")

  note = "x".repeat(980)
  fetches = List.filled_by(99, i => "FETCH food-{i + 1} {amount} | {note}")
  shares = List.filled_by(100, i => "ADD 17/41 of food-{i} | {note}")
  extras = List.filled_by(extra_count, i => "MORE {extra} food-{i % 100} | {note}")
  rests = List.filled_by(100, i => "LEAVE food-{i} | {note}")
  host(port, ["RESUME feast"] + fetches + shares + extras + rests + ["END"])
  cues = read_through(cook, "END")
  if cues.lines().size != 300 + extra_count { panic("the cook missed a cue") }
  if read_through(connect(port, [join]), "END") != list.trim_suffix("LIVE\n") + cues {
    panic("a latecomer got other lines")
  }

  host(port, ["DELETE feast"])
}

// The most cues, each with as many figures as fit in a line, or as many braces to search from.
fn scale_the_most_figures(port: net.Port) {
  (figures, braces) = (`{9}`.repeat(340), `{`.repeat(1_017))
  remarks =
    List.filled_by(2_000, i => if i % 2 == 0 { "SAY {figures}" } else { "SAY {braces}\{9}" })
  host(port, ["NEW buns 1", "INGREDIENT flour 1kg", "OPEN"] + remarks)

  heard = read_through(connect(port, ["JOIN buns 1000 metric"]), "LIVE").lines()
  for i in 0..2_000 {
    words = if i % 2 == 0 { "9000".repeat(340) } else { "{braces}9000" }
    if heard[i + 2] != "CUE {i + 1} SAY | {words}" { panic("a cook got the wrong figures") }
  }

  host(port, ["DELETE buns"])
}

// Joins cooks until one is turned away, and returns the connections of those who got in.
fn fill_with_cooks(port: net.Port, show: Str) -> List<net.Conn> {
  var cooks = List<net.Conn>()
  while cooks.size < few_files {
    cook = connect(port, ["JOIN {show} 2 us"])
    reply = cook.next() else panic("a cook got no reply")
    if reply == "BYE the broker is full\n" { return cooks }
    if not reply.starts_with("OK\n") { panic("a cook was refused") }
    cooks.push(cook)
  }

  panic("the broker never filled up")
}

fn resume_in_a_full_house(port: net.Port) {
  host(port, ["NEW toast 2", "INGREDIENT bread 2", "OPEN"])
  cooks = fill_with_cooks(port, "toast")
  host(port, ["RESUME toast", "ADD all of bread", "END"])
  for cook in cooks { _ = read_through(cook, "CUE 1 ADD bread: 2\nEND") }
}

// The listener gives a newcomer up to 5 s to send a first line, before another can take its place.
fn wait_for_room(port: net.Port) {
  for _ in 0..12 {
    reply = connect(port, ["HOST {token}"]).next() else panic("the host got no reply")
    if reply == "OK ann\n" { return }
    if reply != "BYE the broker is full\n" { panic("the host was refused") }
    _ = tasks.sleep(500ms)
  }

  panic("the host was kept out")
}

// However long the clients with no token stay, and whatever they're waiting for, a host gets in.
// When a show's cooks have gone, as many can join the next one.
fn host_among_strangers(port: net.Port) {
  var audiences = List<Int>()
  for is_open in [false, true] {
    for first_words in ["", "JOIN soup", "HOST guess"] {
      host(port, ["NEW soup 2", "INGREDIENT leeks 2"])
      if is_open { host(port, ["RESUME soup", "OPEN"]) }
      cooks = fill_with_cooks(port, "soup")
      audiences.push(cooks.size)

      var loiterers = List<net.Conn>()
      for _ in 0..few_files / 4 {
        loiterer = net.connect("127.0.0.1", port)
        loiterer.add(first_words.bytes)
        loiterers.push(loiterer)
      }

      wait_for_room(port)
      host(port, ["DELETE soup"])
      for cook in cooks {
        _ = read_through(cook, "ERR missing the show has been deleted")
      }
    }
  }

  if audiences.any(size => size != audiences[0] or size < few_files / 2) {
    panic("too few cooks got in")
  }
}

fn with_broker<E>(limits: List<exec.ResourceLimit>, work: fn(net.Port) fails E) {
  program = Env.get("PROGRAM") else panic("PROGRAM isn't set")
  port = settings.port("PORT") else panic("PORT isn't set")
  command = exec.any_program(program, ["--listen", "127.0.0.1:{port}"])
  start = exec.Start {
    output: :pipe,
    error: :inherit,
    limits,
    settings: [exec.EnvVar { name: "HOST_TOKENS", value: "ann:{token}" }],
  }

  :started(server) = exec.start(command, start) else panic("the broker didn't start")
  if Exec.stream(server, :output)?.next() is none { panic("the broker didn't start") }
  work(port)
  if exec.stop(server, :term, 10s) is not :exited(0) { panic("the broker didn't stop cleanly") }
}

fn main() {
  with_broker([], port => {
    feed_a_crowd(port)
    scale_the_most_figures(port)
    spoons = List.filled_by(22, i => "{i + 1}ml").join(" ")
    _ = play_the_largest_show(port, "1000kg 1cup=125g", "1l 1/16tsp {spoons}")
    change_the_largest_show(port, "50kg 1l=10g", "50kg", "1l 500ml {spoons}")

    // These are as uneven as a JOIN allows, and their quarters make the largest chart.
    jugs = List.filled_by(24, i => "{16_000 - 7 * i}/16ml").join(" ")
    list = play_the_largest_show(port, "3.5ml", jugs)
    if not list.contains("1/2 x ") { panic("no jug was partly filled") }

    // Each extra takes milliseconds with these, so there's one for each ingredient.
    change_the_largest_show(port, "3.5ml", "0.7ml", jugs, extra_count: 100)

    // These are as fine as a JOIN allows, and handy for every teaspoon of 9 l, so no scale is used.
    handy = List.filled_by(10, i => "{100 * (i + 1)}ml").join(" ")
      + " 50ml 25ml 20ml 10ml 5ml 1ml 1/16tsp"
    scales = List.filled_by(7, i => "scale={i + 1}g").join(" ")
    if play_the_largest_show(port, "9ml 1l=1kg", "{handy} {scales}").count("9 x 1000ml\n") != 100 {
      panic("handy scoops gave way")
    }
  })

  limit = exec.ResourceLimit { resource: :files, soft: few_files, hard: few_files }
  with_broker([limit], port => {
    host_among_strangers(port)
    resume_in_a_full_house(port)
  })
}
