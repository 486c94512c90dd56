// These tests run the real main on a simulated network, disk and clock.
import tasks
import server/scenarios { power_loss, start, write_bytes }

with scenarios

const settings: [Str] = [
  "--listen",
  "127.0.0.1:8090",
  "HOST_TOKENS=ann:ann-0123456789abcdef,bo:bo-0123456789abcdef",
]

fn with_broker(scene: fn()) { scenarios.run(main, settings: settings, scene) }

// Sends a line on the named connection, which stays open, and returns the lines that come back.
fn send(connection: Str, line: Str) -> Text {
  write_bytes(connection, "{line}\n", 10s).bytes().utf8_lossy().trim_end()
}

fn sign_in(connection: Str, host: Str) {
  expect send(connection, "HOST {host}-0123456789abcdef") == "OK {host}"
}

test "a wrong token or a line that isn't a command ends the connection" {
  with_broker(() => {
    guess = write_bytes("stranger", "HOST guess\nNEW soup 4\n", 1s)
    expect guess.bytes() == "ERR denied that isn't a host's token\n" and guess.is_closed()

    sign_in("confused", "ann")
    reply = write_bytes("confused", "HELLO\nNEW soup 4\n", 1s)
    expect reply.bytes() == "ERR unknown that isn't a host's command\n" and reply.is_closed()

    sign_in("ann", "ann")
    expect send("ann", "NEW soup") == "ERR bad write NEW show servings"
    expect send("ann", "NEW soup 4") == "OK"
  })
}

test "when two hosts want one name at once, one gets it, and keeps it through a power failure" {
  with_broker(() => {
    taken = "ERR exists there is already a show called soup"
    for host in ["ann", "bo"] { sign_in(host, host) }
    replies = simulate(only: [], () => tasks.map(["ann", "bo"], host => send(host, "NEW soup 4")))
    expect replies.sorted() == [taken, "OK"]

    power_loss()
    start([])
    sign_in("later", "ann")
    expect send("later", "NEW soup 2") == taken
  })
}

fn send_all(connection: Str, lines: [Str]) {
  for line in lines { expect send(connection, line).starts_with("OK") }
}

// Ann writes a recipe for four, on a connection that's named after her.
fn draft_pancakes() {
  sign_in("ann", "ann")
  send_all("ann", [
    "NEW pancakes 4",
    "INGREDIENT flour 250g 1cup=125g",
    "INGREDIENT milk 480ml",
    "INGREDIENT eggs 2",
  ])
}

test "only a show's host can take it up again" {
  with_broker(() => {
    draft_pancakes()
    sign_in("bo", "bo")
    expect send("bo", "RESUME pancakes") == "ERR denied that is another host's show"
    expect send("bo", "OPEN") == "ERR missing choose a show with NEW or RESUME"

    sign_in("phone", "ann")
    expect send("phone", "RESUME waffles") == "ERR missing there is no show called waffles"
    expect send("phone", "RESUME pancakes") == "OK draft 0"
    expect send("phone", "OPEN") == "OK"
    expect send("ann", "INGREDIENT salt 1tsp") == "ERR stage the show is already open"
  })
}

test "lines sent behind a refused NEW or RESUME don't change the earlier show" {
  with_broker(() => {
    draft_pancakes()
    expect send("ann", each("NEW Soup 4", "NEW pancakes 4", "RESUME soup")).starts_with("ERR")
    expect send("ann", "INGREDIENT leeks 2") == "ERR missing choose a show with NEW or RESUME"
  })
}

fn receive(connection: Str) -> Text {
  write_bytes(connection, "", 1s).bytes().utf8_lossy().trim_end()
}

const join_cy = "JOIN pancakes 6 us 1cup 1/3cup 1/4cup 1tbsp 1tsp"
const join_di = "JOIN pancakes 1 metric scale=1g 100ml 1tbsp 1tsp"
const cy_list = "LIST flour: 3 x 1cup\nLIST milk: 3 x 1cup\nLIST eggs: 3"

const di_list =
  "LIST flour: 63g on the scale\nLIST milk: 1 x 100ml + 1 x 1tbsp + 1 x 1tsp\nLIST eggs: 1"

test "each cook gets their own list, as soon as the show is open" {
  with_broker(() => {
    expect send("early", join_cy) == "ERR missing there is no show called pancakes"
    draft_pancakes()
    expect send("cy", join_cy) == "OK"
    send_all("ann", ["OPEN"])
    expect receive("cy") == cy_list
    expect send("di", join_di) == "OK\n{di_list}"
  })
}

test "a cook can't give a host's commands" {
  with_broker(() => {
    draft_pancakes()
    expect send("cy", join_cy) == "OK"
    reply = write_bytes("cy", "OPEN\n", 1s)
    expect reply.bytes() == "ERR unknown a cook only listens after JOIN\n" and reply.is_closed()
    expect send("ann", "OPEN") == "OK"
  })
}
