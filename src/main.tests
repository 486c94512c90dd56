// These tests run the real main on a simulated network, disk and clock.
import tasks
import server/scenarios {
  checkpoint, close, power_loss, send_sigterm, set_disk_fault, start, wait, write_bytes,
}

with scenarios

const settings: [Str] = [
  "--listen",
  "127.0.0.1:8090",
  "HOST_TOKENS=ann:ann-0123456789abcdef,bo:bo-0123456789abcdef",
]

fn with_broker(scene: fn()) { scenarios.run(main, settings: settings, scene) }

// Sends a line on the named connection, which stays open, and returns the lines that come back.
fn send(connection: Str, line: Str) -> Text {
  write_bytes(connection, "{line}\n", 10s).bytes().utf8_lossy().trim_end()
}

fn sign_in(connection: Str, host: Str) {
  expect send(connection, "HOST {host}-0123456789abcdef") == "OK {host}"
}

test "a wrong token or a line that isn't a command ends the connection" {
  with_broker(() => {
    guess = write_bytes("stranger", "HOST guess\nNEW soup 4\n", 1s)
    expect guess.bytes() == "ERR denied that isn't a host's token\n" and guess.is_closed()

    sign_in("confused", "ann")
    reply = write_bytes("confused", "HELLO\nNEW soup 4\n", 1s)
    expect reply.bytes() == "ERR unknown that isn't a host's command\n" and reply.is_closed()

    sign_in("ann", "ann")
    expect send("ann", "NEW soup") == "ERR bad write NEW show servings"
    expect send("ann", "NEW soup 4") == "OK"
  })
}

// All that a stranger is told while guessing at Ann's token and looking at her show.
fn told_to_a_stranger(token: Str) -> List<Text> {
  var told = List<Text>()
  scenarios.run(main, settings: ["--listen", "127.0.0.1:8090", "HOST_TOKENS=ann:{token}"], () => {
    send_all("ann", ["HOST {token}", "NEW soup 4", "INGREDIENT leeks 2", "OPEN", "SAY hello"])
    tries = ["HOST ann", "HOST ann-0123456789abcde", "HOST ann-0123456789abcdeg", "JOIN soup 2 us"]
    for line in tries { told.push(send(line, line)) }
  })

  told
}

test "a stranger is told the same whatever the token is, however near their guess" {
  denied = "ERR denied that isn't a host's token"
  expect told_to_a_stranger(each("ann-0123456789abcdef", "quite-another-and-longer-token"))
    == [denied, denied, denied, "OK\nLIST leeks: 1\nCUE 1 SAY | hello\nLIVE"]
}

test "when two hosts want one name at once, one gets it, and keeps it through a power failure" {
  with_broker(() => {
    taken = "ERR exists there is already a show called soup"
    for host in ["ann", "bo"] { sign_in(host, host) }
    replies = simulate(only: [], () => tasks.map(["ann", "bo"], host => send(host, "NEW soup 4")))
    expect replies.sorted() == [taken, "OK"]

    power_loss()
    start([])
    sign_in("later", "ann")
    expect send("later", "NEW soup 2") == taken
  })
}

fn send_all(connection: Str, lines: [Str]) {
  for line in lines { expect send(connection, line).starts_with("OK") }
}

// Ann writes a recipe for four, on a connection that's named after her.
fn draft_pancakes() {
  sign_in("ann", "ann")
  send_all("ann", [
    "NEW pancakes 4",
    "INGREDIENT flour 250g 1cup=125g",
    "INGREDIENT milk 480ml",
    "INGREDIENT eggs 2",
  ])
}

test "only a show's host can take it up again" {
  with_broker(() => {
    draft_pancakes()
    sign_in("bo", "bo")
    expect send("bo", "RESUME pancakes") == "ERR denied that is another host's show"
    expect send("bo", "OPEN") == "ERR missing choose a show with NEW or RESUME"

    sign_in("phone", "ann")
    expect send("phone", "RESUME waffles") == "ERR missing there is no show called waffles"
    expect send("phone", "RESUME pancakes") == "OK draft 0"
    expect send("phone", "OPEN") == "OK"
    expect send("ann", "INGREDIENT salt 1tsp") == "ERR stage the show is already open"
  })
}

test "lines sent behind a refused NEW or RESUME don't change the earlier show" {
  with_broker(() => {
    draft_pancakes()
    expect send("ann", each("NEW Soup 4", "NEW pancakes 4", "RESUME soup")).starts_with("ERR")
    expect send("ann", "INGREDIENT leeks 2") == "ERR missing choose a show with NEW or RESUME"
  })
}

fn receive(connection: Str) -> Text {
  write_bytes(connection, "", 1s).bytes().utf8_lossy().trim_end()
}

const join_cy = "JOIN pancakes 6 us 1cup 1/3cup 1/4cup 1tbsp 1tsp"
const join_di = "JOIN pancakes 1 metric scale=1g 100ml 1tbsp 1tsp"
const cy_list = "LIST flour: 3 x 1cup\nLIST milk: 3 x 1cup\nLIST eggs: 3"

const di_list =
  "LIST flour: 63g on the scale\nLIST milk: 1 x 100ml + 1 x 1tbsp + 1 x 1tsp\nLIST eggs: 1"

test "each cook gets their own list, as soon as the show is open" {
  with_broker(() => {
    expect send("early", join_cy) == "ERR missing there is no show called pancakes"
    draft_pancakes()
    expect send("cy", join_cy) == "OK"
    send_all("ann", ["OPEN"])
    expect receive("cy") == "{cy_list}\nLIVE"
    expect send("di", join_di) == "OK\n{di_list}\nLIVE"
  })
}

test "a cook can't give a host's commands" {
  with_broker(() => {
    draft_pancakes()
    expect send("cy", join_cy) == "OK"
    reply = write_bytes("cy", "OPEN\n", 1s)
    expect reply.bytes() == "ERR unknown a cook only listens after JOIN\n" and reply.is_closed()
    expect send("ann", "OPEN") == "OK"
  })
}

fn open_pancakes() {
  draft_pancakes()
  send_all("ann", ["OPEN"])
}

test "a cue reaches every kitchen in its own measures" {
  with_broker(() => {
    open_pancakes()
    send_all("cy", [join_cy])
    send_all("di", [join_di])
    expect send("ann", "ADD 1/2 of flour | sift it in") == "OK 1"
    expect receive("cy") == "CUE 1 ADD flour: 1 x 1cup + 2 x 1/4cup | sift it in"
    expect receive("di") == "CUE 1 ADD flour: 32g on the scale | sift it in"

    wait(2h, jumps: 4)
    expect send("ann", "ADD 2/3 of flour") == "ERR over there isn't that much flour left"
    expect send("ann", "ADD 125g flour") == "OK 2"
    expect receive("cy") == "CUE 2 ADD flour: 1 x 1cup + 2 x 1/4cup"
    expect receive("di") == "CUE 2 ADD flour: 31g on the scale"
  })
}

test "a cook who joins again gets the same cues, and carries on from there" {
  with_broker(() => {
    open_pancakes()
    send_all("di", [join_di])
    send_all("ann", ["ADD 1/2 of flour"])
    first_cue = receive("di")
    close("di")
    if each(false, true) {
      power_loss()
      start([])
    }

    expect send("di", join_di) == "OK\n{di_list}\n{first_cue}\nLIVE"
    sign_in("phone", "ann")
    send_all("phone", ["RESUME pancakes", "ADD rest of flour"])
    expect receive("di") == "CUE 2 ADD flour: 31g on the scale"
  })
}

test "cooks who join while two connections publish all get the same cues, once and in order" {
  with_broker(() => {
    open_pancakes()
    sign_in("phone", "ann")
    send_all("phone", ["RESUME pancakes"])
    lines = [
      ("one", join_di),
      ("ann", "ADD 1/2 of flour"),
      ("two", join_di),
      ("phone", "ADD 1/2 of flour"),
    ]
    replies = simulate(only: [], () => tasks.map(lines, ((name, line)) => send(name, line)))
    expect [replies[1], replies[3]].sorted() == ["OK 1", "OK 2"]
    for at in [0, 2] {
      heard = "{replies[at]}\n{receive(lines[at].0)}"
      expect heard.lines().filter(line => line.starts_with("CUE"))
        == ["CUE 1 ADD flour: 32g on the scale", "CUE 2 ADD flour: 31g on the scale"]
    }
  })
}

test "cooks who join while two connections change the recipe hear what a latecomer does" {
  with_broker(() => {
    open_pancakes()
    sign_in("phone", "ann")
    send_all("phone", ["RESUME pancakes"])
    lines = [
      ("one", join_di),
      ("ann", "FETCH salt 1tsp\nMORE 30g flour\nADD 1/2 of flour"),
      ("two", join_di),
      ("phone", "FETCH salt 2tsp\nLEAVE flour\nMORE 1tsp salt"),
    ]
    replies = simulate(only: [], () => tasks.map(lines, ((name, line)) => send(name, line)))
    expect replies.count(reply => reply.starts_with("ERR exists")) == 1
    late = send("late", join_di).lines().filter(line => line != "LIVE")
    for at in [0, 2] {
      heard = "{replies[at]}\n{receive(lines[at].0)}"
      expect heard.lines().filter(line => line != "LIVE") == late
    }
  })
}

test "a shutdown tells the cooks, and doesn't wait for them" {
  with_broker(() => {
    open_pancakes()
    send_all("cy", [join_cy])
    since = checkpoint()
    send_sigterm()
    expect since.exit_codes() == [0] and checkpoint().at - since.at < 1_000
    expect receive("cy") == "BYE the broker is stopping"
  })
}

test "times and temperatures are the same for any number of servings" {
  with_broker(() => {
    open_pancakes()
    send_all("one", ["JOIN pancakes 1 metric"])
    send_all("crowd", ["JOIN pancakes 1000 us"])
    send_all("ann", ["HEAT 190C | the griddle", "TIME 1.5min", "SAY Voilà, flip them!"])
    later_cues = "CUE 2 TIME 90s\nCUE 3 SAY | Voilà, flip them!"
    expect receive("one") == "CUE 1 HEAT 190C | the griddle\n{later_cues}"
    expect receive("crowd") == "CUE 1 HEAT 374F | the griddle\n{later_cues}"
  })
}

test "a direction mark reaches the cooks, and a tab doesn't disconnect the host" {
  with_broker(() => {
    open_pancakes()
    send_all("cy", [join_cy])
    expect send("ann", "SAY שלום\u{200F}") == "OK 1"
    expect receive("cy") == "CUE 1 SAY | שלום\u{200F}"

    refused = "ERR bad a line can't have control characters"
    expect send("ann", "SAY a\tb") == refused
    expect send("ann", "SAY next") == "OK 2"
    expect send("ann", "NEW other\t4") == refused
    expect send("ann", "SAY more") == "ERR missing choose a show with NEW or RESUME"
    expect receive("cy") == "CUE 2 SAY | next"
  })
}

test "a show ends only once everything is in, and can be replayed afterward" {
  with_broker(() => {
    open_pancakes()
    send_all("cy", [join_cy])
    send_all("ann", ["ADD all of milk", "ADD 1/3 of flour"])
    expect send("ann", "END") == "ERR unused first add the rest of flour, eggs"
    send_all("ann", ["ADD 2 eggs", "ADD rest of flour", "END"])
    expect send("ann", "SAY one more thing") == "ERR stage the show has ended"

    cues = """
      CUE 1 ADD milk: 3 x 1cup
      CUE 2 ADD flour: 1 x 1cup
      CUE 3 ADD eggs: 3
      CUE 4 ADD flour: 2 x 1cup
      END
      """
    expect receive("cy") == cues
    expect send("tomorrow", join_cy) == "OK\n{cy_list}\n{cues}"
  })
}

test "cooks who join after the end and a restart get the cuts when the others did" {
  with_broker(() => {
    sign_in("ann", "ann")
    send_all("ann", ["NEW flan 4", "INGREDIENT eggs 4", "OPEN"])
    cooks = [("5", ["3", "nothing", "2"]), ("4", ["2", "1/2", "1-1/2"])]
    for (servings, _) in cooks {
      expect send(servings, "JOIN flan {servings} us") == "OK\nLIST eggs: {servings}\nLIVE"
    }

    send_all("ann", ["ADD 1/2 of eggs", "ADD 1/2 eggs", "ADD rest of eggs", "END"])
    heard = cooks.map(((servings, _)) => receive(servings))
    power_loss()
    start([])
    for at, (servings, eggs) in cooks {
      cues = "CUE 1 ADD eggs: {eggs[0]}\nCUE 2 ADD eggs: {eggs[1]}\nCUE 3 ADD eggs: {eggs[2]}\nEND"
      expect heard[at] == cues
      expect send("late {servings}", "JOIN flan {servings} us")
        == "OK\nLIST eggs: {servings}\n{cues}"
    }
  })
}

test "a show can end once the host has left out what they don't need" {
  with_broker(() => {
    sign_in("ann", "ann")
    send_all("ann", [
      "NEW dough 4",
      "INGREDIENT water 400g",
      "INGREDIENT chili 1",
      "OPEN",
      "ADD 3/4 of water",
    ])
    send_all("di", ["JOIN dough 2 metric scale=1g"])
    expect send("ann", "END") == "ERR unused first add the rest of water, chili"
    expect send("ann", "LEAVE water | wet enough") == "OK 2"
    expect receive("di")
      == "CUE 2 LEAVE water: 50g on the scale, total 150g on the scale | wet enough"
    expect send("ann", "LEAVE chili") == "OK 3"
    expect receive("di") == "CUE 3 LEAVE chili: 1, total nothing"

    for line in ["ADD rest of water", "LEAVE water"] {
      expect send("ann", line) == "ERR over there is no water left"
    }

    expect send("ann", "MORE 20g water") == "OK 4"
    expect receive("di") == "CUE 4 MORE water: 10g on the scale, total 160g on the scale"
    expect send("ann", "END") == "OK"
    expect receive("di") == "END"
  })
}

test "a fetched ingredient never joins the list, even after a restart" {
  with_broker(() => {
    join = "JOIN flan 8 us 1cup 1/4cup"
    sign_in("ann", "ann")
    send_all("ann", ["NEW flan 4", "INGREDIENT eggs 2", "OPEN"])
    expect send("cy", join) == "OK\nLIST eggs: 4\nLIVE"
    send_all("ann", ["ADD all of eggs", "FETCH sugar 100g 1cup=200g | I forgot"])
    expect send("ann", "END") == "ERR unused first add the rest of sugar"
    send_all("ann", ["ADD 1/2 of sugar", "LEAVE sugar", "END"])

    cues = """
      CUE 1 ADD eggs: 4
      CUE 2 FETCH sugar: 1 x 1cup | I forgot
      CUE 3 ADD sugar: 2 x 1/4cup
      CUE 4 LEAVE sugar: 2 x 1/4cup, total 2 x 1/4cup
      END
      """
    expect receive("cy") == cues
    power_loss()
    start([])
    expect send("again", join) == "OK\nLIST eggs: 4\n{cues}"
  })
}

test "a change to the recipe needs a live show, can be sent again, and does nothing if refused" {
  with_broker(() => {
    out_of_place = ["MORE 30g flour", "LEAVE flour", "FETCH rice 1cup"]
    sign_in("ann", "ann")
    send_all("ann", ["NEW dough 4", "INGREDIENT flour 500g"])
    for line in out_of_place {
      expect send("ann", line) == "ERR stage the show isn't open yet"
    }

    send_all("ann", ["OPEN"])
    for _ in 0..2 {
      expect send("ann", "CUE 1 MORE 30g flour\nCUE 2 FETCH salt 1tsp\nCUE 3 LEAVE salt")
        == "OK 1\nOK 2\nOK 3"
    }

    for (line, code) in [
      ("CUE 1 MORE 40g flour", "number"),
      ("FETCH salt 1tsp", "exists"),
      ("MORE 1g rice", "missing"),
      ("LEAVE rice", "missing"),
      ("MORE 1cup flour", "bad"),
      ("MORE 1/2 of flour", "bad"),
      ("MORE rest of flour", "bad"),
      ("MORE 999471g flour", "bad"),
    ] {
      expect send("ann", line).starts_with("ERR {code} ")
    }

    heard = """
      OK
      LIST flour: 500g on the scale
      CUE 1 MORE flour: 30g on the scale, total 530g on the scale
      CUE 2 FETCH salt: 1 x 1tsp
      CUE 3 LEAVE salt: 1 x 1tsp, total nothing
      LIVE
      """
    expect send("di", "JOIN dough 4 metric scale=1g 1tsp") == heard
    expect send("ann", "MORE 999470g flour") == "OK 4"
    send_all("ann", ["LEAVE flour"])
    expect send("ann", "MORE 1g flour") == "ERR bad that would be too much flour in all"
    send_all("ann", ["END"])
    for line in out_of_place { expect send("ann", line) == "ERR stage the show has ended" }
  })
}

// Ann opens a show for four, with one ingredient.
fn open_rolls(ingredient: Str = "flour 500g") {
  sign_in("ann", "ann")
  send_all("ann", ["NEW rolls 4", "INGREDIENT {ingredient}", "OPEN"])
}

// The cues so far, for a cook who joins now.
fn cues_for(servings: Int, tools: Str = "metric scale=1g") -> List<Text> {
  heard = send("cook", "JOIN rolls {servings} {tools}")
  close("cook")
  heard.lines().filter(line => line.starts_with("CUE")).map(line => "{line}")
}

test "a fetched ingredient keeps its fills through an extra and a LEAVE" {
  with_broker(() => {
    open_rolls("eggs 2")
    send_all("ann", ["FETCH stock 3l", "ADD 1/4 of stock", "MORE 250ml stock", "LEAVE stock"])
    expect cues_for(4, "metric 1l 1tsp") == [
      "CUE 1 FETCH stock: 3 x 1l",
      "CUE 2 ADD stock: 3/4 x 1l",
      "CUE 3 MORE stock: 1/4 x 1l, total 3 x 1l + 1/4 x 1l",
      "CUE 4 LEAVE stock: 2 x 1l + 1/4 x 1l, total 1 x 1l",
    ]
  })
}

test "once all of an ingredient is left out, its total is just the extras" {
  with_broker(() => {
    open_rolls("flour 500g 1cup=125g")
    send_all("ann", ["LEAVE flour", "MORE 125g flour"])
    expect cues_for(8, "us 1cup 1/4cup") == [
      "CUE 1 LEAVE flour: 8 x 1cup, total nothing",
      "CUE 2 MORE flour: 2 x 1cup, total 2 x 1cup",
    ]
    expect cues_for(1) == [
      "CUE 1 LEAVE flour: 125g on the scale, total nothing",
      "CUE 2 MORE flour: 31g on the scale, total 31g on the scale",
    ]
  })
}

test "fetched ingredients come after the listed ones, in the order that they were fetched" {
  with_broker(() => {
    open_rolls("eggs 2")
    send_all("ann", ["FETCH salt 1tsp", "FETCH lemon 1", "MORE 1/2 lemon"])
    expect cues_for(4, "us 1tsp")[2] == "CUE 3 MORE lemon: 1/2, total 1-1/2"
    expect send("ann", "END") == "ERR unused first add the rest of eggs, salt, lemon"
  })
}

// Each remark, with what cooks with some numbers of servings read.
const remarks: [(Str, [(Int, Str)])] = [
  (
    `shape into {12} rolls`,
    [
      (1, "shape into 3 rolls"),
      (2, "shape into 6 rolls"),
      (4, "shape into 12 rolls"),
      (1_000, "shape into 3000 rolls"),
    ],
  ),
  (
    `trays {2}, cases {5}, tins {1}`,
    [(1, "trays 1, cases 1, tins 1"), (6, "trays 3, cases 8, tins 2")],
  ),
  (
    `it makes {1.5l}, or {1-1/2kg}`,
    [
      (1, "it makes 0.38l, or 0.38kg"),
      (4, "it makes 1.5l, or 1-1/2kg"),
      (8, "it makes 3l, or 3kg"),
      (30, "it makes 11l, or 11kg"),
    ],
  ),
  (`{0.01g}`, [(1, "0.01g")]),
  (
    `{rolls} {} {0} {1/2} {12 rolls} {3xyz} 12} {12`,
    [(2, `{rolls} {} {0} {1/2} {12 rolls} {3xyz} 12} {12`)],
  ),
  (`{6}-{8} crêpes {{12}}`, [(2, `3-4 crêpes {6}`)]),
  (`{25min} at {180C}`, [(1, "25min at 180C"), (4, "25min at 180C"), (1_000, "25min at 180C")]),
]

test "each cook reads a remark's figures for their own servings" {
  (remark, readings) = each(remarks)
  with_broker(() => {
    open_rolls()
    expect send("ann", "SAY {remark}") == "OK 1"
    for (servings, words) in readings { expect cues_for(servings) == ["CUE 1 SAY | {words}"] }
  })
}

test "a figure stays in the host's unit, and changes neither the list nor the cue" {
  with_broker(() => {
    open_rolls()
    expect send("di", "JOIN rolls 3 metric scale=1g") == "OK\nLIST flour: 375g on the scale\nLIVE"
    send_all("ann", [`ADD all of flour | that makes {850g} of dough`])
    expect receive("di") == "CUE 1 ADD flour: 375g on the scale | that makes 638g of dough"
    expect cues_for(3, "us scale=1/8oz")
      == ["CUE 1 ADD flour: 13-1/4oz on the scale | that makes 638g of dough"]
  })
}

test "any cue's note may have a figure" {
  with_broker(() => {
    open_rolls()
    for cue in ["MORE 20g flour", "LEAVE flour", "FETCH eggs 2", "TIME 25min", "HEAT 180C"] {
      send_all("ann", ["{cue} | for \{100g}"])
    }

    expect cues_for(2) == [
      "CUE 1 MORE flour: 10g on the scale, total 260g on the scale | for 50g",
      "CUE 2 LEAVE flour: 250g on the scale, total 10g on the scale | for 50g",
      "CUE 3 FETCH eggs: 1 | for 50g",
      "CUE 4 TIME 25min | for 50g",
      "CUE 5 HEAT 180C | for 50g",
    ]
  })
}

test "a cue with a figure can only be sent again with its braces, and survives a restart" {
  with_broker(() => {
    open_rolls()
    send_all("di", ["JOIN rolls 2 metric scale=1g"])
    for _ in 0..2 { expect send("ann", `CUE 1 SAY cut {8} slices`) == "OK 1" }

    expect send("ann", "CUE 1 SAY cut 8 slices").starts_with("ERR number ")
    expect receive("di") == "CUE 1 SAY | cut 4 slices"
    power_loss()
    start([])
    expect cues_for(2) == ["CUE 1 SAY | cut 4 slices"]
  })
}

test "a cue that would scale a time or a temperature is refused, and no cook hears it" {
  with_broker(() => {
    open_rolls()
    send_all("di", ["JOIN rolls 2 metric scale=1g"])
    for line in [
      `SAY bake {25} minutes at {180}C`,
      `SAY {20}-{25} Mins.`,
      `SAY {350}°F`,
      `SAY {90}s each side`,
      `ADD all of flour | {12} rolls, then a {10}-minute rest`,
    ] {
      expect send("ann", line)
        == "ERR bad a time or a temperature mustn't be scaled, so take the braces off"
    }

    expect receive("di") == ""
    expect send("ann", `ADD all of flour | {12} cookies, {25min} at {180C}`) == "OK 1"
    expect receive("di") == "CUE 1 ADD flour: 250g on the scale | 6 cookies, 25min at 180C"
    expect send("ann", `SAY {12} s'mores, {6} fèves, {4} mint leaves, {1/2} hour`) == "OK 2"
    expect receive("di") == `CUE 2 SAY | 6 s'mores, 3 fèves, 2 mint leaves, {1/2} hour`
  })
}

test "a time in braces is refused after the number and the stage, but before the ingredient" {
  with_broker(() => {
    open_rolls("eggs 2")
    expect send("ann", `CUE 2 SAY {5} min`) == "ERR number the next cue is number 1"
    for line in [`LEAVE rice | {5} min`, `FETCH rice 1cup | {5} min`] {
      expect send("ann", line)
        == "ERR bad a time or a temperature mustn't be scaled, so take the braces off"
    }

    expect send("ann", "FETCH rice 1cup\nLEAVE rice") == "OK 1\nOK 2"
    expect send("ann", `LEAVE eggs | gas {4}, {20} to 25 minutes`) == "OK 3"
    expect cues_for(8, "us 1cup 1/4cup")[2]
      == "CUE 3 LEAVE eggs: 4, total nothing | gas 8, 40 to 25 minutes"
    send_all("ann", ["END"])
    expect send("ann", `SAY {5} min`) == "ERR stage the show has ended"
  })
}

test "a deleted show's cooks are told, and don't get the cues of a new one with its name" {
  with_broker(() => {
    open_pancakes()
    send_all("cy", [join_cy])
    replies = simulate(
      only: [],
      () => send(
        "ann",
        "DELETE pancakes\nNEW pancakes 2\nINGREDIENT oats 1cup\nOPEN\nADD all of oats",
      ),
    )
    expect replies == "OK\nOK\nOK\nOK\nOK 1"
    expect receive("cy") == "ERR missing the show has been deleted"
  })
}

test "cooks never hear a cue that wasn't saved" {
  with_broker(() => {
    open_pancakes()
    send_all("di", [join_di])
    set_disk_fault(:full)
    expect send("ann", "ADD 1/2 of flour\nSAY now bake it") == "BYE that may not have been saved"
    expect receive("di") == ""
  })
}

test "whatever fails, a confirmed or delivered cue is kept, and sending it again adds no flour" {
  with_broker(() => {
    open_pancakes()
    send_all("di", [join_di])
    (call, cue) = ("CUE 1 ADD 1/3 of flour", "CUE 1 ADD flour: 21g on the scale")
    (reply, heard) = simulate(() => (send("ann", call), receive("di")))

    sign_in("phone", "ann")
    resumed = send("phone", "RESUME pancakes")
    if reply == "OK 1" or heard.contains(cue) { expect resumed == "OK live 1" }
    expect send("phone", call) == "OK 1"
    expect send("again", join_di) == "OK\n{di_list}\n{cue}\nLIVE"
  })
}

type Host = ann | bo
type Dish = bread | buns | cake
type Order = start | add_third | add_rest | rise | repeat_first | end | delete
type Step = order(Host, Dish, Order) | power_cut
type Steps = List<Step> where it.size <= 24

// A show as README.md describes it. Its recipe is 900g of flour.
data PlainShow {
  host: Host,
  calls: List<Text> = [],
  cues: List<Text> = [],
  grams_left: Int = 900,
  has_ended: Bool = false,
}

fn PlainShow.publish(edit self, call: Str, cue: Str) -> (Text, Text) {
  if @has_ended { return (call, "ERR stage") }
  @calls.push(call)
  @cues.push("CUE {@calls.size} {cue}")
  (call, "OK {@calls.size}")
}

fn PlainShow.add(edit self, dose: Str, grams: Int) -> (Text, Text) {
  call = "ADD {dose} of flour"
  if @grams_left == 0 and not @has_ended { return (call, "ERR over") }
  if not @has_ended { @grams_left -= grams }
  @publish(call, "ADD flour: {2 * grams}g on the scale")
}

// Returns the line for an order from the show's own host, and how the reply should begin.
fn PlainShow.obey(edit self, order: Order) -> (Text, Text) {
  match order {
    :add_third => @add("1/3", 300)
    :add_rest => @add("rest", @grams_left)
    :rise => @publish("TIME 150min", "TIME 150min")
    :repeat_first => if @calls.first() is some(call) {
      ("CUE 1 {call}", "OK 1")
    } else {
      ("CUE 2 SAY hi", "ERR number")
    }
    :end if @has_ended => ("END", "ERR stage")
    :end if @grams_left > 0 => ("END", "ERR unused")
    :end => {
      @has_ended = true
      ("END", "OK")
    }
    :start | :delete => panic("that order isn't for one show")
  }
}

// What a cook with twice the host's servings is sent.
fn PlainShow.transcript(self) -> Text {
  lines: List<Text> = ["OK", "LIST flour: 1800g on the scale"]
  (lines + @cues + [if @has_ended { "END" } else { "LIVE" }]).join("\n")
}

fn give_order(edit shows: Map<Dish, PlainShow>, host: Host, dish: Dish, order: Order) {
  refusal = match shows.get(dish) {
    none => "ERR missing"
    some(show) if show.host != host => "ERR denied"
    else => ""
  }

  if order is :start {
    expect send(host.name, "NEW {dish.name} 2")
      .starts_with(if shows.has(dish) { "ERR exists" } else { "OK" })
    if shows.has(dish) { return }
    send_all(host.name, ["INGREDIENT flour 900g", "OPEN"])
    shows[dish] = PlainShow { host }
    return
  }

  command = if order is :delete { "DELETE" } else { "RESUME" }
  reply = send(host.name, "{command} {dish.name}")
  expect reply.starts_with(if refusal.is_empty() { "OK" } else { refusal })
  if not refusal.is_empty() { return }
  if order is :delete {
    shows.swap_remove(dish)
  } else if edit shows.get(dish) is some(show) {
    (line, expected) = show.obey(order)
    expect send(host.name, line).words().list().first_items(2).join(" ") == expected
  }
}

test "several hosts' shows agree with plain lists, through deletions and power cuts" (
  steps: Steps,
) {
  set_time_limit(120s)
  opening: List<Step> = [
    :order(:ann, :bread, :start),
    :order(:bo, :buns, :start),
    :order(:bo, :buns, :add_third),
  ]
  with_broker(() => {
    var shows = Map<Dish, PlainShow>()
    for host in Host.all { sign_in(host.name, host.name) }
    for step in opening + steps {
      match step {
        :order(host, dish, order) => give_order(edit shows, host, dish, order)
        :power_cut => {
          for host in Host.all { close(host.name) }
          power_loss()
          start([])
          for host in Host.all { sign_in(host.name, host.name) }
        }
      }

      for dish in Dish.all {
        expected =
          shows.get(dish)?.transcript() else "ERR missing there is no show called {dish.name}"
        expect send("cook", "JOIN {dish.name} 4 metric scale=1g") == expected
        close("cook")
      }
    }
  })
}
