// Plays a show to one cook with no connection, from the host's lines to the cook's.
import ./cook { Cook }
import ./cue { Cue }
import ./recipe { Servings }
import ./requests
import ./samples { ingredient_of }
import ./show { Show }

// Each ingredient is in the words that follow INGREDIENT.
pub fn open_show(ingredients: [Text], servings: Servings = 4) -> Show {
  var show = Show("dinner", "ann", servings)
  for words in ingredients { show.add_ingredient(ingredient_of(words)) }

  show.open()
  show
}

pub fn publish(edit show: Show, line: Str) -> Cue {
  :change(:publish(call, _)) = requests.parse_host_command(line) else panic("not a cue")
  show.publish(call)
}

// `joining` is the end of the cook's JOIN line.
pub fn join(show: Show, joining: Str) -> Cook {
  :join(_, kitchen) = requests.parse_greeting("JOIN dinner {joining}") else panic("not a cook")
  Cook(kitchen, show.recipe)
}

// Publishes a host's line, and returns the line that the cook gets.
pub fn relay(edit show: Show, edit cook: Cook, line: Str) -> Text {
  cue = publish(edit show, line)
  instruction = cook.follow(cue.action)
  cook.cue_line(
    show.cue_count,
    instruction,
    cue.note_for(cook.host_servings, cook.kitchen.servings),
  )
}

// Plays a show for four with one ingredient, and returns the amounts in a cook's list and cues.
pub fn play_cues(host_amount: Str, lines: [Text], joining: Str) -> List<Text> {
  var show = open_show(["food {host_amount}"]), cook = join(show, joining)
  var sent = cook.list_lines()
  for line in lines { sent += relay(edit show, edit cook, line) }

  sent.lines().map(line => "{line.cut_text(": ").1 else panic("no amount")}")
}

// Plays only ADDs. Each dose is what comes between that word and the name.
pub fn play(host_amount: Str, doses: [Str], joining: Str) -> List<Text> {
  play_cues(host_amount, doses.map(dose => "ADD {dose} food"), joining)
}
