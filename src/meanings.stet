// What a client's words mean, as README.md gives it. The parsers claim that whatever they accept is
// read this way. Which lines they accept is only tested.
part of requests

spec fn is_greeting(words: [Str], greeting: Greeting) -> Bool {
  match (words, greeting) {
    (["HOST", word], :host(token)) => token == word
    (["JOIN", word, servings, units, ..], :join(show, kitchen)) =>
      show == word and is_kitchen(servings, units, words[4..], kitchen)
    else => false
  }
}

spec fn is_kitchen(servings: Str, units: Str, tools: [Str], kitchen: Kitchen) -> Bool {
  servings.parse_digits(10) == kitchen.servings
    and units == kitchen.system.name
    and kitchen.tools.size == tools.size
    and every at, tool in kitchen.tools { is_tool(tools[at], tool) }
}

spec fn is_tool(word: [u8], tool: Measure) -> Bool {
  if word.strip_prefix("scale=") is some(step) {
    return tool.kind is :scale and is_quantity(step, tool.size)
  }

  tool.kind is :scoop and is_quantity(word, tool.size)
}

spec fn is_quantity(word: [u8], quantity: Quantity) -> Bool {
  quantity.unit.spells(word, quantity.ticks)
}

spec fn is_command(words: [Str], command: HostCommand) -> Bool {
  match (words, command) {
    (["NEW", word, digits], :new(name, servings)) =>
      name == word and digits.parse_digits(10) == servings
    (["RESUME", word], :resume(name)) | (["DELETE", word], :delete(name)) => name == word
    (["INGREDIENT", name, amount, ..], :change(:add_ingredient(ingredient))) =>
      is_ingredient(name, amount, words[3..], ingredient)
    (["OPEN"], :change(:open)) | (["END"], :change(:end)) => true
    (["CUE", digits, ..], :change(:publish(call, some(number)))) =>
      digits.parse_digits(10) == number and is_call(words[2..], call)
    (_, :change(:publish(call, none))) => is_call(words, call)
    else => false
  }
}

spec fn is_ingredient(name: Str, amount: Str, detail: [Str], ingredient: Ingredient) -> Bool {
  ingredient.name == name
    and is_quantity(amount, ingredient.amount)
    and is_detail(detail, ingredient)
}

spec fn is_detail(words: [Str], ingredient: Ingredient) -> Bool {
  is_whole = ingredient.cut == quantity.Unit.piece.ticks
  match (words, ingredient.density) {
    ([], none) => is_whole
    ([word], none) =>
      word.strip_prefix("cut=") is some(part) and quantity.Unit.piece.spells(part, ingredient.cut)
    ([word], some(density)) => is_whole
      and word.cut('=') is (volume, some(weight))
      and is_amount(volume, :volume, density.volume)
      and is_amount(weight, :weight, density.weight)
    else => false
  }
}

spec fn is_amount(word: [u8], dimension: quantity.Dimension, ticks: Int) -> Bool {
  any unit: quantity.Unit { unit.dimension == dimension and unit.spells(word, ticks) }
}

spec fn is_call(words: [Str], call: Call) -> Bool {
  if words is ["SAY", ..] { return call.direction is :say }
  is_direction(words[..(words.find_where(word => word == "|") else words.size)], call.direction)
}

spec fn is_direction(words: [Str], direction: Direction) -> Bool {
  match (words, direction) {
    (["ADD", word, "of", name], :add(ingredient, dose)) =>
      ingredient == name and is_dose(word, dose)
    (["ADD", word, name], :add(ingredient, :amount(amount))) =>
      ingredient == name and is_quantity(word, amount)
    (["MORE", word, "of", name], :more(ingredient, amount)) =>
      ingredient == name and is_dose(word, :amount(amount))
    (["MORE", word, name], :more(ingredient, amount)) =>
      ingredient == name and is_quantity(word, amount)
    (["LEAVE", name], :leave(ingredient)) => ingredient == name
    (["FETCH", name, amount, ..], :fetch(ingredient)) =>
      is_ingredient(name, amount, words[3..], ingredient)
    (["TIME", word], :time(time)) => time.is_written_as(word)
    (["HEAT", word], :heat(temperature)) => temperature.is_written_as(word)
    else => false
  }
}

spec fn is_dose(word: [u8], dose: Dose) -> Bool {
  match dose {
    :rest => word == "rest"
    :share(share) if word == "all" => share.top == share.bottom
    :share(share) => fraction.spells(word, share.top, share.bottom)
      and means_a_share(word, share.top, share.bottom)
    :amount(amount) => is_quantity(word, amount)
      and not (amount.unit is :piece and means_a_share(word, amount.ticks, amount.unit.ticks))
  }
}

// Before `of`, a person takes 0.5, 1/2 and 2/2 for shares, but 1 and 1-1/2 for counts.
spec fn means_a_share(word: [u8], top: Int, bottom: Int) -> Bool {
  top < bottom or (top == bottom and word.has('/'))
}
