import ./quantity { Unit, tick_rate }
import ./reading
import ./samples { measures_of, quantity_of }

fn weighed(step: Str, count: Positive) -> Text {
  portion_text([Part { measure: measures_of(:scale, step)[0], count }])
}

expect weighed("0.001kg", 250) == "0.25kg on the scale"
expect weighed("0.01lb", 55) == "0.55lb on the scale"
expect weighed("1/16lb", 20) == "1-1/4lb on the scale"

test "each unit is the size that a cook takes it for" {
  word = "1{each(Unit.all).symbol}"
  expect quantity_of(word).ticks * (reading.one / tick_rate) == reading.size_of(word)
}

type Count = Int where 1 <= it <= 10_000

// The ways in which a cook might own or guess a size.
fn kinds_for(unit: Unit) -> List<Kind> {
  match unit.dimension {
    :volume => [:scoop] + if unit is :cup | :tbsp | :tsp { [] } else { [:eye] }
    :weight => [:scale, :eye]
    :count => [:piece]
  }
}

test "a portion in any unit reads back as its amount" (first: Count, second: Count) {
  for unit in Unit.all {
    for kind in kinds_for(unit) {
      for step in ["1", "5", "1/3", "1/4", "0.1", "0.01"] {
        word = "{step}{unit.symbol}"
        measure = measures_of(kind, word)[0]
        text = portion_text([Part { measure, count: first }, Part { measure, count: second }])
        tool = if kind is :scale { "scale={word}" } else { measure.size.text_of(1) }
        expect reading.read_parts(text, [tool]) == (first + second) * reading.size_of(word)
      }
    }
  }
}

test "a fill of a scoop in any unit reads back as its amount" {
  word = "{each("1", "5", "1/3", "1/4")}{each("ml", "l", "tsp", "tbsp", "floz", "cup")}"
  measures = with_fills(measures_of(:scoop, word))
  tool = measures[0].size.text_of(1)
  text = portion_text(measures.reversed().map(measure => Part { measure, count: 1 }))
  expect text == "1 x {tool} + 3/4 x {tool} + 1/2 x {tool} + 1/4 x {tool}"
  expect 2 * reading.read_parts(text, [tool]) == 5 * reading.size_of(word)
}
