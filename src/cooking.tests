expect Time.parse("90s")?.text() == "90s"
expect Time.parse("1-1/2h")?.text() == "90min"
expect Time.parse("120min")?.text() == "2h"
expect Time.parse("150min")?.text() == "150min"
expect Time.parse("7201s")?.text() == "7201s"
expect Time.parse("8760h")?.text() == "8760h"

expect Temperature.parse("180C")?.in_system(:us).text() == "356F"
expect Temperature.parse("350F")?.in_system(:metric).text() == "177C"
expect Temperature.parse("-18C")?.in_system(:us).text() == "0F"
expect Temperature.parse("-40F")?.in_system(:metric).text() == "-40C"

test "a time needs a unit, and is from a second to a year" {
  expect Time.parse(each("25", "min", "0s", "0.5s", "-1h", "8761h", "5g")) is none
}

test "a temperature needs a scale, and has to be possible" {
  expect Temperature.parse(each("180", "C", "180K", "1.5C", "-274C", "-460F", "2001F")) is none
}

type Count = Int where 1 <= it <= 8_760
type Degrees = Int where -273 <= it <= 2_000

test "any usual time is accepted" (count: Count) {
  for (symbol, seconds) in [("s", 1), ("min", 60), ("h", 3_600)] {
    expect Time.parse("{count}{symbol}")?.seconds == count * seconds
  }
}

test "any usual temperature is accepted" (degrees: Degrees) {
  expect Temperature.parse("{degrees}C") == Temperature { degrees, system: :metric }
  expect Temperature.parse("{degrees}F") == Temperature { degrees, system: :us }
}
