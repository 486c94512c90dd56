expect Time.parse("90s")?.text() == "90s"
expect Time.parse("1-1/2h")?.text() == "90min"
expect Time.parse("120min")?.text() == "2h"

expect Temperature.parse("180C")?.in_system(:us).text() == "356F"
expect Temperature.parse("350F")?.in_system(:metric).text() == "177C"
expect Temperature.parse("-18C")?.in_system(:us).text() == "0F"
expect Temperature.parse("-40F")?.in_system(:metric).text() == "-40C"

test "a time needs a unit, and is from a second to a year" {
  expect Time.parse(each("25", "min", "0s", "0.5s", "-1h", "8761h", "5g")) is none
}

test "a temperature needs a scale, and has to be possible" {
  expect Temperature.parse(each("180", "C", "180K", "1.5C", "-274C", "-460F", "2001F")) is none
}
