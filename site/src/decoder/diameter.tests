import ../parts/part { Part }
import ../parts/wording

fn diameter_of(description: Str) -> Text? {
  var line = Scan(description)
  wording.value(Part { thread: read(edit line) }, :diameter)
}

test "fractions and decimals are inches" {
  expect diameter_of(each("1/4-20", ".250-20", "0.25 x 1", "1/4 20", "¼\" dia", "diameter 1/4 in"))
    == "1/4 in"
  expect diameter_of(each("1-1/4-7", "1 1/4 x 4", "1.25-7", "1¼-7")) == "1-1/4 in"
  expect diameter_of("3/8 hex bolt, 2 inches long") == "3/8 in"
}

test "a gauge is found by its sign or by its context" {
  expect diameter_of(each("#10", "No. 10", "10-32", "10 x 24 x 1/2", "10 x 3/4", ".190-32"))
    == "#10"
  expect diameter_of("0-80") == "#0"
  expect diameter_of("00-90") == "#00"
  expect diameter_of("#2 phillips #8-32") == "#8"
}

test "the spacing tells a gauge from whole inches" {
  expect diameter_of("1-64") == "#1"
  expect diameter_of("1-8") == "1 in"
  expect diameter_of("4-40") == "#4"
  expect diameter_of("4-4") == "4 in"
}

test "a metric diameter is found by its M, its unit or its spacing" {
  expect diameter_of(each("M10", "m 10x30", "10mm x 30mm", "10-1.5", "10 x 1.5 x 30")) == "M10"
}

test "what could be either system isn't read" {
  expect diameter_of(each("4 x 40", "4 x 40 x 0.7", "6 x 20", "8 x 1.25", "1 x 4-1/2")) is none
}

test "other numbers aren't diameters" {
  expect diameter_of(each("18-8", "AB10-32", "1/2 in long", "x 1/2", "5-16", "1/0-20")) is none
  expect diameter_of(each("18-8 1/4-20", "304 1/4-20")) == "1/4 in"
}
