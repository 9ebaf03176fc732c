import ../parts/part { Part }
import ../parts/wording
import ./helpers { reading }

fn diameter_of(description: Str) -> Text? {
  var line = Scan(description)
  wording.value(Part { thread: read(edit line) }, :diameter)
}

test "fractions and decimals are inches" {
  expect diameter_of(each("1/4-20", ".250-20", "0.25 x 1", "1/4 20", "¼\" dia", "diameter 1/4 in"))
    == "1/4 in"
  expect diameter_of(each("1-1/4-7", "1 1/4 x 4", "1.25-7", "1¼-7")) == "1-1/4 in"
  expect diameter_of("3/8 hex bolt, 2 inches long") == "3/8 in"
}

test "a gauge is found by its sign or by its context" {
  expect diameter_of(each("#10", "No. 10", "10-32", "10 x 24 x 1/2", "10 x 3/4", ".190-32"))
    == "#10"
  expect diameter_of("0-80") == "#0"
  expect diameter_of("00-90") == "#00"
  expect diameter_of("#2 phillips #8-32") == "#8"
}

test "the spacing tells a gauge from whole inches" {
  expect diameter_of("1-64") == "#1"
  expect diameter_of("1-8") == "1 in"
  expect diameter_of("4-40") == "#4"
  expect diameter_of("4-4") == "4 in"
}

test "a metric diameter is found by its M, its unit or its spacing" {
  expect diameter_of(each("M10", "m 10x30", "10mm x 30mm", "10-1.5", "10 x 1.5 x 30")) == "M10"
}

test "what could be either system isn't read" {
  expect diameter_of(each("4 x 40", "4 x 40 x 0.7", "6 x 20", "8 x 1.25", "1 x 4-1/2")) is none
}

test "other numbers aren't diameters" {
  expect diameter_of(each("18-8", "AB10-32", "1/2 in long", "x 1/2", "5-16", "1/0-20")) is none
  expect diameter_of(each("18-8 1/4-20", "304 1/4-20")) == "1/4 in"
}

test "a spacing that follows its diameter across a space isn't the diameter" {
  expect reading(each("M3 0.5 x 16", "3mm 0.5x16", "M3 0.5-16 mm")) == "M3-0.5 x 16 mm"
  expect reading("1/2 in 13 x 1/2") == "1/2-13 x 1/2 in"
  expect reading("4 0.7 x 8 mm") == "?-? x 8 mm [4] [0.7]"
  expect reading("1.250 7 x 1/8") == "?-? x 1/8 in [1.250] [7]"
  expect reading(each(`1" 10-32`, `1" 10 UNF`)) == "#10-32 x 1 in"
}

test "a spacing and a length with a dash between them aren't a thread" {
  expect reading("#10 24 - 3.000") == "#10-24 x ? [3.000]"
  expect reading("6mm 1-8") == "M6-1 x ? [8]"
  expect reading("1/2in 20 - 2.500") == "1/2-20 x ? [2.500]"
  expect reading(each(`1" 8-32`, `1" 8 UNC`)) == "#8-32 x 1 in"
}

test "a small metric screw with no M isn't inches across" {
  expect reading("4-0.7 x 18") == "M4-0.7 x 18 mm"
  expect reading("5-0.8 x 20") == "M5-0.8 x 20 mm"
  expect reading("6-1 x 16mm") == "?-? x 16 mm [6-1]"
}
