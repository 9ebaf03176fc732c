// Which number a label such as "length" or "pitch" belongs to.
import ./helpers { reading }

test "a label between two numbers goes with the one that has no other" {
  expect reading(each("25 mm length, 8 mm dia", "25 mm length 8 mm dia")) == "M8-? x 25 mm"
  expect reading(`1/4" LENGTH 5/8-11`) == "5/8-11 x 1/4 in"
  expect reading("M24 length 4mm pitch 3") == "M24-3 x 4 mm"
  expect reading(`1 gauge; 2-1/2" LG; TPI: 64`) == "#1-64 x 2-1/2 in"
  expect reading("0.125 INCH LENGTH 5/40") == "#5-40 x 1/8 in"
}

test "a label isn't taken from its number by a grade, or by a number that needs none" {
  expect reading("1/4 dia 304 length 2 in UNC") == "1/4-20 x 2 in"
  expect reading(each(`1/4" dia 1"`, `DIA,1/4",LENGTH,1"`)) == "1/4-? x 1 in"
}

test "a number that's called a spacing isn't the diameter, or a piece of it" {
  expect reading(each("pitch 0.8, M5, 20mm long", "0.8 mm pitch, M5, 20mm long"))
    == "M5-0.8 x 20 mm"
  expect reading("0.5 pitch, 20 mm long") == "M?-0.5 x 20 mm"
  expect reading(each("TPI: 16 - .375 x 1", `TPI: 16 3/8" DIA 1" LENGTH`)) == "3/8-16 x 1 in"
  expect reading(each("thread pitch: 10-32 x 1", "pitch 10/32 x 1")) == "#10-32 x 1 in [pitch]"
}

test "a spacing's label doesn't reach the number before" {
  expect reading(`316 TPI: 28 1/4" X 1-1/2`) == "1/4-28 x 1-1/2 in"
  expect reading("M8x5,1 mm pitch") == "M8-1 x 5 mm"
  expect reading("M10x1,5 mm pitch") == "M10-1.5 x ?"
}

expect reading("M36, 4 mm length") == "M36-? x 4 mm"

test "a label or a diameter isn't lost to a number that can't use it" {
  expect reading(each(`1/4-20 TPI 1"`, `1" Ø1/4-20`, ".250 TPI 20 x 1 LG", "1/4 20 LENGTH,1"))
    == "1/4-20 x 1 in"
  expect reading(each(`1/4-20 TPI 12 1/2"`, `1/4 x 20 TPI 12 1/2"`)) == "1/4-20 x 12-1/2 in"
  expect reading(each("M3x0.5 pitch 6mm", "3mm pitch 0.5 x 6 LG")) == "M3-0.5 x 6 mm"
  expect reading(`12 1/2" .250-32`) == "1/4-32 x 12-1/2 in"
  expect reading(`1", 8-1.25`) == "M8-1.25 x 25.4 mm"
}

test "a labeled pitch between a metric diameter and an x isn't the diameter" {
  (across, pitch) = each(("2.5", "0.45"), ("5", "0.8"), ("8", "1.25"), ("10", "1.25"), ("16", "2"))
  written = pitch.replace(".", each(".", ",")) + each("", " mm")
  expect reading("M{across} pitch {written} x 30") == "M{across}-{pitch} x 30 mm"
}
