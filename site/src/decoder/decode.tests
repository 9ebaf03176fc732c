import ../parts/wording
import ./helpers { part_of, trade, uniform, verdict }

test "shorthand and plain English give the same attributes" {
  written = each(
    "HHCS 1/4-20 x 1 SS",
    "Stainless hex bolt, 1/4 inch diameter, 20 threads per inch, 1 inch long",
    "SCREW,CAP,HEX HD,.250-20X1.00,S/S",
    "1/4 UNC x 1\" hex head stainless steel",
  )
  expect uniform(written) == "1/4-20 x 1 in, hex head, stainless steel, ? finish"
  expect verdict(written, "HHCS 1/4-20 x 1 SS") == :possible
  expect verdict("{written}, plain", "HHCS 1/4-20 x 1 SS PLN") == :identical
}

test "the system is known even where the diameter isn't" {
  expect verdict(each("hex bolt UNC", "hex bolt 20 TPI"), each("M6 hex", "metric hex"))
    == :different
}

test "details keep parts apart" {
  bolt = "HHCS 1/4-20 x 1 STL ZP"
  expect verdict("{bolt} GR5", "{bolt} GR8") == :different
  expect verdict(bolt, "{bolt} {each("LH", "GR5", "XYZ", "?")}") == :possible
  expect verdict("{bolt} LH serrated", "{bolt} SERR left-hand") == :identical
}

test "a line that says less about a detail is still a possible match" {
  expect verdict("DIN 933 M6x1x20 A2-70 PLN", "DIN 933 M6x1x20 A2 PLN") == :possible
  expect verdict("SHCS M6x1x20 alloy steel BO", "SHCS M6x1x20 12.9 BO") == :possible
}

test "leftovers are kept as they were written" {
  expect part_of("Acme HHCS 1/4-20x1 qq-17/b - grün").doubts == ["Acme", "qq-17/b", "grün"]
}

const fragments: List<Text> = [
  "M", "6", "1", "10", "20", "32", "1/4", "1/2", ".25", "1.25", "-", "-", "x", " x ", " ", " ", ",",
  "#", "\"", "mm", "TPI", "P", "LG", "dia", "UNC", "fine", "HHCS", "pan", "SS", "GR", "5", "½", "0",
  "99999", "18/8", "18/10", "304", "8/32", "10/24", "Type", "A325", "A", "(", ")", "allen",
  "flange", "zinc", "aluminum", "flake", "3/4", "16", "pitch ", "1,25", "W", "/", "drive:", "hex",
  "100/1000", "lag",
]

type Pick = Int where 0 <= it < 1000

test "the pieces of any jumble spell it out again" (picks: List<Pick>, tail: Text) {
  description = picks.map(pick => fragments[pick % fragments.size]).join("") + tail
  reading = decode(description, trade)
  expect reading.pieces.map(piece => piece.text).join("") == description
  expect reading.pieces.all(piece => piece.role != :hidden)
  expect not wording.describe(reading.part).is_empty()
}

// Each is an inch thread, the same in decimals, and the nearest metric thread.
const lookalikes: List<(Text, Text, Text)> = [
  ("#4-40", ".112-40", "M3x0.6"),
  ("10-32", "0.190-32", "M5x0.8"),
  ("1/4-20", ".250-20", "M6.35x1.27"),
  ("5/16-18", ".3125-18", "M8x1.25"),
  ("1-8", "1.000-8", "25.4mm-3.175"),
  ("1-1/4-7", "1.25-7", "M33x3.5"),
]

type Sixteenths = Int where 1 <= it <= 200

test "decimals match fractions, and metric lookalikes don't" (pick: Pick, length: Sixteenths) {
  (inch, decimal, metric) = lookalikes[pick % lookalikes.size]
  (whole, rest) = (length / 16, length % 16)
  as_fraction = if rest == 0 {
    "{whole}"
  } else if whole == 0 {
    "{rest}/16"
  } else {
    "{whole} {rest}/16"
  }

  as_decimal = "{whole}.{(rest * 625).zero_pad(4)}"
  bolt = "HHCS {inch} x {as_fraction} GR5 ZP"
  expect verdict(bolt, "Zinc grade 5 hex bolt, {decimal} x {as_decimal}") == :identical
  expect verdict(bolt, "HHCS {metric} x {as_decimal} in GR5 ZP") == :different
  expect verdict(bolt, "HHCS {inch} x {as_decimal}1 GR5 ZP") == :different
  expect verdict(bolt, uniform(bolt)) == :identical
}
