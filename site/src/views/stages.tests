import test_tabs { css, open_tab }
import ../parts/part { Attribute }

with test_tabs

// The whole reason that the Decoder gives at each of these stages.
fn reasons(description: Str, stages: [Attribute]) -> List<Text> {
  tab = open_tab("/")
  tab.type("Try a description", description)
  stages.flat_map(stage => tab.texts(css(".stages [data-attribute={stage.name}] small")))
}

test "a stage says why a size is unread" {
  expect reasons(`HHCS 1" x 1/4" UNC GR5 ZP`, [:diameter, :length]) == [
    "The bolt would be shorter than it's wide, so the length may come first. Add “dia” to the first measure if it's the diameter, or else swap them.",
    "It can't be told from the diameter.",
  ]
  expect reasons("HHCS 3/4 x 16 GR5 ZP", [:spacing])
    == ["16 could be the spacing or the length. Add “TPI” or “long” to settle it."]
  expect reasons("HHCS 1/4-20 x 2 100/1000 GR5 ZP", [:length])
    == ["The fraction could be box and case counts. If it's a measure, write it as a decimal."]
  expect reasons("Pack of 4 3/8-16 x 1 HHCS GR5 ZP", [:diameter])
    == ["One of these numbers could be a count. A dash with no spaces joins a mixed number."]
  expect reasons(`HHCS 0,5" x 13 x 2 GR5 ZP`, [:diameter, :length]) == [
    "The comma could be a decimal point, or divide two numbers. A point or a space settles it.",
    "It depends on how the diameter is read.",
  ]
}

test "a stage says why a word is highlighted" {
  expect reasons("HEX LAG 3/8 x 4 COARSE STL ZP", [:spacing])
    == ["This screw cuts its own thread, so “coarse” or “fine” gives no spacing."]
  expect reasons("HHCS M10 x 30 FINE 8.8 ZP", [:spacing])
    == ["“fine” doesn't settle on one spacing that fits this size."]
  expect reasons("Torx flange screw M6x1x20 10.9 ZP", [:head])
    == ["With this drive, a flange may not be a hex flange. Add “hex” if it is one."]
  expect reasons("HHCS 1/4-20 x 1 SS BRASS PLN", [:material])
    == ["The line says brass and stainless steel, which disagree."]
}

test "a spacing that stands keeps its reason beside that of a highlighted word" {
  expect reasons("HHCS 1/4-28 UNC x 1", [:spacing]) == [
    "An inch thread is counted: 28 turns to the inch. “UNC” doesn't settle on one spacing that fits this size.",
  ]
}
