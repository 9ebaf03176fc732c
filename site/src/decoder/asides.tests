// Measures of something else, such as the thread's length, the head or a tool.
import random
import test_tabs
import ../catalog
import ../parts/part { Attribute, Part }
import ../parts/wording
import ../suppliers { Style }
import ../views/helpers as page { details, groups, highlighted, open_with }
import ./decode { decode }
import ./helpers { part_of, parts_per_seed, reading, trade }
import ./trade_terms

test "a measure of the thread or the head isn't the bolt's" {
  expect reading(`1/4-20, thread length: 3/4"`) == `1/4-20 x ? [length] [3/4"]`
  expect reading(`1/2-13, thread length 1", length 4"`) == `1/2-13 x 4 in [length] [1"]`
  expect reading("M6x1 drive size 5mm") == "M6-1 x ? [5mm]"
  expect reading("SHCS, head dia 10mm, 20 mm long") == "?-? x 20 mm [dia] [10mm]"
}

test "a measure of something else is highlighted, and neither fills a gap nor changes a size" (
  seed: u64,
) {
  var rng = random.new(seed), misread = List<Text>()
  for _ in 0..parts_per_seed {
    (fastener, gap) = (catalog.draw(edit rng), catalog.draw_gap(edit rng))
    style = catalog.pick(edit rng, [Style.chained, :labeled, :mixed])
    known = suppliers.word(edit rng, fastener, gap, style)
    if known.clarity != :clear { continue }
    other = catalog.one_of(
      edit rng,
      "thread length _|THD LEN: _|_ thread length|_ THD LG|head dia _|head diameter: _|head size _|head _|drive _|drive size _",
    ).replace("_", catalog.one_of(edit rng, `3/4"|1 1/2 in|.4375"|5mm|13 mm`))
    text = catalog.pick(edit rng, ["{other}, {known.text}", "{known.text}, {other}"])
    found = decode(text, trade).part
    if (Part { ..found, doubts: [] }) != fastener.part(gap) or found.doubts.is_empty() {
      misread.push("{text} is {wording.describe(found)}")
    }
  }

  expect misread == []
}

test "a wrench size isn't taken for the length" {
  expect part_of(each("1/4-20 7/16\" hex SS PLN", "M8x1.25 13mm head")).length is none
}

test "a measure before a tool, or alone in brackets, isn't the length" {
  expect reading("HHCS 1/4-20 (6mm) GR5 ZP") == "1/4-20 x ? [6mm]"
  expect reading("1/4-20 7/16 wrench") == "1/4-20 x ? [7/16] [wrench]"
  expect reading("M6x1, 5mm allen, 20mm") == "M6-1 x 20 mm [5mm]"
}

test "a length is still read beside a tool or in brackets, if it's marked as one" {
  expect reading("SHCS M6x1 x 20mm allen 12.9 black oxide") == "M6-1 x 20 mm"
  expect reading(each("M6x1 length 20mm torx", "M6x1 20mm, torx", "M6x1 20mm socket head"))
    == "M6-1 x 20 mm"
  expect reading(each(`HHCS 1/4-20 (1" long) GR5 ZP`, `1/4-20 x (1")`, `1/4-20 (1", zinc)`))
    == "1/4-20 x 1 in"
}

test "a tool's size, or a measure in brackets, is left over and is never the length" (seed: u64) {
  var rng = random.new(seed), misread = List<Text>()
  drives = trade_terms.all.filter(term => term.facts is [:drive(_)]).map(term => term.phrase)
  for _ in 0..parts_per_seed {
    fastener = catalog.draw(edit rng)
    gap: Attribute? = if rng.chance(0.7) { :length } else { none }
    known = suppliers.word(edit rng, fastener, gap, :chained).text
    size = catalog.one_of(edit rng, `3/16"|1 1/2"|1-1/8 in|7/16 in.|.4375 inch|½"|5mm|13 mm`)
    aside = if rng.chance(0.5) {
      "{size} {catalog.pick(edit rng, drives + ["wrench"])}"
    } else {
      catalog.one_of(edit rng, "(_)|( _ )|[_]").replace("_", size)
    }

    text = "{known}, {aside}"
    found = decode(text, trade).part
    if wording.size(found) != wording.size(fastener.part(gap)) or found.doubts.is_empty() {
      misread.push("{text} is {wording.describe(found)}")
    }
  }

  expect misread == []
}

test "the size of an allen key doesn't put a screw in a group" with test_tabs {
  tab = open_with(["SHCS M6x1, 5mm allen 12.9 black oxide", "SHCS M6x1x5 12.9 black oxide"])
  expect groups(tab) == []
  expect highlighted(tab) == ["5mm"]
  expect tab.is_visible("Teach 5mm")
  expect details(tab, 1) == [
    "M6-1 x ?, socket head, class 12.9 alloy steel, black oxide finish, hex socket drive, [unread: 5mm]",
    "Line 2 · Confirm length, “5mm”",
  ]
}
