// A W is passed over only in "W/". By itself it may mean Whitworth, or a washer.
import random
import test_tabs { role }
import ../catalog
import ../parts/part { Part }
import ../suppliers
import ../views/helpers as page { details, groups, highlighted, open_with, statuses }
import ./decode { decode }
import ./dictionary { Dictionary, Term }
import ./helpers { parts_per_seed, trade }
import ./trade_terms

test "no letter by itself is passed over" {
  letter = each("ABCDEFGHIJKLMNOPQRSTUVWXYZ".char_list())
  line = "HHCS 1/4-20 x 1 STL ZP{each(" ", ", ", " W/", " w/ ")}{letter}"
  expect decode(line, trade).part.doubts == ["{letter}"]
}

test "a W is a word like any other, but with a slash it changes nothing" (seed: u64) {
  var rng = random.new(seed), misread = List<Text>()
  taught = Dictionary(trade_terms.all + [Term { phrase: "W", facts: [:feature("Whitworth")] }])
  for _ in 0..parts_per_seed / 2 {
    fastener = catalog.Fastener { ..catalog.draw(edit rng), feature: none }
    (known, meant) = (suppliers.word(edit rng, fastener, none, :chained).text, fastener.part())
    before_digit = if known[0].is_digit() { "|W*" } else { "" }
    lone = catalog.one_of(edit rng, "W *|W-*|W /*|W, *|* W|* W/W|* (W){before_digit}")
    slashed = catalog.one_of(edit rng, "W/*|w/ *|* W/")
    for (form, untaught_part, taught_part) in [
      (lone, Part { ..meant, doubts: ["W"] }, Part { ..meant, feature: "Whitworth" }),
      (slashed, meant, meant),
    ] {
      text = form.replace("*", known)
      if (decode(text, trade).part, decode(text, taught).part) != (untaught_part, taught_part) {
        misread.push(text)
      }
    }
  }

  expect misread == []
}

test "a Whitworth bolt isn't grouped with a unified one" with test_tabs {
  tab = open_with(["HEX BOLT W3/8-16 x 1 STL ZP", "HHCS 3/8-16 x 1 STL ZP"])
  expect groups(tab) == []
  expect highlighted(tab) == ["W"]
  expect details(tab, 1)
    == ["3/8-16 x 1 in, hex head, steel, zinc finish, [unread: W]", "Line 2 · Confirm “W”"]
}

test "a bolt with a washer isn't grouped with the bare one, and teaching W leaves W/ alone"
    with test_tabs {
  tab = open_with(["ZP W/W", "ZP", "W/ZINC", "W/ ZINC"].map(it => "HHCS M8x1.25x20 8.8 {it}"))
  expect highlighted(tab) == ["W"]
  expect statuses(tab) == ["Possible match", "Group 1", "Group 1", "Group 1"]

  tab.click("Teach W")
  tab.type("Stands for", "Whitworth")
  tab.click(role(:option, "Feature: whitworth (new)"))
  tab.click("Save term")
  expect statuses(tab) == ["Possible match", "Group 1", "Group 1", "Group 1"]
  expect groups(tab) == ["M8-1.25 x 20 mm, hex head, class 8.8 steel, zinc finish"]
  expect details(tab, 1)[0] == "M8-1.25 x 20 mm, hex head, class 8.8 steel, zinc finish, whitworth"
}
