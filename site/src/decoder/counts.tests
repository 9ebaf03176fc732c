// Box, case and pack counts beside a size.
import random
import test_tabs { css }
import ../catalog
import ../parts/exact
import ../parts/wording
import ../views/helpers as page { cells_under, details, groups, highlighted, open_with }
import ./decode { decode }
import ./helpers { is_held_open, names_of, parts_per_seed, reading, trade }

test "counts are no piece of a size" {
  expect reading("1/4-20 x 2 50/600") == "1/4-20 x ? [2 50/600]"
  expect reading("1/4-20 100/1000") == "1/4-20 x ? [100/1000]"
  expect reading("2-4 50/100") == "2-? x ? [4 50/100]"
  expect reading("2 100/1000 x 4") == "?-? x 4 in [2 100/1000]"
  expect reading("pack 4 3/8-16 x 1") == "?-? x 1 in [pack] [4 3/8] [16]"
  expect reading("2 1/2-13 x 4 UNC") == "?-? x ? [2 1/2] [13] [4 UNC]"
}

test "a size is still read if nothing beside it could join it as a count" {
  expect reading("1/4-20 x 2-100/1000") == "1/4-20 x 2.1 in"
  for size in [`x 2" `, "x 2, ", "x 2 GR 5 ", "x 2.0 "] {
    expect reading("1/4-20 {size}100/1000") == "1/4-20 x 2 in [100/1000]"
  }

  expect reading(each("4-3/8-16 x 6", "4⅜-16 x 6", "4 3/8 dia - 16 x 6")) == "4-3/8-? x 6 in [16]"
}

test "counts after a size join no group, and rule out no match" (seed: u64) {
  var rng = random.new(seed), misread = List<Text>()
  for _ in 0..parts_per_seed {
    fastener = catalog.Fastener { ..catalog.draw(edit rng), feature: none }
    (meant, gap) = (fastener.part(), catalog.one_of(edit rng, " | - "))
    counts = "{5 * rng.between(1, 100)}/{catalog.one_of(edit rng, "50|100|250|500|600|1000|2500")}"

    // Where there's no length, the counts follow the thread's last whole number.
    thread = wording.thread_size(meant)
    size = if thread.has('.') or rng.chance(0.7) {
      wording.size(meant).cut_last(' ').0
    } else {
      thread
    }

    text = "{size}{gap}{counts} {names_of(edit rng, fastener)}"
    found = decode(text, trade).part
    if not is_held_open(found, meant) { misread.push("{text} is {wording.size(found)}") }
  }

  expect misread == []
}

test "a count before a thread joins no group and rules out no match, unless they make a thread" {
  var misread = List<Text>()
  for thread in catalog.threadings {
    if thread.system != :inch or thread.gauge is not none or thread.diameter >= catalog.one {
      continue
    }

    diameter = exact.Exact { units: thread.diameter * (exact.scale / catalog.one) }
    written = "{diameter.as_fraction()}-{thread.spacing / catalog.one}"
    for count in 1..=12 {
      // Real threads have up to 32 turns along a length of one diameter, as 1-1/4-20 has.
      across = count * catalog.one + thread.diameter
      if across * thread.spacing <= 32 * catalog.one * catalog.one { continue }
      for ending in [" x 1", " x 4", " x 4 UNC", " x 4 UNF", `, 6" long`, ""] {
        meant = decode("HHCS {written}{ending}", trade).part
        for gap in [" ", " - "] {
          text = "HHCS pack of {count}{gap}{written}{ending}"
          found = decode(text, trade).part
          if not is_held_open(found, meant) { misread.push("{text} is {wording.size(found)}") }
        }
      }
    }
  }

  expect misread == []
}

test "box and case counts aren't added to the length" with test_tabs {
  lengths = ["2 100/1000", "2", "2.1", "2 1/10", "2 5/8"]
  tab = open_with(lengths.map(length => "HHCS 1/4-20 x {length} GR5 ZP"))
  expect highlighted(tab) == ["2 100/1000"]
  expect details(tab, 1)[..3] == [
    "1/4-20 x ?, hex head, grade 5 steel, zinc finish, [unread: 2 100/1000]",
    "Line 2 · Confirm length, “2 100/1000”",
    "Line 3 · Confirm length, “2 100/1000”",
  ]
  expect groups(tab) == ["1/4-20 x 2.1 in, hex head, grade 5 steel, zinc finish"]
  expect tab.texts(css(".card .verdict")) == ["Group 1 · 2 lines"]
  expect details(tab, 5)[0] == "1/4-20 x 2-5/8 in, hex head, grade 5 steel, zinc finish"
}

test "a count before the thread isn't added to the diameter" with test_tabs {
  tab = open_with([
    "Pack of 4 3/8-16 x 1 HHCS GR5 ZP",
    "HHCS SAE 5 3/8-16 X 1 ZP",
    "HHCS 3/8-16 x 1 GR5 ZP",
    "HHCS 1 1/4-7 x 3 GR5 ZP",
    "HHCS 1-1/4-7 x 3 GR5 ZP",
  ])
  expect cells_under(tab, "Thread") == ["?-?", "?-?", "3/8-16", "1-1/4-7", "1-1/4-7"]
  expect highlighted(tab) == ["Pack", "of", "4 3/8", "16", "5 3/8", "16"]
  expect details(tab, 3)[1..].map(it => it.first_chars(6)) == ["Line 1", "Line 2"]
  expect groups(tab) == ["1-1/4-7 x 3 in, hex head, grade 5 steel, zinc finish"]
}
