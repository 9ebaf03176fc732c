// A length that may come before the diameter.
import random
import test_tabs { css }
import ../catalog
import ../parts/matching
import ../parts/part { Part }
import ../parts/wording
import ../suppliers
import ../views/helpers as page { details, groups, highlighted, open_with }
import ./decode { decode }
import ./helpers { is_held_open, names_of, parts_per_seed, reading, trade }

test "two measures that would make a bolt shorter than it's wide aren't read" {
  expect reading(`HHCS 1" x 1/4-20 GR5 ZP`) == `?-? x ? [1" x 1/4] [20]`
  expect reading("30mm x 8mm dia HHCS 8.8 ZP") == "M?-? x ? [30mm x 8mm] [dia]"
  expect reading("1/4 x 3/16 UNC") == "?-? x ? [1/4 x 3/16]"
  expect reading("10 x 1/8") == "?-? x ? [10 x 1/8]"
  expect reading(`1" x 1/4", 20 TPI`) == `?-20 x ? [1" x 1/4"]`
  expect reading(`8" x 1/2" UNC`) == `?-? x ? [8" x 1/2"]`
  expect reading("30mm x 6mm") == "M?-? x ? [30mm x 6mm]"
}

test "a bolt is read as written if it isn't that short, or if the order is settled" {
  expect reading("HHCS M6 x 5 coarse 8.8 ZP") == "M6-1 x 5 mm"
  expect reading(each("#10 x 1/8", "No. 10 x 1/8", "10 gauge x 1/8")) == "#10-? x 1/8 in"
  expect reading(`10/32" x 1/8"`) == "#10-32 x 1/8 in"
  expect reading(each(`dia 1 1/2" x 1/4"`, `1 1/2" x 1/4" length`)) == "1-1/2-? x 1/4 in"
  expect reading(each("1/4 x .25", "1/4 x 6.35mm")) == "1/4-? x 1/4 in"
  expect reading(each("30mm x 6mm pitch", "30mm x 6", "M30 x 6mm")) == "M30-6 x ?"
  expect reading("8mm x 0.75mm") == "M8-0.75 x ?"
  expect reading("16mm x 2mm") == "M16-2 x ?"
  expect reading("2 x 1/4") == "?-? x 1/4 in [2]"
}

test "a bolt with its length first joins no group, and is offered to its own part" (seed: u64) {
  var rng = random.new(seed), misread = List<Text>()
  for _ in 0..parts_per_seed {
    (fastener, other) = (catalog.draw(edit rng), catalog.draw(edit rng))
    (thread, meant) = (fastener.thread, fastener.part())
    if fastener.length <= thread.diameter { continue }

    // "16mm x 2mm" is also how an M16 and its pitch are written.
    is_like_a_pitch =
      16 * catalog.one <= fastener.length <= 20 * catalog.one and thread.diameter < 3 * catalog.one
    if is_like_a_pitch { continue }

    is_converted = thread.system == :inch and rng.chance(0.2)
    along = if is_converted {
      "{meant.length?.measured_in(:metric)?.as_decimal() else panic("it's exact")}mm"
    } else {
      suppliers.measure(edit rng, fastener.length, thread.system)
    }

    text = along
      + catalog.one_of(edit rng, suppliers.times)
      + suppliers.measure(edit rng, thread.diameter, thread.system)
      + catalog.one_of(edit rng, "| dia| {catalog.one_of(edit rng, thread.series)}")
      + ", {names_of(edit rng, fastener)}"
    found = decode(text, trade).part
    crosses_systems = other.thread.system != thread.system
      and matching.compare(found, Part { thread: other.part().thread }) != :different
    if not is_held_open(found, meant) or (crosses_systems and not is_converted) {
      misread.push("{text} is {wording.describe(found)}")
    }
  }

  expect misread == []
}

test "a bolt whose length may come first is only a possible match, either way round"
    with test_tabs {
  tab = open_with([
    `HHCS 1" x 1/4" UNC GR5 ZP`,
    "HHCS 1-8 x 1/4 GR5 ZP",
    "HHCS 1/4-20 x 1 GR5 ZP",
    "HHCS M6x1x25.4 GR5 ZP",
  ])
  expect groups(tab) == []
  expect highlighted(tab) == [`1" x 1/4"`]
  expect details(tab, 1) == [
    `?-? x ?, hex head, grade 5 steel, zinc finish, [unread: 1" x 1/4"]`,
    `Line 2 · Confirm diameter, thread spacing, length, “1" x 1/4"”`,
    `Line 3 · Confirm diameter, thread spacing, length, “1" x 1/4"”`,
  ]
}

test "a short bolt joins its group if the line settles the order" with test_tabs {
  sizes = ["1/4-20 x 3/16", "1/4 UNC x 3/16", "1/4 dia x 3/16 UNC", "1/4 x 3/16 long UNC"]
  tab = open_with(sizes.map(size => "HHCS {size} GR5 ZP"))
  expect groups(tab) == ["1/4-20 x 3/16 in, hex head, grade 5 steel, zinc finish"]
  expect tab.texts(css(".card .verdict")) == ["Group 1 · 4 lines"]
}
