// Telling a spacing from a length.
import test_tabs
import ../parts/matching
import ../parts/wording
import ../views/helpers as page { details, groups, highlighted, open_with }
import ./helpers { inch_threads, part_of, reading, verdict }

test "a dash between two phrases doesn't make a spacing of the length" {
  expect reading("1.5 in diameter - 2 1/2 in length") == "1-1/2-? x 2-1/2 in"
  expect reading("#10/32 - 8 1/2 INCH LG") == "#10-32 x 8-1/2 in"
  expect reading("M36 - 4mm LG") == "M36-? x 4 mm"
  expect reading(each(`1/4 - 20 1/2"`, `1/4 - 20 1/2" long`)) == "1/4-20 x 1/2 in"
}

test "a mixed number that could be a spacing and a length isn't read" {
  expect reading("1/4 20 1/16") == "1/4-? x ? [20 1/16]"
  expect reading(`3/4 - 10 1/2"`) == `3/4-? x ? [10 1/2"]`
  expect reading("1.75 in - 2½ in") == "1-3/4-? x ? [2½ in]"
  expect reading(each("3/4 x 10 1/2", `3/4" 10 1/2" long`, `3/4" dia, 10 1/2"`))
    == "3/4-? x 10-1/2 in"
  expect reading(each("3/4-10 1/2", "3/4 in.-10 1/2")) == "3/4-10 x 1/2 in"
}

test "a one-inch fine thread isn't taken for a length" {
  expect reading(`1" x 14 x 8`) == "1-14 x 8 in"
  expect reading(`1" - 14 1/2" long`) == `1-? x ? [14 1/2"] [long]`
  expect reading(`1" - 14 - 1/2" long`) == "1-14 x 1/2 in"
  expect reading(`1" x 12`) == "1-? x 12 in"
}

test "a length or a class isn't made into a spacing that the diameter seldom has" {
  expect reading(`3/8-8-1/2"`) == `3/8-? x ? [8-1/2"]`
  expect reading(`1/2-6 1/2" long`) == `1/2-? x ? [6 1/2"] [long]`
  expect reading("3/4 x 12 x 3") == "3/4-? x ? [x 12 x 3]"
  expect reading("M24 5.8 x 80") == "M24-? x 80 mm"
}

// This goes up to 32 diameters. The counts that the diameter is threaded with are left out, since
// nobody could tell those from a spacing.
test "a line with a length and no spacing gets no spacing, and no other length" {
  across = each(inch_threads).cut_last('-').0
  diameter = part_of("{across} x 1/8 LG").diameter() else panic("it's a size")
  var misread = List<Text>()
  for whole in 1..32 * diameter.units / exact.scale {
    if inch_threads.has("{across}-{whole}") { continue }
    for (form, length) in [
      (`-*-1/2"`, "*.5"),
      ("-* 3/4", "*.75"),
      (`-* 1/4" long`, "*.25"),
      (" x * x 3", "*"),
      ("x*x1-1/2", "*"),
    ] {
      if inch_threads.has("{across}-{length.replace("*", "{whole}")}") { continue }
      line = across + form.replace("*", "{whole}")
      (found, meant) = (part_of(line), part_of("x {length.replace("*", "{whole}")} in").length)
      if found.spacing() is not none or (found.length else meant) != meant {
        misread.push("{line} is {wording.size(found)}")
      }
    }
  }

  expect misread == []
}

test "a usual spacing isn't split from a fraction that would make a very short bolt" {
  expect reading(`3/4-10½"`) == `3/4-? x ? [10½"]`
  expect reading(`1/2-13-1/2"`) == "1/2-13 x 1/2 in"
}

test "a fraction after a dash is the length just when the bolt is as long as it's wide" {
  thread = each(inch_threads.filter(it => not it.ends_with("-4.5")))
  (across, count) = thread.cut_last('-')
  diameter = part_of(thread).diameter() else panic("it's a size")
  var misread = List<Text>()
  for top in 1..32 {
    if count == "4" and top == 16 { continue }  // 4-1/2 can be a spacing, so it's never split.
    line = "HHCS {thread}-{top}/32\" GR5 ZP"
    short = part_of("HHCS {thread} x {top}/32\" GR5 ZP")
    long = part_of("HHCS {across} x {count else ""}-{top}/32\" GR5 ZP")
    found = part_of(line)
    is_right = if top * exact.scale >= 32 * diameter.units {
      found == short
    } else {
      not found.doubts.is_empty()
        and [short, long].all(it => matching.compare(found, it) == :possible)
    }

    if not is_right { misread.push("{line} is {wording.size(found)}") }
  }

  expect misread == []
}

test "a long bolt with dashes doesn't join a group of short ones" with test_tabs {
  tab = open_with([
    `HEX BOLT 3/4-10-1/2" A307 HDG`,
    "HEX BOLT 3/4-10 x 1/2 A307 HDG",
    "HEX BOLT 3/4-10 x 10-1/2 A307 HDG",
    `HHCS 1/4-20-1/2" GR5 ZP`,
    "HHCS 1/4-20 x 1/2 GR5 ZP",
  ])
  expect groups(tab) == ["1/4-20 x 1/2 in, hex head, grade 5 steel, zinc finish"]
  expect highlighted(tab) == [`10-1/2"`]
  expect details(tab, 1) == [
    `3/4-? x ?, hex head, A307 steel, hot-dip galvanized finish, [unread: 10-1/2"]`,
    `Line 2 · Confirm thread spacing, length, “10-1/2"”`,
    `Line 3 · Confirm thread spacing, length, “10-1/2"”`,
  ]
}

test "a lone number that could be the length of a thick bolt isn't its spacing" {
  expect reading("1/2 x 13") == "1/2-? x ? [13]"
  expect reading(`2" by 4-1/2`) == "2-? x ? [4-1/2]"
}

test "a number after the x is read as before if anything settles it" {
  expect reading(each("1/2 X 13 X 2", `1/2 X 13, 2" LG`)) == "1/2-13 x 2 in"
  expect reading(each("1/2 X 13 TPI", "1/2 x 13 threads per inch", "1/2-13")) == "1/2-13 x ?"
  expect reading("pitch: 1/2 x 13") == "1/2-13 x ? [pitch]"
  expect reading("1/2 x 13 x 3 FT") == "1/2-13 x ? [x] [3] [FT]"
  expect reading("3/4 X 10 UNC") == "3/4-10 x ?"
  expect reading("3/4 X 12") == "3/4-? x 12 in"
  expect reading("3/8 X 16") == "3/8-16 x ?"
  expect reading("M8x1.25") == "M8-1.25 x ?"
}

test "from half an inch up, a diameter and a length are offered to that bolt in any thread" {
  thread = each(inch_threads)
  (across, count) = thread.cut_last('-')
  whole = part_of(thread)
  diameter = whole.diameter() else panic("it's a size")
  if 2 * diameter.units < exact.scale {
    expect part_of("{across} x {count else ""}") == whole
    return
  }

  var missed = List<Text>()
  for halves in 6..=72 {
    length = if halves % 2 == 0 { "{halves / 2}" } else { "{halves / 2}-1/2" }
    for x in [" X ", "x", " by "] {
      line = "HEX BOLT {across}{x}{length} A307 HDG"
      if verdict(line, "HEX BOLT {thread} x {length} in A307 HDG") != :possible {
        missed.push(line)
      }
    }
  }

  expect missed == []
}

test "a lone number on a thick bolt is offered as a length and as a spacing" with test_tabs {
  sizes = ["3/4 X 16", "3/4-10 X 16", "3/4-16 X 10", "M20x2.5x400"]
  tab = open_with(sizes.map(size => "HEX BOLT {size} A307 HDG"))
  expect highlighted(tab) == ["16"]
  expect details(tab, 1) == [
    "3/4-? x ?, hex head, A307 steel, hot-dip galvanized finish, [unread: 16]",
    "Line 2 · Confirm thread spacing, length, “16”",
    "Line 3 · Confirm thread spacing, length, “16”",
  ]
}
