// UNC, UNF, "coarse" and "fine".
import test_tabs
import ../parts/exact
import ../parts/part { Part }
import ../views/helpers as page { cells_under, details, highlighted, open_with }
import ./helpers { part_of, reading, series_threads }

test "a series gives the spacing, and nothing else does" {
  expect part_of("1/4 UNF x 1").spacing() == exact.read("28")
  expect part_of("M8 x 20 coarse").spacing() == exact.read("1.25")
  expect part_of(each("M8 x 20", "M10 x 20 fine")).spacing() is none
  expect part_of("M10 x 1.25 x 20 fine").doubts == []
}

test "a series that contradicts the size is a doubt" {
  expect part_of(each("1/4-28 UNC x 1", "M6 UNC x 20")).doubts == ["UNC"]
}

test "a series gives each size its standard spacing" {
  (series, sizes) = each(series_threads)
  for thread in sizes.words() {
    (across, count) = thread.cut_last('-')
    part = part_of("{across} {series}")
    expect (thread, part.spacing(), part.doubts.size) == (thread, exact.read(count else ""), 0)
  }
}

test "a thread that's no finer than the coarse one isn't called fine without a doubt" {
  thread = each(
    series_threads
      .filter(row => row.0 is "UNC" | "coarse")
      .map(row => row.1)
      .join(" ")
      .words()
      .list()
      .map(it => Text(it))
  )
  (across, count) = thread.cut_last('-')
  coarse = count?.to_float() else panic("it's a spacing")
  series = each("fine", "UNF")
  for step in 0..3 {
    spacing = if across.starts_with("M") { coarse + 0.25 * F64(step) } else { coarse - F64(step) }
    line = "{across}-{spacing.to_fixed(2)} x 30 {series}"
    expect (line, part_of(line).doubts.is_empty()) == (line, false)
  }
}

test "a screw that cuts its own thread has only a spacing that its line states, or calls unified" {
  screw = each("lag screw", "wood screw", "self-tapping", "SMS", "sheet metal", "self drilling")
  var misread = List<Text>()
  for (series, sizes) in series_threads {
    word = if series is "UNC" | "coarse" { "coarse" } else { "fine" }
    for thread in sizes.words() {
      (across, count) = thread.cut_last('-')
      unstated = part_of("{screw} {across} x 40 long")
      for line in [
        "{screw} {across} x 40 long {word}",
        "{word} thread {across} x 40 long, {screw}",
      ] {
        if part_of(line) != (Part { ..unstated, doubts: [word] }) { misread.push(line) }
      }

      stated = part_of("{screw} {thread} x 40 long")
      expect stated.spacing() == exact.read(count else "")
      var lines: List<Text> = ["{screw} {thread} x 40 long {word}"]
      if series != word {
        lines += ["{word} {series}", "{series} {word}"].map(it => "{screw} {across} x 40 long {it}")
      }

      misread += lines.filter(line => part_of(line) != stated)
    }
  }

  expect misread == []
}

test "coarse doesn't make a lag screw's length its spacing" {
  expect reading("lag 3/4 x 10 coarse") == "3/4-? x ? [10 coarse]"
  expect reading("lag 3/4 x 10 UNC") == "3/4-10 x ?"
  expect reading("lag 3/8-7 x 4 coarse") == "3/8-7 x 4 in [coarse]"
  expect reading("metric wood screw, coarse") == "M?-? x ? [coarse]"
}

test "a coarse lag screw is offered to the lag screw that it is" with test_tabs {
  tab = open_with(["HEX LAG SCREW 3/8 x 4 COARSE THREAD STL ZP", "HEX LAG SCREW 3/8-7 x 4 STL ZP"])
  expect highlighted(tab) == ["COARSE"]
  expect details(tab, 1) == [
    "3/8-? x 4 in, hex head, steel, zinc finish, lag screw, [unread: COARSE]",
    "Line 2 · Confirm thread spacing, “COARSE”",
  ]
}

test "coarse and fine give a machine thread only to a machine screw" with test_tabs {
  tab = open_with([
    "#8 x 1-1/4 FLAT PHIL WOOD SCREW COARSE THREAD STL ZP",
    "HWH #10 x 1 SELF DRILLING FINE THREAD STL ZP",
    "HWH #10 x 1 SELF TAPPING UNF STL ZP",
    "HHCS 3/8 x 4 COARSE THREAD STL ZP",
  ])
  expect highlighted(tab) == ["COARSE", "FINE"]
  expect cells_under(tab, "Thread") == ["#8-?", "#10-?", "#10-32", "3/8-16"]
}
