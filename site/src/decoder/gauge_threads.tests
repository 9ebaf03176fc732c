// A gauge thread that's written with a slash or an inch mark, such as 8/32 or 8-32".
import test_tabs { css }
import ../parts/wording
import ../views/helpers as page { open_with, sizes }
import ./helpers { part_of, uniform }

// These are from ASME B1.1, and are kept apart from the decoder's own table.
const gauge_threads: List<Text> = [
  "0-80", "1-64", "1-72", "2-56", "2-64", "3-48", "3-56", "4-40", "4-48", "5-40", "5-44", "6-32",
  "6-40", "8-32", "8-36", "10-24", "10-32", "12-24", "12-28",
]

// The thread goes in place of the star.
const around_a_thread: List<Text> = [
  "*", "* x 1/2", "*x.5", "* x 8/32", "* 1/2", "* 6/32", "*-1/2", "*-1-1/2", `*-1"`, "*-1",
  "*-24 LG", "* x 20 mm", "* UNC x 1", "* UNF x 1", "* TPI x 1", "* pitch x 1", "dia * x 1",
  `*, 1/2" long`, "* length 2", "6/32 LG *", `6/32" long, *`, "#2 Phillips * 1/2", "18/8 * x 1",
  "* - 18-8 x 1", "lot 100 * x 1", "lot 100 *",
]

test "a standard gauge thread is the same part with a dash or a slash" {
  dashed = each(gauge_threads)
  for around in around_a_thread {
    for sign in ["", "#", "No. ", "No."] {
      expected = uniform("PPHMS {around.replace("*", sign + dashed)} ZP")
      expect expected.starts_with("#{dashed} x")
      for mark in ["", "\"", " in"] {
        line = "PPHMS {around.replace("*", sign + dashed.replace("-", "/") + mark)} ZP"
        expect (line, uniform(line)) == (line, expected)
      }
    }
  }
}

test "a fraction that's a measurement equals its decimal, even if it looks like a gauge thread" {
  (top, bottom) = (each(1..=14), each(16, 24, 32, 40, 48, 64, 80))
  if top * 1_000_000 % bottom != 0 { return }
  (fraction, decimal) = ("{top}/{bottom}", ".{(top * 1_000_000 / bottom).zero_pad(6)}")

  // Across a space from a whole number, such a fraction is unread.
  could_be_counts = top % 5 == 0 and bottom % 5 == 0
  for around in [
    "#4-40 x *", "4/40 x *", `#10 *"`, `M6 hex *"`, `*" 1/4-20`, `*" #4/40`, "* in long", "x * in",
    "length * in", "3/8 bolt, * LG",
  ] {
    line = around.replace("*", fraction)
    if could_be_counts and around == `#10 *"` {
      expect uniform(line) == uniform("#10") + ", [unread: {fraction}\"]"
    } else {
      expect (around, uniform(line)) == (around, uniform(around.replace("*", decimal)))
    }
  }

  for thread in ["#10", "1/4-20", "1/4 20 TPI", "1/4 dia", "1/4 dia UNC"] {
    expect uniform("{thread} {fraction}")
      == if could_be_counts and thread is "#10" | "1/4-20" {
        uniform(thread) + ", [unread: {fraction}]"
      } else {
        uniform("{thread} x {decimal}")
      }
  }

  for around in ["x * in", "* in", "* in dia", "* in x 4"] {
    size = wording.size(part_of(around.replace("*", "1{decimal}")))
    unread = if around == "* in x 4" { "?-? x 4 in" } else { "?-? x ?" }
    expect wording.size(part_of(around.replace("*", "1-{fraction}"))) == size
    expect wording.size(part_of(around.replace("*", "1 {fraction}")))
      == if could_be_counts { unread } else { size }
  }

  for rest in ["-40 x 1", `"-40 x 1`, "-40 1/2", "-40-1/2"] {
    expect uniform(fraction + rest) == uniform(decimal + rest)
  }

  expect (uniform("{fraction} x 1") == uniform("{decimal} x 1"))
    == not gauge_threads.has("{top}-{bottom}")
}

test "an inch mark before the x suits a gauge thread with a dash, as it does one with a slash" {
  thread = each(gauge_threads)
  expect part_of("{each("", "#")}{thread}\" x 1/2\"") == part_of("#{thread} x 1/2")
  expect wording.size(part_of(`#10-24"`)) == "#10-? x 24 in"
}

test "a gauge thread with a slash joins the one with a dash" with test_tabs {
  written = [
    "8/32 x 1/2",
    "#8/32 x .5",
    `8/32" x 1/2"`,
    "#8-32 x 16/32",
    "8/32-20 x 1/2",
    "1/4-20 x 1/2",
  ]
  tab = open_with(written.map(size => "PPHMS {size} STL ZP"))
  expect sizes(tab) == [
    "#8-32 x 1/2 in: Group 1", "#8-32 x 1/2 in: Group 1", "#8-32 x 1/2 in: Group 1",
    "#8-32 x 1/2 in: Group 1", "1/4-20 x 1/2 in: Group 2", "1/4-20 x 1/2 in: Group 2",
  ]
}

test "a gauge thread with a slash doesn't match a thicker screw" with test_tabs {
  written = ["10/32 UNF x 1", "10/24 x 1", "4/40 x 8/32", "5/32 x 1", "5/16-24 x 1"]
  expect sizes(open_with(written.map(size => "PPHMS {size} STL ZP"))) == [
    "#10-32 x 1 in: No match", "#10-24 x 1 in: No match", "#4-40 x 1/4 in: No match",
    "5/32-? x 1 in: No match", "5/16-24 x 1 in: No match",
  ]
}

test "the stages say why a slash was read as a gauge thread" with test_tabs {
  tab = open_with(["PPHMS 8/32 x 1/2 STL ZP"])
  tab.click("Line 1")
  expect tab.texts(css(".stages strong"))[..3] == ["#8", "32 TPI", "1/2 in"]
  expect tab.texts(css(".stages small"))[..2] == [
    "8/32 is a gauge and its standard spacing, and not a fraction: #8 is 0.164 in.",
    "The number after the slash is the spacing: 32 turns to the inch.",
  ]
}
