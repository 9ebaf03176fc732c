// What the tests of reading share.
import random
import ../catalog
import ../parts/matching { Verdict }
import ../parts/part { Part }
import ../parts/wording
import ../stock/workspace
import ./decode { decode }
import ./dictionary { Dictionary }
import ./tokens

// The dictionary that a buyer starts with.
pub const trade = workspace.dictionary_with([])

pub fn part_of(description: Str) -> Part { decode(description, trade).part }

// The size, and then any words that are highlighted.
pub fn reading(description: Str) -> Text {
  part = part_of(description)
  wording.size(part) + part.doubts.map(word => " [{word}]").join("")
}

pub fn uniform(description: Str) -> Text { wording.describe(part_of(description)) }
pub fn verdict(a: Str, b: Str) -> Verdict { matching.compare(part_of(a), part_of(b)) }

pub fn size_with(description: Str, book: Dictionary) -> Text {
  wording.size(decode(description, book).part)
}

// The tokens, with a space between each two.
pub fn cut(description: Str) -> Text {
  tokens.split(description).map(token => token.text).join(" ")
}

pub const parts_per_seed = 100

// What was found, with whatever it leaves unknown taken from what was meant.
pub fn with_gaps_from(found: Part, meant: Part) -> Part {
  Part {
    thread: found.thread.map(thread => part.Thread {
      system: thread.system,
      diameter: thread.diameter else meant.diameter(),
      spacing: thread.spacing else meant.spacing(),
    }) else meant.thread,
    length: found.length else meant.length,
    head: found.head else meant.head,
    material: found.material else meant.material,
    finish: found.finish else meant.finish,
    grade: found.grade else meant.grade,
    drive: found.drive else meant.drive,
    feature: found.feature else meant.feature,
  }
}

// Something is highlighted, and nothing that was read keeps the line from the part that it is.
pub fn is_held_open(found: Part, meant: Part) -> Bool {
  not found.doubts.is_empty() and matching.compare(found, meant) == :possible
}

pub fn names_of(edit rng: random.Rng, fastener: catalog.Fastener) -> Text {
  [fastener.head, fastener.material, fastener.finish]
    .map(name => catalog.one_of(edit rng, name.spellings))
    .join(", ")
}

// A slip in the decoder's tables would put a line in the wrong group with nothing highlighted, so
// each row is written out again here.
pub const series_threads: List<(Text, Text)> = [
  ("UNC", "#1-64 #2-56 #3-48 #4-40 #5-40 #6-32 #8-32 #10-24 #12-24"),
  ("UNC", "1/4-20 5/16-18 3/8-16 7/16-14 1/2-13 9/16-12 5/8-11 3/4-10 7/8-9 1in-8"),
  ("UNC", "1-1/8-7 1-1/4-7 1-3/8-6 1-1/2-6 1-3/4-5 2in-4.5 2-1/4-4.5 2-1/2-4 2-3/4-4 3in-4"),
  ("UNF", "#0-80 #1-72 #2-64 #3-56 #4-48 #5-44 #6-40 #8-36 #10-32 #12-28"),
  ("UNF", "1/4-28 5/16-24 3/8-24 7/16-20 1/2-20 9/16-18 5/8-18 3/4-16 7/8-14"),
  ("UNF", "1-1/8-12 1-1/4-12 1-3/8-12 1-1/2-12"),
  ("coarse", "M1.6-0.35 M2-0.4 M2.5-0.45 M3-0.5 M3.5-0.6 M4-0.7 M5-0.8 M6-1 M7-1 M8-1.25"),
  ("coarse", "M10-1.5 M12-1.75 M14-2 M16-2 M18-2.5 M20-2.5 M22-2.5 M24-3 M27-3"),
  ("coarse", "M30-3.5 M33-3.5 M36-4"),
  ("fine", "M3-0.35 M4-0.5 M5-0.5 M6-0.75 M7-0.75 M8-1 M14-1.5 M16-1.5"),
  ("fine", "M24-2 M27-2 M30-2 M33-2 M36-3"),
]

pub const inch_threads: List<Text> = series_threads[..6].flat_map(
  row => row.1.words().list().map(it => Text(it))
) + ["1in-12", "1in-14"]

// Each is a thread and a length as a supplier writes them, and the size that they give.
const sizes: List<(Text, Text, Text)> = [
  ("1/4-20", "x 1", "1/4-20 x 1 in"),
  ("3/4 UNC", "x 2 1/2", "3/4-10 x 2-1/2 in"),
  ("1 1/4-7", "x 4", "1-1/4-7 x 4 in"),
  ("1-8", "x 18", "1-8 x 18 in"),
  ("4-40", "x .5", "#4-40 x 1/2 in"),
  ("1/2-13", `3/4" long`, "1/2-13 x 3/4 in"),
  ("1/2-13", "2 1/2 LG", "1/2-13 x 2-1/2 in"),
  ("¼-20", `½"`, "1/4-20 x 1/2 in"),
  (`1/4" dia, 20 TPI`, `1" long`, "1/4-20 x 1 in"),
  ("3/8-16", "1 inch length", "3/8-16 x 1 in"),
  ("5/16", `2" long`, "5/16-? x 2 in"),
  ("M20 pitch 2.5", "length 304", "M20-2.5 x 304 mm"),
  ("M24", "x 316", "M24-? x 316 mm"),
  ("M3x0.5x5", "", "M3-0.5 x 5 mm"),
  ("10-32 1/2", "", "#10-32 x 1/2 in"),
  ("1/4-20", "", "1/4-20 x ?"),
  ("#10", "", "#10-? x ?"),
  ("M6x1", "", "M6-1 x ?"),
]

// Puts the name before, after and in the middle of each size, and returns the lines whose size
// then comes out wrong. A length or a diameter has to be unknown where it runs into a leftover
// number by a comma.
pub fn misread_with(name: Str, book: Dictionary) -> List<Text> {
  var misread = List<Text>()
  is_leftover_number = name[0].is_digit() and book.meaning(name) is none
  for (thread, length, size) in sizes {
    for order in [[name, thread, length], [thread, name, length], [thread, length, name]] {
      for separator in [" ", ", ", ",", " - "] {
        line = order.filter(it => not it.is_empty()).join(separator)
        found = size_with(line, book)
        runs_on = is_leftover_number and any digit in 0..10 { line.ends_with("{digit},{name}") }
        var meant = if runs_on { "{size.cut_text(" x ").0} x ?" } else { Text(size) }
        if is_leftover_number
            and thread is "5/16" | "M24" | "#10"
            and line.contains("{thread},{name}") {
          meant = size.replace(thread, if thread == "M24" { "M?" } else { "?" })
        }

        if found != meant { misread.push("{line} is {found}") }
      }
    }
  }

  misread
}
