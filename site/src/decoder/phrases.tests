// Where a term ends, when a size or a label comes next.
import ../parts/part { Part }
import ../parts/wording
import ./decode { decode }
import ./dictionary { Term }
import ./helpers { part_of, reading, size_with, trade, uniform }

test "ignoring a word can't change a size" {
  phrase = each("M", "MM", "1/2", "X", "20", "CM", "#")
  book = Dictionary(trade_terms.all + [Term { phrase, facts: [] }])
  written = each("M6 x 1-1/2", "1/4-20 x 25 MM", "M6 x 2 CM", "#2 x 1")
  part = decode(written, book).part
  expect wording.size(part) == wording.size(part_of(written))
}

test "a term doesn't take the whole inches from the size after it" {
  book =
    Dictionary(trade_terms.all + [dictionary.Term { phrase: "A325-1", facts: [:grade("A325")] }])
  expect wording.size(decode("A325 1 1/2 UNC x 4", book).part) == "1-1/2-6 x 4 in"
  expect reading("marine grade, 2 1/2 UNC x 9") == "2-1/2-4 x 9 in [marine]"
  expect reading(`1/2-13 A307A 2 1/2" long`) == "1/2-13 x 2-1/2 in [A]"
}

test "a term keeps its last digit if the size is whole without it" {
  expect reading(each("A 2 1/4-20 x 1", "A 4 - 1/4 UNC x 1")) == "1/4-20 x 1 in"
}

// Each # is the digit, with which the size begins.
const sizes_from_a_digit: List<Text> = [
  "# 1/2 UNC x 4", "#-1/2 x 4", "#½-4 x 9", "#-32 x 1/2", "# x 1/2", `#" dia x 4`,
  `# 1/2" long 1/4-20`, `#" long M6`,
]

test "a term that ends in a digit doesn't take it from a size that stands apart" {
  (name, gaps) = each(
    ("A325", " |, | - "),
    ("A490", " |, | - "),
    ("B", " |, | - "),
    ("A", " |, | - "),
    ("Type", ", |; "),
    ("Grade", ", |; "),
    ("Class", ", |; "),
  )
  digit = each(1..=8)
  term = Term { phrase: "{name}-{digit}", facts: each([], [:grade("special")]) }
  book = Dictionary(trade_terms.all + [term])
  for size in sizes_from_a_digit.map(it => it.replace("#", "{digit}")) {
    for gap in gaps.split('|') {
      line = "{name}{gap}{size}"
      expect (line, size_with(line, book)) == (line, size_with(size, trade))
    }
  }

  // As it was taught, the term still has its digit.
  expect decode("{term.phrase} 3/4-10 x 2", book).part.doubts == []
}

test "a term doesn't reach across a comma for the next phrase's label" {
  expect uniform("1/4-20 x 1, head: hex, drive: slotted, material: brass, finish: plain")
    == "1/4-20 x 1 in, hex head, brass, plain finish, slotted drive"
  expect uniform("HHCS 1/4-20 x 1, brass, plated") == "1/4-20 x 1 in, hex head, brass, ? finish"
  expect uniform("SCREW,CAP,SOCKET,HEAD M6x1x20,NICKEL,PLATED")
    == "M6-1 x 20 mm, socket head, ? material, nickel finish, hex socket drive"
}

test "a name means the same when the next phrase begins with a label" {
  (label, value) =
    each(("head", "pan"), ("drive", "slotted"), ("finish", "plain"), ("material", "brass"))
  labeled = "{label}{each(": ", " ")}{value}"
  var misread = List<Text>()
  for term in trade_terms.all {
    line = "{term.phrase}, {labeled}"
    (found, unlabeled) =
      (decode(line, trade).part, decode("{term.phrase}, bolt, {value}", trade).part)
    if (Part { ..found, doubts: [] }) != (Part { ..unlabeled, doubts: [] }) { misread.push(line) }
  }

  expect misread == []
}
