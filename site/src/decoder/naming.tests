import ../parts/part { Part }
import ./decode { decode }
import ./dictionary { Dictionary, Term }
import ./helpers { size_with, trade }

// Each # is the digit, with which the size begins.
const sizes_from_a_digit: List<Text> = [
  "# 1/2 UNC x 4", "#-1/2 x 4", "#½-4 x 9", "#-32 x 1/2", "# x 1/2", `#" dia x 4`,
  `# 1/2" long 1/4-20`, `#" long M6`,
]

test "a term that ends in a digit doesn't take it from a size that stands apart" {
  (name, gaps) = each(
    ("A325", " |, | - "),
    ("A490", " |, | - "),
    ("B", " |, | - "),
    ("A", " |, | - "),
    ("Type", ", |; "),
    ("Grade", ", |; "),
    ("Class", ", |; "),
  )
  digit = each(1..=8)
  term = Term { phrase: "{name}-{digit}", facts: each([], [:grade("special")]) }
  book = Dictionary(trade_terms.all + [term])
  for size in sizes_from_a_digit.map(it => it.replace("#", "{digit}")) {
    for gap in gaps.split('|') {
      line = "{name}{gap}{size}"
      expect (line, size_with(line, book)) == (line, size_with(size, trade))
    }
  }

  // As it was taught, the term still has its digit.
  expect decode("{term.phrase} 3/4-10 x 2", book).part.doubts == []
}

test "a name means the same when the next phrase begins with a label" {
  (label, value) =
    each(("head", "pan"), ("drive", "slotted"), ("finish", "plain"), ("material", "brass"))
  labeled = "{label}{each(": ", " ")}{value}"
  var misread = List<Text>()
  for term in trade_terms.all {
    line = "{term.phrase}, {labeled}"
    (found, unlabeled) =
      (decode(line, trade).part, decode("{term.phrase}, bolt, {value}", trade).part)
    if (Part { ..found, doubts: [] }) != (Part { ..unlabeled, doubts: [] }) { misread.push(line) }
  }

  expect misread == []
}

test "the metals in a coating's name are never the material, whatever stands before them" {
  set_time_limit(2m)
  coating = "zinc{each(" ", "-", "/")}aluminum{each(" ", " - ", " / ")}"
    + each("coated", "coating", "flake", "finish")
  var misread = List<Text>()
  for before in trade_terms.all.map(term => term.phrase) + ["black", "yellow", "clear", "BLK"] {
    (found, alone) = (decode("{before} {coating}", trade).part, decode(before, trade).part)
    finish: Text? = if alone.finish is none | some("zinc flake") { "zinc flake" } else { none }
    if (found.material, found.finish) != (alone.material, finish) { misread.push(before) }
  }

  expect misread == []
}

test "names that a comma divides aren't a coating" {
  written = each("zinc, aluminum coated", "ZINC,ALUMINUM,COATED", "zinc aluminum; finish")
  part = decode(written, trade).part
  expect (part.material, part.finish) == ("aluminum", "zinc")
}

test "a buyer's own word for the coating doesn't break up a longer term" {
  book = Dictionary(trade_terms.all + [Term { phrase: "flake", facts: [:finish("zinc flake")] }])
  expect decode("zinc aluminum flake", book).part == Part { finish: "zinc flake" }
}

test "a line that names a drive has a hex head only if it says so" {
  own = Term { phrase: "TW", facts: [:drive("tri-wing")] }
  book = Dictionary(trade_terms.all + [own])
  drives = (trade_terms.all + [own]).filter(term => term.facts is [:drive(_)])
  heads = trade_terms.all.filter(term => term.facts.any(fact => fact is :head(_)))
  var misread = List<Text>()
  for head in heads.map(term => term.phrase) {
    // These are the words and standards that do say so.
    says_hex = head[0] == 'H' or ["DIN", "ISO", "TAP"].any(it => head.starts_with(it))
    alone = decode(head, book).part.head
    meant = if alone?.starts_with("hex") == true and not says_hex { none } else { alone }
    for drive in drives.map(term => term.phrase) {
      for line in ["{head} screw, {drive}", "{drive} M6 {head}"] {
        part = decode(line, book).part
        if part.head != meant or (meant is none and part.doubts.is_empty()) { misread.push(line) }
      }
    }
  }

  expect misread == []
}

test "a flange is a hex flange beside a hex head, or a drive that's just hex" {
  book = Dictionary(trade_terms.all + [Term { phrase: "EXT", facts: [:drive("hex")] }])
  written = each("* bolt", "* bolt EXT", "hex * torx", "Phillips * screw, HH", "HFB * slotted")
  part = decode(written.replace("*", each("flange", "flanged", "FLG")), book).part
  expect (part.head, part.doubts.size) == ("hex flange", 0)
}

test "a labeled drive never gives, changes or takes away a head" {
  set_time_limit(2m)
  hex_words: List<Text> = ["hex", "HX", "hexagon", "Hexagonal"]
  drives = trade_terms.all.filter(term => term.facts is [:drive(_)]).map(term => term.phrase)
  heads = trade_terms.all.filter(term => term.facts.any(fact => fact is :head(_)))
  form = each("HEAD screw, drive: *", "Drive Type : *; bolt, HEAD", "drive:* M6 HEAD")
  var misread = List<Text>()
  for head in heads.map(term => term.phrase) + ["cap screw"] {
    alone = decode(head, trade).part
    for drive in hex_words + drives {
      // A hex head is turned by its own flats. Beside any other drive, a flange is in doubt.
      is_own_drive = hex_words.has(drive) and alone.head?.starts_with("hex") == true
      named = if hex_words.has(drive) { "hex drive" } else { drive }
      meant = if is_own_drive { copy alone } else { decode("{head} screw, {named}", trade).part }
      line = form.replace("HEAD", head).replace("*", drive)
      found = decode(line, trade).part
      if (found.head, found.drive, found.doubts.is_empty())
          != (meant.head, meant.drive, meant.doubts.is_empty()) {
        misread.push(line)
      }
    }
  }

  expect misread == []
}

test "a hex socket is read alike however SOCKET is shortened, whatever stands beside it" {
  (short, form) = (each("SKT", "SOC"), each("HEX * _", "_ HEX *", "HEX,*,_"))
  var misread = List<Text>()
  for term in trade_terms.all {
    line = form.replace("_", term.phrase)
    found = decode(line.replace("*", short), trade).part
    meant = decode(line.replace("*", "SOCKET"), trade).part
    if (Part { ..found, doubts: [] }) != (Part { ..meant, doubts: [] }) { misread.push(line) }
  }

  expect misread == []
}

fn head_and_drive(description: Str, book: Dictionary) -> Text {
  part = decode(description, book).part
  "{part.head else "?"}, {part.drive else "?"}" + part.doubts.map(word => " [{word}]").join("")
}

test "a hex is the drive only if it's alone after the label and its colon" {
  lone = each("drive: hex head: socket", "drive: hex Head type: socket", "DRIVE-TYPE: HEX")
  expect head_and_drive(lone, trade) == "?, hex socket"
  expect head_and_drive("drive: hex, washer", trade) == "?, hex socket [washer]"
  expect head_and_drive(each("drive: hex head", "drive: hex-hd", "drive: HHCS"), trade) == "hex, ?"
  expect head_and_drive("Head: hex Drive: hex", trade) == "hex, ?"
  unlabeled = each("torx drive hex bolt", "torx drive, type: hex", "torx drive:, hex")
  expect head_and_drive(unlabeled, trade) == "hex, Torx"
  expect head_and_drive("torx drive: hex flange", trade) == "hex flange, Torx"
}

test "a labeled hex drive follows the buyer's own terms" {
  term = Term { phrase: each("hex drive", "drive: hex", "hex"), facts: [:drive("Allen")] }
  expect head_and_drive("drive: hex", Dictionary(trade_terms.all + [term])) == "?, Allen"
}
