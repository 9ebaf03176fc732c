// A "hex" that names a drive, and not a head.
import test_tabs
import ../parts/part { Part }
import ../views/helpers as page { details, groups, highlighted, open_with }
import ./decode { decode }
import ./dictionary { Term }
import ./helpers { trade }
import ./trade_terms

test "a labeled drive never gives, changes or takes away a head" {
  set_time_limit(2m)
  hex_words: List<Text> = ["hex", "HX", "hexagon", "Hexagonal"]
  drives = trade_terms.all.filter(term => term.facts is [:drive(_)]).map(term => term.phrase)
  heads = trade_terms.all.filter(term => term.facts.any(fact => fact is :head(_)))
  form = each("HEAD screw, drive: *", "Drive Type : *; bolt, HEAD", "drive:* M6 HEAD")
  var misread = List<Text>()
  for head in heads.map(term => term.phrase) + ["cap screw"] {
    alone = decode(head, trade).part
    for drive in hex_words + drives {
      // A hex head is turned by its own flats. Beside any other drive, a flange is in doubt.
      is_own_drive = hex_words.has(drive) and alone.head?.starts_with("hex") == true
      named = if hex_words.has(drive) { "hex drive" } else { drive }
      meant = if is_own_drive { copy alone } else { decode("{head} screw, {named}", trade).part }
      line = form.replace("HEAD", head).replace("*", drive)
      found = decode(line, trade).part
      if (found.head, found.drive, found.doubts.is_empty())
          != (meant.head, meant.drive, meant.doubts.is_empty()) {
        misread.push(line)
      }
    }
  }

  expect misread == []
}

test "a hex socket is read alike however SOCKET is shortened, whatever stands beside it" {
  (short, form) = (each("SKT", "SOC"), each("HEX * _", "_ HEX *", "HEX,*,_"))
  var misread = List<Text>()
  for term in trade_terms.all {
    line = form.replace("_", term.phrase)
    found = decode(line.replace("*", short), trade).part
    meant = decode(line.replace("*", "SOCKET"), trade).part
    if (Part { ..found, doubts: [] }) != (Part { ..meant, doubts: [] }) { misread.push(line) }
  }

  expect misread == []
}

fn head_and_drive(description: Str, book: Dictionary) -> Text {
  part = decode(description, book).part
  "{part.head else "?"}, {part.drive else "?"}" + part.doubts.map(word => " [{word}]").join("")
}

test "a hex is the drive only if it's alone after the label and its colon" {
  lone = each("drive: hex head: socket", "drive: hex Head type: socket", "DRIVE-TYPE: HEX")
  expect head_and_drive(lone, trade) == "?, hex socket"
  expect head_and_drive("drive: hex, washer", trade) == "?, hex socket [washer]"
  expect head_and_drive(each("drive: hex head", "drive: hex-hd", "drive: HHCS"), trade) == "hex, ?"
  expect head_and_drive("Head: hex Drive: hex", trade) == "hex, ?"
  unlabeled = each("torx drive hex bolt", "torx drive, type: hex", "torx drive:, hex")
  expect head_and_drive(unlabeled, trade) == "hex, Torx"
  expect head_and_drive("torx drive: hex flange", trade) == "hex flange, Torx"
}

test "a labeled hex drive follows the buyer's own terms" {
  term = Term { phrase: each("hex drive", "drive: hex", "hex"), facts: [:drive("Allen")] }
  expect head_and_drive("drive: hex", Dictionary(trade_terms.all + [term])) == "?, Allen"
}

test "a hex drive gives no head, so it's offered to hex bolts and to socket screws" with test_tabs {
  words = each(
    "Cap screw, drive: hex,",
    "Cap screw, drive type: hex,",
    "Head: socket, Drive: hex,",
    "SCR CAP HEX SKT",
    "SCR CAP HEX SOC",
  )
  tab = open_with([
    "HHCS 1/4-20 x 1 SS PLN",
    "SHCS 1/4-20 x 1 SS PLN",
    "{words} 1/4-20 x 1, stainless, plain",
  ])
  expect groups(tab) == []
  expect highlighted(tab) == []
  expect details(tab, 3) == [
    "1/4-20 x 1 in, ? head, stainless steel, plain finish, hex socket drive",
    "Line 2 · Confirm head",
    "Line 1 · Confirm head, drive",
  ]
}

test "a hex drive is a socket in a button head, and adds nothing to a hex head" with test_tabs {
  tab = open_with([
    "Head: button, Drive: hex, 1/4-20 x 1, stainless, plain",
    "BHCS 1/4-20 x 1 SS PLN",
    "Head: hex, Drive: hex, 1/4-20 x 1, stainless, plain",
    "HHCS 1/4-20 x 1 SS PLN",
    "Slotted drive hex washer head 1/4-20 x 1, stainless, plain",
  ])
  expect groups(tab) == [
    "1/4-20 x 1 in, button head, stainless steel, plain finish, hex socket drive",
    "1/4-20 x 1 in, hex head, stainless steel, plain finish",
  ]
  expect details(tab, 5)
    == ["1/4-20 x 1 in, hex washer head, stainless steel, plain finish, slotted drive"]
}
