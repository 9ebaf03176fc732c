// Names that narrow or contradict each other, and a flange with no other head.
import test_tabs
import ../views/helpers as page { details, groups, highlighted, open_with }
import ./decode { decode }
import ./dictionary { Dictionary, Term }
import ./helpers { part_of, uniform, verdict }

test "a line that names a drive has a hex head only if it says so" {
  own = Term { phrase: "TW", facts: [:drive("tri-wing")] }
  book = Dictionary(trade_terms.all + [own])
  drives = (trade_terms.all + [own]).filter(term => term.facts is [:drive(_)])
  heads = trade_terms.all.filter(term => term.facts.any(fact => fact is :head(_)))
  var misread = List<Text>()
  for head in heads.map(term => term.phrase) {
    // These are the words and standards that do say so.
    says_hex = head[0] == 'H' or ["DIN", "ISO", "TAP"].any(it => head.starts_with(it))
    alone = decode(head, book).part.head
    meant = if alone?.starts_with("hex") == true and not says_hex { none } else { alone }
    for drive in drives.map(term => term.phrase) {
      for line in ["{head} screw, {drive}", "{drive} M6 {head}"] {
        part = decode(line, book).part
        if part.head != meant or (meant is none and part.doubts.is_empty()) { misread.push(line) }
      }
    }
  }

  expect misread == []
}

test "a flange is a hex flange beside a hex head, or a drive that's just hex" {
  book = Dictionary(trade_terms.all + [Term { phrase: "EXT", facts: [:drive("hex")] }])
  written = each("* bolt", "* bolt EXT", "hex * torx", "Phillips * screw, HH", "HFB * slotted")
  part = decode(written.replace("*", each("flange", "flanged", "FLG")), book).part
  expect (part.head, part.doubts.size) == ("hex flange", 0)
}

test "a flange beside a Torx drive isn't a hex flange" with test_tabs {
  tab = open_with([
    "Torx flange screw M6x1x20 10.9 ZP",
    "Hex flange screw torx M6x1x20 10.9 ZP",
    "Flange bolt M6x1x20 steel ZP",
    "Hex flange bolt M6x1x20 steel ZP",
  ])
  expect groups(tab) == ["M6-1 x 20 mm, hex flange head, steel, zinc finish"]
  expect highlighted(tab) == ["flange"]
  expect details(tab, 1)[..2] == [
    "M6-1 x 20 mm, ? head, class 10.9 alloy steel, zinc finish, Torx drive, [unread: flange]",
    "Line 2 · Confirm head, “flange”",
  ]
  expect details(tab, 2)[0]
    == "M6-1 x 20 mm, hex flange head, class 10.9 alloy steel, zinc finish, Torx drive"
}

test "two values for one attribute leave it unknown, unless one narrows the other" {
  expect uniform("HEX PAN M6x1x9 BRASS PLN")
    == "M6-1 x 9 mm, ? head, brass, plain finish, [unread: HEX PAN]"
  expect part_of("hex head flange bolt").head == "hex flange"
  expect part_of("steel, stainless").material == "stainless steel"
}

test "a line that contradicts itself isn't settled quietly" {
  bolt = "HHCS M10x1.5x30"
  expect verdict("{bolt} carbon steel, stainless PLN", "{bolt} SS PLN") == :possible
  expect verdict("{bolt} 8.8 SS PLN", "{bolt} A2 PLN") == :possible
  expect part_of("{bolt} STL clear zinc, yellow zinc").doubts == ["clear zinc, yellow zinc"]
  expect part_of("DIN 931 M10x1.5x30 fully threaded").doubts == ["DIN 931", "fully threaded"]
  expect part_of("M10x2x30 fine").doubts == ["fine"]
}

// Each row has the rest of a part, and then things that can't both be so, in several spellings.
const rivals: List<List<Text>> = [
  [
    "PLN",
    "carbon steel|alloy steel|GR2|GR 5|grade 8|A307|A325|4.6|8.8|class 12.9",
    "SS|stainless steel|CRES|304|316L|A2-70",
    "brass",
    "nylon",
  ],
  ["STL", "clear zinc|zinc clear", "YZ|yellow zinc", "BLK ZN", "plain", "HDG", "black oxide"],
  ["STL", "ZP|zinc|clear zinc", "zinc flake|zinc aluminum coated"],
  ["STL ZP", "F/T|fully threaded|DIN 933|tap bolt", "partial thread|DIN 931|ISO 4014"],
  ["PLN", "A4-70", "A4-80"],
]

test "a line that says two things that can't both be so is highlighted" {
  row = each(rivals)
  var quiet = List<Text>()
  for spellings in row[1..] {
    for one in spellings.split('|') {
      alone = "HHCS M8x1.25x30 {row[0]}, {one}"
      expect (alone, part_of(alone).is_certain()) == (alone, true)
      for other in row[1..].filter(it => it != spellings).join("|").split('|') {
        if part_of("{alone}, {other}").doubts.is_empty() { quiet.push("{alone}, {other}") }
      }
    }
  }

  expect quiet == []
}

test "a name of the buyer's own may narrow any broader one" {
  book = Dictionary(
    trade_terms.all + [Term { phrase: "Type 3", facts: [:material("weathering steel")] }]
  )
  part = decode("A325 Type 3 carbon steel", book).part
  expect (part.material, part.doubts.size) == ("weathering steel", 0)
}
