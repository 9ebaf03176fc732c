import ../decoder/dictionary { Term }
import ../stock/workspace { dictionary_with }

// The words that are added, without the description before them.
fn added(description: Str, other: Str, terms: List<Term> = []) -> Text? {
  text = try fill_in(description, "", other, dictionary_with(terms), Rulebook([]))
  text.strip_prefix(description) else panic("the description stays at the front")
}

test "each gap is filled in the uniform description's words" {
  expect added("HHCS 1/4-20 x 1 SS", "HHCS 1/4-20 x 1 304 PLN")
    == ", 18-8 stainless steel, plain finish"
  expect added("HHCS M8x20 8.8 ZP", "HHCS M8x1x20 8.8 ZP") == ", 1 mm pitch"
  expect added("ZP", "PPHMS 8-32 x 1.5 STL ZP LH F/T")
    == ", #8, 32 TPI, 1-1/2 in long, pan head, steel, Phillips drive, fully threaded, left-hand thread"
  expect added("hex", "HHCS M6x1 x 1-1/2") == ", M6, 1 mm pitch, 38.1 mm long"
}

test "the description is kept exactly, with no second comma" {
  expect added("  hex  M6 ", "M6 ZP") == ", zinc finish"
  expect added("hex M6,", "M6 ZP") == " zinc finish"
  expect added("hex M6, ", "M6 ZP") == "zinc finish"
}

test "a size that its usual words would misread is written as a decimal" {
  expect added("hex", "hex .015625 dia") == ", 0.015625 in dia"
  expect added("hex", "hex 0.8 mm dia") == ", 0.8 mm dia"
}

test "there's nothing to add from the same part, a lesser one or a different one" {
  other = each("hex M6x1 ZP", "M6", "", "hex M8x1x20 ZP", "hex 1/4-20 x 1 ZP", "pan M6x1x20")
  expect added("hex M6x1 ZP", other) is none
}

test "nothing is added while either line has anything highlighted" {
  doubt = each("acme", "brass nylon")
  expect added("hex M6", "hex M6 ZP") is not none
  expect added("hex M6 {doubt}", "hex M6 ZP") is none
  expect added("hex M6", "hex M6 ZP {doubt}") is none
}

test "features are added only to a line that has none" {
  expect added("hex M6", "M6 LH serrated") == ", left-hand thread, serrated"
  expect added("hex M6 LH", "M6 LH serrated") is none
  expect added("hex M6 F/T", "DIN 931 M6 ZP") == ", zinc finish"
}

test "alloy steel isn't narrowed to a grade, nor a grade widened to it" {
  expect added("hex alloy steel", "hex GR8") is none
  expect added("hex GR8", "hex alloy steel ZP") == ", zinc finish"
}

test "a line that says it's plated isn't made plain" {
  line = "hex M6 {each("plated", "PLTD", "coated")}"
  expect added(line, "hex M6 PLN") is none
  expect added(line, "hex M6 steel PLN") == ", steel"
  expect added(line, "hex M6 ZP") == ", zinc finish"
}

test "a series in the line settles the spacing, or keeps a thread out" {
  expect added("hex UNF", "hex 1/2-20") == ", 1/2 in dia"
  expect added("hex UNF", "hex 1/2 x 1") == ", 1/2 in dia, 1 in long"
  expect added("hex UNF", "hex 1/2-13") is none
  expect added("hex UNF", "hex 1/2-13 x 1") == ", 1 in long"
  expect added("hex metric fine", "hex M10x1.25") == ", M10, 1.25 mm pitch"
}

test "a spacing that no bolt of that diameter has is left out" {
  expect added("hex #4", "hex 4 TPI ZP") == ", zinc finish"
  expect added("hex 4 TPI", "hex #4") is none
}

// A bare fraction is only a length straight after the whole thread.
test "a spacing is left out where it would cost the line its length" {
  line = "hex {each("#1 - 1 1/2", "#1 3/8", "No. 1, 3/8")}"
  expect added(line, "hex #1-64") is none
  expect added(line, "hex #1-64 ZP") == ", zinc finish"
  expect added("{line} long", "hex #1-64") == ", 64 TPI"
}

test "a value that's no term itself is written as a term that stands for it" {
  terms: List<Term> = [
    Term { phrase: "Sn-2", facts: [:finish("tin")] },
    Term { phrase: "XH", facts: [:feature("drilled, wired")] },
  ]
  expect added("hex brass", "hex brass SN 2 XH", terms: terms) == ", Sn-2, XH"
  expect added("hex 316", "hex A4-80") == ", A4-80"
}

test "words that the buyer has given another meaning aren't used" {
  terms: List<Term> = [
    Term { phrase: "zinc", facts: [:material("zinc alloy")] },
    Term { phrase: "ZN", facts: [] },
  ]
  expect added("hex", "hex BZP", terms: terms) == ", ZP"
}

test "a value is left out if its only term says more than may be added" {
  both = Term { phrase: "SNP", facts: [:finish("tin"), :feature("nylon patch")] }
  alone = Term { phrase: "SN", facts: [:finish("tin")] }
  expect added("hex", "hex SNP", terms: [both]) == ", SNP"
  expect added("hex LH", "hex SNP", terms: [both]) is none
  expect added("hex LH", "hex M6 SNP", terms: [both]) == ", M6"
  expect added("hex LH", "hex SNP", terms: [both, alone]) == ", SN"
  expect added("hex", "hex SN", terms: [both, alone]) == ", SN"
}

test "a term isn't used if it would bring a spacing that the match doesn't give" {
  terms: List<Term> = [
    Term { phrase: "12F", facts: [:head("twelve point"), :series(:fine)] },
    Term { phrase: "12S", facts: [:head("twelve point"), :material("steel")] },
  ]
  expect added("ZP", "12S M8", terms: terms) == ", M8, 12S"
  expect added("ZP", "12F M8", terms: terms) == ", M8, 1 mm pitch, 12F"
}

test "the new words don't run into the last of the old" {
  terms: List<Term> = [
    Term { phrase: "SN", facts: [:finish("tin")] },
    Term { phrase: "brass SN", facts: [:material("naval brass")] },
  ]
  expect added("hex brass", "SN hex brass", terms: terms) == ", with SN"
  expect added("M6 cap", "M6 allen") == ", hex socket drive"
}

test "a lone flange keeps its head when it's given a drive" {
  expect added("flange bolt M6", "HFB torx M6") == ", hex flange head, Torx drive"
}
