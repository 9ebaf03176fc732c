// Wordings of drawn parts that were once read as another part.
import ../parts/wording
import ./decode { decode }
import ./dictionary { Dictionary }
import ./helpers { reading, trade }
import ./trade_terms

test "an x that touches a word or a decimal comma still divides the size" {
  expect reading("#12 coarsex.750in") == "#12-24 x 3/4 in"
  expect reading("1/4-28 FINEX2 1/2 INCH") == "1/4-28 x 2-1/2 in"
  expect reading("1-1/2 inchx1 3/4 LG") == "1-1/2-? x 1-3/4 in"
  expect reading("M8 by 1,25 by 40") == "M8-1.25 x 40 mm"
}

test "the fraction of a mixed length isn't the diameter" {
  expect reading(`length 1 1/2", 20 TPI`) == "?-20 x 1-1/2 in"
  expect reading(`dia 5/16", length: 4 1/2", UNC`) == "5/16-18 x 4-1/2 in"
  expect reading("LENGTH 1 1/4 IN - 8-32") == "#8-32 x 1-1/4 in"
  expect reading("length 1 1/4-20") == "1/4-20 x 1 in"
}

test "a label between two numbers goes with the one that has no other" {
  expect reading(each("25 mm length, 8 mm dia", "25 mm length 8 mm dia")) == "M8-? x 25 mm"
  expect reading(`1/4" LENGTH 5/8-11`) == "5/8-11 x 1/4 in"
  expect reading("M24 length 4mm pitch 3") == "M24-3 x 4 mm"
  expect reading(`1 gauge; 2-1/2" LG; TPI: 64`) == "#1-64 x 2-1/2 in"
  expect reading("0.125 INCH LENGTH 5/40") == "#5-40 x 1/8 in"
}

test "a label isn't taken from its number by a grade, or by a number that needs none" {
  expect reading("1/4 dia 304 length 2 in UNC") == "1/4-20 x 2 in"
  expect reading(each(`1/4" dia 1"`, `DIA,1/4",LENGTH,1"`)) == "1/4-? x 1 in"
}

test "a number that's called a spacing isn't the diameter, or a piece of it" {
  expect reading(each("pitch 0.8, M5, 20mm long", "0.8 mm pitch, M5, 20mm long"))
    == "M5-0.8 x 20 mm"
  expect reading("0.5 pitch, 20 mm long") == "M?-0.5 x 20 mm"
  expect reading(each("TPI: 16 - .375 x 1", `TPI: 16 3/8" DIA 1" LENGTH`)) == "3/8-16 x 1 in"
  expect reading(each("thread pitch: 10-32 x 1", "pitch 10/32 x 1")) == "#10-32 x 1 in [pitch]"
}

test "a spacing that follows its diameter across a space isn't the diameter" {
  expect reading(each("M3 0.5 x 16", "3mm 0.5x16", "M3 0.5-16 mm")) == "M3-0.5 x 16 mm"
  expect reading("1/2 in 13 x 1/2") == "1/2-13 x 1/2 in"
  expect reading("4 0.7 x 8 mm") == "?-? x 8 mm [4] [0.7]"
  expect reading("1.250 7 x 1/8") == "?-? x 1/8 in [1.250] [7]"
  expect reading(each(`1" 10-32`, `1" 10 UNF`)) == "#10-32 x 1 in"
}

test "a spacing and a length with a dash between them aren't a thread" {
  expect reading("#10 24 - 3.000") == "#10-24 x ? [3.000]"
  expect reading("6mm 1-8") == "M6-1 x ? [8]"
  expect reading("1/2in 20 - 2.500") == "1/2-20 x ? [2.500]"
  expect reading(each(`1" 8-32`, `1" 8 UNC`)) == "#8-32 x 1 in"
}

test "a small metric screw with no M isn't inches across" {
  expect reading("4-0.7 x 18") == "M4-0.7 x 18 mm"
  expect reading("5-0.8 x 20") == "M5-0.8 x 20 mm"
  expect reading("6-1 x 16mm") == "?-? x 16 mm [6-1]"
}

test "a measurement isn't a grade or a class" {
  expect reading("M10x1.5, A2, 70 mm long") == "M10-1.5 x 70 mm"
  expect reading("#0 A4 80 TPI") == "#0-80 x ?"
  expect decode(
    each("A2 70", "A2-70 long bolt", "A2 70 length 20 mm", "A2 70 pitch 1"),
    trade,
  ).part.feature == "class 70"
  expect decode(each("M16x2 304mm hex bolt", "20 x 304"), trade).part.material is none
}

test "a spacing's label doesn't reach the number before" {
  expect reading(`316 TPI: 28 1/4" X 1-1/2`) == "1/4-28 x 1-1/2 in"
  expect reading("M8x5,1 mm pitch") == "M8-1 x 5 mm"
  expect reading("M10x1,5 mm pitch") == "M10-1.5 x ?"
}

expect reading("M36, 4 mm length") == "M36-? x 4 mm"

// Comparing the decoder before and after these mends, on random jumbles, showed that they'd spoiled
// these.
test "a label or a diameter isn't lost to a number that can't use it" {
  expect reading(each(`1/4-20 TPI 1"`, `1" Ø1/4-20`, ".250 TPI 20 x 1 LG", "1/4 20 LENGTH,1"))
    == "1/4-20 x 1 in"
  expect reading(each(`1/4-20 TPI 12 1/2"`, `1/4 x 20 TPI 12 1/2"`)) == "1/4-20 x 12-1/2 in"
  expect reading(each("M3x0.5 pitch 6mm", "3mm pitch 0.5 x 6 LG")) == "M3-0.5 x 6 mm"
  expect reading(`12 1/2" .250-32`) == "1/4-32 x 12-1/2 in"
  expect reading(`1", 8-1.25`) == "M8-1.25 x 25.4 mm"
}

test "an alloy's number that the dictionary lacks isn't part of the size" {
  expect reading(`1/4-20 6061 1/2" long`) == "1/4-20 x 1/2 in [6061]"
  expect reading("4140 1/2 x 2 UNC") == "1/2-13 x 2 in [4140]"
}

test "a term doesn't take the whole inches from the size after it" {
  book =
    Dictionary(trade_terms.all + [dictionary.Term { phrase: "A325-1", facts: [:grade("A325")] }])
  expect wording.size(decode("A325 1 1/2 UNC x 4", book).part) == "1-1/2-6 x 4 in"
  expect reading("marine grade, 2 1/2 UNC x 9") == "2-1/2-4 x 9 in [marine]"
  expect reading(`1/2-13 A307A 2 1/2" long`) == "1/2-13 x 2-1/2 in [A]"
}

test "a slash between two metric measures doesn't divide them" {
  expect reading("M16/2 x 30 coarse") == "?-? x ? [M16/2] [x] [30] [coarse]"
  expect reading("M12x1.75x100/40") == "M12-1.75 x ? [x100/40]"
}

test "a point between a word and a measure doesn't change the measure" {
  expect reading("3/8 DIA.2 IN. LG. UNC") == "3/8-16 x ? [.2] [IN] [LG]"
  expect reading("DIA.250, 20 TPI, LEN.750") == "1/4-20 x ? [LEN.750]"
  expect reading("DIA.8mm x 30 coarse") == "M8-1.25 x 30 mm"
  expect reading("1/4-20 by.75") == "1/4-20 x 3/4 in"
}

test "a measure of the thread or the head isn't the bolt's" {
  expect reading(`1/4-20, thread length: 3/4"`) == `1/4-20 x ? [length] [3/4"]`
  expect reading(`1/2-13, thread length 1", length 4"`) == `1/2-13 x 4 in [length] [1"]`
  expect reading("M6x1 drive size 5mm") == "M6-1 x ? [5mm]"
  expect reading("SHCS, head dia 10mm, 20 mm long") == "?-? x 20 mm [dia] [10mm]"
}

test "a term keeps its last digit if the size is whole without it" {
  expect reading(each("A 2 1/4-20 x 1", "A 4 - 1/4 UNC x 1")) == "1/4-20 x 1 in"
}

test "two measures that would make a bolt shorter than it's wide aren't read" {
  expect reading(`HHCS 1" x 1/4-20 GR5 ZP`) == `?-? x ? [1" x 1/4] [20]`
  expect reading("30mm x 8mm dia HHCS 8.8 ZP") == "M?-? x ? [30mm x 8mm] [dia]"
  expect reading("1/4 x 3/16 UNC") == "?-? x ? [1/4 x 3/16]"
  expect reading("10 x 1/8") == "?-? x ? [10 x 1/8]"
  expect reading(`1" x 1/4", 20 TPI`) == `?-20 x ? [1" x 1/4"]`
  expect reading(`8" x 1/2" UNC`) == `?-? x ? [8" x 1/2"]`
  expect reading("30mm x 6mm") == "M?-? x ? [30mm x 6mm]"
}

test "a bolt is read as written if it isn't that short, or if the order is settled" {
  expect reading("HHCS M6 x 5 coarse 8.8 ZP") == "M6-1 x 5 mm"
  expect reading(each("#10 x 1/8", "No. 10 x 1/8", "10 gauge x 1/8")) == "#10-? x 1/8 in"
  expect reading(`10/32" x 1/8"`) == "#10-32 x 1/8 in"
  expect reading(each(`dia 1 1/2" x 1/4"`, `1 1/2" x 1/4" length`)) == "1-1/2-? x 1/4 in"
  expect reading(each("1/4 x .25", "1/4 x 6.35mm")) == "1/4-? x 1/4 in"
  expect reading(each("30mm x 6mm pitch", "30mm x 6", "M30 x 6mm")) == "M30-6 x ?"
  expect reading("8mm x 0.75mm") == "M8-0.75 x ?"
  expect reading("16mm x 2mm") == "M16-2 x ?"
  expect reading("2 x 1/4") == "?-? x 1/4 in [2]"
}

test "a measure before a tool, or alone in brackets, isn't the length" {
  expect reading("HHCS 1/4-20 (6mm) GR5 ZP") == "1/4-20 x ? [6mm]"
  expect reading("1/4-20 7/16 wrench") == "1/4-20 x ? [7/16] [wrench]"
  expect reading("M6x1, 5mm allen, 20mm") == "M6-1 x 20 mm [5mm]"
}

test "a length is still read beside a tool or in brackets, if it's marked as one" {
  expect reading("SHCS M6x1 x 20mm allen 12.9 black oxide") == "M6-1 x 20 mm"
  expect reading(each("M6x1 length 20mm torx", "M6x1 20mm, torx", "M6x1 20mm socket head"))
    == "M6-1 x 20 mm"
  expect reading(each(`HHCS 1/4-20 (1" long) GR5 ZP`, `1/4-20 x (1")`, `1/4-20 (1", zinc)`))
    == "1/4-20 x 1 in"
}

test "a labeled pitch between a metric diameter and an x isn't the diameter" {
  (across, pitch) = each(("2.5", "0.45"), ("5", "0.8"), ("8", "1.25"), ("10", "1.25"), ("16", "2"))
  written = pitch.replace(".", each(".", ",")) + each("", " mm")
  expect reading("M{across} pitch {written} x 30") == "M{across}-{pitch} x 30 mm"
}
