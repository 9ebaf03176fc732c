// The words that the stages know by their spelling, which no term in the dictionary can change.
// First come all the spellings of each, and then the rules that take only some of them.
import ../parts/part { System }

// The words and signs that give the numbers around them a meaning.
pub type Sign =
  | dash
  | times
  | metric
  | gauge
  | diameter
  | length
  | long
  | pitch
  | tpi
  | threads
  | per
  | unit(System)
  | other_unit

pub table sign_for(text: Str) -> Sign? {
  "-"                                        => :dash
  "X" or "BY"                                => :times
  "M"                                        => :metric
  "#" or "NO" or "NUMBER" or "GA" or "GAUGE" => :gauge
  "DIA" or "DIAM" or "DIAMETER"              => :diameter
  "LENGTH" or "LEN"                          => :length
  "LONG" or "LG" or "LNG"                    => :long
  "PITCH" or "P"                             => :pitch
  "TPI"                                      => :tpi
  "THREADS"                                  => :threads
  "PER"                                      => :per
  "IN" or "INCH" or "INCHES"                 => :unit(:inch)
  "MM" or "MILLIMETER" or "MILLIMETERS" or "MILLIMETRE" or "MILLIMETRES" => :unit(:metric)
  "CM" or "FT" or "FOOT" or "FEET" or "'"    => :other_unit
  else                                       => none
}

pub const diameter_symbols: List<Text> = ["Ø", "ø", "⌀"]

// A symbol's token is spelled as the word that it stands for.
pub fn for_symbol(symbol: Str) -> Str? {
  match symbol {
    "×" | "*" => "X"
    "\"" | "''" | "”" | "“" | "\u{2033}" => "IN"
    else => if diameter_symbols.has(symbol) { "DIA" } else { none }
  }
}

// trade_terms.stet makes the dictionary's terms from these lists too.
pub const head: List<Text> = ["HEAD", "HD"]
pub const thread: List<Text> = ["THREAD", "THD"]
pub const unc: List<Text> = ["UNC", "NC"]
pub const unf: List<Text> = ["UNF", "NF"]

// Unlike HHCS, these can name a drive as well as a head.
pub const hex: List<Text> = ["HEX", "HX", "HEXAGON", "HEXAGONAL"]

// Unlike HFB, these don't say that the head is a hex.
pub const flange: List<Text> = ["FLANGE", "FLANGED", "FLG"]

// These name no finish, but they do say that there is one.
pub const plating: List<Text> = ["PLATED", "PLTD", "COATED"]

// Each rule from here on leaves some spellings out, and says which. Adding one would change how
// lines are read, so words.tests has a line that shows each difference.

// P only comes before its number, as in "P1.25". PITCH can stand on either side.
pub fn is_pitch_prefix(word: Str) -> Bool { word == "P" }

pub fn is_pitch_in_full(word: Str) -> Bool { word == "PITCH" }

// This leaves out P, and "threads per inch".
pub fn is_spacing_label(word: Str) -> Bool { is_pitch_in_full(word) or sign_for(word) == :tpi }

// As in "10 gauge". This leaves out #, NO and NUMBER, which only come before their number.
pub fn can_follow_a_gauge(word: Str) -> Bool { word is "GA" | "GAUGE" }

// The series in "10 UNF" shows that the number is an inch thread's. This leaves out NC and NF.
pub fn shows_an_inch_thread(word: Str) -> Bool { word is "UNC" | "UNF" }

// Such a word ends before the X in "6MMX20". This leaves out INCHES, and MM's longer spellings.
pub fn can_touch_an_x(word: Str) -> Bool {
  word is "MM" | "IN" | "INCH" | "TPI" | "COARSE" | "FINE" or unc.has(word) or unf.has(word)
}

// A point or a comma between digits is judged by the unit after them. This is the only metric one
// that counts there, which leaves out MILLIMETER and its other spellings.
pub const millimeters = "MM"

// It claims the digits after the comma in "M8x1,25 length". This leaves out LEN.
pub fn is_length_in_full(word: Str) -> Bool { word == "LENGTH" }

// The point in "GR.5" or "No.10" is never the number's. This leaves out TYPE and CLASS, and the
// gauge's other signs.
pub fn owns_its_point(word: Str) -> Bool { word is "GR" | "GRADE" | "CL" | "NO" }

// The number in "Type 1" or "Gr.1" is no size. This leaves out CLASS and CL.
pub fn names_a_type(word: Str) -> Bool { word is "TYPE" | "GRADE" | "GR" }

// The measure in `7/16" hex` or `3/4" thread` isn't the length. This leaves out HD, and HEX's other
// spellings.
pub fn owns_the_measure_before(word: Str) -> Bool {
  word is "HEX" | "HEAD" | "DRIVE" or thread.has(word)
}

// After a comma, these label what follows, as in "brass, finish: plain". This leaves out HD.
pub fn labels_a_name(word: Str) -> Bool { word is "FINISH" | "DRIVE" | "HEAD" }

// A comma cuts it off from the metal in "brass, plated". This leaves out PLTD and COATED.
pub fn is_plated_in_full(word: Str) -> Bool { word == "PLATED" }
