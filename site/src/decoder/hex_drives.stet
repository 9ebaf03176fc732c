// The "hex" in "drive: hex" names no head. What it does say depends on the head that other words
// give, so it's kept from the dictionary until that's settled.
import ./dictionary { Dictionary, Fact, Found }
import ./phrases { Mention }
import ./scan { Scan }
import ./words

// Hides each such word, passes over its label, and returns the words' positions.
pub fn hide(edit line: Scan, book: Dictionary) -> List<Int> {
  var positions = List<Int>()
  for label in 0..line.tokens.size {
    if line.tokens[label].text != "DRIVE" { continue }
    at = value_after(line, label) else continue
    if not is_lone_hex(line, book, at) { continue }

    // The buyer may have a term for the label and the word together.
    if book.find(line.tokens, label) is some(term) and term.end > at { continue }
    line.mark(label, at, :filler)
    positions.push(at)
  }

  line.hide(positions)
  positions
}

// Where the value begins, if the word is a label, as in "drive: hex" or "head type: pan".
fn value_after(line: Scan, word: Int) -> Int? {
  next = word_after(line, word)
  has_type = line.tokens.get(next)?.text == "TYPE" and not line.follows_comma(next)
  at = if has_type and not line.gap_before(word + 1).has(':') { next + 1 } else { word + 1 }
  if at >= line.tokens.size or line.follows_comma(at) { return none }
  if line.gap_before(at).has(':') { at } else { none }
}

fn word_after(line: Scan, at: Int) -> Int {
  if line.sign(at + 1) == :dash { at + 2 } else { at + 1 }
}

// It isn't alone in "hex socket", "hex flange" or "hex head", but it is in "hex head: pan".
fn is_lone_hex(line: Scan, book: Dictionary, at: Int) -> Bool {
  word = line.tokens[at].text
  if not words.hex.has(word) or book.meaning(word) != [Fact.head("hex")] { return false }

  next = word_after(line, at)
  following = line.tokens.get(next) else return true
  if following.gap == :comma or value_after(line, next) is not none { return true }
  book.find(line.tokens, at)?.end == at + 1
    and not words.head.has(following.text)
    and not words.flange.has(following.text)
}

// A hex head is turned by its own flats, so there the words add nothing. Elsewhere they're read as
// "hex drive" is.
pub fn read(edit line: Scan, book: Dictionary, positions: [Int]) -> List<Mention> {
  var mentions = List<Mention>()
  line.unhide(positions)
  for at in positions {
    if line.part.head is some("hex" | "hex flange" | "hex washer") {
      line.mark(at, at + 1, :filler)
    } else if book.meaning("hex drive") is some(facts) {
      mentions += phrases.take_term(edit line, at, Found { end: at + 1, facts })
    }
  }

  mentions
}
