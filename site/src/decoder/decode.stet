// Runs a description through the stages, in order.
import ../parts/part { Attribute, Part }
import ../rules/assuming { Ruling }
import ./commas
import ./dictionary { Dictionary }
import ./guesses
import ./hex_drives
import ./naming
import ./phrases
import ./scan { Note, Scan }
import ./series
import ./size
import ./tokens { Role, Token }
import ./words

// A stretch of the description as it was written, and what was made of it.
pub data Piece { text: Text, role: Role }

pub fn Piece.is_doubtful(self) -> Bool { @role is :leftover | :conflict }

// `decode` gives just what the line says. House rules may then fill gaps in `part`, and add
// rulings.
pub data Reading {
  part: Part,
  pieces: List<Piece>,
  notes: List<Note>,
  says_plated: Bool,
  rulings: List<Ruling> = [],
}

pub fn Reading.is_assumed(self, attribute: Attribute) -> Bool {
  @rulings.any(ruling => ruling.attribute == attribute and ruling.outcome == :assumed)
}

pub fn Reading.rests_on_rules(self) -> Bool {
  claim result == any attribute: Attribute { @is_assumed(attribute) }

  @rulings.any(ruling => ruling.outcome == :assumed)
}

pub fn Reading.assumed(self) -> List<Attribute> {
  claim every attribute: Attribute { result.has(attribute) == @is_assumed(attribute) }

  Attribute.all.filter(attribute => @is_assumed(attribute))
}

pub fn decode(description: Str, book: Dictionary) -> Reading {
  claim result.rulings.is_empty()

  // The text is cut into tokens, and "pitch 1,25" may then have two that should be one.
  var line = Scan(description)
  commas.join_pitches(edit line, book, trial => read(trial, book).part.thread)
  read(line, book)
}

// Each stage takes the tokens that it understands, and leaves the rest to those after it.
fn read(take line: Scan, book: Dictionary) -> Reading {
  claim result.rulings.is_empty()

  // 1. The "hex" in "drive: hex" is hidden, before the dictionary can take it for a head.
  hex_words = hex_drives.hide(edit line, book)

  // 2. Phrases such as "GR 5" are taken, so that their numbers can't pass for a size.
  var mentions = phrases.look_up(edit line, book, :before_size)

  // 3. The size is read from the numbers that are left.
  written = size.read(edit line)

  // 4. Phrases that could have been a piece of the size, such as "304", get what it didn't take.
  mentions += phrases.look_up(edit line, book, :after_size)
  series_words = series.find(edit line, mentions)

  // 5. It's now known what's left over, which shows whether a measure was only a guess.
  guesses.withdraw_all(edit line, written, not series_words.definite.is_empty())

  // 6. A word such as UNC gives a spacing only to a diameter that still stands.
  series.apply(edit line, series_words)

  // 7. The head is settled, and that decides whether the hidden "hex" names a drive.
  naming.settle_head(edit line, mentions)
  mentions += hex_drives.read(edit line, book, hex_words)

  // 8. With every mention in hand, the other names are settled.
  naming.settle_rest(edit line, mentions)

  into_reading(line)
}

// Whatever no stage took, or one left unread, is a doubt about the part.
fn into_reading(take line: Scan) -> Reading {
  claim result.rulings.is_empty()

  pieces = cut_into_pieces(line.description, line.tokens)
  line.part.doubts = pieces.filter(piece => piece.is_doubtful()).map(piece => piece.text)
  says_plated = line.tokens.any(token => words.plating.has(token.text))
  Reading { part: line.part, pieces, notes: line.notes, says_plated }
}

// Neighboring tokens with the same role make one piece, but leftovers are kept a word apart, since
// each can be taught by itself.
fn cut_into_pieces(description: Str, line: [Token]) -> List<Piece> {
  var pieces = List<Piece>(), at = 0
  for token in line {
    if token.role == :filler or (token.kind == :dash and token.role == :leftover) { continue }
    between = description[at..token.start]
    is_near = token.role != :leftover or between is "" | "-" | "/" | "."
    if is_near and pieces.last()?.role == token.role {
      pieces[pieces.size - 1].text.add(description[at..token.end])
    } else {
      if not between.is_empty() { pieces.push(Piece { text: between, role: :filler }) }
      pieces.push(Piece { text: description[token.start..token.end], role: token.role })
    }

    at = token.end
  }

  if at < description.size {
    pieces.push(Piece { text: description[at..], role: :filler })
  }

  pieces
}
