// Runs a description through the stages, in order.
import ../parts/part { Attribute, Part, Thread }
import ../rules/filling { Ruling }
import ./asides
import ./codes
import ./commas
import ./diameter
import ./dictionary { Dictionary }
import ./hex_drives
import ./length
import ./naming
import ./order
import ./phrases
import ./scan { Doubt, Note, Scan }
import ./series
import ./spacing
import ./tokens { Role, Token }
import ./words

// A stretch of the description as it was written, and what was made of it.
pub data Piece { text: Text, role: Role }

pub fn Piece.is_doubtful(self) -> Bool { @role is :leftover | :conflict }

// `decode` gives just what the line says. House rules may then fill gaps in `part`, and add
// rulings.
pub data Reading {
  part: Part,
  pieces: List<Piece>,
  notes: List<Note>,
  says_plated: Bool,
  rulings: List<Ruling> = [],
}

pub fn Reading.is_assumed(self, attribute: Attribute) -> Bool {
  @rulings.any(ruling => ruling.attribute == attribute and ruling.outcome == :filled)
}

pub fn Reading.rests_on_rules(self) -> Bool {
  claim result == any attribute: Attribute { @is_assumed(attribute) }

  @rulings.any(ruling => ruling.outcome == :filled)
}

pub fn Reading.assumed(self) -> List<Attribute> {
  claim every attribute: Attribute { result.has(attribute) == @is_assumed(attribute) }

  Attribute.all.filter(attribute => @is_assumed(attribute))
}

pub fn decode(description: Str, book: Dictionary) -> Reading {
  claim result.rulings.is_empty()

  var line = Scan(description)
  commas.join_pitches(edit line, book, trial => read(trial, book).part.thread)
  read(line, book)
}

fn read(take line: Scan, book: Dictionary) -> Reading {
  claim result.rulings.is_empty()

  hex_words = hex_drives.hide(edit line, book)
  var mentions = phrases.look_up(edit line, book, :before_size)

  // Other measures are out of reach while the size is read, and are then left over.
  distractions = asides.find(line) + codes.whitworth_letters(line)
  line.hide(distractions)
  written = copy line
  read_size(edit line, written)
  line.unhide(distractions)

  mentions += phrases.look_up(edit line, book, :after_size)
  series_words = series.find(edit line, mentions)
  if series_words.definite.is_empty() { withdraw(edit line, spacing.doubt_lone_number(line)) }

  // The same leftover digits may put both the diameter and the length in doubt.
  (half, count) = (commas.doubt_diameter(line), diameter.doubt_count(line))
  withdraw(edit line, commas.doubt_length(line))
  withdraw(edit line, length.doubt_counts(line))
  if half is some(doubt) {
    withdraw_diameter(edit line, doubt, commas.other_way(written, doubt))
  } else if count is some(doubt) {
    withdraw_diameter(edit line, doubt, without_count(written, doubt.positions[0]))
  }

  series.apply(edit line, series_words)

  naming.doubt_lone_flange(edit line, mentions)
  line.part.head = naming.settle(edit line, mentions, :head)
  mentions += hex_drives.read(edit line, book, hex_words)
  line.part.material = naming.settle(edit line, mentions, :material)
  line.part.finish = naming.settle(edit line, mentions, :finish)
  line.part.grade = naming.settle(edit line, mentions, :grade)
  line.part.drive = naming.settle(edit line, mentions, :drive)
  line.part.feature = naming.features(edit line, mentions)

  pieces = cut_into_pieces(line.description, line.tokens)
  line.part.doubts = pieces.filter(piece => piece.is_doubtful()).map(piece => piece.text)
  says_plated = line.tokens.any(token => words.plating.has(token.text))
  Reading { part: line.part, pieces, notes: line.notes, says_plated }
}

// `written` is a copy of the line as it comes in.
fn read_size(edit line: Scan, written: Scan) {
  across = diameter.read(edit line)
  line.part.thread = spacing.read(edit line, across)
  line.part.length = length.read(edit line, line.part.system())
  pair = order.unsettled_pair(written, line, line.part) else return

  // Nothing that rested on that diameter can be kept, but a spacing with a label doesn't need one.
  (line.tokens, line.part, line.notes) = (written.tokens, written.part, written.notes)
  both = scan.between(pair.start, pair.end)
  why = "The bolt would be shorter than it's wide, so the length may come first. "
    + "Add “dia” to the first measure if it's the diameter, or else swap them."
  line.leave_unread(Doubt(:diameter, both, why))
  line.leave_unread(Doubt(:length, both, "It can't be told from the diameter."))
  line.part.thread = spacing.read(edit line, pair.system.map(system => Thread { system }))
}

// If there's a doubt, the measure that was read goes, and so does the reason that was given for it.
fn withdraw(edit line: Scan, take found: Doubt?) {
  doubt = found else return
  if doubt.attribute == :length {
    line.part.length = none
  } else {
    edit thread = line.part.thread else panic("the thread was read")
    if doubt.attribute == :diameter { thread.diameter = none } else { thread.spacing = none }
  }

  line.notes.retain(note => note.attribute != doubt.attribute)
  line.leave_unread(doubt)
}

// The diameter was what told the spacing from the length, so each of those is kept only if it's
// the same in `other_way`, which is the line with those digits taken in their other sense.
fn withdraw_diameter(edit line: Scan, doubt: Doubt, other_way: Scan?) {
  was_read = line.read_as(:diameter)
  for at in was_read { line.mark(at, at + 1, :filler) }  // An M or a unit isn't in doubt.
  withdraw(edit line, doubt)

  written = other_way else return
  var other = copy written
  read_size(edit other, written)
  if other.part.thread is none {
    // In `4,8 x 1"`, only the guess that 8 is a gauge made an inch thread.
    if was_read.size == 1 and not line.part.has(:spacing) { line.part.thread = none }
    return
  }

  why = "It depends on how the diameter is read."
  if line.part.has(:spacing) and line.part.spacing() != other.part.spacing() {
    withdraw(edit line, Doubt(:spacing, line.read_as(:spacing), why))
  }

  if line.part.has(:length) and line.part.length != other.part.length {
    withdraw(edit line, Doubt(:length, line.read_as(:length), why))
  }
}

fn without_count(line: Scan, at: Int) -> Scan {
  var rest = copy line
  rest.hide([at])
  rest
}

// Neighboring tokens with the same role make one piece, but leftovers are kept a word apart, since
// each can be taught by itself.
fn cut_into_pieces(description: Str, line: [Token]) -> List<Piece> {
  var pieces = List<Piece>(), at = 0
  for token in line {
    if token.role == :filler or (token.kind == :dash and token.role == :leftover) { continue }
    between = description[at..token.start]
    is_near = token.role != :leftover or between is "" | "-" | "/" | "."
    if is_near and pieces.last()?.role == token.role {
      pieces[pieces.size - 1].text.add(description[at..token.end])
    } else {
      if not between.is_empty() { pieces.push(Piece { text: between, role: :filler }) }
      pieces.push(Piece { text: description[token.start..token.end], role: token.role })
    }

    at = token.end
  }

  if at < description.size {
    pieces.push(Piece { text: description[at..], role: :filler })
  }

  pieces
}
