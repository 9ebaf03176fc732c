// Runs a description through the stages, in order.
import ../parts/part { Attribute, Part, Thread }
import ../rules/filling { Ruling }
import ./asides
import ./codes
import ./diameter
import ./dictionary { Dictionary }
import ./hex_drives
import ./length
import ./naming
import ./order
import ./phrases
import ./scan { Note, Scan }
import ./series
import ./spacing
import ./tokens { Role, Token }
import ./words

// A stretch of the description as it was written, and what was made of it.
pub data Piece { text: Text, role: Role }

pub fn Piece.is_doubtful(self) -> Bool { @role is :leftover | :conflict }

// `decode` gives just what the line says. House rules may then fill gaps in `part`, and add
// rulings.
pub data Reading {
  part: Part,
  pieces: List<Piece>,
  notes: List<Note>,
  says_plated: Bool,
  rulings: List<Ruling> = [],
}

pub fn Reading.is_assumed(self, attribute: Attribute) -> Bool {
  @rulings.any(ruling => ruling.attribute == attribute and ruling.outcome == :filled)
}

pub fn Reading.rests_on_rules(self) -> Bool {
  claim result == any attribute: Attribute { @is_assumed(attribute) }

  @rulings.any(ruling => ruling.outcome == :filled)
}

pub fn Reading.assumed(self) -> List<Attribute> {
  claim every attribute: Attribute { result.has(attribute) == @is_assumed(attribute) }

  Attribute.all.filter(attribute => @is_assumed(attribute))
}

pub fn decode(description: Str, book: Dictionary) -> Reading {
  claim result.rulings.is_empty()

  var line = Scan(description)
  join_decimal_pitches(edit line, book)
  read(line, book)
}

// The comma in "pitch 1,25" is judged by the diameter, and the 25 could be taken for that. So the
// line is first read as if every such comma were a point.
fn join_decimal_pitches(edit line: Scan, book: Dictionary) {
  pitches = spacing.pitches_with_commas(line)
  if pitches.is_empty() { return }
  var joined = copy line
  joined.join_decimals(pitches)
  thread = read(joined, book).part.thread else return

  // With its grade taken out, "1,25 mm length 8.8" shows which number the label belongs to.
  var named = copy line
  _ = phrases.look_up(edit named, book, :before_size)
  line.join_decimals(pitches.filter(at => spacing.is_decimal_pitch(named, at, thread)))
}

fn read(take line: Scan, book: Dictionary) -> Reading {
  claim result.rulings.is_empty()

  hex_words = hex_drives.hide(edit line, book)
  var mentions = phrases.look_up(edit line, book, :before_size)

  // Other measures are out of reach while the size is read, and are then left over.
  distractions = asides.find(line) + codes.whitworth_letters(line)
  line.hide(distractions)
  written = copy line
  var part = read_size(edit line, written)
  line.unhide(distractions)

  mentions += phrases.look_up(edit line, book, :after_size)
  (definite, vague) = series.find(edit line, mentions)
  if part.length is none and definite.is_empty() {
    spacing.doubt_lone_number(edit line, edit part.thread)
  }

  // The same leftover digits may put both the diameter and the length in doubt.
  doubt = diameter.find_doubt(line, part.system())
  length.doubt_half(edit line, edit part)
  length.doubt_counts(edit line, edit part)
  if doubt is some(found) { leave_diameter_unread(edit line, edit part, found, written) }
  series.apply(edit line, edit part.thread, definite)
  series.check_vague(edit line, edit part.thread, vague)

  naming.doubt_lone_flange(edit line, mentions)
  part.head = naming.settle(edit line, mentions, :head)
  mentions += hex_drives.read(edit line, book, hex_words, part.head)
  part.material = naming.settle(edit line, mentions, :material)
  part.finish = naming.settle(edit line, mentions, :finish)
  part.grade = naming.settle(edit line, mentions, :grade)
  part.drive = naming.settle(edit line, mentions, :drive)
  part.feature = naming.features(edit line, mentions)

  pieces = cut_into_pieces(line.description, line.tokens)
  part.doubts = pieces.filter(piece => piece.is_doubtful()).map(piece => piece.text)
  says_plated = line.tokens.any(token => words.plating.has(token.text))
  Reading { part, pieces, notes: line.notes, says_plated }
}

// `written` is a copy of the line as it comes in.
fn read_size(edit line: Scan, written: Scan) -> Part {
  across = diameter.read(edit line)
  thread = spacing.read(edit line, across)
  size = Part { thread, length: length.read(edit line, thread?.system) }
  pair = order.unsettled_pair(written, line, size) else return size

  // Nothing that rested on that diameter can be kept, but a spacing with a label doesn't need one.
  line.tokens = written.tokens
  line.notes = written.notes
  line.mark(pair.start, pair.end, :conflict)
  why = "The bolt would be shorter than it's wide, so the length may come first. "
    + "Add “dia” to the first measure if it's the diameter, or else swap them."
  line.explain(:diameter, why)
  line.explain(:length, "It can't be told from the diameter.")
  Part { thread: spacing.read(edit line, pair.system.map(system => Thread { system })) }
}

// The diameter was what told the spacing from the length, so each of those is kept only if it's
// the same when the digits are read in the other way.
fn leave_diameter_unread(edit line: Scan, edit part: Part, doubt: diameter.Doubt, written: Scan) {
  edit thread = part.thread else panic("a diameter was read")
  is_bare = line.tokens.count(token => token.role == :gives(:diameter)) == 1
  line.recast(:diameter, :filler)
  line.take_back(:diameter, doubt.start, doubt.end, doubt.cause.why)
  thread.diameter = none

  var other_way = copy written
  match doubt.cause {
    :comma if written.as_decimal(doubt.start) is none => return
    :comma => other_way.join_decimals([doubt.start])
    :count => other_way.hide([doubt.start])
  }

  other = read_size(edit other_way, copy other_way)
  if other.thread is none {
    // In `4,8 x 1"`, only the guess that 8 is a gauge made an inch thread.
    if is_bare and thread.spacing is none { part.thread = none }
    return
  }

  if thread.spacing is not none and thread.spacing != other.spacing() {
    doubt_with_diameter(edit line, :spacing)
    thread.spacing = none
  }

  if part.length is not none and part.length != other.length {
    doubt_with_diameter(edit line, :length)
    part.length = none
  }
}

fn doubt_with_diameter(edit line: Scan, attribute: Attribute) {
  line.recast(attribute, :conflict)
  line.explain_instead(attribute, "It depends on how the diameter is read.")
}

// Neighboring tokens with the same role make one piece, but leftovers are kept a word apart, since
// each can be taught by itself.
fn cut_into_pieces(description: Str, line: [Token]) -> List<Piece> {
  var pieces = List<Piece>(), at = 0
  for token in line {
    if token.role == :filler or (token.kind == :dash and token.role == :leftover) { continue }
    between = description[at..token.start]
    is_near = token.role != :leftover or between is "" | "-" | "/" | "."
    if is_near and pieces.last()?.role == token.role {
      pieces[pieces.size - 1].text.add(description[at..token.end])
    } else {
      if not between.is_empty() { pieces.push(Piece { text: between, role: :filler }) }
      pieces.push(Piece { text: description[token.start..token.end], role: token.role })
    }

    at = token.end
  }

  if at < description.size {
    pieces.push(Piece { text: description[at..], role: :filler })
  }

  pieces
}
