// Decodes a whole stock list, and works out what the page reports about it.
import fields
import unicode
import ../decoder/decode { Reading, decode }
import ../decoder/dictionary { Dictionary }
import ../parts/grouping { Lot }
import ../parts/part { Part }
import ../parts/wording
import ./workspace { Line }

pub table Status | label: Str {
  identical      | "Same part"
  possible       | "Possible match"
  unmatched      | "No match"
  unrecognized   | "Not recognized"
}

// `number` is the line's place in the list, and `group` is its group's number. Both count from 1.
pub data Entry {
  number: Int,
  line: Line,
  reading: Reading,
  status: Status = :unmatched,
  group: Int? = none,
}

// `groups` and `uncertain` have positions in `lots`, in the order that they're shown.
pub data Analysis {
  entries: List<Entry>,
  lots: List<Lot>,
  groups: List<Size> = [],
  uncertain: List<Size> = [],
}

pub fn analyze(lines: [Line], book: Dictionary) -> Analysis {
  entries = List.filled_by(lines.size, at => Entry {
    number: at + 1,
    line: lines[at],
    reading: decode(lines[at].description, book),
  })

  lots = grouping.into_lots(entries.map(entry => entry.reading.part))
  var analysis = Analysis { entries, lots }
  analysis.judge_lots()
  analysis.rank_lots()
  analysis
}

fn Analysis.judge_lots(edit self) {
  for at, lot in @lots {
    status = status_of(lot, @lots)
    for line in lot.lines { @entries[line].status = status }
    if status == :identical { @groups.push(at) }
    if status == :possible { @uncertain.push(at) }
  }
}

fn status_of(lot: Lot, lots: [Lot]) -> Status {
  if lot.is_group() { return :identical }
  if not lot.part.is_recognized() { return :unrecognized }
  has_match = lot.lines.size >= 2
    or lots.any(other => grouping.could_match(lot.part, other.part) and other.part != lot.part)
  if has_match { :possible } else { :unmatched }
}

// The largest groups come first, and so do the possible matches that one answer could settle.
fn Analysis.rank_lots(edit self) {
  pieces = @lots.map(lot => @total(lot).pieces)
  @groups.sort_by(at => (-@lots[at].lines.size, -pieces[at]))
  @uncertain.sort_by(at => {
    part = @lots[at].part
    (part.is_certain(), part.unknowns().size + part.doubts.size)
  })

  for rank, at in @groups {
    for line in @lots[at].lines { @entries[line].group = rank + 1 }
  }
}

pub fn Analysis.count(self, status: Status) -> Int {
  @entries.count(entry => entry.status == status)
}

// `uncounted` is how many of the lines give no quantity.
pub data Total { pieces: Int, uncounted: Int }

pub fn Analysis.total(self, lot: Lot) -> Total {
  quantities = lot.lines.filter_map(at => @entries[at].line.quantity)
  Total {
    pieces: quantities.sum(quantity => Int(quantity)),
    uncounted: lot.lines.size - quantities.size,
  }
}

// A word that no stage understood, with how many lines have it, and the first of those.
pub data Leftover { word: Text, lines: Int, example: Text }
pub Leftover is fields.Fields

// The commonest come first, since teaching those helps the most.
pub fn Analysis.leftovers(self) -> List<Leftover> {
  var found = Map<Text, Leftover>()
  for entry in @entries {
    var seen = Set<Text>()
    for piece in entry.reading.pieces {
      if piece.role != :leftover { continue }
      key = dictionary.key_of(piece.text)
      if not seen.add(key) { continue }
      found.get_or_insert(key, Leftover {
        word: piece.text,
        lines: 0,
        example: entry.line.description,
      }).lines += 1
    }
  }

  found.values().sorted_by(leftover => -leftover.lines)
}

// Both lists have positions in `entries`.
pub data Matches { identical: List<Size>, possible: List<Size> }

// Finds a part's matches in the list. `own` is the position of the line that it came from, if any.
pub fn Analysis.matches(self, part: Part, own: Size? = none) -> Matches {
  var alike: List<Size> = @lots.first_where(lot => lot.part == part)?.lines else []
  alike.retain(at => at != own and part.is_recognized())
  others =
    grouping.possible_matches(@lots, part).flat_map(at => @lots[at].lines).filter(at => at != own)
  if part.is_certain() {
    Matches { identical: alike, possible: others }
  } else {
    Matches { identical: [], possible: alike + others }
  }
}

// Keeps the lots that have every word of the search, in their uniform description or their lines.
pub fn Analysis.search(self, among: [Size], search: Str) -> List<Size> {
  lower = unicode.lower(search)
  words = unicode.words(lower)
  if words.is_empty() { return among }
  among.filter(at => {
    lines = @lots[at].lines
      .map(line => @entries[line].line)
      .map(it => "{it.description} {it.supplier} {it.code}")
    text = unicode.lower("{wording.describe(@lots[at].part)} {lines.join(" ")}")
    words.all(word => text.contains(word))
  })
}
