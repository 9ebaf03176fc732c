// Decodes a whole stock list, and works out what the page reports about it.
import fields
import unicode
import ../decoder/decode { Reading }
import ../decoder/dictionary { Dictionary }
import ../parts/grouping { Lot }
import ../parts/matching { compare, says_everything, says_something }
import ../parts/part { Part }
import ../parts/wording
import ../rules/assuming { Rulebook }
import ./workspace { Line }

part proofs/analysis

pub table Status | label: Str {
  identical      | "Same part"
  possible       | "Possible match"
  unmatched      | "No match"
  unrecognized   | "Not recognized"
}

// `number` is the line's place in the list, and `group` is its group's number. Both count from 1.
pub data Entry {
  number: Int,
  line: Line,
  reading: Reading,
  status: Status = :unmatched,
  group: Int? = none,
}

// `groups` and `uncertain` have positions in `lots`, in the order that they're shown. The page and
// the exports can only read an Analysis, so whatever they're given keeps these claims.
pub type Analysis {
  pub readonly entries: List<Entry>,
  pub readonly lots: List<Lot>,
  pub readonly groups: List<Size>,
  pub readonly uncertain: List<Size>,
}
  claim grouping.are_lots_of(@lots, parts_of(@entries))

  // A line's status is what comparing it with every other line would give.
  claim every at in 0..@entries.size { @entries[at].status == due_status(parts_of(@entries), at) }

  // A line with a missing attribute or a doubtful word is never reported as "Same part".
  claim every entry in @entries {
    if entry.status == :identical { says_everything(entry.reading.part) }
  }

  // "Same parts" and "Possible matches" each list the lots of just the lines with that status.
  claim lists_just(@groups, :identical, @lots, @entries)
  claim lists_just(@uncertain, :possible, @lots, @entries)

  // Two lines have the same group number just when they're identical.
  claim every a, one in @entries {
    every b, other in @entries {
      a == b
        or (one.group is not none and one.group == other.group)
          == (compare(one.reading.part, other.reading.part) == :identical)
    }
  }

  // Just the lines that are "Same part" have a number, and it's their group's place in the list.
  claim every at, entry in @entries {
    if entry.group is some(number) {
      entry.status == :identical
        and 1 <= number <= @groups.size
        and @lots[@groups[number - 1]].lines.has(at)
    } else {
      entry.status != :identical
    }
  }

spec fn lists_just(shown: [Size], status: Status, lots: [Lot], entries: [Entry]) -> Bool {
  shown.all_distinct(at => at) and shown.all(at => at < lots.size) and every at, lot in lots {
    every line in lot.lines {
      line < entries.size and shown.has(at) == (entries[line].status == status)
    }
  }
}

spec fn parts_of(entries: [Entry]) -> [Part] { entries.map(entry => entry.reading.part) }

spec fn due_status(parts: [Part], at: Int) -> Status {
  if has_partner(parts, at, :identical) { return :identical }
  if not says_something(parts[at]) { return :unrecognized }
  if has_partner(parts, at, :possible) { :possible } else { :unmatched }
}

spec fn has_partner(parts: [Part], at: Int, verdict: matching.Verdict) -> Bool {
  any other in 0..parts.size {
    other != at and says_something(parts[other]) and compare(parts[at], parts[other]) == verdict
  }
}

pub fn analyze(lines: [Line], book: Dictionary, rulebook: Rulebook = Rulebook([])) -> Analysis {
  // Each line is there once, in its place, with the reading of its own description and supplier.
  claim result.entries.size == lines.size
  claim every at in 0..lines.size {
    result.entries[at].number == at + 1 and result.entries[at].line == lines[at]
  }

  claim every at in 0..lines.size {
    result.entries[at].reading == rulebook.read(lines[at].description, lines[at].supplier, book)
  }

  judge(List.filled_by(lines.size, at => Entry {
    number: at + 1,
    line: lines[at],
    reading: rulebook.read(lines[at].description, lines[at].supplier, book),
  }))
}

// Gives each entry its status and its group.
fn judge(take entries: List<Entry>) -> Analysis {
  claim result.entries.size == (old entries).size
  claim every at, entry in result.entries {
    entry == Entry { ..(old entries)[at], status: entry.status, group: entry.group }
  }

  parts = entries.map(entry => entry.reading.part)
  lots = grouping.into_lots(parts)
  statuses = lots.map(lot => status_of(lot, lots))
  (groups, uncertain) = (rank_groups(entries, lots, statuses), rank_uncertain(lots, statuses))
  (homes, numbers) = (grouping.homes(lots, entries.size), group_numbers(groups, lots.size))
  for at in 0..homes.size {
    invariant every done in 0..at {
      entries[done] == Entry {
        ..(old entries)[done],
        status: statuses[homes[done]],
        group: numbers[homes[done]],
      }
    }

    entries[at].status = statuses[homes[at]]
    entries[at].group = numbers[homes[at]]
  }

  prove identical(parts_of(entries), parts)
  prove every at in 0..entries.size { entries[at].status == due_status(parts, at) } by {
    lot_has_its_lines_status(lots, parts, lots[homes[at]], at)
  }

  prove every at, lot in lots {
    every line in lot.lines { homes[line] == at }
  }

  proof lots_are_listed(groups, :identical, statuses, lots, entries)
  proof lots_are_listed(uncertain, :possible, statuses, lots, entries)
  Analysis { entries, lots, groups, uncertain }
}

fn status_of(lot: Lot, lots: [Lot]) -> Status {
  if lot.is_group() { return :identical }
  if not lot.part.is_recognized() { return :unrecognized }
  has_match = lot.lines.size >= 2
    or lots.any(other => grouping.could_match(lot.part, other.part) and other.part != lot.part)
  if has_match { :possible } else { :unmatched }
}

// The largest groups come first.
fn rank_groups(entries: [Entry], lots: [Lot], statuses: [Status]) -> List<Size> {
  claim are_positions_of(result, statuses, :identical)

  pieces = lots.map(lot => total_of(entries, lot).pieces)
  positions_of(statuses, :identical).sorted_by(at => (-lots[at].lines.size, -pieces[at]))
}

// The possible matches that one answer could settle come first.
fn rank_uncertain(lots: [Lot], statuses: [Status]) -> List<Size> {
  claim are_positions_of(result, statuses, :possible)

  positions_of(statuses, :possible).sorted_by(at => {
    part = lots[at].part
    (part.is_certain(), part.unknowns().size + part.doubts.size)
  })
}

// For each lot, its place among the groups, counting from 1.
fn group_numbers(groups: [Size], lot_count: Size) -> List<Int?> {
  claim result.size == lot_count and points_into(result, groups)

  var numbers = List<Int?>.filled(lot_count, none)
  for rank, at in groups { numbers[at] = rank + 1 }

  numbers
}

spec fn points_into(numbers: [Int?], groups: [Size]) -> Bool {
  every at, found in numbers {
    if found is some(number) {
      1 <= number <= groups.size and groups[number - 1] == at
    } else {
      not groups.has(at)
    }
  }
}

fn positions_of(statuses: [Status], wanted: Status) -> List<Size> {
  claim are_positions_of(result, statuses, wanted)

  var found = List<Size>()
  for at, status in statuses {
    if status == wanted { found.push(at) }
  }

  found
}

spec fn are_positions_of(found: [Size], statuses: [Status], wanted: Status) -> Bool {
  found.all_distinct(at => at)
    and found.all(at => at < statuses.size)
    and every at, status in statuses { found.has(at) == (status == wanted) }
}

// The positions of the lines that are in groups, a group at a time.
pub fn Analysis.grouped_lines(self) -> List<Size> {
  claim result.all_distinct(at => at) and result.all(at => at < @entries.size)
  claim every at, entry in @entries { result.has(at) == (entry.status == :identical) }

  @lines_in(@groups, none)
}

pub fn Analysis.count(self, status: Status) -> Int {
  claim result == @entries.filter(entry => entry.status == status).size

  @entries.count(entry => entry.status == status)
}

// How many lines have a value from the rule at this position. Rules that agree each count the line.
pub fn Analysis.lines_filled_by(self, rule: Size) -> Int {
  @entries.count(entry => {
    entry.reading.rulings.any(ruling => ruling.outcome == :assumed and ruling.winners.has(rule))
  })
}

// `uncounted` is how many of the lines give no quantity.
pub data Total { pieces: Int, uncounted: Int }

pub fn Analysis.total(self, lot: Lot) -> Total {
  // Every line in the list that was read as this part is counted once, and no other line is.
  claim if @lots.has(lot) { result.pieces == pieces_of(@entries, lot.part) }
  claim if @lots.has(lot) { result.uncounted == uncounted_of(@entries, lot.part) }

  prove if @lots.has(lot) {
    picks_out(lot.lines, @entries, entries_of(@entries, lot.part))
  } by {
    rising_lines_pick_out(lot.lines, @entries, @entries.size, lot.part)
  }

  total_of(@entries, lot)
}

// The share of a lot's total that comes from lines with an assumed value. It's none if it has none.
pub fn Analysis.total_on_rules(self, lot: Lot) -> Total? {
  spec same = entries_of(@entries, lot.part)
  claim if @lots.has(lot) {
    (result is not none) == same.any(entry => entry.reading.rests_on_rules())
  }

  claim if @lots.has(lot) and result is some(share) {
    share.pieces == same.sum(entry => pieces_on_rules(entry))
      and share.uncounted == same.count(is_uncounted_on_rules)
  }

  prove if @lots.has(lot) { picks_out(lot.lines, @entries, same) } by {
    rising_lines_pick_out(lot.lines, @entries, @entries.size, lot.part)
  }

  lines = lot.lines.filter(at => @entries[at].reading.rests_on_rules())
  proof resting_lines_add_up(lot.lines, @entries)
  if lines.is_empty() { none } else { total_of(@entries, Lot { ..lot, lines }) }
}

spec fn pieces_on_rules(entry: Entry) -> Int {
  if entry.reading.rests_on_rules() { Int(entry.line.quantity else 0) } else { 0 }
}

spec fn is_uncounted_on_rules(entry: Entry) -> Bool {
  entry.reading.rests_on_rules() and entry.line.quantity is none
}

spec fn entries_of(entries: [Entry], part: Part) -> [Entry] {
  entries.filter(entry => entry.reading.part == part)
}

pub spec fn pieces_of(entries: [Entry], part: Part) -> Int {
  entries_of(entries, part).sum(entry => Int(entry.line.quantity else 0))
}

pub spec fn uncounted_of(entries: [Entry], part: Part) -> Int {
  entries_of(entries, part).count(entry => entry.line.quantity is none)
}

spec fn picks_out(lines: [Size], entries: [Entry], picked: [Entry]) -> Bool {
  lines.all(at => at < entries.size)
    and lines.sum(at => Int(entries[at].line.quantity else 0))
      == picked.sum(entry => Int(entry.line.quantity else 0))
    and lines.count(at => entries[at].line.quantity is none)
      == picked.count(entry => entry.line.quantity is none)
    and lines.sum(at => pieces_on_rules(entries[at])) == picked.sum(entry => pieces_on_rules(entry))
    and lines.count(at => is_uncounted_on_rules(entries[at])) == picked.count(is_uncounted_on_rules)
}

fn total_of(entries: [Entry], lot: Lot) -> Total {
  Total {
    pieces: lot.lines.sum(at => Int(entries[at].line.quantity else 0)),
    uncounted: lot.lines.count(at => entries[at].line.quantity is none),
  }
}

// Each supplier once, as it's first written, in alphabetical order.
pub fn Analysis.suppliers(self) -> List<Text> {
  var found = Map<Text, Text>()
  for entry in @entries {
    key = unicode.name_key(entry.line.supplier)
    if key != "" and not found.has(key) { found[key] = entry.line.supplier }
  }

  found.values().sorted_by(name => unicode.name_key(name))
}

// A word that no stage understood, with how many lines have it, and the first of those.
pub data Leftover { word: Text, lines: Int, example: Text }
pub Leftover is fields.Fields

// The commonest come first, since teaching those helps the most.
pub fn Analysis.leftovers(self) -> List<Leftover> {
  var found = Map<Text, Leftover>()
  for entry in @entries {
    var seen = Set<Text>()
    for piece in entry.reading.pieces {
      if piece.role != :leftover { continue }
      key = dictionary.key_of(piece.text)
      if not seen.add(key) { continue }
      found.get_or_insert(key, Leftover {
        word: piece.text,
        lines: 0,
        example: entry.line.description,
      }).lines += 1
    }
  }

  found.values().sorted_by(leftover => -leftover.lines)
}

// Both lists have positions in `entries`.
pub data Matches { identical: List<Size>, possible: List<Size> }

// Finds a part's matches in the list. `own` is the position of the line that it came from, if any.
pub fn Analysis.matches(self, part: Part, own: Size? = none) -> Matches {
  claim lists_matches(result.identical, :identical, part, own, @entries)
  claim lists_matches(result.possible, :possible, part, own, @entries)

  // A part with a gap is never called the same as any line.
  claim says_everything(part) or result.identical.is_empty()

  // Nobody is offered a metric bolt for an inch hole, or the other way round.
  claim every at, entry in @entries {
    if part.thread is some(wanted)
        and entry.reading.part.thread is some(offered)
        and wanted.system != offered.system {
      not result.identical.has(at) and not result.possible.has(at)
    }
  }

  same: List<Size> = if part.is_recognized()
      and @lots.find_where(lot => lot.part == part) is some(at) {
    [at]
  } else {
    []
  }

  alike = @lines_in(same, own)
  others = @lines_in(grouping.possible_matches(@lots, part), own)
  prove every at, entry in @entries {
    alike.has(at) == (at != own and says_something(part) and entry.reading.part == part)
  }

  prove every at, entry in @entries {
    others.has(at)
      == (at != own
        and entry.reading.part != part
        and grouping.could_match(part, entry.reading.part))
  }

  if part.is_certain() {
    Matches { identical: alike, possible: others }
  } else {
    Matches { identical: [], possible: alike + others }
  }
}

// The lines of the lots at these positions, without `own`.
fn Analysis.lines_in(self, positions: [Size], own: Size?) -> List<Size> {
  proved require positions.all_distinct(at => at) and positions.all(at => at < @lots.size)
  claim result.all_distinct(at => at) and result.all(at => at < @entries.size)
  claim every line, entry in @entries {
    result.has(line)
      == (line != own and any at in positions { @lots[at].part == entry.reading.part })
  }

  proof joined_lots(@lots, parts_of(@entries), positions)
  positions.flat_map(at => @lots[at].lines).filter(at => at != own)
}

// Every other line that gets this verdict is listed once, and nothing else is.
spec fn lists_matches(
  listed: [Size],
  verdict: matching.Verdict,
  part: Part,
  own: Size?,
  entries: [Entry],
) -> Bool {
  listed.all_distinct(at => at)
    and listed.all(at => at < entries.size)
    and every at, entry in entries {
      listed.has(at)
        == (at != own
          and says_something(part)
          and says_something(entry.reading.part)
          and compare(part, entry.reading.part) == verdict)
    }
}

// Keeps the lots that have every word of the search, in their uniform description or their lines.
pub fn Analysis.search(self, among: [Size], search: Str) -> List<Size> {
  lower = unicode.lower(search)
  words = unicode.words(lower)
  if words.is_empty() { return among }
  among.filter(at => {
    lines = @lots[at].lines
      .map(line => @entries[line].line)
      .map(it => "{it.description} {it.supplier} {it.code}")
    text = unicode.lower("{wording.describe(@lots[at].part)} {lines.join(" ")}")
    words.all(word => text.contains(word))
  })
}
