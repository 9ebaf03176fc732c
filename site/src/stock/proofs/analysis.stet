// The lemmas behind the claims in ../analysis.stet.
part of analysis

proof fn lot_has_its_lines_status(lots: [Lot], parts: [Part], lot: Lot, at: Size) {
  require grouping.are_lots_of(lots, parts) and lots.has(lot) and lot.lines.has(at)
  claim status_of(lot, lots) == due_status(parts, at)
}

proof fn lots_are_listed(
  shown: [Size],
  status: Status,
  statuses: [Status],
  lots: [Lot],
  entries: [Entry],
) {
  require are_positions_of(shown, statuses, status) and statuses.size == lots.size
  require every at, lot in lots {
    every line in lot.lines { line < entries.size and entries[line].status == statuses[at] }
  }

  claim lists_just(shown, status, lots, entries)
}

proof fn rising_lines_pick_out(lines: [Size], entries: [Entry], end: Size, part: Part) {
  require end <= entries.size and grouping.is_rising(lines) and lines.all(at => at < end)
  require every at in 0..end { lines.has(at) == (entries[at].reading.part == part) }
  claim picks_out(lines, entries, entries_of(entries[..end], part))

  if end > 0 {
    prove every i in 0..lines.size - 1 { lines[i] < lines[lines.size - 1] }
    earlier = if lines.last() == end - 1 { lines[..lines.size - 1] } else { lines }
    rising_lines_pick_out(earlier, entries, end - 1, part)
    prove identical(entries[..end], entries[..end - 1] + [entries[end - 1]])
    prove if lines.last() == end - 1 { identical(lines, earlier + [lines[lines.size - 1]]) }
  }
}

proof fn resting_lines_add_up(lines: [Size], entries: [Entry]) {
  spec resting = lines.filter(at => entries[at].reading.rests_on_rules())
  claim if lines.all(at => at < entries.size) {
    resting.sum(at => Int(entries[at].line.quantity else 0))
        == lines.sum(at => pieces_on_rules(entries[at]))
      and resting.count(at => entries[at].line.quantity is none)
        == lines.count(at => is_uncounted_on_rules(entries[at]))
  }

  if lines.last() is some(last) {
    earlier = lines[..lines.size - 1]
    resting_lines_add_up(earlier, entries)
  }
}

proof fn joined_lots(lots: [Lot], parts: [Part], positions: [Size]) {
  require grouping.are_lots_of(lots, parts)
  require positions.all_distinct(at => at) and positions.all(at => at < lots.size)

  spec lines = positions.flat_map(at => lots[at].lines)
  claim lines.all(line => line < parts.size)
  claim every line, part in parts {
    lines.has(line) == any at in positions { lots[at].part == part }
  }

  claim lines.all_distinct(line => line)

  if positions.last() is some(last) {
    earlier = positions[..positions.size - 1]
    joined_lots(lots, parts, earlier)
    prove identical(lines, earlier.flat_map(at => lots[at].lines) + lots[last].lines)
    prove lots[last].lines.all_distinct(line => line)
  }
}
