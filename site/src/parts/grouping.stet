// Sorts a stock list's lines into groups of identical parts, and finds their possible matches.
import ./matching { compare, says_something }
import ./part { Part }

// All the lines that were read as one part, by their positions in the list.
pub data Lot { part: Part, lines: List<Size> }

// Whether its lines are identical, so that their orders could be combined.
pub fn Lot.is_group(self) -> Bool { @lines.size >= 2 and @part.is_certain() }

pub fn into_lots(parts: [Part]) -> List<Lot> {
  claim are_lots_of(result, parts)

  // Nobody is told to combine orders for parts that aren't identical.
  claim every lot in result {
    if lot.is_group() {
      every a in lot.lines {
        every b in lot.lines { compare(parts[a], parts[b]) == :identical }
      }
    }
  }

  // No chance to combine is missed.
  claim every lot in result {
    every a in lot.lines {
      every b in 0..parts.size {
        if a != b and compare(parts[a], parts[b]) == :identical {
          lot.lines.has(b) and lot.is_group()
        }
      }
    }
  }

  var lines = Map<Part, List<Size>>()
  for at, part in parts {
    invariant every key, found in lines {
      is_rising(found) and every line in found { line < at and parts[line] == key }
    }

    lines.get_or_insert(part, []).push(at)
  }

  lines.map((part, found) => Lot { part, lines: found })
}

// No line is lost, and none is counted twice. Lines are in the same lot just when they were read as
// the same part.
pub spec fn are_lots_of(lots: [Lot], parts: [Part]) -> Bool {
  (every at in 0..parts.size {
    any lot in lots { lot.lines.has(at) }
  })
    and (every lot in lots { lot.lines.size > 0 and is_rising(lot.lines) })
    and (every lot in lots {
      every at in lot.lines { at < parts.size and parts[at] == lot.part }
    })
    and (every later in 0..lots.size {
      every earlier in 0..later { lots[earlier].part != lots[later].part }
    })
}

pub spec fn is_rising(lines: [Size]) -> Bool {
  every i in 1..lines.size { lines[i - 1] < lines[i] }
}

// For each line, the position of its lot.
pub fn homes(lots: [Lot], line_count: Size) -> List<Size> {
  proved require every lot in lots { lot.lines.all(line => line < line_count) }
  claim result.size == line_count
  claim every lot in lots { are_housed(lot.lines, result, lots) }

  var found = List<Size>.filled(line_count, 0)
  for at, lot in lots {
    for line in lot.lines { found[line] = at }
  }

  found
}

spec fn are_housed(lines: [Size], found: [Size], lots: [Lot]) -> Bool {
  every line in lines {
    line < found.size and found[line] < lots.size and lots[found[line]].lines.has(line)
  }
}

// A line that gave no attribute could be anything, so listing it against every part would be no
// help.
pub fn could_match(a: Part, b: Part) -> Bool {
  claim result == (compare(a, b) == :possible and says_something(a) and says_something(b))

  compare(a, b) == :possible and a.is_recognized() and b.is_recognized()
}

// Returns the positions of the other lots that could be the same part, with the closest first.
pub fn possible_matches(lots: [Lot], part: Part) -> List<Size> {
  claim result.all_distinct(at => at) and result.all(at => at < lots.size)
  claim every at in 0..lots.size {
    result.has(at) == (lots[at].part != part and could_match(part, lots[at].part))
  }

  var found = List<Size>()
  for at, lot in lots {
    invariant found.all_distinct(it => it) and found.all(it => it < at)

    if could_match(part, lot.part) and lot.part != part { found.push(at) }
  }

  found.sorted_by(at => matching.to_confirm(part, lots[at].part).size + lots[at].part.doubts.size)
}
