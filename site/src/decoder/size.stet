// Reads the diameter, the spacing and the length.
import ../parts/part { Thread }
import ./asides
import ./codes
import ./diameter
import ./length
import ./order
import ./scan { Scan }
import ./spacing

// Returns the line as it stood just before, for a later stage that has to read it in another way.
pub fn read(edit line: Scan) -> Scan {
  distractions = asides.find(line) + codes.whitworth_letters(line)
  line.hide(distractions)
  written = copy line
  read_measures(edit line, written)
  line.unhide(distractions)
  written
}

// The diameter tells a spacing from a length, and the length is among the numbers that those two
// leave. `written` is a copy of the line as it comes in.
pub fn read_measures(edit line: Scan, written: Scan) {
  across = diameter.read(edit line)
  line.part.thread = spacing.read(edit line, across)
  line.part.length = length.read(edit line, line.part.system())
  pair = order.unsettled_pair(written, line) else return

  // Nothing that rested on that diameter can be kept, but a spacing with a label doesn't need one.
  (line.tokens, line.part, line.notes) = (written.tokens, written.part, written.notes)
  for doubt in pair.doubts() { line.leave_unread(doubt) }
  line.part.thread = spacing.read(edit line, pair.system.map(system => Thread { system }))
}
