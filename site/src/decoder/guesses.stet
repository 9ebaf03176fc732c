// Withdraws the measures that turn out to be guesses, going by what was left over beside them.
import ./commas
import ./counts
import ./scan { Doubt, Scan }
import ./size
import ./spacing

// `written` is the line before its size was read.
pub fn withdraw_all(edit line: Scan, written: Scan, has_series: Bool) {
  // This goes first, since even a length that's withdrawn below shows which number is the spacing.
  if not has_series { withdraw(edit line, spacing.doubt_lone_number(line)) }

  // The same leftover digits may put both the diameter and the length in doubt, so the diameter is
  // judged before the length's doubt takes them.
  (by_comma, by_count) = (commas.doubt_diameter(line), counts.doubt_diameter(line))
  withdraw(edit line, commas.doubt_length(line))
  withdraw(edit line, counts.doubt_length(line))

  // It's withdrawn last, so that a length with a doubt of its own keeps that reason.
  if by_comma is some(doubt) {
    withdraw_diameter(edit line, doubt, commas.other_way(written, doubt))
  } else if by_count is some(doubt) {
    withdraw_diameter(edit line, doubt, counts.other_way(written, doubt))
  }
}

// If there's a doubt, the measure that was read goes, and so does the reason that was given for it.
fn withdraw(edit line: Scan, take found: Doubt?) {
  doubt = found else return
  if doubt.attribute == :length {
    line.part.length = none
  } else {
    edit thread = line.part.thread else panic("the thread was read")
    if doubt.attribute == :diameter { thread.diameter = none } else { thread.spacing = none }
  }

  line.notes.retain(note => note.attribute != doubt.attribute)
  line.leave_unread(doubt)
}

// The diameter was what told the spacing from the length, so each of those is kept only if it's
// the same in `other_way`, which is the line with those digits taken in their other sense.
fn withdraw_diameter(edit line: Scan, doubt: Doubt, other_way: Scan?) {
  was_read = line.read_as(:diameter)
  for at in was_read { line.mark(at, at + 1, :filler) }  // An M or a unit isn't in doubt.
  withdraw(edit line, doubt)

  written = other_way else return
  var other = copy written
  size.read_measures(edit other, written)
  if other.part.thread is none {
    // In `4,8 x 1"`, only the guess that 8 is a gauge made an inch thread.
    if was_read.size == 1 and not line.part.has(:spacing) { line.part.thread = none }
    return
  }

  why = "It depends on how the diameter is read."
  if line.part.has(:spacing) and line.part.spacing() != other.part.spacing() {
    withdraw(edit line, Doubt(:spacing, line.read_as(:spacing), why))
  }

  if line.part.has(:length) and line.part.length != other.part.length {
    withdraw(edit line, Doubt(:length, line.read_as(:length), why))
  }
}
