// The stages take the measure before an x for the diameter, but some suppliers put the length
// there. This finds the sizes that look the wrong way round, such as `1" x 1/4"`.
import ../parts/part { Attribute, Length, System }
import ../parts/threads
import ./codes
import ./diameter
import ./figures { Figure }
import ./labels
import ./length
import ./scan { Doubt, Scan }

// Two measures and the x between them. If their units differ, the thread could have either system.
pub data Pair { start: Int, end: Int, system: System? }

pub fn Pair.doubts(self) -> List<Doubt> {
  both = scan.between(@start, @end)
  why = "The bolt would be shorter than it's wide, so the length may come first. "
    + "Add “dia” to the first measure if it's the diameter, or else swap them."
  [Doubt(:diameter, both, why), Doubt(:length, both, "It can't be told from the diameter.")]
}

// `written` is the line before its size was read, and `marked` is the line after.
pub fn unsettled_pair(written: Scan, marked: Scan) -> Pair? {
  size = marked.part
  second = try (figure_read_as(written, marked, :length) else odd_pitch(written, marked))
  times = second.start - 1
  if written.sign(times) != :times or labels.is_called_long(written, second.end) { return none }

  // An M, a # or a label is part of what was read as the diameter, so with one of those, the
  // diameter is more than the figure before the x.
  first = try if size.has(:diameter) {
    figure_read_as(written, marked, :diameter)
  } else {
    too_wide(written, times)
  }

  if first.end != times or figures.slashed_thread(written, first.start) is not none { return none }

  system = try (diameter.shown_system(first) else size.system())
  unit = try length.unit_of(second, system)
  width = Length(size.diameter() else first.amount, system)
  if Length(second.amount, unit).ticks >= width.ticks { return none }
  Pair { start: first.start, end: second.end, system: if unit == system { system } else { none } }
}

fn figure_read_as(written: Scan, marked: Scan, attribute: Attribute) -> Figure? {
  figures.read(written, (try marked.span(attribute)).0)
}

// Finds the 6mm in "30mm x 6mm". It was read as a pitch, but an M30 seldom has that one, and M6 is
// a standard size.
fn odd_pitch(written: Scan, marked: Scan) -> Figure? {
  at = try marked.tokens.find_where(
    token => token.role == :gives(:spacing) and token.kind == :number
  )
  pitch = try figures.read(written, at)
  if pitch.unit != :metric or written.sign(pitch.end) == :pitch { return none }
  if threads.is_usual(:metric, try marked.part.diameter(), pitch.amount) { return none }
  if threads.standard(:metric, pitch.amount).coarse is none { none } else { pitch }
}

// Finds the 8" in `8" x 1/2"`, which wasn't read since no bolt is that wide.
fn too_wide(written: Scan, times: Int) -> Figure? {
  figure = try figures.ending_at(written, times)
  if not diameter.is_too_wide(figure) or not codes.could_begin_size(written, figure.start) {
    return none
  }

  if labels.before(written, figure.start) is some(:metric | :gauge | :diameter) {
    none
  } else {
    figure
  }
}
