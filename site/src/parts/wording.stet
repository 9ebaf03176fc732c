// Writes a part in one uniform way, however its supplier wrote it.
import ./exact { Exact }
import ./matching
import ./part { Attribute, Length, Part, System, Thread }
import ./threads

// For example, "1/4-20 x 1 in, hex head, grade 5 steel, zinc finish".
pub fn describe(part: Part) -> Text {
  var pieces: List<Text> = [
    size(part),
    "{part.head else "?"} head",
    graded_material(part),
    "{part.finish else "?"} finish",
  ]
  if part.drive is some(drive) { pieces.push("{drive} drive") }
  if part.feature is some(feature) { pieces.push(feature) }
  if not part.doubts.is_empty() { pieces.push("[unread: {part.doubts.join(" ")}]") }
  pieces.join(", ")
}

pub fn size(part: Part) -> Text { "{thread_size(part)} x {value(part, :length) else "?"}" }

pub fn thread_size(part: Part) -> Text {
  // Without its M, a 4 mm pitch would look like 4 threads per inch.
  diameter = value(part, :diameter) else (if part.system() == :metric { "M?" } else { "?" })
  "{diameter.trim_suffix(" in")}-{part.spacing()?.as_decimal() else "?"}"
}

pub fn graded_material(part: Part) -> Text {
  material = part.material else "? material"
  if part.grade is some(grade) { "{grade} {material}" } else { material }
}

pub fn value(part: Part, attribute: Attribute) -> Text? {
  match attribute {
    :diameter => diameter_text(try part.thread)
    :spacing => spacing_text(try part.thread)
    :length => length_text(try part.length, part.system())
    :head => part.head
    :material => part.material
    :finish => part.finish
    :grade => part.grade
    :drive => part.drive
    :feature => part.feature
  }
}

fn diameter_text(thread: Thread) -> Text? {
  diameter = try thread.diameter
  if thread.system == :metric { return "M{diameter.as_decimal()}" }
  if threads.gauge_name(diameter) is some(gauge) {
    "#{gauge}"
  } else {
    "{diameter.as_fraction()} in"
  }
}

fn spacing_text(thread: Thread) -> Text? {
  unit = if thread.system == :inch { "TPI" } else { "mm" }
  "{(try thread.spacing).as_decimal()} {unit}"
}

// A length is given in its thread's unit, unless it would have to be rounded.
fn length_text(length: Length, system: System?) -> Text {
  inches = length.measured_in(:inch).map(amount => "{amount.as_fraction()} in")
  millimeters = length.measured_in(:metric).map(amount => "{amount.as_decimal()} mm")
  (preferred, other) = if system == :metric { (millimeters, inches) } else { (inches, millimeters) }
  preferred else other else panic("a length is exact in the unit that it came in")
}

// What a buyer would have to find out before calling two parts the same, as in "finish, “GALV”".
pub fn open_questions(a: Part, b: Part) -> Text {
  attributes = matching.to_confirm(a, b).map(attribute => attribute.label.lower_ascii())
  words = a.doubts + b.doubts.filter(word => not a.doubts.has(word))
  (attributes + words.map(word => "“{word}”")).join(", ")
}
