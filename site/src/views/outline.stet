// The geometry of a fastener's side view, in the pixels of a 520 by 260 drawing.
import ../parts/part { Part }

pub const axis = 130.0
const center = 225.0
const longest = 345.0
const thickest = 64.0

// A longer bolt is drawn with a break in it, since to scale it would be only a line.
const most_diameters = 16.0

// A head's height and width are in diameters.
pub table Shape | height: F64 | width: F64 {
  hex           | 0.66        | 1.72
  flanged       | 0.95        | 2.2
  cylinder      | 1.0         | 1.5
  pan           | 0.7         | 1.95
  dome          | 0.55        | 2.0
  countersunk   | 0.55        | 2.0
  unknown       | 0.7         | 1.7
}

table shape_of(head: Str) -> Shape {
  "hex"                                        => :hex
  "hex flange" or "hex washer"                 => :flanged
  "socket" or "cheese" or "square"             => :cylinder
  "pan" or "fillister"                         => :pan
  "button" or "round" or "truss" or "carriage" => :dome
  "flat" or "oval"                             => :countersunk
  else                                         => :unknown
}

// The upper half of a head, from its top to its underside, in shares of its height and half-width.
fn profile(shape: Shape) -> List<(F64, F64)> {
  match shape {
    :hex => [(0.0, 0.86), (0.14, 1.0), (1.0, 1.0)]
    :flanged => [(0.0, 0.64), (0.1, 0.74), (0.66, 0.74), (0.86, 1.0), (1.0, 1.0)]
    :cylinder => [(0.0, 0.88), (0.08, 1.0), (1.0, 1.0)]
    :pan => [(0.0, 0.2), (0.05, 0.5), (0.16, 0.78), (0.3, 0.94), (0.48, 1.0), (1.0, 1.0)]
    :dome =>
      List.filled_by(11, step => (0.85 * F64(step * step) / 100.0, F64(step) / 10.0)) + [(1.0, 1.0)]
    :countersunk => [(0.0, 1.0), (0.1, 1.0), (1.0, 0.5)]
    :unknown => [(0.0, 1.0), (1.0, 1.0)]
  }
}

// `top`, `neck` and `tip` are places along the axis. The length runs from `measured_from` to the
// tip.
pub data Outline {
  shape: Shape,
  top: F64,
  neck: F64,
  tip: F64,
  measured_from: F64,
  radius: F64,
  pitch: F64?,
  is_shortened: Bool,
}

pub fn Outline.new(part: Part) -> Outline {
  shape = shape_of(part.head else "")
  (length, pitch) = in_diameters(part)

  // A countersunk screw's length includes its head, and any other's is measured under it.
  sunk = if shape == :countersunk { shape.height } else { 0.0 }
  overall = shape.height + max(0.2, min(length, most_diameters) - sunk)
  diameter = min(thickest, longest / overall)
  top = center - overall * diameter / 2.0
  neck = top + shape.height * diameter
  Outline {
    shape,
    top,
    neck,
    tip: top + overall * diameter,
    measured_from: neck - sunk * diameter,
    radius: diameter / 2.0,
    // Threads any finer than this would run together.
    pitch: pitch.map(share => max(2.0, share * diameter)),
    is_shortened: length > most_diameters,
  }
}

// Returns the length and the pitch. Without a diameter there's no scale, so it gives usual ones.
fn in_diameters(part: Part) -> (F64, F64?) {
  diameter = part.diameter()?.roughly() else return (4.0, part.spacing().map(_ => 0.2))
  is_inch = part.system() == :inch
  millimeters = if is_inch { diameter * 25.4 } else { diameter }
  length = part.length.map(it => it.rough_millimeters() / millimeters) else 4.0
  pitch =
    part.spacing().map(it => (if is_inch { 1.0 / it.roughly() } else { it.roughly() }) / diameter)
  (length, pitch)
}

pub fn Outline.head_points(self) -> Text {
  mirrored(
    profile(@shape)
      .map(((along, out)) => (@top + along * (@neck - @top), out * @radius * @shape.width))
  )
}

// The shank has a groove for each turn of the thread, and is smooth if the spacing is unknown.
pub fn Outline.shank_points(self) -> Text {
  var edge: List<(F64, F64)> = [(@neck, @radius)]
  if @pitch is some(pitch) {
    turns = ((@tip - @neck) / pitch + 0.001).to_int_clamped(0, 1000)
    for turn in 1..=turns {
      crest = @neck + F64(turn) * pitch
      edge.extend([(crest - pitch / 2.0, @radius - 0.6 * pitch), (crest, @radius)])
    }
  }

  mirrored(edge + [(@tip, @radius)])
}

fn mirrored(edge: [(F64, F64)]) -> Text {
  points = edge.map(((x, y)) => (x, axis - y)) + edge.reversed().map(((x, y)) => (x, axis + y))
  points.map(((x, y)) => "{x.to_fixed(1)},{y.to_fixed(1)}").join(" ")
}
