import ../parts/part { Part }
import ../parts/wording
import ./diameter
import ./spacing

fn size_of(description: Str) -> Text {
  var line = Scan(description)
  across = diameter.read(edit line)
  thread = spacing.read(edit line, across)
  wording.size(Part { thread, length: read(edit line, thread?.system) })
}

test "an inch size is read however it's written" {
  written = each(
    "1/4-20 x 1-1/2",
    "1/4-20x1 1/2",
    ".250-20 X 1.500",
    "1/4 x 20 x 1.5",
    "1/4 x 1-1/2 x 20",
    "¼-20×1½",
    "1/4\"-20 1-1/2\"",
    "1/4 in.-20 x 1-1/2 in.",
    "1/4 x 1.5, 20 TPI",
    "1/4-20 x 38.1mm",
    "1/4-20-1-1/2",
    "1.5 LG 1/4-20",
    "1/4-inch diameter, 20 threads per inch, 1 1/2 inches long",
    "length 1.5 in, diameter 1/4 in, pitch 20",
  )
  expect size_of(written) == "1/4-20 x 1-1/2 in"
}

test "a metric size is read however it's written" {
  written = each(
    "M8x1.25x30",
    "M8-1.25 x 30mm",
    "M8x1,25x30",
    "M8 x 30 x 1.25",
    "M8 P1.25 x 30",
    "8mm x 30mm, 1.25 mm pitch",
  )
  expect size_of(written) == "M8-1.25 x 30 mm"
}

test "a fraction after the spacing isn't part of it" {
  expect size_of("10-32 1/2") == "#10-32 x 1/2 in"
  expect size_of("#10 1/2") == "#10-? x 1/2 in"
  expect size_of("2-4-1/2 x 8") == "2-4.5 x 8 in"
}

test "one number after the diameter is told apart by its size" {
  expect size_of("M6 x 1") == "M6-1 x ?"
  expect size_of("M10 x 1.25") == "M10-1.25 x ?"
  expect size_of("M6 x 20") == "M6-? x 20 mm"
  expect size_of("1/4 x 20") == "1/4-20 x ?"
  expect size_of("1/2 x 12") == "1/2-? x 12 in"
  expect size_of(each("3/4 x 10\"", "3/4 x 10 LG")) == "3/4-? x 10 in"
}

test "a length in inches doesn't change a metric thread" {
  expect size_of("M6 x 1\"") == "M6-? x 25.4 mm"
  expect size_of("M6 x 1-1/2") == "M6-? x 38.1 mm"
  expect size_of("M6 20 TPI") == "M6-? x ?"
}

test "a length that would be a guess is unknown" {
  expect size_of(each("1/2-13 x 11/2", "1/2-13 x 3'", "1/2-13 x 0", "1/2-13 304")) == "1/2-13 x ?"
  expect size_of("6 x 20") == "?-? x ?"
}

type Small = Int where 1 <= it <= 40

test "a fraction joins a whole number just when it's less than one" (whole: Small, top: Small) {
  bottom = each(2, 4, 8, 10, 16)
  decimals = if top < bottom { top * 10_000 / bottom } else { 0 }
  expect size_of("1/4-20 x {whole}{each(" ", "-")}{top}/{bottom}")
    == size_of("1/4-20 x {whole}.{decimals.zero_pad(4)}")
}

test "a fraction above one is a length by itself" {
  expect size_of(each("1/4-20 x 5/4", "1/4-20 5/4")) == "1/4-20 x 1-1/4 in"
  expect size_of(each("1/4-20 x 18/10", "1/4-20 18/10 in")) == "1/4-20 x 1.8 in"
}
