import ./exact { Exact }
import ./part { Length, Thread }

const one = Exact { units: exact.scale }

const bolt = Part {
  thread: Thread { system: :inch, diameter: one, spacing: exact.read("8") },
  length: Length(one, :inch),
  head: "hex",
  material: "steel",
  finish: "zinc",
}

test "a part that's fully known is identical to itself" {
  expect compare(bolt, bolt) == :identical
  expect to_confirm(bolt, bolt) == []
}

test "the same numbers in another system are another part" {
  thread = Thread { system: :metric, diameter: one, spacing: exact.read("8") }
  expect compare(bolt, Part { ..bolt, thread }) == :different
}

test "a missing attribute makes a possible match, even if both leave it out" {
  vague = Part { ..bolt, finish: none }
  expect compare(vague, each(bolt, vague)) == :possible
  expect to_confirm(vague, each(bolt, vague)) == [:finish]
}

test "a detail counts once either part gives it" {
  strong = Part { ..bolt, grade: "grade 8" }
  expect compare(bolt, strong) == :possible
  expect to_confirm(bolt, strong) == [:grade]
  expect compare(Part { ..bolt, grade: "grade 5" }, strong) == :different
}

test "a word that wasn't understood holds a part back" {
  odd = Part { ..bolt, doubts: ["LH"] }
  expect compare(odd, each(bolt, odd)) == :possible
}
