// A buyer orders from the uniform description, so it has to tell different parts apart.
import random
import ../catalog
import ../decoder/decode { decode }
import ../decoder/helpers { trade }
import ./exact { Exact }
import ./part { Attribute, Length, Part, System, Thread }
import ./wording { describe }

// Returns the descriptions that two unequal parts share.
fn shared_descriptions(parts: [Part]) -> List<Text> {
  var seen = Map<Text, Part>(), shared = List<Text>()
  for part in parts {
    description = describe(part)
    if seen.get_or_insert(description, part) != part { shared.push(description) }
  }

  shared
}

// Gauges, fractions and whole numbers, with some that would be the same if they were rounded.
const amounts: List<Exact?> =
  "? .06 .125 .19 .1900001 1/128 .25 .3125 .313 1 1.25 4 4.5 10 20 25.4".words()
    .list()
    .map(exact.read)

test "no two sizes have the same description, even with gaps in them" {
  var parts = List<Part>()
  for system in System.all {
    for diameter in amounts {
      for spacing in amounts {
        thread = Thread { system, diameter, spacing }
        for unit in System.all {
          parts += amounts.map(amount => Part {
            thread,
            length: amount.map(it => Length(it, unit)),
          })
        }
      }
    }
  }

  expect shared_descriptions(parts) == []
}

test "sizes that differ in their last place are described differently" (
  amount: Exact,
  system: System,
) {
  next = Exact { units: if amount.units == 0 { 1 } else { amount.units - 1 } }
  thread = Thread { system, diameter: amount, spacing: amount }
  part = Part { thread, length: Length(amount, :inch) }
  expect shared_descriptions([
    part,
    Part { ..part, thread: Thread { ..thread, diameter: next } },
    Part { ..part, thread: Thread { ..thread, spacing: next } },
    Part { ..part, length: Length(next, :inch) },
    Part { ..part, length: Length(amount, :metric) },
    Part { ..part, length: Length(next, :metric) },
  ]) == []
}

// Every value that the built-in dictionary has for the attribute, and none.
fn values_of(attribute: Attribute) -> List<Text?> {
  facts = trade.all_facts().filter(fact => fact.attribute() == attribute)
  facts.map(fact => some(Text(fact.value()))) + [none]
}

test "changing a name, or adding a doubt, changes the description" (seed: u64) {
  var rng = random.new(seed)
  part = catalog.draw(edit rng).part()
  var parts: List<Part> = [
    part,
    Part { ..part, doubts: ["GALV"] },
    Part { ..part, doubts: ["BLK"] },
  ]
  parts += values_of(:head).map(head => Part { ..part, head })
  parts += values_of(:finish).map(finish => Part { ..part, finish })

  // These are written side by side, so one could be taken for the other.
  for material in values_of(:material) {
    parts += values_of(:grade).map(grade => Part { ..part, material, grade })
  }

  for drive in values_of(:drive) {
    parts += values_of(:feature).map(feature => Part { ..part, drive, feature })
  }

  expect shared_descriptions(parts) == []
}

// Being different isn't enough, since a description could be unique and still name another part.
test "a uniform description reads back as its own part" (seed: u64) {
  var rng = random.new(seed)
  for _ in 0..50 {
    part = catalog.draw(edit rng).part()
    found = decode(describe(part), trade).part
    expect describe(found) == describe(part)
    expect found == part
  }
}
