// Draws known parts for the tests. The sizes and meanings are written out here, and owe nothing to
// the decoder's tables or to its reading of numbers.
import random { Rng }
import ./parts/exact { Exact }
import ./parts/part { Attribute, Length, Part, System, Thread }

// An attribute's value, the ways to spell it, and any drive or grade that those give as well.
pub data Name { value: Text, spellings: Text, detail: Text? }

fn name(value: Str, spellings: Str, detail: Text? = none) -> Name {
  Name { value, spellings, detail }
}

const heads: List<Name> = [
  name("hex", "HHCS|hex bolt|hex|hex head cap screw|SCREW,CAP,HEX HD|hexagon head bolt"),
  name("hex flange", "HFB|hex flange bolt|flanged hex head screw"),
  name("socket", "SHCS|socket head cap screw|DIN 912|ISO 4762|SKT CAP", "hex socket"),
  name("button", "BHCS|button head socket cap screw|ISO 7380", "hex socket"),
  name("flat", "FHCS|flat head socket cap screw|CSK SOCKET", "hex socket"),
  name("flat", "FH SLTD|slotted countersunk screw", "slotted"),
  name("pan", "PPHMS|Phillips pan head machine screw|PAN PHIL", "Phillips"),
  name("pan", "pan head|PN HD MS"),
  name("carriage", "carriage bolt|CARR BLT"),
]

const materials: List<Name> = [
  name("steel", "steel|STL|carbon steel"),
  name("steel", "alloy steel|ALLOY STL", "alloy"),
  name("steel", "grade 2|GR2|Gr. 2 steel", "grade 2"),
  name("steel", "grade 5|GR5|GR.5|SAE grade 5 steel", "grade 5"),
  name("steel", "grade 8|GR 8|GR-8|grade 8 alloy steel", "grade 8 alloy"),
  name("steel", "A307|ASTM A307", "A307"),
  name("steel", "A325|ASTM A325 steel", "A325"),
  name("steel", "4.8|class 4.8", "class 4.8"),
  name("steel", "8.8|class 8.8|CL8.8|grade 8.8 steel", "class 8.8"),
  name("steel", "10.9|class 10.9", "class 10.9 alloy"),
  name("steel", "12.9|12.9 alloy steel", "class 12.9 alloy"),
  name("stainless steel", "SS|S/S|stainless|stainless steel|CRES|inox"),
  name("stainless steel", "18-8|18/8|304|A2|18-8 SS|SS304|type 304 stainless", "18-8"),
  name("stainless steel", "316|A4|316 SS|stainless steel 316", "316"),
  name("stainless steel", "316L|316L SS", "316L"),
  name("stainless steel", "410|410 stainless", "410"),
  name("brass", "brass|BRS"),
  name("aluminum", "aluminium|ALUM"),
  name("nylon", "nylon|NYL"),
]

const finishes: List<Name> = [
  name("plain", "plain|PLN|plain finish|no finish|unplated"),
  name("zinc", "zinc|ZP|ZN|zinc plated|clear zinc"),
  name("yellow zinc", "YZ|yellow zinc|zinc yellow|yellow zinc plated"),
  name("black zinc", "black zinc|BLK ZN"),
  name("zinc flake", "zinc flake|zinc aluminum coated|zinc/aluminium coating|ZN-ALUM FLAKE"),
  name("hot-dip galvanized", "HDG|hot-dip galvanized"),
  name("black oxide", "BO|black oxide|BLK OX"),
  name("passivated", "passivated|PASS"),
  name("nickel", "nickel plated|NI PL"),
  name("brass", "brass plated|brass finish"),
]

const features: List<Name> = [
  name("fully threaded", "fully threaded|F/T|FULL THD"),
  name("left-hand thread", "LH|left-hand thread"),
  name("nylon patch", "nylon patch|w/ NYL PATCH"),
]

// The diameter and the spacing are in ten-thousandths. `series` has the words that imply the
// spacing.
pub data Threading { system: System, gauge: Text?, diameter: Int, spacing: Int, series: Text }

fn gauge(number: Int, count: Int, series: Str) -> Threading {
  Threading {
    system: :inch,
    gauge: "{number}",
    diameter: 600 + 130 * number,
    spacing: count * one,
    series,
  }
}

fn sixteenths(number: Int, count: Int, series: Str) -> Threading {
  Threading { system: :inch, gauge: none, diameter: 625 * number, spacing: count * one, series }
}

fn metric(tenths: Int, hundredths: Int, series: Str) -> Threading {
  Threading {
    system: :metric,
    gauge: none,
    diameter: 1000 * tenths,
    spacing: 100 * hundredths,
    series,
  }
}

pub const one = 10_000
const unc = "UNC|NC|coarse"
const unf = "UNF|NF|fine"

pub const threadings: List<Threading> = [
  gauge(0, 80, unf), gauge(1, 64, unc), gauge(2, 56, unc), gauge(4, 40, unc), gauge(5, 40, unc),
  gauge(6, 32, unc), gauge(8, 32, unc), gauge(10, 24, unc), gauge(10, 32, unf), gauge(12, 24, unc),
  sixteenths(4, 20, unc), sixteenths(4, 28, unf), sixteenths(5, 18, unc), sixteenths(6, 16, unc),
  sixteenths(8, 13, unc), sixteenths(8, 20, unf), sixteenths(10, 11, unc), sixteenths(12, 10, unc),
  sixteenths(14, 9, unc), sixteenths(16, 8, unc), sixteenths(16, 14, ""), sixteenths(20, 7, unc),
  sixteenths(24, 6, unc), sixteenths(28, 5, unc),
  metric(20, 40, "coarse"), metric(25, 45, "coarse"), metric(30, 50, "coarse"),
  metric(40, 70, "coarse"),
  metric(50, 80, "coarse"), metric(60, 100, "coarse"), metric(80, 125, "coarse"),
  metric(80, 100, "fine"),
  metric(100, 150, "coarse"), metric(100, 125, ""), metric(120, 175, "coarse"),
  metric(160, 200, "coarse"),
  metric(200, 250, "coarse"), metric(240, 300, "coarse"), metric(360, 400, "coarse"),
]

// Many of these are spelled like a spacing, a gauge or a grade.
const lengths_in_sixteenths: List<Int> = [
  2, 3, 4, 6, 8, 12, 16, 20, 24, 28, 32, 40, 48, 64, 72, 80, 96, 128, 136, 160, 192,
]

const lengths_in_millimeters: List<Int> = [
  4, 5, 6, 8, 10, 12, 16, 18, 20, 25, 32, 40, 70, 80, 100, 304, 410,
]

pub fn pick<T: Copy>(edit rng: Rng, choices: [T]) -> T {
  rng.choice(choices) else panic("there's a choice")
}

// Picks one of the choices, which have bars between them.
pub fn one_of(edit rng: Rng, choices: Str) -> Text { pick(edit rng, choices.split('|').list()) }

// The length is in ten-thousandths of the thread's unit.
pub data Fastener {
  thread: Threading,
  length: Int,
  head: Name,
  material: Name,
  finish: Name,
  feature: Name?,
}

pub fn draw(edit rng: Rng) -> Fastener {
  thread = pick(edit rng, threadings)
  Fastener {
    thread,
    length: match thread.system {
      :inch => 625 * pick(edit rng, lengths_in_sixteenths)
      :metric => one * pick(edit rng, lengths_in_millimeters)
    },
    head: pick(edit rng, heads),
    material: pick(edit rng, materials),
    finish: pick(edit rng, finishes),
    feature: if rng.chance(0.2) { pick(edit rng, features) } else { none },
  }
}

// Half of all descriptions leave out one of the six attributes.
pub fn draw_gap(edit rng: Rng) -> Attribute? {
  if rng.chance(0.5) { return none }
  pick(edit rng, [Attribute.diameter, :spacing, :length, :head, :material, :finish])
}

// All that a description of it says, if that leaves out `gap`.
pub fn Fastener.part(self, gap: Attribute? = none) -> Part {
  Part {
    thread: Thread {
      system: @thread.system,
      diameter: if gap == :diameter { none } else { exactly(@thread.diameter) },
      spacing: if gap == :spacing { none } else { exactly(@thread.spacing) },
    },
    length: if gap == :length { none } else { Length(exactly(@length), @thread.system) },
    head: if gap == :head { none } else { @head.value },
    drive: if gap == :head { none } else { @head.detail },
    material: if gap == :material { none } else { @material.value },
    grade: if gap == :material { none } else { @material.detail },
    finish: if gap == :finish { none } else { @finish.value },
    feature: @feature?.value,
  }
}

fn exactly(amount: Int) -> Exact { Exact { units: amount * (exact.scale / one) } }
