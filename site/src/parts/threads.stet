// The standard threads: unified inch sizes (ASME B1.1), and metric ones (ISO 261).
import ./exact { Exact }
import ./part { System }

const thousandth = exact.scale / 1000

// A gauge's diameter is 0.060 in, plus 0.013 in for each step. #00 and #000 go on below #0.
const gauges: List<(Text, Exact)> = List.filled_by(17, step => {
  name = if step < 2 { "0".repeat(3 - step) } else { "{step - 2}" }
  (name, Exact { units: (34 + 13 * step) * thousandth })
})

pub fn gauge_diameter(name: Str) -> Exact? { gauges.first_where(gauge => gauge.0 == name)?.1 }
pub fn gauge_name(diameter: Exact) -> Text? { gauges.first_where(gauge => gauge.1 == diameter)?.0 }

pub data Standard { diameter: Exact, coarse: Exact?, fine: Exact? }

// Each row is a diameter, its coarse spacing and its fine one. A dash stands where there's none, or
// where several are sold as "fine", as 1.0 and 1.25 are for M10, and 12 and 14 are for one inch.
const inch_standards = read_standards([
  "#0 - 80", "#1 64 72", "#2 56 64", "#3 48 56", "#4 40 48", "#5 40 44", "#6 32 40", "#8 32 36",
  "#10 24 32", "#12 24 28", "1/4 20 28", "5/16 18 24", "3/8 16 24", "7/16 14 20", "1/2 13 20",
  "9/16 12 18", "5/8 11 18", "3/4 10 16", "7/8 9 14", "1 8 -", "1.125 7 12", "1.25 7 12",
  "1.375 6 12", "1.5 6 12", "1.75 5 -", "2 4.5 -", "2.25 4.5 -", "2.5 4 -", "2.75 4 -", "3 4 -",
])

const metric_standards = read_standards([
  "1.6 0.35 -", "2 0.4 -", "2.5 0.45 -", "3 0.5 0.35", "3.5 0.6 -", "4 0.7 0.5", "5 0.8 0.5",
  "6 1 0.75", "7 1 0.75", "8 1.25 1", "10 1.5 -", "12 1.75 -", "14 2 1.5", "16 2 1.5", "18 2.5 -",
  "20 2.5 -", "22 2.5 -", "24 3 2", "27 3 2", "30 3.5 2", "33 3.5 2", "36 4 3",
])

fn read_standards(rows: [Str]) -> List<Standard> {
  rows.map(row => {
    [size, coarse, fine] = row.words().list() else panic("a row has three columns")
    diameter = if size.strip_prefix("#") is some(name) {
      gauge_diameter(name)
    } else {
      exact.read(size)
    }

    Standard {
      diameter: diameter else panic("a row begins with a size"),
      coarse: exact.read(coarse),
      fine: exact.read(fine),
    }
  })
}

pub fn standard(system: System, diameter: Exact) -> Standard {
  rows = if system == :inch { inch_standards[..] } else { metric_standards[..] }
  rows.first_where(row => row.diameter == diameter)
    else Standard { diameter, coarse: none, fine: none }
}

pub fn is_standard(system: System, diameter: Exact, spacing: Exact) -> Bool {
  row = standard(system, diameter)
  row.coarse == spacing or row.fine == spacing
}

// This also has the fine threads that the tables leave out, because a size has several.
pub fn is_usual(system: System, diameter: Exact, spacing: Exact) -> Bool {
  if is_standard(system, diameter, spacing) { return true }
  match system {
    :inch =>
      diameter.units == exact.scale and [12 * exact.scale, 14 * exact.scale].has(spacing.units)
    :metric => standard(system, diameter).coarse is some(coarse)
      and exact.scale <= spacing.units <= coarse.units
  }
}

// Whether any metric size has this pitch. None has 1.2, though that lies between an M8's two.
pub fn is_listed_pitch(pitch: Exact) -> Bool {
  metric_standards.any(row => row.coarse == pitch or row.fine == pitch)
}

// Whether anyone would cut such a thread. Real ones have from about 2 to 32 turns along a length of
// one diameter, which is what tells #1-64 from the 1"-8 that's written in the same way.
pub fn is_believable(system: System, diameter: Exact, spacing: Exact) -> Bool {
  match system {
    :inch => 2.2 <= diameter.roughly() * spacing.roughly() <= 32.0
    :metric => 0.2 <= spacing.roughly() <= min(6.0, diameter.roughly() / 4.0)
  }
}

expect gauge_diameter("10") == exact.read(".190")
expect gauge_diameter("0") == exact.read(".060")
expect gauge_diameter("00") == exact.read(".047")
expect gauge_diameter("15") is none

test "every standard thread is believable, and fine is finer than coarse" {
  system = each(System.inch, System.metric)
  for row in if system == :inch { inch_standards[..] } else { metric_standards[..] } {
    for spacing in [row.coarse, row.fine] {
      expect is_believable(system, row.diameter, spacing else continue)
    }

    (some(coarse), some(fine)) = (row.coarse, row.fine) else continue
    expect (fine.units > coarse.units) == (system == :inch)
  }
}
