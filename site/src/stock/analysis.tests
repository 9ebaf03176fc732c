import ../decoder/helpers { trade }
import ../parts/matching

test "each line gets its status and its group, and each group its total" {
  analysis = analyze(
    [
      Line { description: "SHCS M6x1x20 A2 PLN", quantity: 9000 },
      Line { description: "HHCS 1/4-20 x 1 SS PLN", quantity: 100 },
      Line { description: "plain stainless hex bolt .25-20 x 1.0", quantity: 20 },
      Line { description: "HEX 1/4 UNC X 1 S/S BARE" },
      Line { description: "HHCS 1/4-20 x 1 SS", quantity: 3 },
      Line { description: "DIN 912 M6-1.0 x 20 304 plain" },
      Line { description: "HHCS 1/4-28 x 1 SS PLN" },
      Line { description: "Shop towels" },
    ],
    trade,
  )
  expect analysis.entries.map(entry => entry.group else 0) == [2, 1, 1, 1, 0, 2, 0, 0]
  expect Status.all.map(status => analysis.count(status)) == [5, 1, 1, 1]
  expect analysis.total(analysis.lots[analysis.groups[0]]) == Total { pieces: 120, uncounted: 1 }
}

fn analysis_of(descriptions: [Str]) -> Analysis {
  analyze(descriptions.map(description => Line { description }), trade)
}

test "a line's matches leave out the line itself, and the closest come first" {
  (bolt, vague) = ("HHCS M6x1x20 SS PLN", "HHCS M6x1x20 SS")
  stock = analysis_of(["M6", bolt, vague, "Shop towels", bolt, vague, "HHCS 1/4-20"])
  expect stock.matches(stock.entries[1].reading.part, 1)
    == Matches { identical: [4], possible: [2, 5, 0] }
  expect stock.matches(stock.entries[2].reading.part, 2)
    == Matches { identical: [], possible: [5, 1, 4, 0] }
  expect stock.matches(stock.entries[3].reading.part) == Matches { identical: [], possible: [] }
  expect stock.uncertain.map(at => stock.lots[at].lines) == [[2, 5], [0]]
}

test "of two groups with as many lines, the one with more pieces comes first" {
  small = Line { description: "HHCS M6x1x20 SS PLN", quantity: 5 }
  large = Line { description: "HHCS M6x1x30 SS PLN", quantity: 6 }
  expect analyze([small, large, small, large], trade).entries.map(entry => entry.group else 0)
    == [2, 1, 2, 1]
}

test "a leftover word is counted once for each line that has it" {
  lines = ["M6 acme", "M6 galv GALV", "M8 Galv."].map(description => Line { description })
  expect analyze(lines, trade).leftovers().map(it => "{it.word} {it.lines}") == ["galv 2", "acme 1"]
}

type Choice = Int where 0 <= it <= 3

fn line_from(choices: [Choice; 4]) -> Line {
  thread = ["1/4-20", ".250-20", "M6x1", ""][choices[0]]
  length = ["x 1 in", "x 25.4 mm", "x 2 in", ""][choices[1]]
  name = ["HHCS SS", "stainless hex bolt", "pan SS", ""][choices[2]]
  finish = ["PLN", "plain", "XYZ", ""][choices[3]]
  Line { description: "{thread} {length} {name} {finish}" }
}

test "statuses and groups agree with comparing every pair" (choices: List<[Choice; 4]>) {
  entries = analyze(choices.map(line_from), trade).entries
  for entry in entries {
    var verdicts = List<matching.Verdict>()
    for other in entries {
      if other.number == entry.number or other.status == :unrecognized { continue }
      verdict = matching.compare(entry.reading.part, other.reading.part)
      expect (entry.group is not none and entry.group == other.group) == (verdict == :identical)
      verdicts.push(verdict)
    }

    expected: Status = if entry.line.description.trim() is "" | "XYZ" {
      :unrecognized
    } else if verdicts.has(:identical) {
      :identical
    } else if verdicts.has(:possible) {
      :possible
    } else {
      :unmatched
    }

    expect entry.status == expected
  }
}
