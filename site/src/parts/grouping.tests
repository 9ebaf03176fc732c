import ./exact { Exact }
import ./part { Length, Thread }

const one = Exact { units: exact.scale }

const bolt = Part {
  thread: Thread { system: :metric, diameter: exact.read("6"), spacing: one },
  length: Length(one, :inch),
  head: "hex",
  material: "steel",
  finish: "zinc",
}

const vague = Part { ..bolt, finish: none }

test "only certain parts make a group, and it takes two" {
  lots = into_lots([bolt, vague, Part { ..bolt, head: "pan" }, vague, bolt])
  expect lots.map(lot => lot.lines) == [[0, 4], [1, 3], [2]]
  expect lots.map(lot => lot.is_group()) == [true, false, false]
}

test "possible matches come closest first, without lines that say nothing" {
  lots = into_lots([Part { head: "hex" }, Part {}, vague, bolt, Part { head: "pan" }])
  expect possible_matches(lots, vague) == [3, 0]
}

expect into_lots([]) == []
