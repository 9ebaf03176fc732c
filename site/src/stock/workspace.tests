import ../decoder/decode { decode }

// Work that grew with the square of these sizes would run far past the time limit.
test "a large file of terms loads promptly" {
  var saved = Workspace {}
  terms = List.filled_by(20_000, number => Term { phrase: "ZQ-{number}", facts: [] })
  for _ in 0..2 { _ = saved.apply(:teach(terms)) }
  expect saved.terms == terms
}

test "a list that was pasted without its line breaks is read promptly" {
  part = decode(`hex bolt 1/4" 3/8 zinc; `.repeat(10_000), dictionary_with([])).part
  expect (part.head, part.doubts.size) == ("hex", 20_000)
}

test "no wording is slow to read, however often it's repeated on a line" {
  set_time_limit(2m)
  wording = each(
    "HHCS 1/4-20 x 1,5 ",
    "M8x1,25 ",
    `1/2" long 3/8 `,
    "steel stainless zinc YZ ",
    "A2 70 mm ",
    "8/32 ",
    "25 mm length 8 mm dia ",
    `thread length 1", `,
    "DIA.5 ",
    "A325-1 ",
    `1" x 1/4" `,
    "3/4 x 16 ",
    "Torx flange black zinc aluminum coated ",
    "M6 (6mm) 5mm allen ",
    "x12,5,",
    "M8 pitch 1,25 W drive: hex ",
    "lag coarse 3,5 mm x 2 100/1000 ",
    "1-",
    "- ",
    "A1",
    ".5",
  )
  expect not decode(wording.repeat(30_000), dictionary_with([])).pieces.is_empty()
}

test "the newest term for a phrase takes the place of the others" {
  (old_gr, acme) = (Term { phrase: "GR-9", facts: [] }, Term { phrase: "acme", facts: [] })
  new_gr = Term { phrase: "gr 9", facts: [:grade("9")] }
  var saved = Workspace { terms: [old_gr, acme] }
  _ = saved.apply(:teach([Term { phrase: "Gr.9", facts: [] }, new_gr]))
  expect saved.terms == [acme, new_gr]
}

const eisen_is_fine = Rule { supplier: "Eisen", assumes: :fine }
const all_are_coarse = Rule { assumes: :coarse }

test "a rule is kept once, however its supplier is capitalized" {
  var saved = Workspace {}
  for added in [eisen_is_fine, all_are_coarse, Rule { ..eisen_is_fine, supplier: "EISEN" }] {
    _ = saved.apply(:add_rule(added))
  }

  expect saved.rules == [eisen_is_fine, all_are_coarse]
  expect saved.apply(:change_rule(all_are_coarse, Rule { ..eisen_is_fine, supplier: "eisen" }))
  expect saved.rules == [eisen_is_fine]
}

test "a changed rule keeps its place, and one that has gone can't be changed" {
  var saved = Workspace { rules: [eisen_is_fine, all_are_coarse] }
  changed = Rule { ..eisen_is_fine, supplier: "EISEN" }
  expect saved.apply(:change_rule(eisen_is_fine, changed))
  expect saved.rules == [changed, all_are_coarse]
  _ = saved.apply(:remove_rule(changed))
  expect not saved.apply(:change_rule(changed, eisen_is_fine))
  expect saved.rules == [all_are_coarse]
}
