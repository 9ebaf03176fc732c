fn sized(system: System, diameter: Str, spacing: Str, length: Str, unit: System) -> Part {
  Part {
    thread: Thread { system, diameter: exact.read(diameter), spacing: exact.read(spacing) },
    length: exact.read(length).map(amount => Length(amount, unit)),
  }
}

expect size(sized(:inch, ".25", "20", "1.5", :inch)) == "1/4-20 x 1-1/2 in"
expect size(sized(:inch, ".19", "32", ".5", :inch)) == "#10-32 x 1/2 in"
expect size(sized(:metric, "8", "1.250", "30", :metric)) == "M8-1.25 x 30 mm"
expect size(sized(:metric, "", "4", "30", :metric)) == "M?-4 x 30 mm"

test "a length is converted only where that's exact" {
  expect size(sized(:inch, "1/4", "20", "25.4", :metric)) == "1/4-20 x 1 in"
  expect size(sized(:inch, "1/4", "20", "25", :metric)) == "1/4-20 x 25 mm"
  expect size(sized(:metric, "6", "1", "1/2", :inch)) == "M6-1 x 12.7 mm"
}

test "what's unknown or unread stays in sight" {
  expect describe(Part { doubts: ["LH"] }) == "?-? x ?, ? head, ? material, ? finish, [unread: LH]"
}

test "any length can be written" (amount: Exact, unit: System, system: System?) {
  expect not length_text(Length(amount, unit), system).is_empty()
}
