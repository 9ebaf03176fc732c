test "a fraction equals its decimal, however that's padded" {
  expect read("1/4") == Exact { units: 2_500_000 }
  expect read(each(".25", "0.25", "0.2500000000", "2/8", "00.250")) == read("1/4")
  expect read("1.0") == read("1")
}

test "every mark of a ruler equals its decimal" {
  top = each(1..128)
  expect read("{top}/128") is not none
  expect read("{top}/128") == read("0.{(top * 78125).zero_pad(7)}")
}

test "a rounded decimal is another number" {
  expect read(each(".31", ".312", ".313", ".3125001")) != read("5/16")
}

test "what can't be held exactly is refused" {
  expect read(each("1/3", "1/0", "0.12345678", "100001", "99999999999999999999999")) is none
  expect read(each("", ".", "/", "-1", "1.2.3", "1/2/3", "1.5/2")) is none
}

test "sizes are written the way that the trade writes them" {
  expect read("1.25")?.as_fraction() == "1-1/4"
  expect read(".375")?.as_fraction() == "3/8"
  expect read("20")?.as_fraction() == "20"
  expect read(".19")?.as_fraction() == "0.19"
  expect read("5/4")?.as_decimal() == "1.25"
}

test "a decimal reads back as it was" (number: Exact) { expect read(number.as_decimal()) == number }
