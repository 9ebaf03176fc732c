// Suppliers put counts beside a size, where they can pass for a piece of a mixed number.
import ./scan { Scan }

// The position of the whole number that stands across a space from the fraction at `at`.
pub fn whole_before(line: Scan, at: Int) -> Int? {
  fraction = try line.tokens.get(at)
  if fraction.kind != :number or not fraction.text.has('/') { return none }
  if fraction.gap is :punctuation | :comma { return none }
  whole = if line.tokens.get(at - 1)?.kind == :dash { at - 2 } else { at - 1 }
  is_whole = (try line.tokens.get(whole)).text.bytes.all(byte => byte.is_digit())
  is_apart = line.tokens[whole + 1..at + 1].any(token => token.gap != :nothing)
  if is_whole and is_apart { whole } else { none }
}

// Whether it's like the 100/1000 in "2 100/1000". Nobody measures in such fractions.
pub fn are_box_and_case(line: Scan, at: Int) -> Bool {
  whole_before(line, at) is not none
    and line.tokens[at].text.split('/').list() is [top, bottom]
    and [top, bottom].all(it => not it.has('.') and (it.ends_with("0") or it.ends_with("5")))
}
