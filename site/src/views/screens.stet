// Which of the page's tabs is showing.

pub table Screen | label: Str {
  bench          | "Decoder"
  stock          | "Stock lines"
  groups         | "Same parts"
  possible       | "Possible matches"
  dictionary     | "Dictionary"
  rules          | "House rules"
}

pub var current = Screen.bench

pub fn show(screen: Screen) { @current = screen }
