// Words a known part in the many ways that suppliers do.
import random { Rng }
import ./catalog { Fastener, Threading, one, one_of }
import ./parts/part { Attribute, System }

// How the size is written:
//   chained   1/4-20 x 1
//   labeled   1/4" dia, 20 TPI, 1" long, in any order and with other words between
//   mixed     1/4-20 and 1" long, or 1/4 x 1 and 20 TPI
//   loose     1/4 20 1, with any of a space, a dash or an x between the numbers
pub type Style = chained | labeled | mixed | loose

// An unclear wording has too few signs to be sure of. An ambiguous one is also how somebody might
// write a part that has one attribute fewer, or another in its place.
pub type Clarity = clear | unclear | ambiguous

pub data Wording { text: Text, clarity: Clarity }

pub fn word(edit rng: Rng, fastener: Fastener, gap: Attribute?, style: Style) -> Wording {
  var phrases = List<Text>(), clarity = Clarity.clear
  if style == :labeled or gap == :diameter {
    if gap != :diameter { phrases.push(labeled_diameter(edit rng, fastener.thread)) }
    if gap != :spacing {
      phrases.push(labeled_spacing(edit rng, fastener.thread, gap))
    }

    if gap != :length { phrases.push(labeled_length(edit rng, fastener)) }
  } else if style == :loose {
    size = loose_size(edit rng, fastener, gap)
    phrases.push(size.text)
    clarity = size.clarity
  } else if style == :chained or gap is some(:spacing | :length) {
    phrases.push(chained_size(edit rng, fastener, gap))
  } else if rng.chance(0.5) {
    phrases.push(chained_size(edit rng, fastener, :length))
    phrases.push(labeled_length(edit rng, fastener))
  } else {
    phrases.push(chained_size(edit rng, fastener, :spacing))
    phrases.push(labeled_spacing(edit rng, fastener.thread, gap))
  }

  if gap != :head { phrases.push(one_of(edit rng, fastener.head.spellings)) }
  if gap != :material { phrases.push(one_of(edit rng, fastener.material.spellings)) }
  if gap != :finish { phrases.push(one_of(edit rng, fastener.finish.spellings)) }
  if fastener.feature is some(feature) { phrases.push(one_of(edit rng, feature.spellings)) }

  rng.shuffle(edit phrases)
  text = phrases.join(one_of(edit rng, " | |, |,|; | - "))
  if style is :labeled | :mixed and has_dash_before_mixed_number(text, fastener) {
    clarity = :unclear
  }

  Wording { text: catalog.pick(edit rng, [text, text.upper_ascii(), text.lower_ascii()]), clarity }
}

// `3/4 - 10 1/2" long` may be 3/4-10 x 1/2, or 10-1/2 inches long.
fn has_dash_before_mixed_number(text: Str, fastener: Fastener) -> Bool {
  (whole, rest) = (fastener.length / one, fastener.length % one)
  counts = catalog.threadings
    .filter(it => it.diameter == fastener.thread.diameter)
    .map(it => it.spacing / one)
  rest != 0 and counts.any(count => text.contains(" - {count}") and (whole == 0 or whole == count))
}

pub const times = " x | X |x|×| by |*"

fn chained_size(edit rng: Rng, fastener: Fastener, gap: Attribute?) -> Text {
  (thread, x) = (fastener.thread, one_of(edit rng, times))
  (across, count) = (diameter(edit rng, thread), decimal(thread.spacing))
  var threads: List<Text> = ["{across}-{count}", "{across} - {count}"]
  if thread.system == :inch { threads.push("{bare_diameter(edit rng, thread)}-{count}") }
  if thread.gauge is not none {
    threads.push("{one_of(edit rng, "#|")}{thread.gauge else ""}/{count}")
  }

  if thread.system == :metric {
    threads.push("M{decimal(thread.diameter)}{x}{count}".replace(".", ","))
  }

  if thread.system == :metric or gap != :length { threads.push("{across}{x}{count}") }
  if not thread.series.is_empty() {
    series = one_of(edit rng, thread.series)
    threads += ["{across} {series}", "{across}-{count} {series}"]
  }

  start = if gap == :spacing { across } else { catalog.pick(edit rng, threads) }
  if gap == :length { return start }

  // A careful supplier doesn't let a length pass for a spacing, or for the diameter.
  is_named = ["M", "#", "No."].any(sign => across.starts_with(sign))
  could_be_reversed = gap == :spacing and not is_named and fastener.length < thread.diameter
  ending = if could_be_a_spacing(fastener) or could_be_reversed {
    " LG"
  } else {
    one_of(edit rng, "|| LG|{unit(edit rng, thread.system)}")
  }

  "{start}{x}{number(edit rng, fastener.length, thread.system)}{ending}"
}

fn loose_size(edit rng: Rng, fastener: Fastener, gap: Attribute?) -> Wording {
  (thread, is_bare) = (fastener.thread, rng.chance(0.2))
  (first, second) = (one_of(edit rng, " | |-| - | x "), one_of(edit rng, " | |-| - | x |, "))
  length = number(edit rng, fastener.length, thread.system)
    + one_of(edit rng, "|{unit(edit rng, thread.system)}")

  var text = if is_bare { bare_diameter(edit rng, thread) } else { diameter(edit rng, thread) }
  if gap != :spacing { text += "{first}{decimal(thread.spacing)}" }

  // A dash that touches the diameter and the next number is how a spacing is written.
  if gap != :length {
    text += "{if gap == :spacing and second == "-" { " - " } else { second }}{length}"
  }

  is_like_a_grade =
    (text.ends_with("304") or text.ends_with("410")) and second != " x " or text.contains("18-8")
  is_like_another_size = match gap {
    some(:length) => first == " x " and thread.series.is_empty()  // 1" x 14
    some(:spacing) => could_be_a_spacing(fastener)                // 3/4 x 10
      // 3/4 - 4
      or (second.has('-') and (is_bare or (thread.system == :inch and fastener.length >= 2 * one)))
    else => (first == " x " and second != " x ")  // 5/8 x 11 3/8
      or (is_bare and first != "-" and second.has('-'))  // 8 1-8
  }

  Wording {
    text,
    clarity: if is_like_a_grade or is_like_another_size { :ambiguous } else { :unclear },
  }
}

fn could_be_a_spacing(fastener: Fastener) -> Bool {
  match fastener.thread.system {
    :inch => fastener.length % one == 0 and fastener.length >= 5 * one
    :metric => fastener.length * 4 <= fastener.thread.diameter
  }
}

fn labeled_diameter(edit rng: Rng, thread: Threading) -> Text {
  if thread.gauge is some(gauge) { return fill(edit rng, "#_|No. _|_ gauge|size #_", gauge) }
  if thread.system == :metric and rng.chance(0.5) { return "M{decimal(thread.diameter)}" }
  fill(
    edit rng,
    "_ dia|_ diameter|dia _|diameter: _|Ø_",
    measure(edit rng, thread.diameter, thread.system),
  )
}

fn labeled_spacing(edit rng: Rng, thread: Threading, gap: Attribute?) -> Text {
  if gap != :diameter and not thread.series.is_empty() and rng.chance(0.3) {
    return one_of(edit rng, thread.series)
  }

  forms = match thread.system {
    :inch => "_ TPI|_TPI|_ threads per inch|TPI: _"
    :metric => "_ pitch|_ mm pitch|pitch _|P_"
  }

  fill(edit rng, forms, decimal(thread.spacing))
}

fn labeled_length(edit rng: Rng, fastener: Fastener) -> Text {
  fill(
    edit rng,
    "_ long|_ LG|_ length|length _|length: _",
    measure(edit rng, fastener.length, fastener.thread.system),
  )
}

fn fill(edit rng: Rng, forms: Str, value: Str) -> Text {
  one_of(edit rng, forms).replace("_", value)
}

// A diameter that shows its system.
fn diameter(edit rng: Rng, thread: Threading) -> Text {
  if thread.gauge is some(gauge) {
    return fill(edit rng, "#_|#_|No. _|{decimal(thread.diameter)}", gauge)
  }

  if thread.system == :metric {
    return fill(edit rng, "M_|M_|M _|_mm", decimal(thread.diameter))
  }

  if thread.diameter < one and rng.chance(0.7) {
    number(edit rng, thread.diameter, :inch)
  } else {
    measure(edit rng, thread.diameter, :inch)
  }
}

fn bare_diameter(edit rng: Rng, thread: Threading) -> Text {
  thread.gauge else number(edit rng, thread.diameter, thread.system)
}

pub fn measure(edit rng: Rng, amount: Int, system: System) -> Text {
  number(edit rng, amount, system) + unit(edit rng, system)
}

fn unit(edit rng: Rng, system: System) -> Text {
  one_of(edit rng, if system == :inch { `"|"|”| in|in| in.| inch` } else { "mm| mm" })
}

const fraction_signs: List<(Text, Text)> = [("1/4", "¼"), ("1/2", "½"), ("3/4", "¾"), ("3/8", "⅜")]

fn number(edit rng: Rng, amount: Int, system: System) -> Text {
  if system == :metric { return decimal(amount) }
  (whole, rest) = (amount / one, amount % one)
  if rng.chance(0.25) {
    padded = "{whole}.{rest.zero_pad(4)}".trim_suffix("0")
    return one_of(edit rng, "{decimal(amount)}|{padded}|{padded.trim_prefix("0")}")
  }

  if rest == 0 { return "{whole}" }
  fraction = "{rest / rest.gcd(one)}/{one / rest.gcd(one)}"
  if fraction_signs.first_where(it => it.0 == fraction) is some((_, sign)) and rng.chance(0.15) {
    return if whole == 0 { sign } else { "{whole}{sign}" }
  }

  if whole == 0 { fraction } else { "{whole}{one_of(edit rng, "-| ")}{fraction}" }
}

fn decimal(amount: Int) -> Text {
  "{amount / one}.{(amount % one).zero_pad(4)}".without_trailing_zeros()
}
