// Decides whether two descriptions are of the same part.
import ./part { Attribute, Part }

pub type Verdict = identical | possible | different

pub fn compare(a: Part, b: Part) -> Verdict {
  // Inch and metric threads never match, not even possibly.
  claim if a.thread is some(x) and b.thread is some(y) and x.system != y.system {
    result == :different
  }

  // Parts are identical just when everything is known, understood and equal.
  claim (result == :identical) == (a == b and says_everything(a))

  // Only what both of them state can rule a match out, so a gap never hides one.
  claim (result == :different)
    == (threads_clash(a, b) or clash(a.length, b.length) or names_clash(a, b))

  if are_at_odds(a, b) { return :different }
  if a.is_certain() and a == b { :identical } else { :possible }
}

// This is a family of grades, so it leaves the grade itself open.
const any_alloy = "alloy"

// Features aren't compared here, since a line that names one may be leaving out another.
fn are_at_odds(a: Part, b: Part) -> Bool {
  differ(a.length, b.length)
    or differ(a.diameter(), b.diameter())
    or differ(a.spacing(), b.spacing())
    or differ(a.system(), b.system())
    or differ(a.head, b.head)
    or differ(a.material, b.material)
    or differ(a.finish, b.finish)
    or (differ(a.grade, b.grade) and a.grade != any_alloy and b.grade != any_alloy)
    or differ(a.drive, b.drive)
}

fn differ<T: Equal>(a: T?, b: T?) -> Bool { a is some(x) and b is some(y) and x != y }

// The attributes that a buyer has to ask about, to settle a possible match.
pub fn to_confirm(a: Part, b: Part) -> List<Attribute> {
  // A possible match always comes with something to ask.
  claim if compare(a, b) == :possible and a.doubts.is_empty() and b.doubts.is_empty() {
    not result.is_empty()
  }

  Attribute.all.filter(attribute => match attribute {
    :grade => a.grade != b.grade
    :drive => a.drive != b.drive
    :feature => a.feature != b.feature
    else => not a.has(attribute) or not b.has(attribute)
  })
}

// These two spell out the attributes, so that a slip in `Part.has` or in the table of attributes
// can't change the claims along with the code.
pub spec fn says_something(part: Part) -> Bool {
  (part.thread is some(thread) and (thread.diameter != none or thread.spacing != none))
    or part.length != none
    or part.head != none
    or part.material != none
    or part.finish != none
    or part.grade != none
    or part.drive != none
    or part.feature != none
}

pub spec fn says_everything(part: Part) -> Bool {
  thread = part.thread else return false
  thread.diameter != none
    and thread.spacing != none
    and part.length != none
    and part.head != none
    and part.material != none
    and part.finish != none
    and part.doubts.size == 0
}

spec fn clash<T: Equal>(a: T?, b: T?) -> Bool { a != none and b != none and a != b }

spec fn threads_clash(a: Part, b: Part) -> Bool {
  (some(x), some(y)) = (a.thread, b.thread) else return false
  x.system != y.system or clash(x.diameter, y.diameter) or clash(x.spacing, y.spacing)
}

spec fn names_clash(a: Part, b: Part) -> Bool {
  clash(a.head, b.head)
    or clash(a.material, b.material)
    or clash(a.finish, b.finish)
    or (clash(a.grade, b.grade) and a.grade != "alloy" and b.grade != "alloy")
    or clash(a.drive, b.drive)
}
