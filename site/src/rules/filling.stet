// The last stage fills what a line leaves out, by the buyer's house rules.
import unicode
import ../decoder/decode { Reading, decode }
import ../decoder/dictionary { Dictionary, Fact }
import ../decoder/trade_terms
import ../parts/part { Attribute, Part, Thread }
import ../parts/threads
import ./rule { Rule }

// Whether a gap was filled, or else why not.
pub type Outcome = filled | disputed | no_standard_spacing | no_machine_thread | plated

// What came of the rules that won for one attribute. `winners` has their positions in the list.
pub data Ruling { attribute: Attribute, winners: List<Size>, outcome: Outcome }

// The rules' keys, so that their suppliers' names aren't folded again for each line.
pub data Rulebook { rules: List<Rule> }

pub fn Rulebook.new(rules: [Rule]) -> Rulebook { Rulebook { rules: rules.map(rule => rule.key()) } }

// Decodes a description and fills its gaps. With a blank supplier, only the rules for all apply.
pub fn Rulebook.read(self, description: Str, supplier: Str, book: Dictionary) -> Reading {
  @fill(decode(description, book), supplier)
}

// `reading` is what the line says by itself.
fn Rulebook.fill(self, take reading: Reading, supplier: Str) -> Reading {
  if not reading.part.doubts.is_empty() or not reading.part.is_recognized() { return reading }

  // This is settled before anything is filled, so no condition sees an assumed value.
  held = @holding_for(reading.part, unicode.name_key(supplier))

  // The material comes before the grade, which depends on it.
  for attribute in Attribute.all { @fill_gap(edit reading, attribute, held) }

  reading
}

fn Rulebook.holding_for(self, said: Part, supplier: Str) -> List<Size> {
  var found = List<Size>()
  for at, rule in @rules {
    is_for_line = rule.supplier == "" or rule.supplier == supplier
    if is_for_line and rule.conditions_hold(said) { found.push(at) }
  }

  found
}

fn Rulebook.fill_gap(self, edit reading: Reading, attribute: Attribute, held: [Size]) {
  if reading.part.has(attribute) { return }

  material = copy reading.part.material
  speaking = held.filter(at => @fact_of(at, attribute, material) is not none)
  own = speaking.filter(at => @rules[at].supplier != "")
  winners = if own.is_empty() { speaking } else { own }
  fact = @fact_of(winners.first() else return, attribute, material) else return
  outcome = if winners.all(at => @fact_of(at, attribute, material) == fact) {
    assume(edit reading.part, fact, reading.says_plated)
  } else {
    Outcome.disputed
  }

  reading.rulings.push(Ruling { attribute, winners, outcome })
}

fn Rulebook.fact_of(self, at: Size, attribute: Attribute, material: Text?) -> Fact? {
  @rules[at].assumes.fact_for(attribute, material)
}

fn assume(edit part: Part, fact: Fact, says_plated: Bool) -> Outcome {
  match fact {
    :series(series) => {
      if has_no_machine_thread(part) { return :no_machine_thread }
      (some(thread), some(diameter)) =
        (part.thread, part.diameter()) else return :no_standard_spacing
      row = threads.standard(thread.system, diameter)
      spacing =
        (if series == :fine { row.fine } else { row.coarse }) else return :no_standard_spacing
      part.thread = Thread { ..thread, spacing }
    }
    :finish(_) if fact == trade_terms.plain and says_plated => return :plated
    :finish(name) => part.finish = name
    :head(name) => part.head = name
    :material(name) => part.material = name
    :grade(name) => part.grade = name
    :drive(name) => part.drive = name
    :feature(_) => panic("no rule assumes a feature")
  }

  :filled
}

fn has_no_machine_thread(part: Part) -> Bool {
  features = part.feature else return false
  features.split_text(", ").any(name => trade_terms.own_thread_features.has(name))
}
