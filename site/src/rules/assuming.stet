// The last stage assumes what a line leaves out, by the buyer's house rules.
import unicode
import ../decoder/decode { Reading, decode }
import ../decoder/dictionary { Dictionary, Fact }
import ../decoder/trade_terms
import ../parts/matching { says_something }
import ../parts/part { Attribute, Part, Thread }
import ../parts/threads
import ./rule { Rule }

part proofs/assuming

// Whether a value was assumed, or else why not.
pub type Outcome = assumed | disputed | no_standard_spacing | no_machine_thread | plated

// What came of the rules that won for one attribute. `winners` has their positions in the list.
pub data Ruling { attribute: Attribute, winners: List<Size>, outcome: Outcome }

// The rules' keys, so that their suppliers' names aren't folded again for each line.
pub data Rulebook { rules: List<Rule> }

pub fn Rulebook.new(rules: [Rule]) -> Rulebook { Rulebook { rules: rules.map(rule => rule.key()) } }

// Decodes a description and applies the rules. With a blank supplier, only the rules for all apply.
pub fn Rulebook.read(self, description: Str, supplier: Str, book: Dictionary) -> Reading {
  spec said = decode(description, book)

  // A rule never changes anything that a line says, and never gives a diameter, length or system.
  claim keeps(said.part, result.part) and result.pieces == said.pieces

  // Just what the line didn't say is marked as assumed.
  claim every attribute: Attribute {
    result.is_assumed(attribute) == (result.part.has(attribute) and not said.part.has(attribute))
  }

  // With no rules, or on a line that's doubtful or not recognized, nothing at all is added.
  claim if @rules.is_empty() or said.part.doubts.size > 0 or not says_something(said.part) {
    result == said
  }

  // A line that says it's plated is never assumed plain.
  claim if said.says_plated and said.part.finish == none { result.part.finish != "plain" }

  // Each gap has what the winning rules agree on, and nothing else.
  claim result.part == due_part(@rules, said, unicode.name_key(supplier))

  var reading = decode(description, book)
  if not reading.part.doubts.is_empty() or not reading.part.is_recognized() { return reading }

  // Conditions are tried on this copy, so that none sees an assumed value.
  (stated, key) = (copy reading.part, unicode.name_key(supplier))
  @apply_to(edit reading, :spacing, stated, key)
  @apply_to(edit reading, :head, stated, key)
  @apply_to(edit reading, :material, stated, key)
  @apply_to(edit reading, :finish, stated, key)
  @apply_to(edit reading, :grade, stated, key)  // This depends on the material.
  @apply_to(edit reading, :drive, stated, key)
  reading
}

fn Rulebook.apply_to(self, edit reading: Reading, attribute: Attribute, said: Part, supplier: Str) {
  spec asked = Question { said, supplier, attribute, material: old reading.part.material }
  claim reading.part
    == with_assumed(old reading.part, attribute, agreed(@rules, asked), old reading.says_plated)
  claim reading == Reading { ..old reading, part: reading.part, rulings: reading.rulings }
  claim if @rules.is_empty() { reading == old reading }
  claim every it: Attribute {
    reading.is_assumed(it)
      == ((old reading).is_assumed(it)
        or (it == attribute and reading.part.has(it) and not (old reading).part.has(it)))
  }

  if reading.part.has(attribute) { return }

  material = copy reading.part.material
  winners = @winners(attribute, material, said, supplier)
  if winners.is_empty() { return }
  outcome = if @common_fact(winners, attribute, material) is some(fact) {
    assume(edit reading.part, fact, reading.says_plated)
  } else {
    Outcome.disputed
  }

  reading.rulings.push(Ruling { attribute, winners, outcome })
}

fn Rulebook.winners(
  self,
  attribute: Attribute,
  material: Text?,
  said: Part,
  supplier: Str,
) -> List<Size> {
  spec asked = Question { said, supplier, attribute, material }
  claim result.all(at => at < @rules.size)
  claim every at, rule in @rules { result.has(at) == wins(rule, @rules, asked) }

  var own = List<Size>(), for_all = List<Size>()
  for at, rule in @rules {
    invariant own.all(it => it < at) and for_all.all(it => it < at)
    invariant every done in 0..at {
      own.has(done) == (answer(@rules[done], asked) != none and @rules[done].supplier != "")
        and for_all.has(done)
          == (answer(@rules[done], asked) != none and @rules[done].supplier == "")
    }

    if rule.assumes.fact_for(attribute, material) is none or not rule.conditions_hold(said) {
      continue
    }

    if rule.supplier == "" { for_all.push(at) } else if rule.supplier == supplier { own.push(at) }
  }

  prove if own.first() is some(at) { own.has(at) and wins(@rules[at], @rules, asked) }
  if own.is_empty() { for_all } else { own }
}

// This is none if the winners disagree.
fn Rulebook.common_fact(self, winners: [Size], attribute: Attribute, material: Text?) -> Fact? {
  fact = @rules[try winners.first()].assumes.fact_for(attribute, material)
  if winners.all(at => @rules[at].assumes.fact_for(attribute, material) == fact) {
    fact
  } else {
    none
  }
}

fn assume(edit part: Part, fact: Fact, says_plated: Bool) -> Outcome {
  proved require not part.has(fact.attribute()) and fact is not :feature(_)
  claim part == with_assumed(old part, fact.attribute(), fact, says_plated)
  claim (result == :assumed) == part.has(fact.attribute())

  match fact {
    :series(series) => {
      if has_no_machine_thread(part) { return :no_machine_thread }
      (some(thread), some(diameter)) =
        (part.thread, part.diameter()) else return :no_standard_spacing
      row = threads.standard(thread.system, diameter)
      spacing =
        (if series == :fine { row.fine } else { row.coarse }) else return :no_standard_spacing
      part.thread = Thread { ..thread, spacing }
    }
    :finish(_) if fact == trade_terms.plain and says_plated => return :plated
    :finish(name) => part.finish = name
    :head(name) => part.head = name
    :material(name) => part.material = name
    :grade(name) => part.grade = name
    :drive(name) => part.drive = name
    :feature(_) => panic("no rule assumes a feature")
  }

  :assumed
}

fn has_no_machine_thread(part: Part) -> Bool {
  features = part.feature else return false
  features.split_text(", ").any(name => trade_terms.own_thread_features.has(name))
}
