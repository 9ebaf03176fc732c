// What a description says about a fastener. Whatever it doesn't say is none.
import json { Json }
import ./exact { Exact }

pub type System = inch | metric
pub System is Json

// An inch thread has its diameter in inches and its spacing in threads per inch. A metric thread
// has both in millimeters.
pub data Thread { system: System, diameter: Exact? = none, spacing: Exact? = none }

// A length has no system, since an inch is exactly 25.4 mm. It counts hundred-millionths of a
// millimeter, so that a number of inches converts without rounding.
pub data Length { ticks: Size }

fn ticks_per_unit(unit: System) -> Int {
  if unit == :inch { 254 } else { 10 }
}

pub fn Length.new(amount: Exact, unit: System) -> Length {
  Length { ticks: amount.units * ticks_per_unit(unit) }
}

// This is none if the answer would have to be rounded.
pub fn Length.measured_in(self, unit: System) -> Exact? {
  claim if result is some(amount) { Length(amount, unit) == self }

  exact.from_fraction(@ticks, ticks_per_unit(unit) * exact.scale)
}

// This is only for drawing.
pub fn Length.rough_millimeters(self) -> F64 {
  F64(@ticks) / F64(ticks_per_unit(:metric) * exact.scale)
}

pub proof fn lengths_convert_exactly(a: Exact, b: Exact, unit: System) {
  claim (Length(a, unit) == Length(b, unit)) == (a == b)
  claim (Length(a, :inch) == Length(b, :metric)) == (a.units * 127 == b.units * 5)
}

pub data Part {
  thread: Thread? = none,
  length: Length? = none,
  head: Text? = none,
  material: Text? = none,
  finish: Text? = none,
  grade: Text? = none,
  drive: Text? = none,
  feature: Text? = none,
  // Words that weren't understood, or that contradict each other. Any of them might matter.
  doubts: List<Text> = [],
}

// Every fastener has the six required attributes. The others are details that only some have.
pub table Attribute | label: Str       | is_required: Bool {
  diameter          | "Diameter"       | true
  spacing           | "Thread spacing" | true
  length            | "Length"         | true
  head              | "Head"           | true
  material          | "Material"       | true
  finish            | "Finish"         | true
  grade             | "Grade"          | false
  drive             | "Drive"          | false
  feature           | "Feature"        | false
}

pub fn Part.system(self) -> System? { @thread?.system }
pub fn Part.diameter(self) -> Exact? { (try @thread).diameter }
pub fn Part.spacing(self) -> Exact? { (try @thread).spacing }

pub fn Part.features(self) -> List<Text> {
  names = @feature else return []
  names.split_text(", ").map(name => "{name}")
}

pub fn Part.has(self, attribute: Attribute) -> Bool {
  match attribute {
    :diameter => @diameter() is not none
    :spacing => @spacing() is not none
    :length => @length is not none
    :head => @head is not none
    :material => @material is not none
    :finish => @finish is not none
    :grade => @grade is not none
    :drive => @drive is not none
    :feature => @feature is not none
  }
}

pub fn Part.unknowns(self) -> List<Attribute> {
  Attribute.all.filter(attribute => attribute.is_required and not @has(attribute))
}

// Only such a part can be called identical to another.
pub fn Part.is_certain(self) -> Bool {
  @doubts.is_empty()
    and Attribute.all.all(attribute => @has(attribute) or not attribute.is_required)
}

// A line that gave no attribute at all may not even be a fastener.
pub fn Part.is_recognized(self) -> Bool { Attribute.all.any(attribute => @has(attribute)) }
