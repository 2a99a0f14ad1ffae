// Lengths, and the rulers that they're read from.

// In inches or centimeters, as the derby's ruler says.
pub type Length = Decimal(2) where 0 < it < 1_000, "Enter a length above 0 and under 1,000."

pub fn from_hundredths(count: Int) -> Length? {
  if 0 < count < 100_000 { Length.units(count) } else { none }
}

// `step` is the distance between two marks, in hundredths of the unit.
pub table Ruler   | step: Int | unit: Str | label: Str {
  quarter_inch    | 25        | "in"      | "Quarter inches"
  tenth_inch      | 10        | "in"      | "Tenths of an inch"
  half_centimeter | 50        | "cm"      | "Half centimeters"
  millimeter      | 10        | "cm"      | "Centimeters, to the millimeter"
}

pub fn Ruler.has_mark_at(self, length: Length) -> Bool { length.units % @step == 0 }

// Such as "18.5 in".
pub fn Ruler.format(self, length: Length) -> Text { "{number_text(length)} {@unit}" }

// Such as "7-inch Perch", since "7 in Perch" is hard to read.
pub fn Ruler.describe(self, length: Length, species_name: Str) -> Text {
  unit = if @unit == "in" { "-inch" } else { " {@unit}" }
  "{number_text(length)}{unit} {species_name}"
}

type Hundredths = Decimal(2)

// Reads a length as someone might type it, with or without this ruler's unit.
pub fn Ruler.read(self, typed: Str) -> Length? {
  units: [Str] = if @unit == "in" { ["inches", "inch", "in", "\""] } else { [@unit] }
  text = typed.trim().lower_ascii().replace(",", ".")
  number = units.filter_map(unit => text.strip_suffix(unit)).first() else text
  from_hundredths(try Hundredths.read(number.trim())?.units)
}

pub fn Ruler.step_text(self) -> Text { @format(Length.units(@step)) }

// Leaves out the zeros at the end.
pub fn number_text(length: Length) -> Text {
  (whole, hundredths) = (length.units / 100, length.units % 100)
  if hundredths == 0 { return "{whole}" }
  if hundredths % 10 == 0 { "{whole}.{hundredths / 10}" } else { "{length}" }
}

expect [Length.units(2000), 18.5, 7.25, 0.05].map(number_text) == ["20", "18.5", "7.25", "0.05"]
expect Ruler.all.map(ruler => ruler.step_text()) == ["0.25 in", "0.1 in", "0.5 cm", "0.1 cm"]
expect Ruler.millimeter.describe(47.3, "Pike") == "47.3 cm Pike"

expect Ruler.quarter_inch.read(each("18.5", " 18.50 IN ", "18,5in", "18.5 inches", "18.5\""))
  == 18.5

expect Ruler.millimeter.read(each("47.3 in", "cm", "", "0", "2027", "9:39", "47.3 cm Pike")) is none
