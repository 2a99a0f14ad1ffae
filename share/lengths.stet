// Lengths, and the rulers that they're read from.

// In inches or centimeters, as the derby's ruler says.
pub type Length = Decimal(2) where 0 < it < 1_000, "Enter a length above 0 and under 1,000."

// `step` is the distance between two marks, in hundredths of the unit.
pub table Ruler   | step: Int | unit: Str | label: Str {
  quarter_inch    | 25        | "in"      | "Quarter inches"
  tenth_inch      | 10        | "in"      | "Tenths of an inch"
  half_centimeter | 50        | "cm"      | "Half centimeters"
  millimeter      | 10        | "cm"      | "Centimeters, to the millimeter"
}
