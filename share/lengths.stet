// A length stays in the unit that it was entered in. It's converted only to be shown or compared.

pub table Unit | symbol: Str | nanometers: Int | step: Int {
  // `step` is the smallest mark on a tape, in thousandths of the unit.
  inches       | "in"        | 25_400_000      | 125
  centimeters  | "cm"        | 10_000_000      | 100
}

// Thousandths hold both eighths of an inch and decimals exactly.
pub type Thousandths = Int where 1 <= it <= 300_000, "Enter a length above 0, and up to 300."

pub data Length { thousandths: Thousandths, unit: Unit }

// This is exact, so lengths in different units compare with no rounding.
pub fn Length.nanometers(self) -> Int {
  claim result == @thousandths * (if @unit is :inches { 25_400 } else { 10_000 })

  @thousandths * (@unit.nanometers / 1000)
}

// The length as it was entered, such as "34½ in".
pub fn Length.written(self) -> Text { write(@thousandths, @unit) }

// The length for someone who works in `unit`. A converted one is marked, since it's rounded.
pub fn Length.shown_in(self, unit: Unit) -> Text {
  claim if unit == @unit { result == @written() }

  if unit == @unit { @written() } else { "≈ {write_rounded(@nanometers(), unit)}" }
}

// If rounding would hide the change or reverse it, the two are given as they were entered.
pub fn show_change(was: Length, now: Length, unit: Unit) -> (Text, Text) {
  growth = now.nanometers() - was.nanometers()
  shown_growth = now.nanometers_shown_in(unit) - was.nanometers_shown_in(unit)
  if (growth > 0 and shown_growth > 0) or (growth < 0 and shown_growth < 0) {
    (was.shown_in(unit), now.shown_in(unit))
  } else {
    (was.written(), now.written())
  }
}

fn Length.nanometers_shown_in(self, unit: Unit) -> Int {
  thousandths = if unit == @unit { @thousandths } else { nearest_mark(@nanometers(), unit) }
  thousandths * (unit.nanometers / 1000)
}

// Writes a distance to the nearest mark on a tape.
pub fn write_rounded(nanometers: Size, unit: Unit) -> Text {
  write(nearest_mark(nanometers, unit), unit)
}

// Writes the first and last marks on a tape that are inside a range.
pub fn write_range(least: Size, most: Size, unit: Unit) -> (Text, Text) {
  mark = unit.step * (unit.nanometers / 1000)
  (write(least.ceil_div(mark) * unit.step, unit), write(most / mark * unit.step, unit))
}

// Gives thousandths of `unit`.
fn nearest_mark(nanometers: Size, unit: Unit) -> Int {
  // A converted figure is never off by more than a sixteenth of an inch, or half a millimeter.
  claim if unit is :inches { (result * 25_400 - nanometers).abs() <= 1_587_500 }
  claim if unit is :centimeters { (result * 10_000 - nanometers).abs() <= 500_000 }

  mark = unit.step * (unit.nanometers / 1000)
  (nanometers + mark / 2) / mark * unit.step
}

const eighths: [Str] = ["", "⅛", "¼", "⅜", "½", "⅝", "¾", "⅞"]

fn write(thousandths: Int, unit: Unit) -> Text {
  (whole, part) = (thousandths / 1000, thousandths % 1000)
  if part == 0 { return "{whole} {unit.symbol}" }
  if unit is :inches and part % 125 == 0 {
    fraction = eighths[part / 125]
    return if whole == 0 { "{fraction} in" } else { "{whole}{fraction} in" }
  }

  digits = if part % 100 == 0 { 1 } else if part % 10 == 0 { 2 } else { 3 }
  "{whole}.{part.zero_pad(3).first_bytes(digits)} {unit.symbol}"
}

// Reads what people type, such as 86.5, 86,5, 34 1/2, 34½ or 5'7". It never rounds.
pub fn parse(typed: Str, unit: Unit) -> Length? {
  claim if result is some(length) { length.unit == unit }

  text = respell(typed, unit)
  thousandths = match text.cut('\'') {
    (_, none) => try parse_number(text)
    (feet, some(rest)) if unit is :inches => {
      inches = if rest.is_blank() { 0 } else { try parse_number(rest) }
      (try parse_digits(feet.trim())) * 12_000 + inches
    }
    else => return none
  }

  Length { thousandths: try Thousandths.of(thousandths), unit }
}

// Drops the unit's symbol, and spells fractions and feet in just one way.
fn respell(typed: Str, unit: Unit) -> Text {
  var text = typed.trim().lower_ascii()
  for (from, to) in [(",", "."), ("’", "'"), ("ft", "'"), ("”", "in"), ("\"", "in")] {
    text = text.replace(from, to)
  }

  for count in 1..8 { text = text.replace(eighths[count], " {count}/8") }
  text.strip_suffix(unit.symbol) else text
}

fn parse_number(text: Str) -> Int? {
  match text.words().list() {
    [word] => if word.has('/') { parse_fraction(word) } else { parse_decimal(word) }
    [whole, fraction] => (try parse_digits(whole)) * 1000 + (try parse_fraction(fraction))
    else => none
  }
}

// "341/2" is refused, since it's surely 34 1/2 with the space left out.
fn parse_fraction(text: Str) -> Int? {
  (above, below) = text.cut('/')
  (numerator, denominator) = (try parse_digits(above), try parse_digits(try below))
  if denominator is 2 | 4 | 8 and numerator < denominator {
    numerator * 1000 / denominator
  } else {
    none
  }
}

fn parse_decimal(text: Str) -> Int? {
  (whole, after_point) = text.cut('.')
  decimals = after_point else ""
  if decimals.size > 3 { return none }
  (try parse_digits(whole)) * 1000 + (try parse_digits("{decimals}000".first_bytes(3)))
}

fn parse_digits(text: Str) -> Int? {
  if text.size <= 3 { text.parse_digits(10) } else { none }
}
