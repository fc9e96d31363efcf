import ./measures { Measure }

pub fn inches(typed: Str) -> Length { parse(typed, :inches) else panic("that isn't a length") }

pub fn centimeters(typed: Str) -> Length {
  parse(typed, :centimeters) else panic("that isn't a length")
}

test "a length can be typed in the ways that people write one" {
  typed =
    each("34.5", "34,5", " 34 1/2 ", "34½", "34 ½ in", "34 4/8\"", "34.500", "2'10.5", "2 ft 10½")
  expect parse(typed, :inches) == Length { thousandths: 34_500, unit: :inches }
}

expect inches("6’").thousandths == 72_000
expect inches("7/8").thousandths == 875
expect centimeters("86.05 CM").thousandths == 86_050

test "anything unclear is refused, and not guessed at" {
  typed =
    each("", "0", "-3", "301", "341/2", "34 1/3", "34 1/0", "3 4", "34.5678", "86 cm", "big", "'")
  expect parse(typed, :inches) is none
}

expect parse("5'7", :centimeters) is none

test "any text is read or refused, with no panic" (typed: Text, unit: Unit) {
  _ = parse(typed, unit)
}

test "what's written reads back as the very same length" (length: Length) {
  expect parse(length.written(), length.unit) == length
}

test "a length is converted only for someone who works in the other unit" {
  expect inches("34.5").shown_in(:inches) == "34½ in"
  expect inches("34.3").shown_in(:inches) == "34.3 in"
  expect inches("34.5").shown_in(:centimeters) == "≈ 87.6 cm"
  expect centimeters("87.05").shown_in(:centimeters) == "87.05 cm"
  expect centimeters("87").shown_in(:inches) == "≈ 34¼ in"
  expect centimeters("1").shown_in(:inches) == "≈ ⅜ in"
  expect centimeters("25.3").shown_in(:inches) == "≈ 10 in"
}

expect inches("10").nanometers() == centimeters("25.4").nanometers()

// The length that someone would take a shown figure for, in nanometers.
fn as_read(shown: Str) -> Int {
  figure = shown.strip_prefix("≈ ") else shown
  (if figure.ends_with("cm") { centimeters(figure) } else { inches(figure) }).nanometers()
}

// The two are kept within a mark or so of each other, since that's where rounding matters.
test "a change is shown as growing just when it grew, and as shrinking just when it shrank" (
  size: u16,
  growth: i8,
) {
  (was_in, now_in, unit) = (each(Unit.all), each(Unit.all), each(Unit.all))
  was = Length { thousandths: 5000 + Int(size), unit: was_in }
  now = Length { thousandths: was.nanometers() * 1000 / now_in.nanometers + growth, unit: now_in }
  (first, second) = show_change(was, now, unit)
  expect (as_read(first) < as_read(second)) == (was.nanometers() < now.nanometers())
  expect (as_read(first) > as_read(second)) == (was.nanometers() > now.nanometers())
}

test "a mark on the tape is usual just when it's in the range that's shown" {
  (measure, unit) = (each(Measure.all), each(Unit.all))
  (least, most) = measure.usual_range()
  shown = write_range(least, most, unit)
  (from, to) = (as_read(shown.0), as_read(shown.1))
  for thousandths in unit.step..300_000 by unit.step {
    mark = Length { thousandths, unit }
    expect measure.is_usual(mark) == (from <= mark.nanometers() <= to)
  }
}
