pub fn inches(typed: Str) -> Length { parse(typed, :inches) else panic("that isn't a length") }

pub fn centimeters(typed: Str) -> Length {
  parse(typed, :centimeters) else panic("that isn't a length")
}

test "a length can be typed in the ways that people write one" {
  typed =
    each("34.5", "34,5", " 34 1/2 ", "34½", "34 ½ in", "34 4/8\"", "34.500", "2'10.5", "2 ft 10½")
  expect parse(typed, :inches) == Length { thousandths: 34_500, unit: :inches }
}

expect inches("6’").thousandths == 72_000
expect inches("7/8").thousandths == 875
expect centimeters("86.05 CM").thousandths == 86_050

test "anything unclear is refused, and not guessed at" {
  typed =
    each("", "0", "-3", "301", "341/2", "34 1/3", "34 1/0", "3 4", "34.5678", "86 cm", "big", "'")
  expect parse(typed, :inches) is none
}

expect parse("5'7", :centimeters) is none

test "any text is read or refused, with no panic" (typed: Text, unit: Unit) {
  _ = parse(typed, unit)
}

test "what's written reads back as the very same length" (length: Length) {
  expect parse(length.written(), length.unit) == length
}

test "a length is converted only for someone who works in the other unit" {
  expect inches("34.5").shown_in(:inches) == "34½ in"
  expect inches("34.3").shown_in(:inches) == "34.3 in"
  expect inches("34.5").shown_in(:centimeters) == "≈ 87.6 cm"
  expect centimeters("87.05").shown_in(:centimeters) == "87.05 cm"
  expect centimeters("87").shown_in(:inches) == "≈ 34¼ in"
  expect centimeters("1").shown_in(:inches) == "≈ ⅜ in"
  expect centimeters("25.3").shown_in(:inches) == "≈ 10 in"
}

expect inches("10").nanometers() == centimeters("25.4").nanometers()
