// Writes and reads figures as a planner in India does: 1,25,000 people, and land in hectares.
import ./land { meters_per_hectare }

type Percent = Decimal(1)

// Groups digits in lakhs and crores.
pub fn grouped(number: Int) -> Text {
  if number < 0 { return "−{grouped(-number)}" }
  if number < 1000 { return "{number}" }
  var text = (number % 1000).zero_pad(3), rest = number / 1000
  while rest >= 100 {
    text = "{(rest % 100).zero_pad(2)},{text}"
    rest /= 100
  }

  "{rest},{text}"
}

pub fn counted(number: Int, one: Str, many: Str = "") -> Text {
  noun = if number == 1 { "{one}" } else if many.is_empty() { "{one}s" } else { "{many}" }
  "{grouped(number)} {noun}"
}

pub fn listed(items: [Text]) -> Text {
  if items.size < 2 { return items.join("") }
  "{items[..items.size - 1].join(", ")} and {items[items.size - 1]}"
}

// Nothing is rounded, so the figures that are shown add up just as the land does.
pub fn hectares(meters: Int, least_places: Int = 2) -> Text {
  var fraction = (meters % meters_per_hectare).zero_pad(4)
  while fraction.size > least_places and fraction.ends_with("0") {
    fraction.truncate(fraction.size - 1)
  }

  "{meters / meters_per_hectare}.{fraction}"
}

pub fn tenths(number: Int) -> Text { "{number / 10}.{number % 10}" }

// Each amount's part of their total, in tenths of a percent. The parts add up to exactly 100%,
// unless all the amounts are zero.
pub fn percentages(amounts: [Int]) -> List<Int> {
  whole = Percent.units(1000)
  (whole.split_by_weights(amounts) else return amounts.map(_ => 0)).map(part => part.units)
}

// Reads a number with at most `places` decimals, as a count of its last place.
pub fn read_scaled(text: Str, places: Int) -> Int? {
  (whole, after_point) = text.trim().cut('.')
  fraction = after_point else ""
  if whole.is_empty() and fraction.is_empty() or fraction.size > places { return none }

  // The comma in "4,5" or "0,400" may have been meant as a point, so it can't just be dropped.
  digits = whole.replace(",", "")
  if whole.has(',') {
    number = try digits.parse_digits(10)
    if whole != grouped(number) and whole != number.with_commas() { return none }
  }

  "{digits}{fraction.pad_end(places, fill: '0')}".parse_digits(10)
}

pub fn read_count(text: Str) -> Int? { read_scaled(text, 0) }

// Returns square meters.
pub fn read_hectares(text: Str) -> Int? { read_scaled(text, 4) }

expect [0, 999, 1000, 99_999, 125_000, 10_203_004, -1500].map(grouped)
  == ["0", "999", "1,000", "99,999", "1,25,000", "1,02,03,004", "−1,500"]

expect [0, 4000, 250, 123_456].map(meters => hectares(meters))
  == ["0.00", "0.40", "0.025", "12.3456"]

expect listed(["A"]) == "A" and listed(["A", "B", "C"]) == "A, B and C"
expect hectares(4000, least_places: 4) == "0.4000"
expect percentages([1, 1, 1, 0]) == [334, 333, 333, 0] and percentages([0, 0]) == [0, 0]
expect read_count(" 1,25,000 ") == 125_000 and read_count("125,000") == 125_000
expect read_hectares(".4") == 4000 and read_hectares("12.") == 120_000

test "what isn't plainly a figure isn't read" {
  for text in ["", ".", "-1", "4,5", "1.2.3", "0.00001", "1e3", "two", "1 000", "9".repeat(30)] {
    expect read_hectares(text) is none
  }
}

test "a comma that was meant as a point doesn't make 0.4 hectares 400" {
  expect read_hectares("0,400") is none and read_hectares(",400") is none
}

test "a comma is only read where it groups thousands, lakhs or millions" (number: u32) {
  digits = "{number}"
  for at in 0..=digits.size {
    text = "{digits[..at]},{digits[at..]}"
    is_grouping = text == grouped(number) or text == Int(number).with_commas()
    expect read_count(text) == if is_grouping { some(Int(number)) } else { none }
    expect read_count("0{text}") is none
  }

  expect read_count(Int(number).with_commas()) == Int(number)
}

test "a figure reads back as it was written" (number: u32) {
  expect read_count(grouped(number)) == Int(number)
  expect read_hectares(hectares(number)) == Int(number)
}
