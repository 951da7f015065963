// Reads the number in an amount, in thousandths.

import ./tokens { Read, Token, text_at }

const spelled: List<Text> = [
  "one", "two", "three", "four", "five", "six", "seven", "eight", "nine", "ten", "eleven", "twelve",
]

// A number has at most six digits before its point, so sums and products of them can't overflow.
pub const largest_number = 1_000_001_000

// A range such as "2 to 3" is read as its lower end.
pub fn read_number(tokens: [Token], at: Size) -> Read<Size>? {
  claim if result is some(found) {
    found.value <= largest_number and at < found.end <= tokens.size
  }

  low = try read_mixed(tokens, at)
  if low.value == 0 or text_at(tokens, low.end) == "%" { return none }
  if text_at(tokens, low.end) is "-" | "to" | "or"
      and read_mixed(tokens, low.end + 1) is some(high) {
    return Read { value: low.value, end: high.end }
  }

  low
}

// Reads a number with any fraction that follows it, as in "1 1/2", "1-1/2" or "one and a half".
fn read_mixed(tokens: [Token], at: Size) -> Read<Size>? {
  claim if result is some(found) {
    found.value <= largest_number and at < found.end <= tokens.size
  }

  if read_fraction(tokens, at) is some(found) { return found }
  (word, next) = (text_at(tokens, at), text_at(tokens, at + 1))
  if word is "a" | "an" {
    if next is "few" | "couple" | "little" | "bit" { return none }
    return Read { value: 1000, end: at + 1 }
  }

  if word == "half" and next is not "and" | "-" | "&" and not ends_half_and_half(tokens, at) {
    return Read { value: 500, end: at + 1 }
  }

  whole = try decimal(word)
  part = read_fraction(tokens, if next is "-" | "and" | "&" { at + 2 } else { at + 1 })
    else return Read { value: whole, end: at + 1 }
  Read { value: whole + part.value, end: part.end }
}

// That's an ingredient's name, with or without its hyphens.
fn ends_half_and_half(tokens: [Token], at: Size) -> Bool {
  before = tokens[max(at - 4, 0)..at].map(token => token.text).filter(word => word != "-")
  before is [.., "half", "and" | "&"]
}

// Reads "1/4", "¼", "one-fourth" or "a quarter".
pub fn read_fraction(tokens: [Token], at: Size) -> Read<Size>? {
  claim if result is some(found) { found.value <= 1000 and at < found.end <= tokens.size }

  word = text_at(tokens, at)
  if fraction(word) is some(value) { return Read { value, end: at + 1 } }
  last = if text_at(tokens, at + 1) == "-" { at + 2 } else { at + 1 }
  Read { value: try fraction(try spelled_fraction(word, text_at(tokens, last))), end: last + 1 }
}

table spelled_fraction(top: Str, bottom: Str) -> Str? {
  "one" or "a" | "half"                  => "1/2"
  "one" or "a" | "third"                 => "1/3"
  "one" or "a" | "quarter" or "fourth"   => "1/4"
  "two"        | "thirds"                => "2/3"
  "three"      | "quarters" or "fourths" => "3/4"
  _            | _                       => none
}

// A top-heavy fraction is refused, since "11/2" is nearly always 1 1/2 with its space missing.
fn fraction(word: Str) -> Size? {
  (top, some(bottom)) = spelled_with_stroke(word).cut('/') else return none
  (numerator, denominator) = (try digits(top), try digits(bottom))
  if numerator < denominator { (numerator * 1000 + denominator / 2) / denominator } else { none }
}

table spelled_with_stroke(word: Str) -> Str {
  "¼" => "1/4"
  "½" => "1/2"
  "¾" => "3/4"
  "⅓" => "1/3"
  "⅔" => "2/3"
  "⅛" => "1/8"
  "⅜" => "3/8"
  "⅝" => "5/8"
  "⅞" => "7/8"
  _   => word
}

// A comma separates the thousands in "1,000", and is a decimal point in "1,5" and "0,125".
fn decimal(word: Str) -> Size? {
  claim if result is some(value) { value < 1_000_000_000 and not word.is_empty() }

  if word.is_empty() or word is "." | "," { return none }
  if spelled.find_where(name => name == word) is some(index) { return (index + 1) * 1000 }
  (before, after) = word.cut(',')
  is_thousands = after?.size == 3 and before != "0"
  plain = word.replace(",", if is_thousands { "" } else { "." })
  (whole, places) = plain.cut('.')
  (try digits("0{whole}")) * 1000 + (try digits((places else "").pad_end(3, '0').first_bytes(3)))
}

fn digits(word: Str) -> Size? {
  claim if result is some(value) { value < 1_000_000 and (word.size > 3 or value < 1000) }

  if word.size > 6 { return none }
  Size.of(try word.parse_digits(10))
}
