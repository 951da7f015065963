// Finds a line's amount, and any further one, among its words.

import ./amounts { Amount, is_temperature, past, read_amount }
import ./ready_made { without_sizes }
import ./tokens { Token, text_at, tokenize }

// The 1 in "1) 2 eggs" isn't an amount.
pub fn without_number(text: Str) -> Str {
  (number, some(rest)) = text.cut(')') else return text
  if number.parse_digits(10) is none { text } else { rest.trim() }
}

pub data PlacedAmount { amount: Amount, start: Size, end: Size }

// An amount usually starts its line, but it may come later, as in "Butter, 100 g" or "Eggs: 2".
pub fn find_amount(tokens: [Token]) -> PlacedAmount? {
  for start, token in tokens {
    if token.text is "with" | "plus" | "for" | "into" | "to" | "or" { return none }
    found = read_amount(tokens, start) else continue
    if start == 0 or found.value.dimension != :count or found.end == tokens.size {
      return PlacedAmount { amount: found.value, start, end: found.end }
    }
  }

  none
}

const separators = ascii_set(" ,:-(")

pub fn without_amount(text: Str, tokens: [Token], place: PlacedAmount) -> Text {
  before = text[..tokens[place.start].start].trim_end_chars(separators)
  after = text[tokens[place.end - 1].end..].trim_prefix(")")
  without_bracket("{before}{after}".trim_chars(separators), is_measure)
}

// Drops the first bracket, if it starts with a figure of that sort.
pub fn without_bracket(name: Str, is_dropped: fn([Token], Size) -> Bool) -> Text {
  (before, some(rest)) = name.cut('(') else return name
  (inside, some(after)) = rest.cut(')') else return name
  tokens = tokenize(inside)
  start = past(tokens, 0, ["about", "approx", "approximately", "around", "roughly", "~", "."])
  if is_dropped(tokens, start) { "{before.trim_end()}{after}" } else { name }
}

// The bracket in "1 cup milk (240 ml)" would be wrong once the milk had been adjusted.
pub fn is_measure(tokens: [Token], at: Size) -> Bool {
  read_amount(tokens, at)?.value.dimension is some(:volume | :weight)
    and not is_temperature(tokens, at)
}

// Its words run on to the next comma or bracket.
pub fn further_amount(name: Str, has_sizes: Bool) -> Text? {
  tokens = if has_sizes { without_sizes(tokenize(name)) } else { tokenize(name) }
  var read_to = 0
  for at, token in tokens {
    if at < read_to { continue }
    found = read_amount(tokens, at) else continue
    read_to = found.end
    if not is_more(tokens, at, found.end) { continue }
    stop = tokens[at..].first_where(other => other.text is "," | ";" | "(" | ")")
    return name[token.start..(stop?.start else name.size)].trim()
  }

  none
}

// A choice, a size or a temperature isn't more to go in, and a bare number has to be joined on.
pub fn is_more(tokens: [Token], at: Size, end: Size) -> Bool {
  before = text_at(tokens, at - 1)
  is_size = text_at(tokens, end) is "each" | "-" | "inch" | "cm" | "min" | "minutes"
  if before is "or" | "into" or is_size or is_temperature(tokens, at) { return false }
  is_measure(tokens, at)
    or before is "plus" | "+" | "and" | "&" | "less" | "minus"
    or (before is "," | ";" | "with" and not tokens[at].is_word())
}
