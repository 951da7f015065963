// The things that are bought ready-made, and the words that their lines have.

import ./amounts { past }
import ./ingredients { Ingredient }
import ./numbers { read_number }
import ./tokens { Token, text_at, tokenize }

pub fn is_ready_made(ingredient: Ingredient) -> Bool {
  ingredient is :bread | :pastry | :rich_baking | :cream_soup | :pesto | :custard | :ice_cream
    | :caramel | :curd | :hazelnut_spread | :filled_pasta | :worcestershire
}

const describing_words: List<Text> = ["unbaked", "shortcrust", "puff", "filo", "condensed"]

const lengths: List<Text> = [
  "inch", "inches", "cm", "mm", "centimeter", "centimeters", "centimetre", "centimetres",
]

// Those of a ready-made line's unknown words that are unknown even there.
pub fn still_unknown(words: [Text], line: [Token]) -> List<Text> {
  besides_sizes = without_sizes(line)
  words.filter(word => {
    plain = text_at(tokenize(word), 0)
    is_in_size = lengths.has(plain) or not besides_sizes.any(token => token.text == plain)
    not (is_in_size or describing_words.has(plain))
  })
}

pub fn without_sizes(tokens: [Token]) -> List<Token> {
  var rest = List<Token>(), at = 0
  while at < tokens.size {
    decreases tokens.size - at

    if size_end(tokens, at) is some(end) {
      at = end
    } else {
      rest.push(tokens[at])
      at += 1
    }
  }

  rest
}

// Reads a size such as "9-inch", "23 cm", "9 x 13 in" or "8- or 9-inch".
fn size_end(tokens: [Token], at: Size) -> Size? {
  first = try read_number(tokens, at)

  // "8-9 inch" is a size, but "2-9 inch" starts with a count.
  is_count = text_at(tokens, at + 1) is "-" | "x"
    and first.value <= 4000
    and (read_number(tokens, at + 2)?.value else 0) >= first.value * 2
  if is_count { return none }

  second_at = past(tokens, first.end, ["-", "x", "by", "or", "to"])
  second = if second_at > first.end { read_number(tokens, second_at) } else { none }
  unit_at = past(tokens, second?.end else first.end, ["-"])
  unit = text_at(tokens, unit_at)
  if lengths.has(unit) or unit is "in" | "\"" | "”" | "\u{2033}" | "'" { unit_at + 1 } else { none }
}
