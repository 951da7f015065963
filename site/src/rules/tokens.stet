// Cuts a line of a recipe into words, numbers and punctuation.

import text_search

// `text` has no capitals or accents. `start` and `end` are the token's place in the line.
pub data Token { text: Text, start: Size, end: Size }

// Something that was read, and the position of the first token after it.
pub data Read<T> { value: T, end: Size }

pub fn Token.is_word(self) -> Bool { @text.char_list().any(is_letter) }

pub spec fn are_in_order(tokens: [Token]) -> Bool {
  every later, token in tokens {
    token.start <= token.end and every earlier in 0..later { tokens[earlier].end <= token.start }
  }
}

pub fn tokenize(line: Str) -> List<Token> {
  claim are_in_order(result)

  chars = line.char_list()
  var tokens = List<Token>(), at = 0, start = 0
  while at < chars.size {
    invariant are_in_order(tokens) and every token in tokens { token.end <= start }

    next = token_end(chars, at)
    var written = ""
    for char in chars[at..next] { written.push_char(char) }
    if not is_gap(chars[at]) {
      tokens.push(Token { text: plain(written), start, end: start + written.size })
    }

    (at, start) = (next, start + written.size)
  }

  tokens
}

// The text of the token at a position, which is empty past either end.
pub fn text_at(tokens: [Token], at: Int) -> Text { tokens.get(at)?.text else "" }

// The point in "1 c. butter" doesn't end a sentence, but the one in "to 180 C. Butter a tin" does.
pub fn starts_sentence(line: Str, tokens: [Token], at: Size) -> Bool {
  if text_at(tokens, at - 1) != "." { return text_at(tokens, at - 1) is "" | "!" | "?" }
  (number, unit) = (text_at(tokens, at - 3), text_at(tokens, at - 2))
  is_celsius = unit == "c" and (number is "°" | "degrees" or (number.to_int() else 0) >= 100)
  if is_celsius or not shortened.has(unit) { return true }
  word = line[tokens[at].start..tokens[at].end]
  has_one_capital = word[0] is 'A'..='Z' and word.get(1) is some('a'..='z')
  has_one_capital and not proper_names.has(tokens[at].text)
}

const shortened: List<Text> = [
  "c", "t", "tsp", "tsps", "tbsp", "tbsps", "tbs", "tb", "tbl", "fl", "oz", "lb", "lbs", "pt", "qt",
  "pkg", "g", "gr", "kg", "ml",
]

const proper_names: List<Text> = [
  "cheddar", "parmesan", "parmigiano", "romano", "swiss", "gruyere", "monterey", "greek", "crisco",
]

fn token_end(chars: [Char], start: Size) -> Size {
  var end = start + 1
  if is_letter(chars[start]) {
    while end < chars.size and is_letter(chars[end]) { end += 1 }
  } else if is_in_number(chars, start) and chars[start] is '0'..='9' | '.' {
    while end < chars.size and is_in_number(chars, end) { end += 1 }
  }

  end
}

// A number may have a point, a comma or a stroke in it, as long as a digit comes next.
fn is_in_number(chars: [Char], at: Size) -> Bool {
  chars[at].is_digit()
    or (chars[at] is '.' | ',' | '/' | '\u{2044}' and chars.get(at + 1) is some('0'..='9'))
}

fn is_letter(char: Char) -> Bool {
  char is 'a'..='z' | 'A'..='Z' | 'À'..='Ö' | 'Ø'..='\u{1FFF}' | '\u{3040}'..='\u{D7FF}'
}

fn is_gap(char: Char) -> Bool {
  char is ' ' | '\t' | '\r' | '\n' | '\u{A0}' | '\u{2000}'..='\u{200D}'
}

// A capital T is kept apart from a small one, since it's three times as much.
fn plain(written: Str) -> Text {
  match written {
    "T" => "tbsp"
    "–" | "—" | "‑" => "-"
    "×" => "x"
    else => if is_letter(written.char_list()[0]) {
      text_search.fold(written)
    } else {
      written.replace("\u{2044}", "/")
    }
  }
}
