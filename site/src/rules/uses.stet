// Gives each use of an ingredient a line of its own. "1/2 cup butter, plus more for the pan"
// becomes "1/2 cup butter" and "more butter for the pan".

import ./amounts { past, read_amount }
import ./lines { Line, is_adjective, main_mention, read_line }
import ./mentions { find_mentions }
import ./tokens { Token, text_at, tokenize }

pub fn uses_in(line: Str) -> List<Text> {
  var uses: List<Text> = [line], at = 0
  while at < uses.size {
    if cut_second_use(uses[at]) is some((first, second)) {
      uses[at] = first
      uses.push(second)
    } else {
      at += 1
    }
  }

  uses
}

pub fn is_plus(word: Str) -> Bool { word is "plus" | "+" }

const punctuation = ascii_set(" ,;-")

fn cut_second_use(line: Str) -> (Text, Text)? {
  tokens = tokenize(line)
  var open = List<Size>()
  for at, token in tokens {
    if token.text is "(" | "[" { open.push(at) }
    if token.text is ")" | "]" { _ = open.pop() }
    if not is_plus(token.text) or read_opening(tokens[at + 1..]) is none { continue }

    // A use that's in brackets ends with them, and they go too if it's all that they hold.
    closing = if open.is_empty() { none } else { closing_bracket(tokens[at..]) }
    fills_brackets = open.last() == some(at - 1)
    before = line[..if fills_brackets { tokens[at - 1].start } else { token.start }]
    after = line[(if fills_brackets { closing?.end } else { closing?.start }) else line.size..]
    first = "{before.trim_end_chars(punctuation)}{after}"
    words = line[token.end..closing?.start else line.size].trim()
    if as_second_use(words, read_line(first, "")) is some(second) { return (first, second) }
  }

  none
}

fn closing_bracket(tokens: [Token]) -> Token? {
  var depth = 1
  for token in tokens {
    if token.text is "(" | "[" { depth += 1 }
    if token.text is ")" | "]" { depth -= 1 }
    if depth == 0 { return token }
  }

  none
}

// Writes out the words after "plus" as a line, if they're another use of what `first` is.
pub fn as_second_use(words: Str, first: Line) -> Text? {
  tokens = tokenize(words)
  opening = try read_opening(tokens)
  name = try short_name(first)
  how_much = if opening.amount_start is some(start) {
    words[tokens[start].start..tokens[opening.end - 1].end]
  } else if tokens[opening.end - 1].text == "extra" {
    "extra"
  } else {
    "more"
  }

  rest = words[tokens[opening.end - 1].end..]
  between = tokens[opening.end..opening.purpose]
  if main_mention(between, find_mentions(between)) is some(named) {
    // The vinegar in "buttermilk, or milk plus 1 tbsp vinegar to sour it" is no second use.
    kind = named.ingredient.kind
    is_same =
      named.ingredient == first.ingredient or (kind == first.ingredient?.kind and kind != :other)
    return if is_same { "{how_much}{rest}" } else { none }
  }

  is_one_egg = how_much is "1" | "one" and (name.ends_with("eggs") or name.ends_with("yolks"))
  "{how_much} {if is_one_egg { name.trim_suffix("s") } else { name[..] }}{rest}"
}

// These are positions among the tokens: of any amount, of what follows it or "more", and of the
// "for" or "to".
pub data Opening { amount_start: Size?, end: Size, purpose: Size }

const more_words: List<Text> = ["more", "extra", "additional", "another"]

// Reads "more for", "2 tbsp to", "a little extra, melted, for" or "an extra 1 tbsp butter for".
pub fn read_opening(tokens: [Token]) -> Opening? {
  more_at = past(tokens, 0, ["a", "an", "little", "bit", "few", "some"])
  has_more = more_words.has(text_at(tokens, more_at))
  start = past(tokens, if has_more { more_at + 1 } else { 0 }, ["about"])
  amount = read_amount(tokens, start)
  if amount is none and not has_more { return none }
  end = if amount is some(found) { past(tokens, found.end, ["more", "extra"]) } else { more_at + 1 }
  size = try tokens[end..].find_where(token => token.text is "for" | "to")
  between = tokens[end..end + size]
  names = find_mentions(between)
  for at, token in between {
    is_named = names.any(name => name.first <= at <= name.last)
    if not (is_named or is_adjective(token) or token.text == ",") { return none }
  }

  Opening { amount_start: if amount is none { none } else { start }, end, purpose: end + size }
}

// A line's name without how it's prepared or what it's for. It's none if the line is only an
// amount, as "1 cup" is in "1 cup plus 2 tbsp milk for the sauce".
fn short_name(line: Line) -> Text? {
  tokens = tokenize(line.name)
  from = main_mention(tokens, find_mentions(tokens))?.last else 0
  size = tokens[from..].find_where(
    token => token.text is "," | ";" | "(" | "[" | "for" | "to" or is_plus(token.text)
  )
  end = if size is some(found) { from + found } else { tokens.size }

  // The name never has a "plus", which could be taken for yet another use.
  last_plus = tokens[..end].find_last_where(token => is_plus(token.text)) else -1
  words = tokens[past(tokens[..end], last_plus + 1, more_words)..end]
  line.name[(try words.first()).start..(try words.last()).end]
}
