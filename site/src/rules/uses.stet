// Gives each use of an ingredient a line of its own. "1/2 cup butter, plus more for the pan"
// becomes "1/2 cup butter" and "more butter for the pan".

import ./amounts { past, read_amount }
import ./ingredients { Ingredient }
import ./line_reader { read_line }
import ./lines { Line }
import ./mentions { Mention, find_mentions, is_adjective, main_mention }
import ./name_ends { end_for_second_use }
import ./tokens { Token, text_at, tokenize }

pub fn uses_in(line: Str) -> List<Text> {
  tokens = tokenize(line)
  if not tokens.any(token => is_plus(token.text)) { return [line] }
  (first, others) = cut_at(line, tokens, second_uses(tokens, find_mentions(tokens)))
  if others.is_empty() { return [line] }
  name = name_to_lend(read_line(first, "")) else return [line]
  [first] + others.map(words => with_name(words, name))
}

// Writes out a second use that has been cut from the line `first` already. It's none if the use has
// a name of its own, or the line has none to lend.
pub fn as_use_of(words: Str, first: Line) -> Text? {
  opening = try read_opening(tokenize(words))
  if opening.named is none { with_name(words, try name_to_lend(first)) } else { none }
}

// These words may follow the "plus" of a second use.
pub fn opens_use(words: Str) -> Bool { read_opening(tokenize(words)) is not none }

pub fn is_plus(word: Str) -> Bool { word is "plus" | "+" }

// The position of each "plus" that brings a second use.
pub fn second_uses(tokens: [Token], mentions: [Mention]) -> List<Size> {
  main = main_mention(tokens, mentions)
  var found = List<Size>(), amount_end = 0
  for at, token in tokens {
    // The second plus in "plus 1 cup plus 2 tbsp for soaking" is part of the amount.
    if not is_plus(token.text) or at < amount_end { continue }
    opening = read_opening(tokens[at + 1..]) else continue

    // What it names has to be named already. That leaves out "1 cup plus 2 tbsp milk for the sauce"
    // and "buttermilk, or milk plus 1 tbsp vinegar to sour it".
    if opening.named is some(named) {
      earlier = main else continue
      is_alike = named.kind == earlier.ingredient.kind and named.kind != :other
      if earlier.first > at or not (is_alike or named == earlier.ingredient) { continue }
    }

    found.push(at)
    amount_end = at + 1 + opening.end
  }

  found
}

const punctuation = ascii_set(" ,;-")

// Returns the line without its second uses, and the words of each. One that's in brackets ends
// with them.
fn cut_at(line: Str, tokens: [Token], pluses: [Size]) -> (Text, List<Text>) {
  var first = "", others = List<Text>(), from = 0, depth = 0
  var depth_of_use: Int? = none
  for at, token in tokens {
    is_closing = token.text is ")" | "]" and depth > 0
    starts_use = pluses.get(pluses.partition_point(plus => plus < at)) == some(at)
    if starts_use or (is_closing and depth_of_use == depth) {
      words = line[from..token.start].trim_end_chars(punctuation)
      if depth_of_use is none { first.add(words) } else { others.push(words.trim()) }
      from = if starts_use { token.end } else { token.start }
      depth_of_use = if starts_use { depth_of_use else depth } else { none }
    }

    if token.text is "(" | "[" { depth += 1 }
    if is_closing { depth -= 1 }
  }

  if depth_of_use is none { first.add(line[from..]) } else { others.push(line[from..].trim()) }
  (first.replace(" ()", "").replace(" []", "").replace("()", ""), others)
}

// "2 tbsp for brushing" becomes "2 tbsp milk for brushing".
fn with_name(words: Str, name: Str) -> Text {
  tokens = tokenize(words)
  opening = read_opening(tokens) else return words
  last = tokens[opening.end - 1]
  how_much = if opening.amount_start is some(start) {
    words[tokens[start].start..last.end]
  } else if last.text == "extra" {
    "extra"
  } else {
    "more"
  }

  if opening.named is not none { return "{how_much}{words[last.end..]}" }
  is_one_egg = how_much is "1" | "one" and (name.ends_with("eggs") or name.ends_with("yolks"))
  "{how_much} {if is_one_egg { name.trim_suffix("s") } else { name }}{words[last.end..]}"
}

// `amount_start` and `end` are the positions of any amount, and of what follows it or "more".
// `named` is an ingredient that's named before the purpose.
data Opening { amount_start: Size?, end: Size, named: Ingredient? }

const more_words: List<Text> = ["more", "extra", "additional", "another"]

// Reads "more for", "2 tbsp to", "a little extra, melted, for" or "an extra 1 tbsp butter for".
fn read_opening(tokens: [Token]) -> Opening? {
  more_at = past(tokens, 0, ["a", "an", "little", "bit", "few", "some"])
  has_more = more_words.has(text_at(tokens, more_at))
  start = past(tokens, if has_more { more_at + 1 } else { 0 }, ["about"])
  amount = read_amount(tokens, start)
  if amount is none and not has_more { return none }
  end = if amount is some(found) { past(tokens, found.end, ["more", "extra"]) } else { more_at + 1 }
  size = try tokens[end..].find_where(token => token.text is "for" | "to" or is_plus(token.text))
  if is_plus(tokens[end + size].text) { return none }
  between = tokens[end..end + size]
  names = find_mentions(between)
  for at, token in between {
    is_named = names.any(name => name.first <= at <= name.last)
    if not (is_named or is_adjective(token) or token.text == ",") { return none }
  }

  Opening {
    amount_start: if amount is none { none } else { start },
    end,
    named: main_mention(between, names)?.ingredient,
  }
}

// What a second use is written out with. It's none if the line has no name.
fn name_to_lend(line: Line) -> Text? {
  tokens = tokenize(line.name)
  end = end_for_second_use(tokens)
  words = tokens[past(tokens[..end], 0, more_words)..end]
  line.name[(try words.first()).start..(try words.last()).end]
}
