// Reads the amount that a step of the method gives just before an ingredient's name, or in
// brackets just after it.

import ./amounts { Amount, containers, is_temperature, read_amount }
import ./ingredients { Ingredient }
import ./mentions { Mention, find_mentions, is_adjective }
import ./tokens { Token, are_in_order, starts_sentence, text_at }

// `amount` is none where it has no known size, as in "2 slices". Then come places in the step:
// the amount's own words, and the end of the name with any bracket that has an amount.
pub data StepAmount {
  amount: Amount?,
  start: Size,
  end: Size,
  phrase_end: Size,
  is_after_name: Bool = false,
}

// It looks no further back than the token `from`. `own_words` describe the thing in the list, so
// they may in a step too.
pub fn amount_for(
  step: Str,
  tokens: [Token],
  from: Size,
  name: Mention,
  own_words: [Text],
) -> StepAmount? {
  proved require are_in_order(tokens) and name.first <= name.last < tokens.size
  claim if result is some(given) {
    tokens[name.last].end <= given.phrase_end
      and if given.is_after_name {
        tokens[name.last].end <= given.end
      } else {
        given.start <= tokens[name.first].start
      }
  }

  after = amount_after(tokens, name)
  before = amount_before(step, tokens, from, name, own_words) else return after

  // There's no telling which to go by in "1 cup cheese (1 lb)".
  if after is some(other) and other.phrase_end > before.phrase_end {
    return StepAmount { ..before, amount: none, phrase_end: other.phrase_end }
  }

  before
}

fn amount_before(
  step: Str,
  tokens: [Token],
  from: Size,
  name: Mention,
  own_words: [Text],
) -> StepAmount? {
  proved require are_in_order(tokens) and name.first <= name.last < tokens.size

  // From the amount to the end of the phrase takes in the whole name.
  claim if result is some(given) {
    given.start <= tokens[name.first].start
      and tokens[name.last].end <= given.phrase_end
      and not given.is_after_name
  }

  if other_things.has(text_at(tokens, name.last + 1)) { return none }
  var first = name.first
  while first > from and not starts_sentence(step, tokens, first) { first -= 1 }
  before = tokens[first..name.first]
  for start in 0..before.size {
    found = read_amount(before, start) else continue
    between = before[found.end..]
    if not describes(between, own_words) { continue }

    if not is_amount_of(found.value, between, tokens, name) { return none }
    return StepAmount {
      amount: known_size(found.value, between),
      start: before[start].start,
      end: before[start + own_size(before[start..], found.end - start) - 1].end,
      phrase_end: tokens[phrase_last(tokens, name, found.value)].end,
    }
  }

  none
}

// It has to be alone in its brackets, but for "about".
fn amount_after(tokens: [Token], name: Mention) -> StepAmount? {
  closing = try closing_bracket(tokens, name.last + 1)
  words = tokens[name.last + if tokens[name.last + 2].text == "about" { 3 } else { 2 }..closing]
  found = try read_amount(words, 0)
  rest = words[found.end..]
  is_alone = own_size(words, found.end) == words.size and find_mentions(words).is_empty()
  if not is_alone or is_temperature(words, 0) or not is_amount_of(found.value, rest, tokens, name) {
    return none
  }

  StepAmount {
    amount: known_size(found.value, rest),
    start: words[0].start,
    end: tokens[closing - 1].end,
    phrase_end: tokens[closing].end,
    is_after_name: true,
  }
}

// This is none unless a bracket opens at that token.
fn closing_bracket(tokens: [Token], opening: Size) -> Size? {
  claim if result is some(at) { opening < at < tokens.size }

  if text_at(tokens, opening) is not "(" | "[" { return none }
  var depth = 1
  for at in opening + 1..tokens.size {
    if tokens[at].text is "(" | "[" { depth += 1 }
    if tokens[at].text is ")" | "]" { depth -= 1 }
    if depth == 0 { return at }
  }

  none
}

// `rest` has the words that follow the amount, and are said of the name.
fn is_amount_of(amount: Amount, rest: [Token], tokens: [Token], name: Mention) -> Bool {
  if amount.dimension != :count or rest.any(is_portion_word) { return true }

  // Only eggs are counted, so "a cheese sauce" and "2 butter knives" aren't amounts.
  if name.ingredient.kind != :egg { return false }

  // "Half of the eggs" is as true of their replacement.
  is_plural = tokens[name.last].text.ends_with("s")
  amount.size >= 1000 or not (is_plural or rest.any(word => word.text == "the"))
}

fn known_size(amount: Amount, rest: [Token]) -> Amount? {
  if amount.dimension == :count and rest.any(is_portion_word) { none } else { amount }
}

// "1 cup of the milk mixture" isn't a cup of milk, and nor is "a 1-quart milk pan" a quart of it.
const other_things: List<Text> = [
  "mixture", "mix", "sauce", "batter", "dough", "filling", "topping", "frosting", "glaze", "bath",
  "water", "pan", "dish",
]

// Whether these words only describe what comes next, as "of the cold, cubed" and "2%" do.
fn describes(words: [Token], own_words: [Text]) -> Bool {
  var is_aside = false
  for at, word in words {
    if word.text == "(" { is_aside = true }
    is_percent = word.text == "%" or text_at(words, at + 1) == "%"
    is_known = is_describing(word, own_words) or joins_adjectives(words, at)
    if not (is_aside or is_percent or is_known) { return false }
    if word.text == ")" { is_aside = false }
  }

  not is_aside
}

// A step uses these besides the vocabulary's plain words.
const more_plain_words: List<Text> = [
  "of", "your", "remaining", "leftover", "additional", "regular", "well", "cool", "tepid", "skim",
  "steaming", "simmering", "scalding",
]

fn is_describing(word: Token, own_words: [Text]) -> Bool {
  if word.text is "half" | "little" | "few" | "some" { return false }
  more_plain_words.has(word.text)
    or word.text.ends_with("ed")
    or word.text.ends_with("ly")
    or is_adjective(word)
    or is_portion_word(word)
    or own_words.has(word.text)
}

// The "and" in "1 tsp zest and melted butter" starts a new thing.
fn joins_adjectives(words: [Token], at: Size) -> Bool {
  (before, after) = (text_at(words, at - 1), text_at(words, at + 1))
  words[at].text is "," | "and" | "or"
    and (before.ends_with("ed") or before is "cold" | "warm" | "hot" | "soft" | "large")
    and after is not "" | "the"
}

fn is_portion_word(word: Token) -> Bool {
  containers.has(word.text)
    or word.text.trim_suffix("s") is "slice" | "piece" | "square" | "cube" | "pat" | "chunk"
}

// How many tokens give way to a new amount, where `size` of them were read as the old one. The
// "an" of "half an egg" goes too, but "of" stays, and so does a temperature in a bracket.
fn own_size(words: [Token], size: Size) -> Size {
  if words.get(size) is some(next) and (next.text is "a" | "an" or is_portion_word(next)) {
    return size + 1
  }

  for at in 1..size {
    if words[at].text == "(" and text_at(words, at + 2) is "°" | "degrees" | "f" { return at }
  }

  if words[size - 1].text == "of" { size - 1 } else { size }
}

// The bracket in "1 cup milk (240 ml)" is the same amount, but the one in "water (45 C)" is far
// from it.
fn phrase_last(tokens: [Token], name: Mention, amount: Amount) -> Size {
  claim result >= name.last

  if text_at(tokens, name.last + 1) != "(" { return name.last }
  at = name.last + if text_at(tokens, name.last + 2) == "about" { 3 } else { 2 }
  again = read_amount(tokens, at) else return name.last

  // A bracket within it could name something else.
  if tokens[at..again.end].any(token => token.text == "(") { return name.last }
  is_same = is_about(amount, again.value, name.ingredient) == true
  if is_same and text_at(tokens, again.end) == ")" { again.end } else { name.last }
}

fn is_about(one: Amount, other: Amount, ingredient: Ingredient) -> Bool? {
  (first, second) = (try one.volume(ingredient), try other.volume(ingredient))
  first <= second * 2 and second <= first * 2
}
