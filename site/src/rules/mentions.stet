// Finds the ingredients that a text names.

import ./amounts { past }
import ./ingredients { Ingredient }
import ./tokens { Token, text_at, tokenize }
import ./vocabulary

// `first` and `last` are positions among the tokens.
pub data Mention { ingredient: Ingredient, first: Size, last: Size }

const by_name = index_names()
const plain_stems = Set.of(stems(tokenize(vocabulary.plain_words)))

// No name has more tokens than this, counting its hyphens.
pub const longest_name = 7

pub fn names_of(ingredient: Ingredient) -> List<Text> {
  others = vocabulary.other_names(ingredient).split(',').list().map(name => "{name.trim()}")
  ["{ingredient.label}"] + others.filter(name => not name.is_empty())
}

fn index_names() -> Map<Text, Ingredient> {
  var index = Map<Text, Ingredient>()
  for ingredient in Ingredient.all {
    // Only the cook can say that she has checked something.
    if ingredient == :checked { continue }
    for name in names_of(ingredient) { index[spelling(tokenize(name))] = ingredient }
  }

  index
}

pub fn find_mentions(tokens: [Token]) -> List<Mention> {
  claim every mention in result { mention.first <= mention.last < tokens.size }

  var found = List<Mention>(), at = 0
  while at < tokens.size {
    if longest_at(tokens, at) is some(mention) {
      found.push(mention)
      at = mention.last
    }

    at += 1
  }

  found
}

// "Cheddar cheese" and "canola oil" each name one thing twice.
pub fn whole_names(tokens: [Token]) -> List<Mention> {
  claim every name in result { name.first <= name.last < tokens.size }
  claim every mention in find_mentions(tokens) { result.any(name => takes_in(name, mention)) }

  var names = List<Mention>()
  for next in find_mentions(tokens) {
    if edit names.last() is some(name)
        and name.ingredient == next.ingredient
        and name.last + 1 == next.first {
      name.last = next.last
    } else {
      names.push(next)
    }
  }

  names
}

pub spec fn takes_in(name: Mention, mention: Mention) -> Bool {
  name.ingredient == mention.ingredient
    and name.first <= mention.first
    and mention.last <= name.last
}

// A line is about the first thing that it names. Where names run together, the last one says what
// that is, so "vanilla Greek yogurt" is yogurt and "chicken stock" is stock.
pub fn main_mention(tokens: [Token], mentions: [Mention]) -> Mention? {
  var main = try mentions.first()
  for next in mentions[1..] {
    between = tokens[main.last + 1..next.first]
    if not between.all(is_adjective) { break }

    // "Garlic cloves" are still garlic.
    if next.ingredient != :seasoning { main = next }
  }

  main
}

pub fn longest_at(tokens: [Token], first: Size) -> Mention? {
  claim if result is some(mention) { mention.first <= mention.last < tokens.size }

  if not tokens[first].is_word() { return none }
  if powdered_sugar_end(tokens, first) is some(last) {
    return Mention { ingredient: :powdered_sugar, first, last }
  }

  reach = if vocabulary.lone_words.has(tokens[first].text) { 1 } else { longest_name }
  for last in reverse first..min(first + reach, tokens.size) {
    if not tokens[last].is_word() { continue }
    if by_name.get(spelling(tokens[first..last + 1])) is some(ingredient) {
      return Mention { ingredient, first, last }
    }
  }

  none
}

// As in "confectioner's sugar".
fn powdered_sugar_end(tokens: [Token], first: Size) -> Size? {
  if not vocabulary.powder_before_sugar.has(tokens[first].text) { return none }
  last = past(tokens, first + 1, vocabulary.between_powder_and_sugar)
  if (try tokens.get(last)).text == "sugar" { last } else { none }
}

// As in "sugar, powdered" and "sugar (confectioner's)", but not "sugar, powdered ginger". Only a
// line is read this way, and not a step.
pub fn is_powdered_after(tokens: [Token], name: Mention) -> Bool {
  at = past(tokens, name.last + 1, [",", "(", "["])
  vocabulary.powder_after_sugar.has(text_at(tokens, at)) and tokens.get(at + 1)?.is_word() != true
}

const tools: List<Text> = [
  "cutter", "blender", "brush", "bag", "knife", "scoop", "sheet", "pan", "tin", "plate", "stand",
  "tester",
]

// As "cookie" does in "cookie cutter".
pub fn names_a_tool(tokens: [Token], name: Mention) -> Bool {
  tools.has(text_at(tokens, name.last + 1).trim_suffix("s"))
}

// It's between "a" or "an" and a tool, as in "a butter knife". This lets any avoided food's name
// stay, so it has to be surer than the test above.
pub fn is_in_tools_name(tokens: [Token], name: Mention) -> Bool {
  if text_at(tokens, name.first - 1) is not "a" | "an" { return false }
  at = name.last + if is_hyphen(tokens, name.last + 1) { 2 } else { 1 }
  is_tool(tokens[name.last].text, text_at(tokens, at)) and not is_hyphen(tokens, at + 1)
}

// A pastry sheet and a cheese plate are food, and an egg may be left to stand.
table is_tool(food: Str, word: Str) -> Bool {
  _        | "knife" or "beater" or "grater" or "pan" or "tin" or "dish" or "cutter" => true
  _        | "blender" or "brush" or "scoop" or "tester" or "slicer" or "whisk" or "jug" => true
  _        | "timer" or "frother" or "maker" or "machine" or "mold" or "mould" or "rack" => true
  _        | "cloth" or "spatula" or "separator" or "poacher" or "saucepan" or "server" => true
  "cookie" | "sheet" or "press" => true
  "cake"   | "plate" or "stand" => true
  "pastry" | "bag" or "board"   => true
  _        | _                  => false
}

// A dash is longer, or has spaces around it.
fn is_hyphen(tokens: [Token], at: Size) -> Bool {
  text_at(tokens, at) == "-" and tokens.get(at + 1)?.start == tokens[at - 1].end + 1
}

pub fn is_plain_word(token: Token) -> Bool { plain_stems.has(stem(token.text)) }

pub fn is_telling_word(token: Token) -> Bool { token.is_word() and not is_plain_word(token) }

pub fn is_adjective(token: Token) -> Bool {
  is_joint = token.text is "and" | "&" | "or" | "of" | "plus" | "such" | "as"
  token.text == "-" or (is_plain_word(token) and not is_joint)
}

// This is the same for words that differ only in capitals, accents, hyphens or plurals.
pub fn spelling(tokens: [Token]) -> Text { stems(tokens).join(" ") }

fn stems(tokens: [Token]) -> List<Text> {
  tokens.filter(token => token.text != "-").map(token => stem(token.text))
}

// Gives a word and its plural one spelling, which needn't be a real one.
pub fn stem(word: Str) -> Text {
  if word == "&" { return "and" }

  // "3 whites" are eggs, but "white sugar" isn't.
  if word == "whites" { return "whites" }
  singular = word.trim_suffix("s").trim_suffix("e")
  if singular.strip_suffix("y") is some(start) { "{start}i" } else { "{singular}" }
}
