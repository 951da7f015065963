// Tells a cooking oil from one that's there for its taste. The table has orange oil as vegetable
// oil, since it holds as much fat, but a spoonful more of it would be unsafe to eat.

import ./ingredients { Ingredient }
import ./mentions { Mention, find_mentions, is_adjective, longest_name, spelling, stem }
import ./tokens { Token, text_at, tokenize }

const cooking_words = [
  "oil", "vegetable", "canola", "rapeseed", "sunflower", "corn", "peanut", "avocado", "olive",
  "coconut",
].map(word => stem(word))

pub fn is_oil(ingredient: Ingredient) -> Bool {
  ingredient.kind == :oil or ingredient == :coconut_oil
}

// A line's name has an oil that's no cooking oil, even if only as a second choice.
pub fn names_other_oil(tokens: [Token]) -> Bool {
  names = find_mentions(tokens)
  for at, name in names {
    if not is_oil(name.ingredient) { continue }
    has_flavor_after = names.get(at + 1) is some(next) and is_flavor_after(tokens, name, next)
    if has_flavor_after or not flavors_of(tokens, name).is_empty() { return true }
  }

  false
}

// As in "oil (orange)", though a fat is another choice, as in "oil, butter or lard".
fn is_flavor_after(tokens: [Token], oil: Mention, next: Mention) -> Bool {
  between = tokens[oil.last + 1..next.first]
  between.all(token => is_adjective(token) or token.text is "," | ":" | "(" | "[" | "such" | "as")
    and not is_cooking_name(tokens, next)
    and next.ingredient.kind is not :butter | :solid_fat
}

// The words that make an oil something else, as "orange" does in "orange olive oil" and "oil of
// orange". They name a food, or are among `unknown_words`.
pub fn flavors_of(tokens: [Token], oil: Mention, unknown_words: [Text] = []) -> List<Token> {
  var first = max(oil.first - 1, 0), last = oil.last
  while first > 0 and adds_nothing(tokens[first]) and tokens[first].text != "the" { first -= 1 }
  if text_at(tokens, last + 1) == "of" and last + 2 < tokens.size {
    last += 2
    while last + 1 < tokens.size and adds_nothing(tokens[last]) { last += 1 }
  }

  // A step may be long, so this reads no further than a name could reach.
  start = max(first - longest_name, 0)
  near = tokens[start..min(last + longest_name, tokens.size)]
  foods = find_mentions(near).filter(name => not is_cooking_name(near, name))
  unknown = unknown_words.map(word => spelling(tokenize(word)))
  var flavors = List<Token>()
  for at in first..=last {
    is_food = foods.any(name => name.first <= at - start <= name.last)
    if is_food or unknown.has(stem(tokens[at].text)) { flavors.push(tokens[at]) }
  }

  flavors
}

fn is_cooking_name(tokens: [Token], name: Mention) -> Bool {
  tokens[name.first..=name.last].all(token => token.text == "-" or is_cooking_word(token))
}

fn adds_nothing(token: Token) -> Bool { is_adjective(token) or is_cooking_word(token) }

fn is_cooking_word(token: Token) -> Bool { cooking_words.has(stem(token.text)) }
