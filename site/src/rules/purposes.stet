// Reads what a line is for, where that isn't the mixture.

import ./amounts { read_amount }
import ./tokens { Token, text_at }

const side_uses: List<Text> = ["serve", "taste", "fry", "grease", "brush", "glaze", "boil", "cover"]

pub fn is_on_the_side(tokens: [Token]) -> Bool {
  for at, token in tokens {
    if token.text == "for" or (token.text == "to" and side_uses.has(text_at(tokens, at + 1))) {
      return true
    }
  }

  false
}

// "For the glaze" doesn't count, since that's often an icing.
pub fn says_brushing(tokens: [Token]) -> Bool {
  for at, token in tokens {
    words = (token.text, text_at(tokens, at + 1))
    if words is ("for", "brushing" | "glazing") | ("to", "brush" | "glaze") { return true }
  }

  false
}

// All of it has to be for that, which isn't so in "1 cup cream (save some for serving)".
pub fn says_serving(name: [Token]) -> Bool {
  at = name.find_where(token => token.text is "for" | "to") else return false
  remark = name[..at].find_where(token => token.text is "," | "(" | "plus" | "+") else at
  is_shared = name[remark..at].any(token => sharing_words.has(token.text))
    or any place in remark..at { read_amount(name, place) is not none }
  serving_words.has(text_at(name, at + 1)) and not is_shared
}

const serving_words: List<Text> = [
  "serve", "serving", "garnish", "garnishing", "drizzle", "drizzling", "top", "topping", "dipping",
]

const sharing_words: List<Text> = [
  "plus", "+", "more", "extra", "some", "little", "rest", "divided", "save", "reserve",
]
