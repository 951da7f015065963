// Guesses where a step's "cream" or "butter" is a verb, and not a food.

import ./mentions { Mention }
import ./tokens { Token, starts_sentence, text_at }

// Nobody needs dairy to cream the sugar, and a pan can be greased with something else.
pub fn as_verb(step: Str, tokens: [Token], name: Mention) -> Str? {
  word = text_at(tokens, name.first)
  if word == "buttered" { return "greased" }
  if word is not "cream" | "butter" or name.first != name.last { return none }
  is_verb = if opens_sentence(step, tokens, name.first) {
    reads_as_order(tokens, name.first)
  } else {
    starts_clause(tokens, name.first)
  }

  if not is_verb { return none }
  if word == "cream" { "beat" } else { "grease" }
}

// The same as starting one, but a step's number may come first, as in "2", "2)" or "Step 2:".
pub fn opens_sentence(step: Str, tokens: [Token], at: Size) -> Bool {
  is_after_number = at <= 3
    and tokens[..at].all(token => token.text == "step" or not token.is_word())
    and (text_at(tokens, at - 1) is ")" | ":" or step[tokens[at].start] is 'A'..='Z')
  is_after_number or starts_sentence(step, tokens, at)
}

// Old cards leave out "the", so anything may follow but a sign that it's the sentence's subject.
fn reads_as_order(tokens: [Token], at: Size) -> Bool {
  text_at(tokens, at + 1) is not "" | "." | "," | ":" | ";" | "(" | "or" | "is" | "goes" | "should"
    | "must" | "can" | "may" | "will"
}

// Within a sentence it takes more to be sure, as in "and cream the sugar".
fn starts_clause(tokens: [Token], at: Size) -> Bool {
  (before, after) = (text_at(tokens, at - 1), text_at(tokens, at + 1))
  if before is not "," | ";" | ":" | "and" | "then" | "lightly" | "generously" { return false }
  match after {
    "together" => tokens[at].text == "cream"
    "a" => text_at(tokens, at + 2) != "little"
    else => after is "the" | "an" | "two" | "your" | "butter" | "sugar"
  }
}
