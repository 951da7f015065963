// Tells the everyday words that a line has besides its name, for measuring, preparing and serving.

import ./amounts { containers, is_unit }
import ./mentions { Mention, is_plain_word }
import ./tokens { Token, text_at }
import ./vocabulary

const remark_words = Set.of(vocabulary.remark_words.words().list().map(word => "{word}"))
const remark_nouns = singulars(vocabulary.remark_nouns)
const measuring_words = singulars(vocabulary.measuring_words)
const shapes = singulars(vocabulary.shapes)
const purposes = singulars(vocabulary.purposes)

// These lists don't go by stems, or "pat" would let "pâté" pass.
fn singulars(words: Str) -> Set<Text> { Set.of(words.words().list().map(word => singular(word))) }

fn singular(word: Str) -> Text { word.trim_suffix("s") }

// `latest` is the last name that starts at or before the token.
pub fn is_everyday(tokens: [Token], at: Size, latest: Mention?) -> Bool {
  word = singular(tokens[at].text)
  if is_plain_word(tokens[at]) or remark_words.has(tokens[at].text) { return true }
  if remark_nouns.has(word) or measuring_words.has(word) { return true }
  if is_portion(tokens[at]) { return latest?.last != at - 1 }
  before = (text_at(tokens, at - 2), text_at(tokens, at - 1))
  purposes.has(word) and before is (_, "for" | "to") | ("for", "the")
}

// Straight after a food's name, such a word makes a product of it, as in "peanut butter cups".
fn is_portion(token: Token) -> Bool {
  is_unit(token.text) or containers.has(token.text) or shapes.has(singular(token.text))
}

// It may come before a name, as part of the amount or a description. A cut of meat is a name by
// itself, as in "2 fillets, buttered".
pub fn only_leads_in(token: Token) -> Bool {
  word = singular(token.text)
  if word is "breast" | "chop" | "fillet" | "mince" | "rib" | "thigh" { return false }
  not token.is_word() or is_plain_word(token) or is_portion(token) or measuring_words.has(word)
}
