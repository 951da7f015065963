// Reads what a line says besides its name, as "in béchamel" is in "2 cups broccoli, in béchamel".

import ./amounts { containers, is_unit }
import ./ingredients { Ingredient }
import ./mentions { Mention, is_plain_word }
import ./mixtures { contains }
import ./tokens { Token, text_at }
import ./vocabulary

const remark_words = Set.of(vocabulary.remark_words.words().list().map(word => "{word}"))
const remark_nouns = singulars(vocabulary.remark_nouns)
const measuring_words = singulars(vocabulary.measuring_words)
const shapes = singulars(vocabulary.shapes)
const purposes = singulars(vocabulary.purposes)

// These lists don't go by stems, or "pat" would let "pâté" pass.
fn singulars(words: Str) -> Set<Text> { Set.of(words.words().list().map(word => singular(word))) }

fn singular(word: Str) -> Text { word.trim_suffix("s") }

// The words of a whole line that neither name a food nor are everyday ones.
pub fn strange_words(line: Str, tokens: [Token], mentions: [Mention]) -> List<Text> {
  var strange = List<Text>()
  for at, token in tokens {
    latest = latest_name(mentions, at)
    is_named = latest is some(name) and at <= name.last
    is_known = is_everyday(tokens, at, latest) and not makes_a_product(tokens, at, mentions)
    if token.is_word() and not is_named and not is_known {
      strange.push(line[token.start..token.end])
    }
  }

  strange
}

// These two words are plain ones elsewhere, but fish sticks often have egg, and coconut milk powder
// casein. Ham that's cut into sticks is still ham.
pub fn makes_a_product(tokens: [Token], at: Size, mentions: [Mention]) -> Bool {
  name = latest_name(mentions, at) else return false
  match tokens[at].text {
    "stick" | "sticks" =>
      name.ingredient == :meat and not tokens[name.first..at].any(token => token.text == "into")
    "powder" | "powders" =>
      name.ingredient.kind is :milk | :cream and not contains(name.ingredient, :dairy)
    else => false
  }
}

// The last name that starts at or before a token.
fn latest_name(mentions: [Mention], at: Size) -> Mention? {
  mentions[..mentions.partition_point(name => name.first <= at)].last()
}

fn is_everyday(tokens: [Token], at: Size, latest: Mention?) -> Bool {
  word = singular(tokens[at].text)
  if is_plain_word(tokens[at]) or remark_words.has(tokens[at].text) { return true }
  if remark_nouns.has(word) or measuring_words.has(word) { return true }
  if is_portion(tokens[at]) { return latest?.last != at - 1 }
  before = (text_at(tokens, at - 2), text_at(tokens, at - 1))
  purposes.has(word) and before is (_, "for" | "to") | ("for", "the")
}

// Straight after a food's name, such a word makes a product of it, as in "peanut butter cups".
fn is_portion(token: Token) -> Bool {
  is_unit(token.text) or containers.has(token.text) or shapes.has(singular(token.text))
}

// The foods that are named after a comma, a bracket or "with". A second use has lost the comma
// that she wrote before its purpose.
pub fn named_in_remarks(
  tokens: [Token],
  mentions: [Mention],
  is_second_use: Bool,
) -> List<Ingredient> {
  first = mentions.first() else return []

  // The bracket in "1 cup (240 ml) milk" and the comma in "cold, unsalted butter" start no remark.
  lead = tokens[..first.first].find_where(token => not only_leads_in(token)) else first.first
  depth = tokens[..lead].count(token => token.text is "(" | "[")
    - tokens[..lead].count(token => token.text is ")" | "]")
  size = tokens[lead..].find_where(
    token => token.text is "," | "(" | "[" | "with"
      or (is_second_use and token.text is "for" | "to")
  )
  start = if depth > 0 { lead } else { lead + (size else return []) }
  mentions.filter(name => name.first >= start).map(name => name.ingredient)
}

// A cut of meat is a name by itself, as in "2 fillets, buttered".
fn only_leads_in(token: Token) -> Bool {
  word = singular(token.text)
  if word is "breast" | "chop" | "fillet" | "mince" | "rib" | "thigh" { return false }
  not token.is_word() or is_plain_word(token) or is_portion(token) or measuring_words.has(word)
}
