// Reads what a line says besides its name, as "in béchamel" is in "2 cups broccoli, in béchamel".

import ./amounts { containers, is_unit }
import ./mentions { Mention, is_plain_word }
import ./tokens { Token, text_at }
import ./vocabulary

const remark_words = Set.of(vocabulary.remark_words.words().list().map(word => "{word}"))
const remark_nouns = singulars(vocabulary.remark_nouns)
const measuring_words = singulars(vocabulary.measuring_words)
const shapes = singulars(vocabulary.shapes)
const purposes = singulars(vocabulary.purposes)

// These lists don't go by stems, or "pat" would let "pâté" pass.
fn singulars(words: Str) -> Set<Text> { Set.of(words.words().list().map(word => singular(word))) }

fn singular(word: Str) -> Text { word.trim_suffix("s") }

// The words of a whole line that neither name a food nor are everyday ones.
pub fn strange_words(line: Str, tokens: [Token], mentions: [Mention]) -> List<Text> {
  var strange = List<Text>()
  for at, token in tokens {
    latest = latest_name(mentions, at)
    is_named = latest is some(name) and at <= name.last
    if token.is_word() and not is_named and not is_everyday(tokens, at, latest) {
      strange.push(line[token.start..token.end])
    }
  }

  strange
}

// The last name that starts at or before a token.
fn latest_name(mentions: [Mention], at: Size) -> Mention? {
  mentions[..mentions.partition_point(name => name.first <= at)].last()
}

fn is_everyday(tokens: [Token], at: Size, latest: Mention?) -> Bool {
  word = singular(tokens[at].text)
  if is_plain_word(tokens[at]) or remark_words.has(tokens[at].text) { return true }
  if remark_nouns.has(word) or measuring_words.has(word) { return true }
  if is_portion(tokens[at]) { return latest?.last != at - 1 }
  before = (text_at(tokens, at - 2), text_at(tokens, at - 1))
  purposes.has(word) and before is (_, "for" | "to") | ("for", "the")
}

// Straight after a food's name, such a word makes a product of it, as in "peanut butter cups".
fn is_portion(token: Token) -> Bool {
  is_unit(token.text) or containers.has(token.text) or shapes.has(singular(token.text))
}
