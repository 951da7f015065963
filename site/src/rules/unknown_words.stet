// Finds the words of a line that the page doesn't know.

import ./everyday_words { is_everyday }
import ./mentions { Mention, find_mentions, is_plain_word }
import ./mixtures { contains }
import ./name_ends { end_for_doubts }
import ./tokens { Token, tokenize }

// Only plain words are known here, since any other might change what the line is.
pub fn unknown_in_name(name: Str) -> List<Text> {
  tokens = tokenize(name)
  mentions = find_mentions(tokens)
  var unknown = List<Text>()
  for at, token in tokens[..end_for_doubts(tokens, mentions)] {
    is_named = mentions.any(mention => mention.first <= at <= mention.last)
    is_plain = is_plain_word(token) and not makes_a_product(tokens, at, mentions)
    if token.is_word() and not is_named and not is_plain {
      unknown.push(name[token.start..token.end])
    }
  }

  unknown
}

// The words of a whole line that neither name a food nor are everyday ones.
pub fn unknown_anywhere(line: Str, tokens: [Token], mentions: [Mention]) -> List<Text> {
  var unknown = List<Text>()
  for at, token in tokens {
    latest = latest_name(mentions, at)
    is_named = latest is some(name) and at <= name.last
    is_known = is_everyday(tokens, at, latest) and not makes_a_product(tokens, at, mentions)
    if token.is_word() and not is_named and not is_known {
      unknown.push(line[token.start..token.end])
    }
  }

  unknown
}

// These two words are plain ones elsewhere, but fish sticks often have egg, and coconut milk powder
// casein. Ham that's cut into sticks is still ham.
fn makes_a_product(tokens: [Token], at: Size, mentions: [Mention]) -> Bool {
  name = latest_name(mentions, at) else return false
  match tokens[at].text {
    "stick" | "sticks" =>
      name.ingredient == :meat and not tokens[name.first..at].any(token => token.text == "into")
    "powder" | "powders" =>
      name.ingredient.kind is :milk | :cream and not contains(name.ingredient, :dairy)
    else => false
  }
}

// The last name that starts at or before a token.
fn latest_name(mentions: [Mention], at: Size) -> Mention? {
  mentions[..mentions.partition_point(name => name.first <= at)].last()
}
