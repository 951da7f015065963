// What a line's own words call its ingredient, whatever she has corrected it to.

import ./forms { has_varieties }
import ./ingredients { Ingredient }
import ./lines { Line }
import ./mentions { Mention, find_mentions, is_plain_word, main_mention, spelling }
import ./tokens { Token, text_at, tokenize }

pub data Naming {
  // For "1 cup warm cashew milk" these are almond milk and "cashew milk".
  read_as: Ingredient?,
  name: Text,
  // More than a describing word comes before the name, as in "hemp milk".
  is_special: Bool,
  // Another word follows the name, as in "cake mix".
  goes_on: Bool,
  // This is the spelling of the line without its amount or a remark, with a space at each end.
  words: Text,
  // This is the name's last telling word as she wrote it, as "Bisquick" is of "box Bisquick".
  last_word: Text?,
}

pub fn naming_of(line: Line) -> Naming {
  all = tokenize(line.name)
  tokens = all[..remark_start(all)]
  words = " {spelling(tokens)} "
  last_word = last_telling_word(tokens).map(word => "{line.name[word.start..word.end]}")
  main = main_mention(tokens, find_mentions(tokens)) else return Naming {
    read_as: none,
    name: "",
    is_special: false,
    goes_on: false,
    words,
    last_word,
  }

  name = line.name[tokens[main.first].start..tokens[main.last].end].lower_ascii()
  is_special = tokens[..main.first].any(token => token.is_word() and not is_plain_word(token))
  Naming {
    read_as: main.ingredient,
    name,
    is_special,
    goes_on: word_after(tokens, main) is not none,
    words,
    last_word,
  }
}

// What follows a comma or a bracket says how to prepare a thing.
fn last_telling_word(tokens: [Token]) -> Token? {
  var last: Token? = none
  for token in tokens {
    if last is not none and token.text is "," | "(" { break }
    if token.is_word() and not is_plain_word(token) { last = token }
  }

  last
}

// "Plus extra cheese" is more of her cheddar, but "plus extra feta" isn't, though the table has the
// two as one ingredient. A first use that isn't known has only lent the second its name.
pub fn is_more_of(second: Line, first: Line) -> Bool {
  ingredient = first.ingredient else return true
  (all, naming) = (tokenize(second.name), naming_of(first))
  tokens = all[..remark_start(all)]
  has_loose_label = ingredient == :cheese or not has_varieties(ingredient)
  second.ingredient == ingredient and find_mentions(tokens).all(name => {
    words = tokens[name.first..=name.last]
    naming.has(words)
      or (has_loose_label and spelling(words) == spelling(tokenize(ingredient.label)))
  })
}

// A remark is about something else, as in "margarine, for the cake tin". It follows the name, so
// "cup-for-cup flour" has none, but the name may be unknown, as in "Stork, for the cake tin".
fn remark_start(tokens: [Token]) -> Size {
  first_known = find_mentions(tokens).first()?.first else 0
  from = if tokens[..first_known].any(token => token.text == "the") { 0 } else { first_known }
  size = tokens[from..].find_where(token => token.text is "for" | "to" | "with" | "without" | "no")
    else return tokens.size
  from + size
}

// The position of a word that may be more of the name, as "chunks" is in "chocolate chunks".
pub fn word_after(tokens: [Token], name: Mention) -> Size? {
  at = name.last + if text_at(tokens, name.last + 1) == "-" { 2 } else { 1 }
  next = try tokens.get(at)
  is_joint =
    next.text is "and" | "or" | "with" | "plus" | "for" | "to" | "at" | "in" | "on" | "as" | "about"
  if next.is_word() and not is_joint { at } else { none }
}

pub fn Naming.has(self, phrase: [Token]) -> Bool { @words.contains(" {spelling(phrase)} ") }

// How many of these tokens, counted from their end, the line has in a row.
pub fn Naming.shared_end(self, tokens: [Token]) -> Size {
  claim result <= tokens.size

  var count = 0
  while count < tokens.size and @has(tokens[tokens.size - count - 1..]) { count += 1 }
  count
}
