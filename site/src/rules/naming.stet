// What a line's own words call its ingredient, whatever she has corrected it to.

import ./forms { has_varieties }
import ./ingredients { Ingredient }
import ./lines { Line }
import ./mentions { Mention, find_mentions, is_telling_word, main_mention, spelling }
import ./name_ends { end_for_her_word, end_for_steps }
import ./tokens { Token, text_at, tokenize }

pub data Naming {
  // For "1 cup warm cashew milk" these are almond milk and "cashew milk".
  read_as: Ingredient?,
  name: Text,
  // More than a describing word comes before the name, as in "hemp milk".
  is_special: Bool,
  // Another word follows the name, as in "cake mix".
  goes_on: Bool,
  // This is the spelling of the words that a step is matched to, with a space at each end.
  words: Text,
  // This is the name's last telling word as she wrote it, as "Bisquick" is of "box Bisquick".
  last_word: Text?,
}

pub fn naming_of(line: Line) -> Naming {
  all = tokenize(line.name)
  tokens = all[..end_for_steps(all)]
  words = " {spelling(tokens)} "
  last_word = tokens[..end_for_her_word(tokens)].last_where(is_telling_word)
    .map(word => "{line.name[word.start..word.end]}")
  main = main_mention(tokens, find_mentions(tokens)) else return Naming {
    read_as: none,
    name: "",
    is_special: false,
    goes_on: false,
    words,
    last_word,
  }

  name = line.name[tokens[main.first].start..tokens[main.last].end].lower_ascii()
  is_special = tokens[..main.first].any(is_telling_word)
  Naming {
    read_as: main.ingredient,
    name,
    is_special,
    goes_on: word_after(tokens, main) is not none,
    words,
    last_word,
  }
}

// "Plus extra cheese" is more of her cheddar, but "plus extra feta" isn't, though the table has the
// two as one ingredient. A first use that isn't known has only lent the second its name.
pub fn is_more_of(second: Line, first: Line) -> Bool {
  ingredient = first.ingredient else return true
  (all, naming) = (tokenize(second.name), naming_of(first))
  tokens = all[..end_for_steps(all)]
  has_loose_label = ingredient == :cheese or not has_varieties(ingredient)
  second.ingredient == ingredient and find_mentions(tokens).all(name => {
    words = tokens[name.first..=name.last]
    naming.has(words)
      or (has_loose_label and spelling(words) == spelling(tokenize(ingredient.label)))
  })
}

// The position of a word that may be more of the name, as "chunks" is in "chocolate chunks".
pub fn word_after(tokens: [Token], name: Mention) -> Size? {
  at = name.last + if text_at(tokens, name.last + 1) == "-" { 2 } else { 1 }
  next = try tokens.get(at)
  is_joint =
    next.text is "and" | "or" | "with" | "plus" | "for" | "to" | "at" | "in" | "on" | "as" | "about"
  if next.is_word() and not is_joint { at } else { none }
}

pub fn Naming.has(self, phrase: [Token]) -> Bool { @words.contains(" {spelling(phrase)} ") }

// How many of these tokens, counted from their end, the line has in a row.
pub fn Naming.shared_end(self, tokens: [Token]) -> Size {
  claim result <= tokens.size

  var count = 0
  while count < tokens.size and @has(tokens[tokens.size - count - 1..]) { count += 1 }
  count
}
