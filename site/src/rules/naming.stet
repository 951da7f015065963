// What a line's own words call its ingredient, whatever she has corrected it to.

import ./ingredients { Ingredient }
import ./lines { Line, main_mention }
import ./mentions { find_mentions, spelling }
import ./tokens { Token, tokenize }

pub data Naming {
  // For "1 cup warm cashew milk" these are almond milk and "cashew milk".
  read_as: Ingredient?,
  name: Text,
  // This is the spelling of all of the line but its amount, with a space at each end.
  words: Text,
}

pub fn naming_of(line: Line) -> Naming {
  tokens = tokenize(line.name)
  words = " {spelling(tokens)} "
  main = main_mention(tokens, find_mentions(tokens))
    else return Naming { read_as: none, name: "", words }
  name = line.name[tokens[main.first].start..tokens[main.last].end].lower_ascii()
  Naming { read_as: main.ingredient, name, words }
}

pub fn Naming.has(self, phrase: [Token]) -> Bool { @words.contains(" {spelling(phrase)} ") }

// How many of these tokens, counted from their end, the line has in a row.
pub fn Naming.shared_end(self, tokens: [Token]) -> Size {
  claim result <= tokens.size

  var count = 0
  while count < tokens.size and @has(tokens[tokens.size - count - 1..]) { count += 1 }
  count
}
