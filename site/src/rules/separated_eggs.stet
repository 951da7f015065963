// Gives the yolks and the whites of separated eggs a line each, since they do different jobs.
// "3 eggs, separated" becomes "3 egg yolks" and "3 egg whites".

import ./amounts { past }
import ./avoided_lines { needs_replacing }
import ./foods { Food }
import ./ingredients { Ingredient }
import ./line_amounts { is_measure, without_bracket }
import ./line_reader { read_line }
import ./lines { Line }
import ./mentions { find_mentions, main_mention }
import ./mixtures { contains }
import ./tokens { text_at, tokenize }
import ./wording { warning }

// Any other line stays whole. So does one that she corrected to another food as a whole.
pub fn yolks_and_whites(line: Line) -> List<Line> {
  claim result == [line]
    or (result is [yolks, whites]
      and is_part_of(yolks, line, :egg_yolk)
      and is_part_of(whites, line, :egg_white))

  is_count =
    line.amount is some(amount) and (amount.dimension == :count or amount.things is not none)
  if line.ingredient != :egg or not is_count { return [line] }
  wording = read_separated(line.text) else return [line]
  [part_of(line, :egg_yolk, wording.of("yolk")), part_of(line, :egg_white, wording.of("white"))]
}

pub spec fn is_part_of(part: Line, eggs: Line, ingredient: Ingredient) -> Bool {
  (eggs.ingredient, part.ingredient) == (some(:egg), some(ingredient))
    and (part.amount, part.further_amount) == (eggs.amount, eggs.further_amount)
    and (part.others, part.accompaniments) == (eggs.others, eggs.accompaniments)
    and part.unknown_words == eggs.unknown_words.filter(word => not is_separated(word))
    and part.unknown_in_remarks == eggs.unknown_in_remarks
    and part.is_corrected == eggs.is_corrected
}

// Whatever she avoids, a part has a warning if its eggs would have, but for that word itself.
pub proof fn separating_loses_no_warning(
  part: Line,
  eggs: Line,
  ingredient: Ingredient,
  avoided: [Food],
) {
  require ingredient is :egg_yolk | :egg_white and is_part_of(part, eggs, ingredient)
  require warning(eggs, avoided) is not none and not eggs.unknown_words.any(is_separated)
  claim warning(part, avoided) is not none

  prove every food: Food { contains(ingredient, food) == contains(:egg, food) }
  prove needs_replacing(part, avoided) == needs_replacing(eggs, avoided)
  prove part.unknown_words.size == eggs.unknown_words.size
}

// All else that was read on the line goes for each part.
fn part_of(line: Line, ingredient: Ingredient, text: Str) -> Line {
  key = "{line.key}/{ingredient.name}"
  Line {
    ..line,
    key,
    correction_key: key,
    label_key: key,
    text,
    name: read_line(text, key).name,
    ingredient,
    unknown_words: line.unknown_words.filter(word => not is_separated(word)),
  }
}

// In square brackets, this is read as an unknown word of the name.
fn is_separated(word: Str) -> Bool { word.lower_ascii() == "separated" }

// Her words up to the end of "egg", its "s" if it has one, and the words after that.
data Wording { start: Text, plural: Text, rest: Text }

fn Wording.of(self, part: Str) -> Text { "{@start} {part}{@plural}{@rest}" }

fn read_separated(text: Str) -> Wording? {
  tokens = tokenize(text)
  name = try main_mention(tokens, find_mentions(tokens))
  eggs = tokens[name.last]
  at = past(tokens, name.last + 1, [",", "(", "["])
  is_plain = name.first == name.last and name.ingredient == :egg
  if not is_plain or at == name.last + 1 or text_at(tokens, at) != "separated" { return none }

  // The word is dropped if it's a remark by itself.
  is_bracketed = tokens[at - 1].text != ","
  last = if is_bracketed { at + 1 } else { at }
  is_closed = not is_bracketed or text_at(tokens, last) is ")" | "]"
  is_alone = is_closed and text_at(tokens, last + 1) is "" | ","
  (word, plural) = (text[eggs.start..eggs.end], if eggs.text == "eggs" { "s" } else { "" })
  Wording {
    // The weight in "3 (150 g) eggs" isn't that of either part.
    start: without_bracket(text[..eggs.start], is_measure) + word.trim_suffix("s").trim_suffix("S"),
    plural,
    rest: text[if is_alone { tokens[last].end } else { eggs.end }..],
  }
}
