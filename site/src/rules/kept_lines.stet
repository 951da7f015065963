// Finds the kept lines that a step means by an avoided food's name, as "the milk" may mean her
// almond milk, or the milk whose label she has checked.

import ./forms { has_varieties, is_dish, is_form_of, is_like }
import ./mentions { Mention, is_plain_word, longest_at, names_a_tool, spelling }
import ./naming { Naming, word_after }
import ./sources { Source }
import ./tokens { Token, tokenize }

// These are the lines that fit the name best. There are none if one of those isn't kept.
pub fn own_kept_lines(tokens: [Token], name: Mention, sources: [Source]) -> List<Source> {
  claim every source in result { source.plan is none and sources.has(source) }

  possible = sources.filter(source => could_mean(tokens, name, source))
  if possible.all(source => source.plan is not none) { return [] }
  best = possible.map(source => fit(tokens, name, source)).max()
  meant = possible.filter(source => fit(tokens, name, source) == best)
  if meant.all(source => source.plan is none) { meant } else { [] }
}

fn could_mean(tokens: [Token], name: Mention, source: Source) -> Bool {
  // A replaced line answers to any name of its kind, and any cheese to "the cheese".
  is_loose = source.plan is not none or is_any_cheese(tokens, name)
  (is_loose and is_like(source.listed, name.ingredient))
    or is_form_of(source.listed, name.ingredient)
    or is_named_by(source.naming, tokens, name)
    or (source.listed == :checked and is_also_named_by(source.naming, tokens, name))
}

// The line's own words are for the food that the step names, or for a form of it.
fn is_named_by(naming: Naming, tokens: [Token], name: Mention) -> Bool {
  (some(read_as), named) = (naming.read_as, name.ingredient) else return false
  if is_any_cheese(tokens, name) { return is_like(read_as, named) }

  // The table has almond flour under nuts, and a flax egg under flaxseed.
  if named is :flour | :egg and naming.name.trim_suffix("s").ends_with(" {named.label}") {
    return true
  }

  if not is_form_of(read_as, named) { return false }
  variety = tokens[name.first..variety_end(tokens, name)]

  // "The cake" isn't her cake mix, and nor is "a bread knife" her bread.
  if is_dish(named) {
    return naming.has(variety) and not naming.goes_on and not names_a_tool(tokens, name)
  }

  not has_varieties(named)
    or naming.has(variety)
    or spelling(variety) == spelling(tokenize(named.label))
}

// She has checked the margarine in "butter or margarine" and the chocolate in "chocolate wafers".
fn is_also_named_by(naming: Naming, tokens: [Token], name: Mention) -> Bool {
  alternatives = naming.words.cut_text(" or ").1 else ""
  " {alternatives}".contains(" {spelling(tokens[name.first..name.last + 1])} ")
    or shared_word_after(naming, tokens, name) is not none
}

fn shared_word_after(naming: Naming, tokens: [Token], name: Mention) -> Size? {
  at = try word_after(tokens, name)
  if naming.has(tokens[name.first..at + 1]) { at } else { none }
}

// The more of the step's words a line has, the better it fits, and another name for the food is
// worth one word. After that, plain milk fits "the milk" better than skim milk or hemp milk does.
fn fit(tokens: [Token], name: Mention, source: Source) -> (Size, Bool) {
  (naming, named) = (source.naming, name.ingredient)
  is_same_food = is_any_cheese(tokens, name)
    or is_named_by(naming, tokens, name)
    or (is_form_of(source.listed, named) and not has_varieties(named))
  var words = naming.shared_end(tokens[..variety_end(tokens, name)])
  if is_same_food { words = max(words, 1) }
  if shared_word_after(naming, tokens, name) is not none { words += 1 }

  is_plain = source.listed == named
    or (source.listed == :checked and naming.read_as == named and not naming.is_special)
  (words, is_plain and not is_any_cheese(tokens, name))
}

fn is_any_cheese(tokens: [Token], name: Mention) -> Bool {
  tokens[name.first].text is "cheese" | "cheeses"
}

// Where a name ends, but for a last word that says nothing more, as in "cheddar cheese".
fn variety_end(tokens: [Token], name: Mention) -> Size {
  if name.first < name.last and tokens[name.last].text == "cheese" {
    name.last
  } else {
    name.last + 1
  }
}

// The last token of her words for a line, so that a mark comes after all of "chocolate chunks".
pub fn last_own_word(tokens: [Token], name: Mention, source: Source) -> Size {
  claim result >= name.last

  at = shared_word_after(source.naming, tokens, name) else return name.last
  if longest_at(tokens, at) is none { at } else { name.last }
}

// Takes in the words before a name that are part of it on a corrected line, so that "warm plant
// milk" becomes "warm oat milk". It looks no further back than the token `from`.
pub fn with_own_words(tokens: [Token], from: Size, name: Mention, source: Source) -> Mention {
  claim result.first <= name.first and result.last == name.last

  if not source.line.is_corrected { return name }
  var first = name.first + 1 - max(source.naming.shared_end(tokens[from..name.first + 1]), 1)
  while first < name.first and (is_plain_word(tokens[first]) or not tokens[first].is_word()) {
    first += 1
  }

  Mention { ..name, first }
}
