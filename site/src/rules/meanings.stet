// Works out what a food's name in a step means, and which lines of the list. method.stet then
// writes the edit.

import ./batch_lines { is_other_kind, is_said }
import ./foods { Food }
import ./forms { fuller_names, is_dish, is_like }
import ./ingredients { Ingredient }
import ./kept_lines { own_kept_lines }
import ./mentions { Mention, find_mentions, is_in_tools_name, is_plain_word, names_a_tool }
import ./mixtures { is_allowed }
import ./oils { flavors_of, is_oil }
import ./sources { Source }
import ./tokens { Token, starts_sentence, tokenize }
import ./verbs { as_verb }

pub type Meaning =
  // It needs no edit, as a tool's name, the dish itself or a line that hasn't changed.
  | as_written
  // It's "cream" or "butter" as a verb, and this one takes its place.
  | verb(Text)
  // She doesn't avoid it, but some of these lines have changed, so its amount may be wrong.
  | changed(List<Source>)
  // She avoids it, but the list keeps these lines: her safe forms of it, or ones that she has
  // checked. If the name is only short for theirs, it isn't what she has checked.
  | kept(lines: List<Source>, is_short: Bool)
  // Its amount is drawn from `lines`, and it takes the name of what replaces `renaming`.
  | replaced(lines: List<Source>, renaming: List<Source>)
  // Nothing in the list takes its place.
  | left_out
  // It's bread, cake, pastry or custard with no line, and the dish is served with it.
  | served_with

// The first of these that fits wins.
pub fn meaning_of(
  step: Str,
  tokens: [Token],
  name: Mention,
  sources: [Source],
  avoided: [Food],
) -> Meaning {
  is_avoided = not is_allowed(name.ingredient, avoided)
  if is_avoided and as_verb(step, tokens, name) is some(verb) { return :verb(verb) }
  if is_in_tools_name(tokens, name) { return :as_written }

  fuller = fuller_lines(tokens, name, sources)
  if not fuller.is_empty() { return meaning_if_short(fuller, is_avoided) }
  if not is_avoided {
    return meaning_if_allowed(lines_drawn_from(tokens, name, false, sources))
  }

  kept = own_kept_lines(tokens, name, sources)
  if not kept.is_empty() { return :kept(kept, false) }

  lines = lines_drawn_from(tokens, name, true, sources)
  if lines.any(source => source.is_changed()) {
    renaming = lines_renaming(tokens, name, sources)
    if has_replacement(renaming) { return :replaced(lines, renaming) }
  }

  if not may_be_the_dish(tokens, name, sources) { return :left_out }
  if is_served_with(step, tokens, name) { :served_with } else { :as_written }
}

// The name is short for that of these lines.
fn meaning_if_short(take fuller: List<Source>, is_avoided: Bool) -> Meaning {
  if not is_avoided { return meaning_if_allowed(fuller) }
  if fuller.all(source => source.plan is none) { return :kept(fuller, true) }
  if has_replacement(fuller) { :replaced(fuller, fuller) } else { :left_out }
}

fn meaning_if_allowed(take lines: List<Source>) -> Meaning {
  if lines.any(source => source.is_changed()) { :changed(lines) } else { :as_written }
}

fn has_replacement(lines: [Source]) -> Bool { lines.any(source => source.new_name() is not none) }

// The lines, kept or not, that a plain "milk" or "cream" is short for, such as her buttermilk.
// There are none if it has a line of its own.
pub fn fuller_lines(tokens: [Token], name: Mention, sources: [Source]) -> List<Source> {
  claim every source in result { sources.has(source) }

  if name.first != name.last { return [] }
  fuller = sources.filter(
    source => fuller_names(name.ingredient)
      .any(full => source.listed == full or source.naming.read_as == full)
  )
  if fuller.is_empty() { return [] }
  has_own = sources.any(
    source => source.plan is not none and is_like(source.listed, name.ingredient)
  ) or not own_kept_lines(tokens, name, sources).is_empty()
  if has_own { [] } else { fuller }
}

// The lines that an amount could be drawn from.
fn lines_drawn_from(
  tokens: [Token],
  name: Mention,
  is_avoided: Bool,
  sources: [Source],
) -> List<Source> {
  (named, word) = (name.ingredient, tokens[name.first].text)

  // "Orange oil" is never one of the cooking oils, unless she has said that hers is.
  if is_oil(named) and not is_avoided {
    oils = sources.filter(source => is_oil(source.listed))
    flavors =
      flavors_of(tokens, name, unknown_words: oils.flat_map(source => source.line.unknown_words))
    if not flavors.is_empty() {
      return oils.filter(
        source => source.line.is_corrected and flavors.all(one => source.naming.has([one]))
      )
    }
  }

  // Any cheese could be "the cheese", but "the cheddar" isn't the mozzarella.
  if word is "cheese" | "oil" {
    return sources.filter(source => is_like(source.listed, named))
  }

  // And any sugar could be "the sugar", but "the icing sugar" is only that.
  if named == :sugar { return sources.filter(source => source.listed.is_sugar()) }

  found = lines_like(named, sources)
  if named == :cheese {
    by_variety = found.filter(source => tokenize(source.line.name).any(one => one.text == word))
    return if by_variety.is_empty() { found } else { by_variety }
  }

  // "The milk" may be oat milk, but "the water" isn't the stock.
  if is_avoided or word is "milk" | "butter" { return found }
  found.filter(source => source.listed == named)
}

// The lines whose replacement a name takes. The table has a pie crust and puff pastry as one, but
// only the crust is made.
fn lines_renaming(tokens: [Token], name: Mention, sources: [Source]) -> List<Source> {
  claim every source in result { sources.has(source) }

  named = lines_like(name.ingredient, sources)
  batch = named.first_where(source => source.is_made())?.line.need?.batch else return named
  phrase = tokens[max(name.first - 1, 0)..=name.last]
  if is_said(batch, phrase) { return named.filter(source => source.is_made()) }
  other = phrase.first_where(token => is_other_kind(token.text)) else return named
  named.filter(source => not source.is_made() or source.naming.has([other]))
}

// A method is loose with names, and says "the eggs" for yolks or "the cheese" for parmesan.
fn lines_like(named: Ingredient, sources: [Source]) -> List<Source> {
  exact = sources.filter(source => source.listed == named)
  if exact.is_empty() { sources.filter(source => is_like(source.listed, named)) } else { exact }
}

// It isn't once the list has left out a line of that name.
fn may_be_the_dish(tokens: [Token], name: Mention, sources: [Source]) -> Bool {
  is_dish(name.ingredient)
    and not lines_like(name.ingredient, sources)
      .any(source => source.plan is not none and source.answers_to(tokens, name))
}

// "With custard" and "serve on toast" bring in something else, but "with the custard", "frosting on
// cake" and "with a cookie cutter" don't.
fn is_served_with(step: Str, tokens: [Token], name: Mention) -> Bool {
  if names_a_tool(tokens, name) { return false }
  var first = name.first
  while not starts_sentence(step, tokens, first) { first -= 1 }
  before = tokens[first..name.first]
  joint = before.find_last_where(token => token.text is "with" | "on" | "over") else return false
  if before[joint].text != "with" and not before.any(token => token.text == "serve") {
    return false
  }

  // Other things may be listed first, as in "with fruit or warm custard".
  between = before[joint + 1..]
  others = find_mentions(between)
  for at, token in between {
    is_named = others.any(other => other.first <= at <= other.last)
    is_listing = token.text is "," | "-" or (is_plain_word(token) and token.text != "the")
    if not (is_named or is_listing) { return false }
  }

  true
}
