// Finds the ingredients that the cook may mean by what she has typed, to correct a line.

import text_search
import ./ingredients { Ingredient }
import ./line_reader { read_line }
import ./mentions { names_of, stem, whole_names }
import ./tokens { tokenize }

// How an ingredient's names fit what she has typed, from best to worst.
type Fit = whole | start | inside | missing

const table_words =
  words_in(Ingredient.all.filter(one => one != :checked).flat_map(names_of).join(" "))

const shortest_by_stem = index_words()
const spelled_names = Ingredient.all.map(one => names_of(one).map(name => search_spelling(name)))

const checked_endings =
  ["label I've checked", "I've checked", "checked"].map(words => search_spelling(words))

// What the box lists. Only a match may be picked without her moving to it.
pub fn choices_for(typed: Str) -> List<Ingredient> {
  claim result.has(:checked)

  if typed.is_blank() { return Ingredient.all.list() }
  matches = matches_for(typed)
  if matches.has(:checked) { matches } else { matches + [:checked] }
}

pub fn matches_for(typed: Str) -> List<Ingredient> {
  spec by_name = ranked(search_spelling(typed))
  claim if by_name.is_empty() { result.size <= 1 } else { result == by_name }

  found = ranked(search_spelling(typed))
  if found.is_empty() and read_as(typed) is some(ingredient) { [ingredient] } else { found }
}

// What a line of these words is read as, if it has no unknown word and names one food.
fn read_as(typed: Str) -> Ingredient? {
  line = read_line(typed, "")
  is_one_food = line.others.is_empty() or whole_names(tokenize(typed)).size == 1
  is_known = line.is_understood() and line.unknown_in_remarks.is_empty()
  if is_one_food and is_known { line.ingredient } else { none }
}

fn ranked(wanted: Str) -> List<Ingredient> {
  claim every one: Ingredient { result.has(one) == (fit(one, wanted) != :missing) }
  claim every later in 1..result.size {
    Int(fit(result[later - 1], wanted)) <= Int(fit(result[later], wanted))
  }

  found = Ingredient.all.filter(one => fit(one, wanted) != :missing)
  prove every one: Ingredient { Ingredient.all[Int(one)] == one }
  found.sorted_by(one => Int(fit(one, wanted)))
}

fn fit(ingredient: Ingredient, wanted: Str) -> Fit {
  if wanted.is_empty() { return :missing }
  names = spelled_names[Int(ingredient)]
  if names.has(wanted) { return :whole }
  if names.any(name => name.starts_with(wanted)) { return :start }

  // Stray letters, such as the "thin" of "something", don't say that she has checked a label.
  is_inside = if ingredient == :checked {
    checked_endings.any(ending => ending.starts_with(wanted))
  } else {
    names.any(name => name.contains(wanted))
  }

  if is_inside { :inside } else { :missing }
}

// This is the same for names that differ only in capitals, accents, hyphens or plurals. Stems won't
// do here as they do on a line, since the stem of "pie" begins "pineapple" too.
fn search_spelling(text: Str) -> Text { words_in(text).map(word => singular(word)).join(" ") }

fn words_in(text: Str) -> List<Text> {
  tokenize(text_search.fold(text)).map(token => token.text).filter(word => word != "-")
}

// Turns "cherries", or as much of it as "cherri", into "cherry". The start of one of the table's
// words is left alone, so that the "nute" of "Nutella" isn't taken for "nut".
fn singular(word: Str) -> Text {
  shortest = shortest_by_stem.get(stem(word)) else return word
  if shortest == word or (word.ends_with("s") and shortest.size < word.size) { return shortest }
  if table_words.any(other => other.starts_with(word)) { word } else { shortest }
}

fn index_words() -> Map<Text, Text> {
  var index = Map<Text, Text>()
  for word in table_words.sorted_by(word => word.size) { _ = index.get_or_insert(stem(word), word) }
  index
}
