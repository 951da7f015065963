// Applies what the cook has said of her lines: what each one is, and what its label shows.

import ./avoided_lines { needs_replacing }
import ./batch_lines { need_of }
import ./clauses { Clause }
import ./foods { Food }
import ./ingredients { Ingredient }
import ./labels { Label }
import ./line_amounts { without_number }
import ./lines { Line }
import ./mixtures { is_allowed }
import ./naming { is_more_of }
import ./separated_eggs { yolks_and_whites }
import ./tokens { tokenize }
import ./wording { warning }

// The order matters. Only a line that's ready-made once it's corrected shares its label, and eggs
// that she has corrected to another food aren't separated.
pub fn as_she_has_said(
  take clauses: List<Clause>,
  corrections: Map<Text, Ingredient>,
  labels: Map<Text, Label>,
) -> List<Line> {
  correct_uses(edit clauses, corrections)
  add_labels(edit clauses, labels)
  var lines = List<Line>()
  for clause in clauses {
    for use in clause.uses { lines.append(separated(use, corrections)) }
  }

  lines
}

// A clause's correction is passed on to its second uses, until one names another food. So what she
// says of her margarine doesn't go for "plus extra butter for the pan".
fn correct_uses(edit clauses: [Clause], corrections: Map<Text, Ingredient>) {
  var passed_on: Ingredient? = none
  for edit clause in clauses {
    if clause.tie != :unnamed_use { passed_on = none }
    passed_on = corrections.get(clause.uses[0].correction_key) else passed_on
    reached = if passed_on is none { 0 } else { uses_of_one_food(clause) }
    for at in 0..clause.uses.size {
      if at == reached { passed_on = none }
      correct(edit clause.uses[at], corrections, passed_on)
    }
  }
}

// How many of a clause's uses come before any that names another food.
fn uses_of_one_food(clause: Clause) -> Size {
  clause.uses.find_where(use => not is_more_of(use, clause.uses[0])) else clause.uses.size
}

// Yolks and whites are new lines with keys of their own, which she corrects by themselves.
fn separated(line: Line, corrections: Map<Text, Ingredient>) -> List<Line> {
  var parts = yolks_and_whites(line)
  if parts.size > 1 {
    for edit part in parts { correct(edit part, corrections, none) }
  }

  parts
}

// Every correction is applied here. A line's own comes before one that's passed on to it.
fn correct(edit line: Line, corrections: Map<Text, Ingredient>, passed_on: Ingredient?) {
  meant = corrections.get(line.correction_key) else passed_on
  if meant is some(ingredient) { line = corrected_to(line, ingredient) }
}

// The cook knows better than the vocabulary what a line is.
pub fn corrected_to(take line: Line, ingredient: Ingredient) -> Line {
  // A crash here would hide the line's warning along with the rest of the page.
  claim never panics
  claim terminates

  // Powdered sugar is sugar too, so saying that doesn't change its weight.
  is_powdered = ingredient == :sugar and line.ingredient == :powdered_sugar
  Line {
    ..line,
    ingredient: if is_powdered { :powdered_sugar } else { ingredient },
    need: need_of(ingredient, tokenize(without_number(line.text))),
    others: [],
    unknown_words: [],
    unknown_in_remarks: [],
    is_other_oil: false,
    is_corrected: true,
  }
}

// Whatever she says that a line is, it's replaced or has a warning if it comes with an avoided
// food.
pub proof fn corrections_hide_no_accompaniment(line: Line, meant: Ingredient, avoided: [Food]) {
  require any food in line.accompaniments { not is_allowed(food, avoided) }

  spec corrected = corrected_to(line, meant)
  claim needs_replacing(corrected, avoided) or warning(corrected, avoided) is not none
}

fn add_labels(edit clauses: [Clause], labels: Map<Text, Label>) {
  var first_use: Line? = none
  for edit clause in clauses {
    if clause.tie is not :named_use | :unnamed_use { first_use = none }
    for edit use in clause.uses {
      use.label_key = label_key(use, first_use)
      use.label = labels.get(use.label_key)
      if first_use is none { first_use = use }
    }
  }
}

// More of the same thing comes out of the same packet.
fn label_key(line: Line, first_use: Line?) -> Text {
  if first_use is some(first) and first.is_ready_made() and is_more_of(line, first) {
    return first.label_key
  }

  line.correction_key
}
