// Says what she may eat of a line, by the ingredient table and by any label that she has read.

import ./foods { Food }
import ./ingredients { Ingredient }
import ./lines { Line }
import ./mixtures { is_allowed }
import ./name_ends { end_for_label }

// This is what the table says, whatever the label does.
pub fn is_avoided(line: Line, avoided: [Food]) -> Bool {
  line.ingredient is some(ingredient) and not is_allowed(ingredient, avoided)
}

// She has said yes about its label, to a question that named every food that she now avoids.
pub spec fn has_yes_for(line: Line, avoided: [Food]) -> Bool {
  line.label is some(:yes(named)) and every food in avoided { named.has(food) }
}

pub fn is_kept_by_label(line: Line, avoided: [Food]) -> Bool {
  claim result
    == (line.is_ready_made() and is_avoided(line, avoided) and has_yes_for(line, avoided))

  line.is_ready_made()
    and is_avoided(line, avoided)
    and line.label is some(label)
    and label.rules_out(avoided)
}

pub fn needs_replacing(line: Line, avoided: [Food]) -> Bool {
  is_avoided(line, avoided) and not is_kept_by_label(line, avoided)
}

// The avoided things that a line names in passing, unless she has corrected it.
pub fn stowaways(line: Line, avoided: [Food]) -> List<Ingredient> {
  // The label speaks for both names in "saltine crackers".
  is_kept = is_kept_by_label(line, avoided)
  line.others.filter(other => {
    is_own_name = is_kept and other == line.ingredient and not line.accompaniments.has(other)
    not is_own_name and not is_allowed(other, avoided)
  })
}

// A label speaks for a line's name, but not for what the thing comes with.
pub fn doubtful_words(line: Line, avoided: [Food]) -> List<Text> {
  if not is_kept_by_label(line, avoided) { return line.unknown_words + line.unknown_in_remarks }
  joint = end_for_label(line.unknown_words) else return line.unknown_in_remarks
  line.unknown_words[joint + 1..].list() + line.unknown_in_remarks
}
