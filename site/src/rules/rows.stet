// Puts a rewritten ingredient list into words.

import ./avoided_lines { has_yes_for, is_kept_by_label }
import ./balance { Item }
import ./cooking { Answers }
import ./cupboard { Cupboard }
import ./foods { Food }
import ./ingredients { Ingredient }
import ./jobs { Role }
import ./lines { Line }
import ./measures { Units }
import ./mixtures { is_allowed }
import ./ready_made { is_ready_made }
import ./rewritten_parts { Replacement, RewrittenPart, on_line }
import ./wording { label_note, warning }

pub type Change = kept | adjusted | replaced | left_out | added

pub data Entry { amount: Text, name: Text }

// `was` is the cook's own line, where that has changed. `correction` is what she has said that her
// words stand for, and `label_note` says which one to use. `tips` say how to prepare a replacement.
pub data Row {
  change: Change,
  entries: List<Entry> = [],
  was: Text = "",
  correction: Text? = none,
  label_note: Text? = none,
  tips: List<Text> = [],
  warning: Text? = none,
}

// How to make a batch, which goes under "Make first".
pub data Preparation { name: Text, directions: Text }

// There's one for each kind of batch, however many lines need it.
pub fn preparations(parts: [RewrittenPart]) -> List<Preparation> {
  var found = List<Preparation>()
  for replacement in parts.flat_map(done => done.replacements) {
    swap = replacement?.plan.swaps.first() else continue
    preparation = Preparation { name: swap.name, directions: swap.directions }
    if swap.is_batch and not found.has(preparation) { found.push(preparation) }
  }

  found
}

pub fn Preparation.title(self) -> Text { "For the {@name}:" }

pub fn Entry.words(self) -> Text { "{"{@amount} {@name}".trim()}" }

pub fn rows(done: RewrittenPart, avoided: [Food]) -> List<Row> {
  claim are_rows_of(result, done, avoided)

  var written = List<Row>()
  for at, line in done.part.lines {
    invariant written.size == at
    invariant every earlier, row in written { is_row_of(row, done, earlier, avoided) }

    items = done.items.filter(item => item.line == some(at))
    row = if done.replacements[at] is some(replacement) {
      replaced_row(line, replacement, items, done.units)
    } else {
      own_row(line, items)
    }

    written.push(Row {
      ..row,
      label_note: label_note(line, avoided),
      warning: warning(line, avoided),
    })
  }

  added = done.items.filter(item => item.line is none)
  written + added.map(item => Row {
    change: :added,
    entries: [entry(item)],
    tips: ["Add it with the other wet ingredients."],
  })
}

// Each line has a row, in order, and then so does each thing that was added for balance.
pub spec fn are_rows_of(shown: [Row], done: RewrittenPart, avoided: [Food]) -> Bool {
  (count, added) = (done.part.lines.size, done.items.filter(item => item.line is none))
  shown.size == count + added.size and every at, row in shown {
    if at < count {
      is_row_of(row, done, at, avoided)
    } else {
      row.change == :added
        and row.correction is none
        and row.label_note is none
        and row.entries.size == 1
        and tells(row.entries[0], added[at - count])
    }
  }
}

spec fn is_row_of(row: Row, done: RewrittenPart, at: Int, avoided: [Food]) -> Bool {
  if not (0 <= at < done.part.lines.size and at < done.replacements.size) { return false }
  (line, items) = (done.part.lines[at], on_line(done.items, at))
  has_warning = row.warning == warning(line, avoided)
  has_note = row.label_note == label_note(line, avoided)
    and (row.label_note is not none) == is_kept_by_label(line, avoided)
  has_warning and has_note and match done.replacements[at] {
    some(replacement) => shows_swaps(row, line, replacement, items)
    none => shows_her_own(row, line, items)
  }
}

// It has each of the line's items and no others, and says how to prepare them.
spec fn shows_swaps(row: Row, line: Line, replacement: Replacement, items: [Item]) -> Bool {
  if row.was != line.text or row.entries.size != items.size { return false }
  if row.correction is not none { return false }
  if items.is_empty() { return row.change == :left_out }
  row.change == :replaced
    and (every at, item in items { tells(row.entries[at], item) })
    and every swap in replacement.plan.swaps { swap.how.is_empty() or row.tips.has(swap.how) }
}

// It's word for word what she wrote, or else has the adjusted amount beside the old line.
spec fn shows_her_own(row: Row, line: Line, items: [Item]) -> Bool {
  [only] = row.entries else return false
  if not tells_correction(row, line) { return false }
  if items.size > 0 and items[0].quantity is :measured(measure) {
    return row.change == :adjusted
      and row.was == line.text
      and only.amount == measure.words()
      and only.name == line.name
  }

  row.change == :kept and only.amount.is_empty() and only.name == line.text
}

// Her words may name another food than the one that she means. A checked line has its warning.
spec fn tells_correction(row: Row, line: Line) -> Bool {
  if line.is_corrected and line.ingredient is some(meant) and meant != :checked {
    return row.correction == "You've said that this is {meant.label}."
  }

  row.correction is none
}

spec fn tells(shown: Entry, item: Item) -> Bool {
  if item.quantity is :measured(measure) {
    return shown.amount == measure.words() and shown.name == item.ingredient.label
  }

  shown.amount.is_empty() and shown.name == "{item.ingredient.label}, as needed"
}

// Given what `rewrite` and `rows` claim, a line with an avoided food is never shown as one to cook
// with, unless it's ready-made, her yes covers all that she avoids, and it says which one to use.
// All that's written in its place, or added, is something that she can use.
pub proof fn shows_nothing_avoided(
  shown: [Row],
  done: RewrittenPart,
  answers: Answers,
  cupboard: Cupboard,
) {
  require done.is_safe(cupboard) and done.accounts_for_jobs(answers, cupboard.avoided)
  require done.follows_lines() and are_rows_of(shown, done, cupboard.avoided)
  claim every at, row in shown { is_harmless(row, done.part.lines.get(at), cupboard) }
}

spec fn is_harmless(row: Row, line: Line?, cupboard: Cupboard) -> Bool {
  if row.change is :kept | :adjusted {
    own = line else return false
    ingredient = own.ingredient else return true
    return is_allowed(ingredient, cupboard.avoided)
      or (is_ready_made(ingredient)
        and has_yes_for(own, cupboard.avoided)
        and row.label_note is not none)
  }

  every shown in row.entries {
    any ingredient: Ingredient {
      cupboard.can_use(ingredient)
        and (shown.name == ingredient.label or shown.name == "{ingredient.label}, as needed")
    }
  }
}

fn own_row(line: Line, items: [Item]) -> Row {
  claim shows_her_own(result, line, items)

  correction = correction_note(line)
  if items.first()?.quantity is some(:measured(measure)) {
    return Row {
      change: :adjusted,
      entries: [Entry { amount: measure.words(), name: line.name }],
      was: line.text,
      correction,
    }
  }

  Row { change: :kept, entries: [Entry { amount: "", name: line.text }], correction }
}

fn correction_note(line: Line) -> Text? {
  if not line.is_corrected or line.ingredient == :checked { return none }
  "You've said that this is {try line.ingredient?.label}."
}

fn replaced_row(line: Line, replacement: Replacement, items: [Item], units: Units) -> Row {
  claim shows_swaps(result, line, replacement, items)

  tips = [purpose(replacement.task.role, replacement.task.is_for_serving)]
    + replacement.plan.swaps.map(swap => swap.how)
    + [yield_note(line, units)]
  Row {
    change: if items.is_empty() { :left_out } else { :replaced },
    entries: items.map(entry),
    was: line.text,
    tips: if items.is_empty() { [] } else { tips.filter(tip => not tip.is_empty()) },
  }
}

fn yield_note(line: Line, units: Units) -> Text {
  if line.need is some(need) and need.size is none { need.batch.yield_words(units) } else { "" }
}

// The words that said so were on the line that's been struck out.
table purpose(role: Role, is_for_serving: Bool) -> Text {
  :glaze         | _     => "This is for brushing on top."
  :coating       | _     => "This is for dipping."
  :pan_fat       | _     => "This is for the pan."
  :finishing_fat | _     => "This goes on at the end."
  _              | true  => "This isn't part of the mixture."
  _              | false => ""
}

fn entry(item: Item) -> Entry {
  match item.quantity {
    :measured(measure) => Entry { amount: measure.words(), name: item.ingredient.label }
    else => Entry { amount: "", name: "{item.ingredient.label}, as needed" }
  }
}
