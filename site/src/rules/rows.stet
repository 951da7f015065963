// Puts a rewritten ingredient list into words.

import ./balance { Item }
import ./foods { Food }
import ./jobs { Role }
import ./lines { Line }
import ./rewrite { Replacement, RewrittenPart }
import ./wording { warning }

pub type Change = kept | adjusted | replaced | left_out | added

pub data Entry { amount: Text, name: Text }

// `was` is the cook's own line, where that has changed. `tips` say how to prepare a replacement.
pub data Row {
  change: Change,
  entries: List<Entry> = [],
  was: Text = "",
  tips: List<Text> = [],
  warning: Text? = none,
}

pub fn Entry.words(self) -> Text { "{"{@amount} {@name}".trim()}" }

pub fn rows(done: RewrittenPart, avoided: [Food]) -> List<Row> {
  var written = List<Row>()
  for at, line in done.part.lines {
    items = done.items.filter(item => item.line == some(at))
    row = if done.replacements[at] is some(replacement) {
      replaced_row(line, replacement, items)
    } else {
      own_row(line, items)
    }

    written.push(Row { ..row, warning: warning(line, avoided) })
  }

  added = done.items.filter(item => item.line is none)
  written + added.map(item => Row {
    change: :added,
    entries: [entry(item)],
    tips: ["Add it with the other wet ingredients."],
  })
}

fn own_row(line: Line, items: [Item]) -> Row {
  if items.first()?.quantity is some(:measured(measure)) {
    return Row {
      change: :adjusted,
      entries: [Entry { amount: measure.words(), name: line.name }],
      was: line.text,
    }
  }

  Row { change: :kept, entries: [Entry { amount: "", name: line.text }] }
}

fn replaced_row(line: Line, replacement: Replacement, items: [Item]) -> Row {
  tips = [purpose(replacement.task.role)] + replacement.plan.swaps.map(swap => swap.how)
  Row {
    change: if items.is_empty() { :left_out } else { :replaced },
    entries: items.map(entry),
    was: line.text,
    tips: if items.is_empty() { [] } else { tips.filter(tip => not tip.is_empty()) },
  }
}

// The words that said so were on the line that's been struck out.
table purpose(role: Role) -> Text {
  :glaze         => "This is for brushing on top."
  :coating       => "This is for dipping."
  :pan_fat       => "This is for the pan."
  :finishing_fat => "This goes on at the end."
  _              => ""
}

fn entry(item: Item) -> Entry {
  match item.quantity {
    :measured(measure) => Entry { amount: measure.words(), name: item.ingredient.label }
    else => Entry { amount: "", name: "{item.ingredient.label}, as needed" }
  }
}
