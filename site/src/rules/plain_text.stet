// The rewritten recipe as plain text, to paste into a message or a notebook.

import ./cupboard { Cupboard }
import ./differences { Loss, differences, losses }
import ./foods { Food }
import ./kitchen { Card }
import ./method { note_on_steps, rewrite_method, step_words }
import ./rewritten_parts { RewrittenPart }
import ./rows { Row, preparations, rows }
import ./wording { diet_words }

pub fn plain_text(card: Card, parts: [RewrittenPart], cupboard: Cupboard) -> Text {
  avoided = cupboard.avoided
  var blocks: List<Text> = [block(card.name(), [diet_words(avoided)])]
  for done in parts {
    heading = if done.part.heading.is_empty() { "Ingredients" } else { done.part.heading }
    blocks.push(block(heading, rows(done, avoided).flat_map(row_lines)))
  }

  first = preparations(parts).map(one => "- {one.title()} {one.directions}")
  if not first.is_empty() { blocks.push(block("Make first", first)) }

  var steps = List<Text>()
  for index, pieces in rewrite_method(card.method, parts, avoided) {
    steps.push("{index + 1}. {step_words(pieces)}")
  }

  if not steps.is_empty() { blocks.push(block("Method", steps + [note_on_steps])) }

  lost = losses(parts, cupboard).map(loss => loss_words(loss, avoided))
  expected = (lost + differences(parts)).map(sentence => "- {sentence}")
  if not expected.is_empty() { blocks.push(block("What to expect", expected)) }
  blocks.join("\n\n")
}

fn loss_words(loss: Loss, avoided: [Food]) -> Text {
  words = "{loss.title()} {loss.job.if_lost}"
  if loss.is_ready_made { "{words} {loss.remedy_words(avoided)}" } else { words }
}

fn block(heading: Str, lines: [Text]) -> Text { "{heading}\n{lines.join("\n")}" }

fn row_lines(row: Row) -> List<Text> {
  amounts = row.entries.map(entry => entry.words()).join(", and ")
  first = match row.change {
    :kept => "- {amounts}"
    :added => "- {amounts} (added for balance)"
    :adjusted | :replaced => "- {amounts} (was {row.was})"
    :left_out => "- Leave out: {row.was}"
  }

  var notes = copy row.tips
  if row.correction is some(text) { notes.push(text) }
  if row.label_note is some(text) { notes.push(text) }
  if row.warning is some(text) { notes.push(text) }
  [first] + notes.map(note => "  {note}")
}
