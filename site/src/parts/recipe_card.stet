// The rewritten recipe, drawn as an index card.

import ../rules/edits { Piece }
import ../rules/kitchen { Card }
import ../rules/method { note_on_steps, rewrite_method }
import ../rules/rewritten_parts { RewrittenPart }
import ../rules/rows { Row, preparations, rows }
import ../rules/wording { diet_words }
import ../saved
import ./notes { Warning }

pub view RecipeCard(card: Card, parts: [RewrittenPart]) {
  live steps = rewrite_method(card.method, parts, saved.avoided)
  live first = preparations(parts)

  <article class="sheet-of-paper recipe">
    <header>
      <h1>{card.name()}</h1>
      <p>{diet_words(saved.avoided)}</p>
    </header>
    for index, done in parts key index {
      if not done.part.heading.is_empty() { <h2>{done.part.heading}</h2> }
      <ul class="bare">
        for at, row in rows(done, saved.avoided) key at { <IngredientRow row={row}/> }
      </ul>
    }
    if not @first.is_empty() {
      <h2>"Make first"</h2>
      for one in @first key one.name {
        <p class="preparation"><strong>"{one.title()} "</strong>{one.directions}</p>
      }
    }
    if not @steps.is_empty() {
      <h2>"Method"</h2>
      <ol class="method">
        for index, pieces in @steps key index { <li><Step pieces={pieces}/></li> }
      </ol>
      <p class="note">{note_on_steps}</p>
    }
  </article>
}

view Step(pieces: [Piece]) {
  for index, piece in pieces key index {
    match piece {
      :plain(words) => "{words}"
      :reworded(words) => <mark>{words}</mark>
      :forbidden(words) => <strong class="forbidden"><del>{words}</del>" (leave this out)"</strong>
    }
  }
}

view IngredientRow(row: Row) {
  <li class="ingredient is-{row.change.name}">
    <div>
      for at, entry in row.entries key at {
        <p class="entry">
          if not entry.amount.is_empty() { <b>"{entry.amount} "</b> }{entry.name}
        </p>
      }
      if row.change == :left_out { <p class="entry">"Leave it out"</p> }
    </div>
    match row.change {
      :kept => {}
      :added => <small class="was">"added for balance"</small>
      :adjusted => <small class="was">"adjusted from " <del>{row.was}</del></small>
      :replaced | :left_out => <small class="was">"was " <del>{row.was}</del></small>
    }
    if not row.tips.is_empty() { <small class="tip">{row.tips.join(" ")}</small> }
    if row.correction is some(text) { <small class="correction">{text}</small> }
    if row.label_note is some(text) { <small class="label-note">{text}</small> }
    if row.warning is some(text) { <Warning text={text}/> }
  </li>
}
