// Shows how each line of a recipe has been read, and lets the cook put that right.

import icons { Icon }
import widgets/combobox
import widgets/dialog
import ../rules/ingredients { Ingredient }
import ../rules/kitchen { Card }
import ../rules/lines { Line }
import ../rules/search { matches_for }
import ../rules/wording { warning, why_avoided }
import ../saved
import ./notes { Warning }

pub view Reading(card: Card) {
  var correcting: Line? = none
  live recipe = card.recipe()

  if @recipe.parts.is_empty() {
    <p class="muted">"Type or paste the ingredients, and each one will be looked up here."</p>
  }
  for index, part in @recipe.parts key index {
    if not part.heading.is_empty() { <h3>{part.heading}</h3> }
    <ul class="bare">
      for line in part.lines key line.key {
        <ReadLine line={line} on.correct={@correcting = line}/>
      }
    </ul>
  }
  if @correcting is some(line) {
    <Correction card={card} line={line} on.close={@correcting = none}/>
  }
}

view ReadLine(line: Line, on.correct) {
  live is_avoided = line.needs_replacing(saved.avoided)

  <li class.avoided={@is_avoided}>
    <div class="line">
      <span class="text">{line.text}</span>
      <button
        class="ghost small"
        aria-label="Change how “{line.text}” is read"
        on.click={on.correct()}
      >
        <span>{line.ingredient?.label else "What is it?"}</span>
        <Icon name={icons.pencil}/>
      </button>
    </div>
    if line.ingredient is some(ingredient) and @is_avoided {
      <small class="why">
        "{why_avoided(ingredient, saved.avoided)}."
        if line.volume() is none {
          " Give it a weight or a measure, and its replacement will have one too."
        }
      </small>
    }
    if warning(line, saved.avoided) is some(text) { <Warning text={text}/> }
  </li>
}

view Correction(card: Card, line: Line, on.close) {
  var search = ""
  live matches = matches_for(@search)

  fn correct(ingredient: Ingredient?) {
    saved.correct_line(card.id, line.correction_key, ingredient)
    on.close()
  }

  <dialog.Dialog aria-label="Correct a line" on.close={on.close()}>
    <h2>"What is “{line.text}”?"</h2>
    <combobox.Combobox
      aria-label="Search the ingredient table"
      placeholder="Search the ingredient table"
      autofocus
      mode={:always_open}
      text={@search}
      options={@matches}
      on.input={@search = value}
      on.pick={correct(value)}
    >
      view row(ingredient) { {ingredient.label} }
    </combobox.Combobox>
    <footer>
      if card.corrections.has(line.correction_key) {
        <button on.click={correct(none)}>"Undo my correction"</button>
      }
      <button on.click={on.close()}>"Cancel"</button>
    </footer>
  </dialog.Dialog>
}
