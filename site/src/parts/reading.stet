// Shows how each line of a recipe has been read, and lets the cook put that right.

import icons { Icon }
import widgets/combobox
import widgets/dialog
import ../rules/avoided_lines { needs_replacing }
import ../rules/ingredients { Ingredient }
import ../rules/kitchen { Card }
import ../rules/lines { Line }
import ../rules/search { choices_for, matches_for }
import ../rules/wording { label_note, warning, why_avoided }
import ../saved
import ./notes { Warning }

pub view Reading(card: Card) {
  var correcting: Line? = none
  live recipe = card.recipe()

  if @recipe.parts.is_empty() {
    <p class="muted">"Type or paste the ingredients, and each one will be looked up here."</p>
  }
  for index, part in @recipe.parts key index {
    if not part.heading.is_empty() { <h3>{part.heading}</h3> }
    <ul class="bare">
      for line in part.lines key line.key {
        <ReadLine line={line} on.correct={@correcting = line}/>
      }
    </ul>
  }
  if @correcting is some(line) {
    <Correction card={card} line={line} on.close={@correcting = none}/>
  }
}

view ReadLine(line: Line, on.correct) {
  live is_avoided = needs_replacing(line, saved.avoided)

  <li class.avoided={@is_avoided}>
    <div class="line">
      <span class="text">{line.text}</span>
      <button
        class="ghost small"
        aria-label="Change how “{line.text}” is read"
        on.click={on.correct()}
      >
        <span>{line.ingredient?.label else "What is it?"}</span>
        <Icon name={icons.pencil}/>
      </button>
    </div>
    if line.ingredient is some(ingredient) and @is_avoided {
      <small class="why">
        "{why_avoided(ingredient, saved.avoided)}."
        if line.volume_to_replace() is none {
          " Give it a weight or a measure, and its replacement will have one too."
        }
      </small>
    }
    if label_note(line, saved.avoided) is some(text) { <small>{text}</small> }
    if warning(line, saved.avoided) is some(text) { <Warning text={text}/> }
  </li>
}

view Correction(card: Card, line: Line, on.close) {
  fn correct(ingredient: Ingredient?) {
    saved.correct_line(card.id, line.correction_key, ingredient)
    on.close()
  }

  <dialog.Dialog aria-label="Correct a line" on.close={on.close()}>
    <h2>"What is “{line.text}”?"</h2>
    <IngredientSearch on.pick={correct(value)}/>
    <footer>
      if card.corrections.has(line.correction_key) {
        <button on.click={correct(none)}>"Undo my correction"</button>
      }
      <button on.click={on.close()}>"Cancel"</button>
    </footer>
  </dialog.Dialog>
}

// A Combobox that's always open has an option ready for Enter, even when nothing matches. So this
// draws the field and the list itself, and leaves the keys to the widget.
view IngredientSearch(on.pick: Ingredient) {
  var search = ""
  live has_match = not matches_for(@search).is_empty()
  live offered = choices_for(@search)
  live list = combobox.choices(
    @offered,
    mode: if @has_match { :always_open } else { :suggest },
    on.pick: on.pick(value),
  )

  // This list never closes, so Escape is for the dialog.
  <div on.keydown={if event.key != "Escape" { _ = @list.press(event) }}>
    <input
      role="combobox"
      aria-label="Search the ingredient table"
      aria-autocomplete="list"
      aria-expanded="true"
      aria-controls={@list.id}
      aria-activedescendant={@list.active_id}
      placeholder="Search the ingredient table"
      autocomplete="off"
      autofocus
      value={@search}
      on.input={
        @search = value
        @list.start_over()
      }
    />
    <p role="status" class="muted">
      if not @has_match and not @search.is_blank() { "Nothing in the table has that name." }
    </p>

    // The focus stays in the field, so that the keys go on working.
    <div
      id={@list.id}
      role="listbox"
      aria-label="Suggestions"
      tabindex="-1"
      on.mousedown.prevent={}
    >
      for at, ingredient in @offered key at {
        <div
          id={@list.option_id(at)}
          role="option"
          aria-selected={@list.active == some(at)}
          on.click={@list.pick(at)}
        >
          {ingredient.label}
        </div>
      }
    </div>
  </div>
}
