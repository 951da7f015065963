// The first step, where the cook enters a recipe and sees how it's been read.

import icons { Icon }
import ../parts/diet { DietPicker }
import ../parts/layout { Layout }
import ../parts/reading { Reading }
import ../parts/steps { Steps, address }
import ../rules/kitchen { Card }
import ../saved

view Editor(id: Int) at "/recipes/{id}" in Layout {
  <Steps id={id} step={:recipe}>
    view children(card) {
      <div class="spread">
        <Fields card={card}/>
        <section class="sheet-of-paper">
          <h2>"How it reads"</h2>
          <Reading card={card}/>
          if not card.recipe().parts.is_empty() {
            <a class="button primary large" href={address(id, :cooking)}>
              "Start the interview"<Icon name={icons.arrow_right}/>
            </a>
          }
        </section>
      </div>
    }
  </Steps>
}

view Fields(card: Card) {
  <section class="fields">
    <h1>"What are you making?"</h1>
    <label>
      "Name"
      <input
        value={card.title}
        placeholder="Grandma's apple cake"
        on.input={saved.change_card(card.id, it => it.title = copy value)}
      />
    </label>
    <label>
      "Ingredients"
      <textarea
        aria-label="Ingredients"
        class="ingredients"
        value={card.ingredients}
        placeholder="2 eggs\n1/2 cup butter\n250 ml milk"
        on.input={saved.change_card(card.id, it => it.ingredients = copy value)}
      ></textarea>
      <small>
        "One to a line, as they're written. A line such as “Frosting:” starts a new part."
      </small>
    </label>
    <label>
      "Method, if you'd like it rewritten too"
      <textarea
        value={card.method}
        on.input={saved.change_card(card.id, it => it.method = copy value)}
      ></textarea>
    </label>
    <DietPicker/>
  </section>
}
