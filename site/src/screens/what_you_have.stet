// The third step, which asks about the cupboard and shows the jobs being filled.

import icons { Icon }
import ../parts/coverage { Coverage }
import ../parts/jar { Jar }
import ../parts/layout { Layout }
import ../parts/steps { Steps, address }
import ../rules/cupboard { Cupboard }
import ../rules/ingredients { Ingredient }
import ../rules/kitchen { Card }
import ../rules/mixtures { is_allowed, parts }
import ../rules/rewrite { rewrite }
import ../rules/stocktaking { Question, cupboard_for, next_question }
import ../rules/wording { avoided_words, listed }
import ../saved

view WhatYouHave(id: Int) at "/recipes/{id}/cupboard" in Layout {
  <Steps id={id} step={:cupboard}>
    view children(card) { <Interview card={card}/> }
  </Steps>
}

view Interview(card: Card) {
  var answered: List<Ingredient> = []
  live recipe = card.recipe()
  live cupboard = cupboard_for(@recipe, saved.avoided, saved.stock)
  live question = next_question(@recipe, card.answers, @cupboard)
  live rewritten = rewrite(@recipe, card.answers, @cupboard)

  fn answer(ingredient: Ingredient, has_it: Bool) {
    saved.set_stock(ingredient, has_it)
    @answered.push(ingredient)
  }

  <div class="spread">
    <div class="counter">
      <section class="sheet-of-paper asking">
        if @question is some(asked) {
          <Asking question={asked} on.answer={answer(asked.ingredient, value)}/>
        } else {
          <div class="question finished">
            <h1 tabindex="-1" autofocus>"That's all the questions."</h1>
            <p class="lead">"Nothing else in your cupboard would cover more of the jobs."</p>
            <a class="button primary large" href={address(card.id, :result)}>
              "See the recipe"<Icon name={icons.arrow_right}/>
            </a>
          </div>
        }
        if @answered.last() is some(last) {
          <button
            class="link undo"
            on.click={if @answered.pop() is some(taken_back) { saved.set_stock(taken_back, none) }}
          >
            <Icon name={icons.undo_2}/>"Ask again about {last.label}"
          </button>
        }
      </section>
      <Shelves
        cupboard={@cupboard}
        on.forget={
          @answered.clear()
          saved.forget_stock()
        }
      />
    </div>
    if @recipe.lines().any(line => line.needs_replacing(saved.avoided)) {
      <section class="sheet-of-paper">
        <h2>"Jobs to fill"</h2>
        <Coverage parts={@rewritten} is_final={@question is none}/>
      </section>
    }
  </div>
}

// The buttons stay in place from one question to the next, so that they keep the focus. A double
// click on Yes counts once, or she'd be given a recipe with something that she hasn't got.
view Asking(question: Question, on.answer: Bool) {
  live ingredient = question.ingredient

  <div aria-live="polite">
    <div class="question offer" key={@ingredient}>
      <Jar ingredient={@ingredient}/>
      <h1>"Do you have any {@ingredient.label}?"</h1>
      <p class="lead">
        match question.purpose {
          :stand_in(original, jobs) => {
            "In place of “{original}”, it {listed(jobs.map(job => job.label.lower_ascii()))}."
          }
          :balance => "It would make up for the fat that's been lost."
        }
        if not parts(@ingredient).is_empty() {
          " Check that your brand has no {avoided_words(saved.avoided, last_joint: "or")}."
        }
      </p>
    </div>
  </div>
  <div class="answers">
    <button class="primary large" autofocus on.click={if event.click_count < 2 { on.answer(true) }}>
      <Icon name={icons.check}/>"Yes, I do"
    </button>
    <button class="large" on.click={on.answer(false)}><Icon name={icons.x}/>"No"</button>
  </div>
}

view Shelves(cupboard: Cupboard, on.forget) {
  live known = cupboard.stock.keys().filter(ingredient => is_allowed(ingredient, cupboard.avoided))

  if not @known.is_empty() {
    <section>
      <header>
        <h2>"Your cupboard"</h2>
        if not saved.stock.is_empty() {
          <button class="ghost small" on.click={on.forget()}>"Forget my answers"</button>
        }
      </header>
      <p class="muted">
        "It's remembered for your other recipes. Press anything you've bought or run out of."
      </p>
      <div class="shelves">
        for ingredient in @known {
          has_it = cupboard.has(ingredient)
          <button
            class="plain"
            aria-label="I have {ingredient.label}"
            aria-pressed={has_it}
            class.out={not has_it}
            on.click={saved.set_stock(ingredient, not has_it)}
          >
            <Jar ingredient={ingredient}/>
            <span>{ingredient.label}</span>
          </button>
        }
      </div>
    </section>
  }
}
