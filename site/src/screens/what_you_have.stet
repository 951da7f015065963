// The third step, which asks about the cupboard and shows the jobs being filled.

import icons { Icon }
import ../parts/coverage { Coverage }
import ../parts/jar { Jar }
import ../parts/layout { Layout }
import ../parts/steps { Steps, address }
import ../rules/avoided_lines { is_kept_by_label, needs_replacing }
import ../rules/cupboard { Cupboard }
import ../rules/ingredients { Ingredient }
import ../rules/kitchen { Card }
import ../rules/labels { Label }
import ../rules/lines { Line }
import ../rules/mixtures { is_allowed, parts }
import ../rules/rewrite { rewrite }
import ../rules/stocktaking { Question, cupboard_for, labeled_lines, next_label, next_question }
import ../rules/wording { listed, none_of }
import ../saved

view WhatYouHave(id: Int) at "/recipes/{id}/cupboard" in Layout {
  <Steps id={id} step={:cupboard}>
    view children(card) { <Interview card={card}/> }
  </Steps>
}

// An answer that she can take back.
type Answered = item(Ingredient) | label(Line)

view Interview(card: Card) {
  var answered: List<Answered> = []
  live recipe = card.recipe()
  live cupboard = cupboard_for(@recipe, saved.avoided, saved.stock)
  live unread = next_label(@recipe, saved.avoided)
  live question = next_question(@recipe, card.answers, @cupboard)
  live is_final = @unread is none and @question is none
  live rewritten = rewrite(@recipe, card.answers, @cupboard)

  fn answer(has_it: Bool) {
    if @unread is some(line) {
      @answered.push(:label(line))
      saved.answer_label(card.id, line.label_key, Label(has_it, saved.avoided))
    } else if @question is some(asked) {
      @answered.push(:item(asked.ingredient))
      saved.set_stock(asked.ingredient, has_it)
    }
  }

  fn take_back() {
    match @answered.pop() else return {
      :item(ingredient) => saved.set_stock(ingredient, none)
      :label(line) => saved.answer_label(card.id, line.label_key, none)
    }
  }

  <div class="spread">
    <div class="counter">
      <section class="sheet-of-paper asking">
        if not @is_final {
          <Asking on.answer={answer(value)}>
            if @unread is some(line) {
              <LabelQuestion line={line}/>
            } else if @question is some(asked) {
              <ItemQuestion question={asked}/>
            }
          </Asking>
        } else {
          <div class="question finished">
            <h1 tabindex="-1" autofocus>"That's all the questions."</h1>
            <p class="lead">"Nothing else in your cupboard would cover more of the jobs."</p>
            <a class="button primary large" href={address(card.id, :result)}>
              "See the recipe"<Icon name={icons.arrow_right}/>
            </a>
          </div>
        }
        if @answered.last() is some(last) {
          <button class="link undo" on.click={take_back()}>
            <Icon name={icons.undo_2}/>
            match last {
              :item(ingredient) => "Ask again about {ingredient.label}"
              :label(line) => "Ask again about “{line.text}”"
            }
          </button>
        }
      </section>
      <SweetenedMilk/>
      <Labels id={card.id} lines={labeled_lines(@recipe, saved.avoided)}/>
      <Shelves
        cupboard={@cupboard}
        on.forget={
          @answered.clear()
          saved.forget_stock()
        }
      />
    </div>
    if @recipe.lines().any(line => needs_replacing(line, saved.avoided)) {
      <section class="sheet-of-paper">
        <h2>"Jobs to fill"</h2>
        <Coverage parts={@rewritten} is_final={@is_final}/>
      </section>
    }
  </div>
}

// The buttons stay in place from one question to the next, so that they keep the focus. A double
// click on Yes counts once, or she'd be given a recipe with something that she hasn't got.
view Asking(children: view(), on.answer: Bool) {
  <div aria-live="polite">children()</div>
  <div class="answers">
    <button class="primary large" autofocus on.click={if event.click_count < 2 { on.answer(true) }}>
      <Icon name={icons.check}/>"Yes, I do"
    </button>
    <button class="large" on.click={on.answer(false)}><Icon name={icons.x}/>"No"</button>
  </div>
}

view LabelQuestion(line: Line) {
  <div class="question offer reading" key={line.key}>
    <p class="eyebrow">"“{line.text}”"</p>
    <h1>"Do you have this with {none_of(saved.avoided)} on its label?"</h1>
  </div>
}

view ItemQuestion(question: Question) {
  live ingredient = question.ingredient

  <div class="question offer" key={@ingredient}>
    <Jar ingredient={@ingredient}/>
    <h1>"Do you have any {@ingredient.label}?"</h1>
    <p class="lead">
      match question.purpose {
        :stand_in(original, jobs) => {
          "In place of “{original}”, it {listed(jobs.map(job => job.label.lower_ascii()))}."
        }
        :batch(original, name) => "In place of “{original}”, it would go into a {name}."
        :balance => "It would make up for the fat that's been lost."
      }
      if not parts(@ingredient).is_empty() {
        " Check that your brand has {none_of(saved.avoided)}."
      }
    </p>
  </div>
}

view SweetenedMilk() {
  <div>
    <label>
      <input
        type="checkbox"
        checked={saved.is_milk_sweetened}
        on.change={saved.set_milk_sweetened(checked)}
      />
      "My plant milk is sweetened"
    </label>
    <p class="muted">
      "If it's mixed in as a replacement, some sugar comes off. This goes for every recipe."
    </p>
  </div>
}

// A yes that no longer counts isn't listed, since it's being asked about again.
view Labels(id: Int, lines: [Line]) {
  live answered = lines.filter(line => line.label?.stands_for(saved.avoided) == true)

  if not @answered.is_empty() {
    <section>
      <h2>"Labels"</h2>
      <p class="muted">"Brands differ, so these answers are only for this recipe."</p>
      <ul class="bare">
        for line in @answered key line.key {
          has_it = is_kept_by_label(line, saved.avoided)
          other = if has_it { "no" } else { "yes" }
          <li class="label-answer">
            <p>
              <strong>"“{line.text}” "</strong>
              "{if has_it { "Yes, I" } else { "No, I don't" }} have this with "
              "{none_of(saved.avoided)} on its label."
            </p>
            <button
              class="small"
              aria-label="Change to {other} for “{line.text}”"
              on.click={saved.answer_label(id, line.label_key, Label(not has_it, saved.avoided))}
            >
              "Change to {other}"
            </button>
          </li>
        }
      </ul>
    </section>
  }
}

view Shelves(cupboard: Cupboard, on.forget) {
  live known = cupboard.stock.keys().filter(ingredient => is_allowed(ingredient, cupboard.avoided))

  if not @known.is_empty() {
    <section>
      <header>
        <h2>"Your cupboard"</h2>
        if not saved.stock.is_empty() {
          <button class="ghost small" on.click={on.forget()}>"Forget my answers"</button>
        }
      </header>
      <p class="muted">
        "It's remembered for your other recipes. Press anything you've bought or run out of."
      </p>
      <div class="shelves">
        for ingredient in @known {
          has_it = cupboard.has(ingredient)
          <button
            class="plain"
            aria-label="I have {ingredient.label}"
            aria-pressed={has_it}
            class.out={not has_it}
            on.click={saved.set_stock(ingredient, not has_it)}
          >
            <Jar ingredient={ingredient}/>
            <span>{ingredient.label}</span>
          </button>
        }
      </div>
    </section>
  }
}
