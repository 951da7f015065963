// The second step, which asks how the dish is cooked and shows what each avoided thing is doing.

import icons { Icon }
import ../parts/job_chips { JobChips }
import ../parts/layout { Layout }
import ../parts/steps { Steps, address }
import ../rules/avoided_lines { needs_replacing }
import ../rules/cooking { Dish, Handling, next_question }
import ../rules/kitchen { Card }
import ../rules/lines { Line }
import ../rules/recipe { Part }
import ../rules/tasks { task_of }
import ../saved

view HowCooked(id: Int) at "/recipes/{id}/cooking" in Layout {
  <Steps id={id} step={:cooking}>
    view children(card) { <Interview card={card}/> }
  </Steps>
}

view Interview(card: Card) {
  live recipe = card.recipe()
  live affected =
    @recipe.parts.filter(part => part.lines.any(line => needs_replacing(line, saved.avoided)))
  live question = next_question(@recipe, saved.avoided, card.answers)

  <div class="spread">
    <section class="question" key={@question}>
      match @question {
        some(:dish(heading)) => <DishQuestion card={card} heading={heading}/>
        some(:handling(line, choices)) => <HandlingQuestion
          id={card.id}
          line={line}
          choices={choices}
        />
        none => <Finished id={card.id} has_avoided={not @affected.is_empty()}/>
      }
    </section>
    if not @affected.is_empty() {
      <section class="sheet-of-paper">
        <h2>"What each one is doing"</h2>
        for index, part in @affected key index { <Findings card={card} part={part}/> }
      </section>
    }
  </div>
}

view DishQuestion(card: Card, heading: Str) {
  <p class="eyebrow">
    {if heading.is_empty() { card.name() } else { heading }}
  </p>
  <h1 tabindex="-1" autofocus>
    "How is {if heading.is_empty() { "it" } else { "this part" }} cooked?"
  </h1>
  <div class="choices">
    for dish in Dish.all {
      <Choice
        label={dish.label}
        examples={dish.examples}
        on.pick={saved.answer_dish(card.id, heading, dish)}
      >
        <span class="emoji" aria-hidden="true">{emoji(dish)}</span>
      </Choice>
    }
  </div>
}

view HandlingQuestion(id: Int, line: Line, choices: [Handling]) {
  <p class="eyebrow">{line.text}</p>
  <h1 tabindex="-1" autofocus>"What do you do with the {line.ingredient?.label else ""}?"</h1>
  <div class="choices">
    for handling in choices {
      <Choice
        label={handling.label}
        examples={handling.examples}
        on.pick={saved.answer_handling(id, line.key, handling)}
      />
    }
  </div>
}

// The second half of a double click would land on the next question, so it's ignored.
view Choice(label: Str, examples: Str, children: view(), on.pick) {
  <button
    class="plain choice"
    aria-label={label}
    aria-description={examples}
    on.click={if event.click_count < 2 { on.pick() }}
  >
    children()
    <span><strong>{label}</strong><small>{examples}</small></span>
  </button>
}

view Finished(id: Int, has_avoided: Bool) {
  if has_avoided {
    <h1 tabindex="-1" autofocus>"Now we know what has to be replaced."</h1>
    <p class="lead">
      "Each of these jobs needs something to do it. Next, let's see what you have."
    </p>
    <a class="button primary large" href={address(id, :cupboard)}>
      "Open the cupboard"<Icon name={icons.arrow_right}/>
    </a>
  } else {
    <h1>"There's nothing to ask."</h1>
    <p class="lead">"None of the lines is an ingredient that you avoid."</p>
    <a class="button primary large" href={address(id, :result)}>"See the recipe"</a>
  }
}

view Findings(card: Card, part: Part) {
  live dish = card.answers.dish(part)

  if @dish is not none or not part.heading.is_empty() {
    <div class="part">
      if not part.heading.is_empty() { <h3>{part.heading}</h3> }
      if @dish is some(chosen) {
        <Answer label={chosen.label} on.change={saved.answer_dish(card.id, part.heading, none)}/>
      }
    </div>
  }
  for line in part.lines if needs_replacing(line, saved.avoided) key line.key {
    <div class="finding">
      <strong>{line.text}</strong>
      if task_of(line, part, card.answers) is some(found) {
        if card.answers.chosen_handling(line, part) is some(handling) {
          <Answer
            label={handling.label}
            on.change={saved.answer_handling(card.id, line.key, none)}
          />
        }
        <JobChips jobs={found.jobs}/>
        <small>{found.reason}</small>
      } else {
        <small>"It depends on your answers."</small>
      }
    </div>
  }
}

view Answer(label: Str, on.change) {
  <button
    class="ghost small answer"
    aria-label="Change the answer “{label}”"
    on.click={on.change()}
  >
    {label}<Icon name={icons.pencil}/>
  </button>
}

table emoji(dish: Dish) -> Str {
  :cake     => "🧁"
  :cookies  => "🍪"
  :pastry   => "🥧"
  :bread    => "🍞"
  :griddle  => "🥞"
  :patties  => "🧆"
  :simmered => "🍲"
  :custard  => "🍮"
  :eggs     => "🍳"
  :airy     => "☁️"
  :uncooked => "🥣"
}
