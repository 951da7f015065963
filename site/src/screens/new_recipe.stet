// The last step, which has the rewritten recipe and what to expect from it.

import icons { Icon }
import widgets/toasts
import ../parts/balance_chart { BalanceChart }
import ../parts/coverage { Coverage }
import ../parts/layout { Layout }
import ../parts/recipe_card { RecipeCard }
import ../parts/steps { Steps, address }
import ../rules/differences { Loss, differences, losses, score }
import ../rules/kitchen { Card }
import ../rules/plain_text { plain_text }
import ../rules/rewrite { rewrite }
import ../rules/stocktaking { cupboard_for, is_finished }
import ../saved

view NewRecipe(id: Int) at "/recipes/{id}/new" in Layout {
  <Steps id={id} step={:result}>
    view children(card) { <Result card={card}/> }
  </Steps>
}

view Result(card: Card) {
  live recipe = card.recipe()
  live cupboard = cupboard_for(@recipe, saved.avoided, saved.stock)
  live parts = rewrite(@recipe, card.answers, @cupboard, is_milk_sweetened: saved.is_milk_sweetened)
  live mixtures = @parts.filter(done => done.has_new_mixture())
  live coverage = score(@parts)

  if not is_finished(@recipe, card.answers, @cupboard) {
    <p class="unfinished">
      "This uses only what you've said that you have, and there may be something better. "
      <a href={address(card.id, :cupboard)}>"Go on with the cupboard"</a>
    </p>
  }
  <div class="spread">
    <div>
      <RecipeCard card={card} parts={@parts}/>
      <div class="row actions">
        <button class="primary" on.click={Window.print()}>
          <Icon name={icons.printer}/>"Print"
        </button>
        <button on.click={copy_recipe(plain_text(card, @parts, @cupboard))}>
          <Icon name={icons.clipboard}/>"Copy as text"
        </button>
        <a class="end" href="/">"Back to the recipe box"</a>
      </div>
    </div>
    <div class="margin">
      if @coverage.jobs == 0 {
        <p class="lead">
          "None of the lines needed replacing, so the ingredients are as you wrote them."
        </p>
      } else {
        <Expectations lost={losses(@parts, @cupboard)} others={differences(@parts)}/>
        if not @mixtures.is_empty() {
          <section>
            <h2>"Liquid and fat"</h2>
            for index, done in @mixtures key index {
              <BalanceChart done={done} units={@recipe.units}/>
            }
          </section>
        }
        <section>
          <h2>"{@coverage.covered} of {@coverage.jobs.with_noun("job", "jobs")} covered"</h2>
          <Coverage parts={@parts} is_final={true}/>
        </section>
      }
    </div>
  </div>
}

action copy_recipe(text: Text) {
  skip if running

  if await Clipboard.write(text) {
    toasts.show("Copied the recipe.", kind: :success)
  } else {
    toasts.show("This browser wouldn't copy it.", kind: :error)
  }
}

view Expectations(lost: [Loss], others: [Text]) {
  <section>
    <h2>"What to expect"</h2>
    for index, loss in lost key index {
      <p class="loss">
        <strong>"{loss.title()} "</strong>
        "{loss.job.if_lost} {loss.remedy_words(saved.avoided)}"
      </p>
    }
    if not others.is_empty() {
      <ul class="differences">
        for sentence in others { <li>{sentence}</li> }
      </ul>
    } else if lost.is_empty() {
      <p>"It should turn out much as it always has."</p>
    }
  </section>
}
