import icons { Icon }
import router
import ../parts/diet { DietPicker }
import ../parts/layout { Layout }
import ../parts/showcase { Showcase }
import ../parts/steps { Step, address }
import ../rules/cooking
import ../rules/kitchen { Card }
import ../rules/stocktaking
import ../samples { samples }
import ../saved

view Home() at "/" in Layout {
  live cards = saved.cards.filter(card => not card.is_blank()).reversed()

  <title>"What Can I Use Instead"</title>
  <section class="hero">
    <div class="pitch">
      <h1>"Keep the family recipe. " <em>"Lose the egg."</em></h1>
      <p>
        "Or the butter, or the milk. Answer a few questions, and get your recipe back, rebalanced "
        "around what's already in your cupboard."
      </p>
      <DietPicker/>
      <button class="primary large" on.click={open(Card {})}>
        "Enter a recipe"<Icon name={icons.arrow_right}/>
      </button>
    </div>
    <Showcase/>
  </section>
  if not @cards.is_empty() {
    <section>
      <h2>"Your recipe box"</h2>
      <ul class="tiles" tabindex="-1">
        for card in @cards { <SavedCard card={card}/> }
      </ul>
    </section>
  }
  <section>
    <h2>"Try it on one of ours"</h2>
    <div class="tiles">
      for sample in samples {
        <button class="plain tile sample" on.click={open(sample.card)}>
          <span class="emoji" aria-hidden="true">{sample.emoji}</span>
          <strong>{sample.card.title}</strong>
        </button>
      }
    </div>
  </section>
}

fn open(card: Card) { router.push("/recipes/{saved.add_card(card)}") }

// A saved recipe opens at the first step that still needs something from the cook.
fn next_step(card: Card) -> Step {
  recipe = card.recipe()
  if recipe.parts.is_empty() { return :recipe }
  if cooking.next_question(recipe, saved.avoided, card.answers) is not none { return :cooking }
  cupboard = stocktaking.cupboard_for(recipe, saved.avoided, saved.stock)
  if stocktaking.is_finished(recipe, card.answers, cupboard) { :result } else { :cupboard }
}

view SavedCard(card: Card) {
  live step = next_step(card)

  <li class="tile saved">
    <a href={address(card.id, @step)}>
      <strong>{card.name()}</strong>
      <small class="muted">
        {if @step == :result { "Ready to cook" } else { "Next: {@step.label.lower_ascii()}" }}
      </small>
    </a>
    <button
      class="ghost icon small"
      aria-label="Remove {card.name()}"
      on.click={saved.remove_card(card)}
    >
      <Icon name={icons.trash_2}/>
    </button>
  </li>
}
