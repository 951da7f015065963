// The frame around the four screens of a recipe.

import ../rules/cooking
import ../rules/kitchen { Card }
import ../saved

pub table Step | label: Str {
  recipe       | "Your recipe"
  cooking      | "How it's cooked"
  cupboard     | "What you have"
  result       | "Your new recipe"
}

pub fn address(id: Int, step: Step) -> Href {
  match step {
    :recipe => "/recipes/{id}"
    :cooking => "/recipes/{id}/cooking"
    :cupboard => "/recipes/{id}/cupboard"
    :result => "/recipes/{id}/new"
  }
}

pub view Steps(id: Int, step: Step, children: view(Card)) {
  if saved.cards.first_where(card => card.id == id) is some(card) {
    <title>"{step.label} · {card.name()}"</title>
    <nav aria-label="Steps">
      for other in Step.all {
        <a
          href={address(id, other)}
          aria-label={other.label}
          aria-current={if other == step { "step" }}
          class.past={Int(other) < Int(step)}
        >
          <b>"{Int(other) + 1}"</b>
          <span>{other.label}</span>
        </a>
      }
    </nav>
    if Int(step) > Int(Step.recipe) and card.recipe().parts.is_empty() {
      <NotYet
        to={address(id, :recipe)}
        why="This recipe has no ingredients yet."
        action="Add them"
      />
    } else if Int(step) > Int(Step.cooking)
        and cooking.next_question(card.recipe(), saved.avoided, card.answers) is not none {
      <NotYet
        to={address(id, :cooking)}
        why="A replacement depends on how the dish is cooked."
        action="Answer that first"
      />
    } else {
      children(card)
    }
  } else {
    <title>"Recipe not found"</title>
    <p class="empty">
      "That recipe isn't in this browser's recipe box. " <a href="/">"Go to your recipes"</a>
    </p>
  }
}

view NotYet(to: Href, why: Str, action: Str) {
  <section class="question">
    <h1>{why}</h1>
    <a class="button primary large" href={to}>{action}</a>
  </section>
}
