// The frame around the four screens of a recipe.

import ../rules/kitchen { Card }
import ../saved

pub table Step | label: Str {
  recipe       | "Your recipe"
  cooking      | "How it's cooked"
}

pub fn address(id: Int, step: Step) -> Href {
  match step {
    :recipe => "/recipes/{id}"
    :cooking => "/recipes/{id}/cooking"
  }
}

pub view Steps(id: Int, step: Step, children: view(Card)) {
  if saved.cards.first_where(card => card.id == id) is some(card) {
    <title>"{step.label} · {card.name()}"</title>
    <nav aria-label="Steps">
      for other in Step.all {
        <a
          href={address(id, other)}
          aria-label={other.label}
          aria-current={if other == step { "step" }}
          class.past={Int(other) < Int(step)}
        >
          <b>"{Int(other) + 1}"</b>
          <span>{other.label}</span>
        </a>
      }
    </nav>
    children(card)
  } else {
    <title>"Recipe not found"</title>
    <p class="empty">
      "That recipe isn't in this browser's recipe box. " <a href="/">"Go to your recipes"</a>
    </p>
  }
}
