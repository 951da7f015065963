// The frame around the four screens of a recipe.

import ../rules/kitchen { Card }
import ../saved

pub view Steps(id: Int, children: view(Card)) {
  if saved.cards.first_where(card => card.id == id) is some(card) {
    <title>"{card.name()} · What Can I Use Instead"</title>
    children(card)
  } else {
    <title>"Recipe not found"</title>
    <p class="empty">
      "That recipe isn't in this browser's recipe box. " <a href="/">"Go to your recipes"</a>
    </p>
  }
}
