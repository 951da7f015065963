// The page's state, which is kept in the browser.

import storage
import widgets/toasts
import ./rules/cooking { Dish, Handling }
import ./rules/foods { Food }
import ./rules/ingredients { Ingredient }
import ./rules/kitchen { Card, Kitchen }
import ./rules/labels { Label }

live slot = storage.slot("kitchen", Kitchen {})

pub live avoided = @slot.value.avoided
pub live stock = @slot.value.stock
pub live is_milk_sweetened = @slot.value.is_milk_sweetened
pub live cards = @slot.value.cards

pub fn set_avoided(food: Food, is_avoided: Bool) {
  @slot.change(it => it.set_avoided(food, is_avoided))
}

// With none, she'll be asked about the ingredient again.
pub fn set_stock(ingredient: Ingredient, has_it: Bool?) {
  @slot.change(it => match has_it {
    some(answer) => it.stock[ingredient] = answer
    none => it.stock.retain((other, _) => other != ingredient)
  })
}

pub fn forget_stock() { @slot.change(it => it.stock.clear()) }

pub fn set_milk_sweetened(is_sweetened: Bool) {
  @slot.change(it => it.is_milk_sweetened = is_sweetened)
}

pub fn add_card(card: Card) -> Int { @slot.change(it => it.add(card)) }

// Another tab may have removed the card, and then there's nothing to change.
pub fn change_card(id: Int, change: pure fn(edit Card)) {
  @slot.change(it => if edit it.card(id) is some(card) { change(edit card) })
}

// For these four, none takes back what the cook said.
pub fn correct_line(id: Int, key: Str, ingredient: Ingredient?) {
  change_card(id, card => put_or_remove(edit card.corrections, key, ingredient))
}

pub fn answer_dish(id: Int, heading: Str, dish: Dish?) {
  change_card(id, card => put_or_remove(edit card.answers.dishes, heading, dish))
}

pub fn answer_handling(id: Int, key: Str, handling: Handling?) {
  change_card(id, card => put_or_remove(edit card.answers.handlings, key, handling))
}

pub fn answer_label(id: Int, key: Str, label: Label?) {
  change_card(id, card => put_or_remove(edit card.labels, key, label))
}

fn put_or_remove<T: Copy + Owned>(edit answers: Map<Text, T>, key: Str, answer: T?) {
  if answer is some(given) { answers[key] = given } else { _ = answers.swap_remove(key) }
}

pub action remove_card(card: Card) {
  overlap if running

  @slot.change(it => it.cards.retain(other => other.id != card.id))
  if await toasts.show_with_button("Removed {card.name()}.", "Undo") {
    @slot.change(it => it.put_in(card))
  }
}
