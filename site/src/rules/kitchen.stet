// Everything that the page remembers: the diet, the cupboard and the recipes.

import json { Json }
import ./cooking { Answers }
import ./foods { Food }
import ./ingredients { Ingredient }
import ./labels { Label }
import ./recipe { Recipe, read_recipe }

// A card has only what the cook typed and answered. The new recipe is worked out each time that
// it's shown, so it can't be left behind by a change of diet.
pub data Card is Json {
  key id: Int = 0,
  title: Text = "",
  ingredients: Text = "",
  method: Text = "",
  corrections: Map<Text, Ingredient> = Map(),
  answers: Answers = Answers {},
  labels: Map<Text, Label> = Map(),
}

pub fn Card.recipe(self) -> Recipe {
  read_recipe(@ingredients, corrections: @corrections, labels: @labels)
}

pub fn Card.name(self) -> Text {
  if @title.is_blank() { "Untitled recipe" } else { @title.trim() }
}

pub fn Card.is_blank(self) -> Bool {
  @title.is_blank() and @ingredients.is_blank() and @method.is_blank()
}

// An emptied card still has its answers and corrections, which mustn't pass to a new recipe.
fn Card.can_stand_for(self, new: Card) -> Bool {
  if new.is_blank() { return self == Card { ..new, id: @id } }
  @title == new.title and @ingredients == new.ingredients and @method == new.method
}

pub data Kitchen is Json {
  avoided: List<Food> = [:egg, :dairy],
  stock: Map<Ingredient, Bool> = Map(),
  is_milk_sweetened: Bool = false,
  cards: List<Card> = [],
  next_id: Int = 1,
}

pub fn Kitchen.set_avoided(edit self, food: Food, is_avoided: Bool) {
  claim every other: Food {
    @avoided.has(other) == if other == food { is_avoided } else { old @avoided.has(other) }
  }

  @avoided = Food.all.filter(other => if other == food { is_avoided } else { @avoided.has(other) })
}

// Returns the card's id. A card that has the same words is reused, so that opening a sample twice,
// or starting a recipe and leaving it blank, doesn't fill the box with copies.
pub fn Kitchen.add(edit self, card: Card) -> Int {
  // A new recipe starts with nothing that she said of another.
  claim if card.is_blank() { @cards.any(other => other == Card { ..card, id: result }) }

  for other in @cards {
    if other.can_stand_for(card) { return other.id }
  }

  @put_in(card)
  @next_id - 1
}

// Undo uses this, since a card with the same words may not have her answers.
pub fn Kitchen.put_in(edit self, card: Card) {
  // All that she has said of it goes in, and no other card is touched.
  claim @cards == old @cards + [Card { ..card, id: old @next_id }]

  @cards.push(Card { ..card, id: @next_id })
  @next_id += 1
}

pub fn Kitchen.card(self, id: Int) -> edit Card? { @cards.first_where(card => card.id == id) }
