import ./measures { cup, tablespoon }

fn item(ingredient: Ingredient, volume: Volume, standing: Standing = :adjustable) -> Item {
  Item { line: 0, ingredient, quantity: :as_written(volume), standing }
}

// Says what's done about a mixture that's short of its target by some grams.
fn change(items: List<Item>, substance: Substance, grams_short: Int, has_oil: Bool = true) -> Text {
  cupboard = Cupboard { avoided: [], stock: Map.of([Ingredient.oil], oil => (oil, has_oil)) }
  target = total(items, substance) + grams_short * 1000
  found = find_adjustment(items, substance, target, cupboard, :cups) else return "nothing"
  :measured(measure) = found.becomes.quantity else panic("it isn't a measure")
  "{if found.at is none { "add" } else { "use" }} {measure.words()} {found.becomes.ingredient.label}"
}

test "only what's mixed in is counted" {
  items = [
    item(:milk, cup),
    item(:butter, cup / 2, standing: :fixed),
    item(:oil, cup, standing: :set_aside),
  ]
  expect total(items, :liquid) == 214_720 + 18_160
  expect total(items, :fat) == 7_320 + 91_935
}

test "the largest liquid gives way, or makes up the difference" {
  items: List<Item> = [item(:juice, 2 * tablespoon), item(:water, cup), item(:banana, 2 * cup)]
  expect change(items, :liquid, -60) == "use ¾ cup water"
  expect change(items, :liquid, 30) == "use 1 cup + 2 tbsp water"
}

test "a cut stops at half, however wet the mixture is" {
  expect change([item(:water, 2 * tablespoon), item(:banana, 2 * cup)], :liquid, -200)
    == "use 1 tbsp water"
}

test "water or oil is added if there's nothing big enough to increase" {
  expect change([item(:juice, tablespoon)], :liquid, 45) == "add 3 tbsp water"
  expect change([item(:flour, cup)], :fat, 27) == "add 2 tbsp vegetable oil"
  expect change([item(:flour, cup)], :fat, 27, has_oil: false) == "nothing"
}

test "what's fixed or set aside is left alone" {
  expect change([item(:water, cup, standing: each(Standing.fixed, :set_aside))], :liquid, -60)
    == "nothing"
}

test "a difference that nobody would notice is left" {
  expect change([item(:water, tablespoon)], :liquid, 3) == "nothing"
  expect change([item(:water, 4 * cup)], :liquid, 25) == "nothing"
}

test "any plain fat can give way, but of the liquids only a lean one" {
  fat = each(Ingredient.plant_butter, :shortening, :olive_oil)
  expect change([item(fat, cup)], :fat, -50).starts_with("use ¾ cup")
  expect change([item(each(Ingredient.cream, :coconut_milk), cup)], :liquid, -50) == "nothing"
}
