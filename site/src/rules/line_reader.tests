import ./avoided_lines { needs_replacing, stowaways }
import ./mentions { names_of }

fn line(text: Str) -> Line { read_line(text, "") }

test "a line has an amount, a name and an ingredient" {
  butter = line("1/2 cup (1 stick) of unsalted butter, softened")
  expect (butter.ingredient, butter.volume()) == (some(Ingredient.butter), some(120_000))
  expect butter.name == "unsalted butter, softened" and butter.is_understood()
}

test "a name doesn't keep a second amount, which an adjustment would make wrong" {
  expect line("1 cup milk (240 ml), warmed").name == "milk, warmed"
  expect line("1 cup milk (any kind)").name == "milk (any kind)"
}

test "the amount may come after the name" {
  expect line(each("Milk, 250 ml", "Milk: 250ml", "Milk (250 ml)")).volume() == 250_000
  expect line(each("Milk, 250 ml", "Milk (250 ml)")).name == "Milk"
  expect line("Eggs: 2").volume() == 100_000
  expect line("butter, cut into 1 oz pieces").amount is none
}

test "where names run together, the last says what the line is" {
  expect line("1 cup vanilla yogurt").ingredient == :yogurt
  expect line("1 cup whole-milk Greek yogurt").ingredient == :yogurt
  expect line("2 cups chicken stock").ingredient == :stock
  expect line("2 garlic cloves").ingredient == :vegetables
  expect line("butter or oil").ingredient == :butter
}

test "an avoided food that's named in passing is noticed" {
  mash = line("2 cups mashed potato (made with milk)")
  expect not needs_replacing(mash, [:dairy]) and stowaways(mash, [:dairy]) == [:milk]
  expect stowaways(line("2 tbsp peanut oil"), [:peanuts]) == [:peanuts]
}

test "a line isn't understood just because one of its words is" {
  expect line("12 chicken nuggets").unknown_words == ["nuggets"]
  expect not line("1 sachet Dream Whip").is_understood()
  expect not line(
    each("1 cup vanilla icing", "2 cups mashed potatoes", "1 cup vanilla chips", "1 bouillon cube")
  ).is_understood()
  expect line("1 large onion, whizzed to a pulp").is_understood()
}

test "what's for the pan or the table is on the side" {
  expect line(each("2 tbsp oil, for frying", "1 cup milk, to serve")).is_on_the_side
  expect not line("1 cup milk, warmed to 110F").is_on_the_side
}

test "a line is only for serving if all of it is" {
  whole = each("1 cup cream, whipped, to serve", "more milk for serving", "half-and-half, to serve")
  expect line(whole).is_for_serving
  part = each(
    "1 cup cream (save some for serving)",
    "1 cup cream, 2 tbsp for drizzling",
    "1 cup butter, half for topping",
    "1 cup milk for the batter and for serving",
    "1 cup milk plus a splash to serve",
  )

  expect not line(part).is_for_serving
}

test "any pasta is egg pasta just when it's said to be fresh" {
  for name in names_of(:pasta) {
    for fresh in ["fresh {name}", "Fresh thin {name}", "fresh or dried {name}", "{name} (fresh)"] {
      expect (fresh, line("1 lb {fresh}").ingredient) == (fresh, some(Ingredient.egg_pasta))
    }

    for dried in ["{name}", "{name}, freshly cooked", "{name}, tossed with fresh basil"] {
      expect (dried, line("1 lb {dried}").ingredient) == (dried, some(Ingredient.pasta))
    }
  }
}

test "cups of anything, after its name, are something else" (ingredient: Ingredient) {
  expect not line("12 {ingredient.label} cups").is_understood()
}

const plant_milks: List<Ingredient> = [
  :soy_milk, :oat_milk, :almond_milk, :rice_milk, :coconut_milk, :coconut_cream,
]

test "a stick is unknown just after a fish or meat, and a powder just after a plant milk" {
  ingredient = each(Ingredient.all.filter(one => one != :checked))
  for name in names_of(ingredient) {
    for word in ["stick", "Sticks", "powder"] {
      is_product = if word == "powder" { plant_milks.has(ingredient) } else { ingredient == :meat }
      for text in ["{name} {word}", "{name}-{word}", "{name} ({word})", "rice (or {name} {word})"] {
        read = line("100 g {text}")
        expect (text, (read.unknown_words + read.unknown_in_remarks).has(word))
          == (text, is_product)
      }
    }
  }
}

test "such a product isn't taken for what it's named after, but meat may be cut into sticks" {
  expect not line(each("1 cup soy milk powder", "8 chicken breast sticks")).is_understood()
  expect line("8 oz ham, cut into thin sticks").unknown_in_remarks.is_empty()
}
