import ./ingredients { Ingredient }
import ./mixtures { is_allowed }
import ./recipe { read_recipe }

fn asked(text: Str, avoided: [Food], answers: Answers) -> Text {
  match next_question(read_recipe(text), avoided, answers) {
    some(:dish(heading)) => "dish {heading}"
    some(:handling(line, _)) => "handling {line.text}"
    none => "nothing"
  }
}

test "the dish comes first, then each avoided line, and parts with none are skipped" {
  text = "Filling:\n3 apples\nCrust:\n1 cup milk\n1 egg"
  var answers = Answers {}
  expect asked(text, [:egg], answers) == "dish Crust"
  answers.dishes["Crust"] = :pastry
  expect asked(text, [:egg], answers) == "handling 1 egg"
  answers.handlings["Crust/1 egg/1"] = :brushed
  expect asked(text, [:egg], answers) == "nothing"
  expect asked(text, [:egg, :dairy], answers) == "handling 1 cup milk"
}

test "an answer that no longer fits the dish is dropped" {
  var answers = Answers {}
  answers.handlings["/1 cup milk/1"] = :brushed
  answers.dishes[""] = :patties
  expect asked("1 cup milk", [:dairy], answers) == "handling 1 cup milk"
  answers.dishes[""] = :cake
  expect answers.handling(read_recipe("1 cup milk").lines()[0], :cake) == :stirred
}

// What she's offered for a line. There's nothing if she isn't asked.
fn offered(line: Str, dish: Dish) -> List<Handling> {
  recipe = read_recipe(line)
  answers = Answers { dishes: Map.of(recipe.parts, part => (part.heading, dish)) }
  some(:handling(_, choices)) = next_question(recipe, Food.all, answers) else return []
  choices
}

table Purpose | words: Str                  | is_brushing: Bool {
  brushing    | " for brushing"             | true
  to_brush    | ", to brush on the top"     | true
  bracketed   | " (For Brushing)"           | true
  to_glaze    | ", to glaze"                | true
  glazing     | " for glazing"              | true
  icing       | " for the glaze"            | false
  serving     | " for serving"              | false
  thinning    | ", to thin"                 | false
  unbrushed   | ", with no need of a brush" | false
}

test "milk, buttermilk or cream for brushing can be brushed on any dish, and no more is asked" (
  ingredient: Ingredient,
  purpose: Purpose,
) {
  line = "2 tbsp {ingredient.label}"
  for dish in Dish.all {
    (usual, choices) = (offered(line, dish), offered(line + purpose.words, dish))
    if purpose.is_brushing
        and ingredient.kind is :milk | :buttermilk | :cream
        and not is_allowed(ingredient, Food.all) {
      expect choices.count(one => one == :brushed) == 1 and choices.has(:stirred)
      expect usual.all(one => choices.has(one))
    } else {
      expect choices == usual
    }
  }
}

test "milk is for brushing though its line is cut up, but not for the sake of another line" {
  expect offered("2 tbsp milk mixed with 1 tsp sugar, for brushing", :cake) == [:stirred, :brushed]
  expect offered("For brushing: 2 tbsp milk", :cake) == [:stirred, :brushed]
  expect offered("For glazing: 2 tbsp milk", :cake) == [:stirred, :brushed]
  unasked = each(
    "1 cup milk and 1 tbsp water for brushing",
    "1 cup milk\n1 tbsp water for brushing",
    "For brushing: 1 tbsp water\n1 cup milk",
    "For the glaze: 2 tbsp milk",
    "1 cup water with 1 cup milk, and 1 tbsp oil for brushing",
  )

  expect offered(unasked, :cake) == []
}

test "a second use for brushing doesn't bring a question about the first" {
  answers = Answers { dishes: Map.of([""], heading => ("{heading}", Dish.cake)) }
  line = "{each("", "1 cup water with ")}1 cup milk, plus more for brushing"
  expect asked(line, [:dairy], answers) == "handling more milk for brushing"
}
