import ./foods { Food }
import ./helpers { holding, new_method, rewritten }
import ./rows { rows }

// Each of these weighs the same by the cup as its replacement does.
table Weighed | noun: Str    | food: Food | becomes: Ingredient {
  egg_pasta   | "fettuccine" | :egg       | :pasta
  pasta       | "spaghetti"  | :gluten    | :rice_noodles
  cheese      | "cheddar"    | :dairy     | :plant_cheese
  chocolate   | "chocolate"  | :dairy     | :plant_chocolate
}

type Ounces = Int where 1 <= it <= 64

// The answers are worked out from the numbers that were drawn. An ounce is 28.35 g.
test "what was weighed is weighed in the list and the steps, whatever the other lines use" (
  weighed: Weighed,
  listed: Ounces,
) {
  (noun, label) = (weighed.noun, weighed.becomes.label)
  others = each("1 cup peas\n1 cup onion", "100 g peas\n100 g onion")
  cupboard = holding([weighed.becomes], avoided: [weighed.food])
  parts = rewritten("{listed * 2} (0.5 oz) bags {noun}\n{others}", :simmered, cupboard)
  entry = rows(parts[0], cupboard.avoided)[0].entries[0]
  grams = entry.amount.strip_suffix(" g")?.to_int() else panic("{entry.amount} isn't in grams")
  expect entry.name == label and grams % 5 == 0 and (grams * 1000 - listed * 28_350).abs() <= 2_500

  method = "Add {listed} oz {noun}.\nAdd the {noun} ({listed * 2} (0.25 oz) bags)."
  [whole, half] =
    new_method(method, parts, cupboard.avoided).lines() else panic("there are two steps")
  expect whole == "Add {grams} g {label}."
  expect [grams / 10 * 5, (grams + 5) / 10 * 5].any(share => half == "Add the {label} ({share} g).")
}

test "other lines and other replacements keep the recipe's units, and a pinch is still spooned" {
  (line, owned, entry) = each(
    ("2 cups egg noodles", Ingredient.pasta, "2 cups dried pasta"),
    ("8 fl oz chocolate chips", :plant_chocolate, "1 cup dairy-free chocolate"),
    ("4 oz cheddar", :nutritional_yeast, "⅓ cup nutritional yeast"),
    ("8 oz butter", :plant_butter, "1 cup dairy-free butter"),
    ("10 g chocolate", :plant_chocolate, "10 g dairy-free chocolate"),
    ("1/4 oz chocolate", :plant_chocolate, "2 tsp dairy-free chocolate"),
  )

  done = rewritten("{line}\n1 cup peas", :simmered, holding([owned]))[0]
  expect rows(done, [:egg, :dairy])[0].entries[0].words() == entry
}
