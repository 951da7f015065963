import ./cooking { Dish, Handling }
import ./helpers { Selection, answers_for, holding, rewritten }
import ./ingredients { Ingredient }
import ./mentions { names_of }
import ./mixtures { contains, is_allowed }
import ./rewrite { rewrite }

// The copied text of a cake, for someone who has nothing but water.
fn copied(ingredients: Str, method: Str, food: Food) -> Text {
  cupboard = holding([], avoided: [food])
  plain_text(Card { ingredients, method }, rewritten(ingredients, :cake, cupboard), cupboard)
}

// The proofs start from the names that were found, so this starts from the words that she typed.
test "whatever an avoided food is called, it's never passed on as something to use" {
  food = each(Food.all)
  for ingredient in Ingredient.all.filter(one => contains(one, food)) {
    for name in names_of(ingredient) {
      // A comma ends a name on a line.
      if name.has(',') { continue }
      text = copied("1 cup {name}\n2 cups potato, made with {name}", "Serve it with {name}.", food)
      expect text.contains("(was 1 cup {name})") or text.contains("- Leave out: 1 cup {name}\n")
      expect text.contains("made with {name}\n  This line also names {ingredient.label}.")
      expect not text.contains("Serve it with {name}.")
    }
  }
}

const pantry_lines: List<Text> = [
  "2 eggs",
  "1 egg white",
  "1/2 cup butter",
  "butter, for the tin",
  "1 cup milk",
  "1 cup buttermilk",
  "200 ml cream",
  "1 cup cheddar",
  "2 tbsp pesto",
  "2 cups flour",
  "1 cup sugar",
  "1 tbsp oil",
  "1/2 cup water",
  "1 box Bisquick",
  "Topping:",
]

data Drawn { picks: [u8; 5], dish: Dish, butter: Handling, owns: Selection }

test "the copy has every row, step, loss and difference" (drawn: Drawn) {
  list = drawn.picks.map(pick => pantry_lines[pick % pantry_lines.size]).join("\n")
  card = Card { ingredients: list, method: "Beat 1 egg into the milk.\nServe with ice cream." }
  cupboard = holding(drawn.owns.list())
  parts = rewritten(list, drawn.dish, cupboard, butter: drawn.butter)

  // Each is looked for after the one before, so a repeated line has to be there twice.
  var wanted = List<Text>()
  for done in parts {
    wanted.push(done.part.heading)
    for row in rows(done, cupboard.avoided) {
      if row.change == :left_out { wanted.push("Leave out: ") }
      for entry in row.entries { wanted.extend([entry.amount, entry.name]) }
      wanted.extend([row.was] + row.tips + [row.warning else ""])
    }
  }

  wanted.extend(["\n1. Beat ", "\n2. Serve with ice cream (leave this out)."])
  for loss in losses(parts, cupboard) {
    wanted.extend(["Lost: the {loss.job.noun}"] + loss.originals + ["{loss.job.if_lost}"])
  }

  var rest = plain_text(card, parts, cupboard)
  for words in (wanted + differences(parts)).filter(words => not words.is_empty()) {
    expect rest.contains(words)
    rest = "{rest.cut_text(words).1 else ""}"
  }
}

// The claim on rows starts from the lines as they were read, so this starts from her correction.
test "a line that she has corrected to anything is either swapped out, or says what it is" {
  (words, uses) = each(("1 cup milk", 1), ("100 g Stork", 1), ("1 cup milk, plus more to serve", 2))
  cupboard = holding([:applesauce, :oil])
  for meant in Ingredient.all {
    card = Card {
      ingredients: "2 eggs\n{words}\n2 cups flour",
      corrections: Map.of(["/{words}/1"], key => ("{key}", meant)),
    }

    parts = rewrite(card.recipe(), answers_for(card.recipe(), :cake), cupboard)
    notes = plain_text(card, parts, cupboard)
      .lines()
      .filter(line => line.contains("You've said") or line.contains("Only you"))
    note = if meant == :checked {
      "  Only you have checked this, so look again if your diet changes."
    } else {
      "  You've said that this is {meant.label}."
    }

    count = if is_allowed(meant, cupboard.avoided) { uses } else { 0 }
    expect (meant, notes.map(line => "{line}")) == (meant, List.filled(count, note))
  }
}

table Further | words: Str {
  spoons      | "2 tbsp"
  grams       | "30 g"
  same_food   | "1/4 cup skim milk"
  unknown     | "1 box Bisquick"
  spelled     | "two tablespoons"
}

test "a replaced line's further amount gets a row or a warning, however it's joined on" {
  (first, further) =
    (each("1 cup milk", "1 cup (240 ml) milk", "1 cup milk (warm)"), each(Further.all))
  for (opening, closing) in [
    (" plus ", ""), (", plus ", ", divided"), (" + ", ""), (" and ", ""), (", ", ""), ("; ", ""),
    (" (plus ", ")"), (" (+ ", ")"), (", less ", ""), (", plus an extra ", ""),
  ] {
    line = "{first}{opening}{further.words}{closing}"
    shown = rows(rewritten(line, :cake, holding([:soy_milk]))[0], [:dairy])
    is_told = shown.any(
      row => row.was.starts_with(further.words) or row.warning?.contains("{further.words}”") == true
    )
    expect (line, is_told) == (line, true)
  }
}

test "an adjusted line keeps every word but its amount, and no other measure stands beside it" {
  (remark, name): (Str, Str?) = each(
    (" (240 ml)", some("water")),
    (" (about 8 fl oz)", some("water")),
    (" (110°F)", some("water (110°F)")),
    (" (40-45 C)", some("water (40-45 C)")),
    (" (105 to 115 degrees)", some("water (105 to 115 degrees)")),
    (" (a little warm)", some("water (a little warm)")),
    (" (an hour off the boil)", some("water (an hour off the boil)")),
    (", 110 degrees", some("water, 110 degrees")),
    (", 240 ml", none),
    (" (warm) (240 ml)", none),
    (" (+ 2 tbsp)", none),
  )

  row = rows(rewritten("4 eggs\n1 cup water{remark}", :cake, holding([:flaxseed]))[0], [:egg])[1]
  expect (row.change == :adjusted) == (name is not none) and row.warning is none
  expect row.entries[0].name == (name else "1 cup water{remark}")
}

const scraps: List<Text> = [
  "1", "½", "999999", "0.001", "a", "one", "half", "quarter", "cup", "c.", "oz", "kg", "can", "x",
  "each", "of", "the", "about", "warm", "fresh", "Eggs", "yolk", "Milk", "Álmond milk", "ōat milk",
  "cheddar", "Butter", "cream", "water", "cake", "Stork", "plus", "more", "for", "to", "serve",
  "or", "and", "with", "(", ")", ",", ".", ":", "-", "°", "é", "\u{301}", "\n", "\n",
]

data Jumble { list: [u8; 10], method: [u8; 10], first_is: Ingredient?, owns: Selection }

test "any jumble of a list and a method comes out as a recipe" (drawn: Jumble) {
  words = drawn.method.map(pick => scraps[pick % scraps.size]).join(" ")
  var card = Card {
    ingredients: drawn.list.map(pick => scraps[pick % scraps.size]).join(" "),
    method: "{words}\nMilk, Butter, Eggs.",
  }

  if (card.recipe().lines().first(), drawn.first_is) is (some(line), some(ingredient)) {
    card.corrections[line.correction_key] = ingredient
  }

  cupboard = holding(drawn.owns.list())
  parts = rewrite(card.recipe(), answers_for(card.recipe(), :cake), cupboard)
  expect plain_text(card, parts, cupboard).contains("\nMethod\n1. ")
}
