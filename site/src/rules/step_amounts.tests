import ./mentions { find_mentions }
import ./tokens { tokenize }

// The amount of the last thing that a step names, as its words and its volume in ml.
fn found(step: Str, own_words: [Text] = []) -> (Text, Int?)? {
  tokens = tokenize(step)
  name = try find_mentions(tokens).last()
  given = try amount_before(step, tokens, 0, name, own_words)
  volume = given.amount?.volume(name.ingredient)
  ("{step[given.start..given.end]}", volume.map(microliters => microliters / 1000))
}

test "an amount is read however it's written, and whatever describes the thing" {
  amount =
    each("1/2 cup", "½ c.", "8 Tbsp.", "half a cup", "one-half cup", "120ml", "1/2 cup (4 fl oz)")
  link = each(
    "",
    "of ",
    "of the ",
    "scalded ",
    "steaming ",
    "2% ",
    "cold, well-shaken ",
    "warm (110°F) ",
  )
  expect found("Beat 2 minutes, then add {amount} {link}milk.", own_words: ["shaken"])
    == some(("{amount}", some(120)))
}

test "eggs are counted" {
  expect found("Add 2 large eggs") == some(("2", some(100)))
  expect found("Add two of the eggs") == some(("two", some(100)))
  expect found("Add an egg") == some(("an", some(50)))
  expect found("Add half an egg") == some(("half an", some(25)))
}

test "a can or a slice is an amount, but only has a size if it's given one" {
  expect found("Add a can of milk")?.1 is none and found("Add a can of milk") is not none
  expect found("Add 2 slices cheese")?.1 is none and found("Add 2 slices cheese") is not none
  expect found("Add 8 oz package cream cheese") == some(("8 oz package", some(234)))
}

test "times, temperatures, shares and other things' amounts aren't the ingredient's" {
  step = each(
    "After 5 minutes add eggs",
    "Heat to 350, add eggs",
    "Add 110°F water",
    "Add half the butter",
    "Add half of eggs",
    "Add 1/3 of the egg",
    "Add one half of the eggs",
    "Add a little butter",
    "Set it in a water bath",
    "Use a 1-quart milk pan",
    "Use 2 butter knives",
    "Add 1 cup sugar and butter",
    "Add 1 tsp zest and melted butter",
    "Pour 1 cup over the cheese",
    "Whisk in 1/2 cup of the hot milk mixture",
    "Set aside 1 cup. Milk goes in last",
    "Set aside 2 tbsp. Warm milk gently",
  )

  expect found(step) is none
}

test "a temperature isn't part of an amount, and a shortened unit doesn't end a sentence" {
  expect found("Add 1 cup (110°F) water") == some(("1 cup", some(240)))
  expect found(each("Add 1 c. Parmesan", "ADD 1 c. MILK")) == some(("1 c.", some(240)))
}
