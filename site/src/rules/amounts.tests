import ./measures { nearest }
import ./tokens { tokenize }

fn volume(text: Str, ingredient: Ingredient = :water) -> Volume? {
  (try read_amount(tokenize(text), 0)).value.volume(ingredient)
}

fn rest(text: Str) -> Text? {
  tokens = tokenize(text)
  text_at(tokens, (try read_amount(tokens, 0)).end)
}

test "a cup and a half can be written in many ways" {
  written = each(
    "1 1/2 cups",
    "1½ cups",
    "1 ½ c.",
    "1-1/2 cups",
    "1.5 cups",
    "1,5 cups",
    "1 1\u{2044}2 Cups",
    "one and a half cups",
    "360ml",
    "12 fl oz",
    "3 sticks",
    "1 cup plus 8 tbsp",
    "1½–2 cups",
    "1½ cups (360 ml)",
    "360ml/12 fl oz",
    "2 x 180 ml cartons",
    ".36 l",
  )

  expect volume("{written} milk") == 360_000
  expect rest("{written} milk") == "milk"
}

table Fraction   | digits: Str | words: Str {
  half           | "1/2"       | "one half"
  a_half         | "1/2"       | "a half"
  third          | "1/3"       | "one third"
  a_quarter      | "1/4"       | "a quarter"
  fourth         | "1/4"       | "one fourth"
  two_thirds     | "2/3"       | "two thirds"
  three_quarters | "3/4"       | "three quarters"
  three_fourths  | "3/4"       | "three fourths"
}

test "an amount in words is the same as it is in digits" {
  (fraction, unit) = (each(Fraction.all), each("cup", "sticks", "lb", "tsp"))
  words = fraction.words.replace(" ", each(" ", "-"))
  (whole, number) = each(("one", 1), ("Two", 2), ("3", 3))
  for (written, digits) in [
    ("{words} {unit}", "{fraction.digits} {unit}"),
    ("{words} of a {unit} of", "{fraction.digits} {unit}"),
    ("{whole} and {words} {unit}", "{number} {fraction.digits} {unit}"),
    ("{whole} {unit} and {words} of", "{number} {fraction.digits} {unit}"),
    ("{whole} cup and {words} {unit}", "{number} cup and {fraction.digits} {unit}"),
  ] {
    expect (written, volume("{written} milk")) == (written, volume("{digits} milk"))
  }
}

test "a capital T is a tablespoon, and a small one a teaspoon" {
  expect volume("2 T milk") == 30_000 and volume("2 t milk") == 10_000
}

test "weights and counts depend on the ingredient" {
  expect volume("227 g", :butter) == cup
  expect volume("1 lb 4 oz") == 567_000
  expect volume("1,000 g") == 1_000_000
  expect volume("2 (8 oz) packages") == 453_600 and volume("2 cans (8 oz each)") == 453_600
  expect volume("3 eggs", :egg) == 150_000 and volume("half an egg", :egg) == 25_000
  expect volume("a third egg", :egg) == 50_000 and volume("a third of an egg", :egg) == 16_650
  expect volume("a third cup") == volume("1/3 cup")
  expect volume("a dozen eggs", :egg) == 600_000
  expect volume("1 can milk", :milk) is none
}

test "what only looks like an amount isn't read as one" {
  written = each(
    "2% milk",
    "half-and-half",
    "a few eggs",
    "0 cups",
    "1/0 cup",
    "11/2 cups",
    "999999 kg",
    "99999999999999999999 cups",
    "",
    ".",
    "milk",
  )

  expect read_amount(tokenize(written), 0) is none
}

// Thirds are read to three places, so the two volumes may differ by a three-thousandth of a cup.
test "every measure that the page writes reads back as the same amount" (
  tenths: u16,
  units: Units,
) {
  ingredient = each(Ingredient.water, :plant_butter, :flaxseed)
  measure = nearest(Int(tenths) * 100, ingredient, units)
  read_back = volume(measure.words(), ingredient) else panic("it wasn't read")
  expect (read_back - measure.volume(ingredient)).abs()
    <= if measure is :third_cups(_) { 80 } else { 0 }
}

test "any text can be read without a panic" (text: Text) {
  tokens = tokenize(text)
  for at in 0..tokens.size { _ = read_amount(tokens, at) }
}

// A swap's amount is proved to follow the line's as it was read, so a wrong unit would pass unseen.
test "each unit has its size" {
  sizes: List<(Text, Int)> = [
    ("1 pinch", 312), ("1 tsp", 5_000), ("1 tbsp", 15_000), ("1 fl oz", 30_000),
    ("1 stick", 120_000), ("1 cup", 240_000), ("1 pint", 480_000), ("1 quart", 960_000),
    ("1 ml", 1_000), ("1 cl", 10_000), ("1 dl", 100_000), ("1 l", 1_000_000), ("1 g", 1_000),
    ("1 kg", 1_000_000), ("1 oz", 28_350), ("1 lb", 453_600),
  ]

  for (written, microliters) in sizes {
    expect (written, volume(written)) == (written, some(microliters))
  }
}
