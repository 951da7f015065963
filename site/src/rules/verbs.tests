import ./helpers { pantry, reworded }
import ./ingredients { Ingredient }

test "cream and butter can be verbs" {
  method = "Butter a tin, then cream the butter. Use a buttered knife."
  expect reworded(method, "1 cup butter", owned: pantry)
    == "Grease a tin, then beat the coconut oil. Use a greased knife."
  expect reworded("Add the cream a little at a time", "1 cup cream", owned: pantry)
    == "Add the oat milk a little at a time"
}

const card_words: List<Text> = [
  "shortening", "2", "loaf", "pans", "baking", "dish", "9x13", "well", "and", "flour", "sugar",
  "in", "large", "bowl", "½", "until", "light", "bottom", "of", "ramekins", "sides", "together",
]

test "cream and butter start a sentence as verbs, whatever they're done to" (
  first: u8,
  others: List<u8>,
) {
  object = ([first] + others.first_items(3).list())
    .map(pick => "{card_words[pick % card_words.size]}")
    .join(" ")
  before = each("", "Step 1: ", "2) ", "2 ", "Sift. ", "Heat to 180 C. ", "Be quick! ")
  (verb, instead) = each(("Cream", "Beat"), ("Butter", "Grease"))
  expect reworded("{before}{verb} {object}.", "1 cup butter", owned: [:oil])
    == "{before}{instead} {object}."
}

test "butter is never a verb where it's a thing to be added" {
  before = each("Add", "Add 1 c.", "Add 16 Tbsp.", "Beat sugar and", "Mix flour,")
  after = each("slowly", "to bowl", "and sugar", "together", "a little at a time")
  expect reworded("{before} butter {after}.", "1 cup butter", owned: [:plant_butter])
    .ends_with(" dairy-free butter {after}.")
}

test "a sentence may still be about the butter, or start with cream cheese" {
  list = "1 cup butter\n8 oz cream cheese"
  owned: List<Ingredient> = [:plant_butter, :plant_cream_cheese]
  expect reworded(
    "Butter should be soft. Cream cheese goes on top. Cream, if you like.",
    list,
    owned: owned,
  )
    == "Dairy-free butter should be soft. Dairy-free cream cheese goes on top. Cream (leave this out), if you like."
  expect reworded("heat to 180c. butter 2 tins", list, owned: owned)
    == "heat to 180c. grease 2 tins"
  expect reworded("Cream 1/2 c. butter. Cream butter and sugar.", list, owned: owned)
    == "Beat ½ cup dairy-free butter. Beat dairy-free butter and sugar."
}
