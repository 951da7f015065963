import ./balance { Item }
import ./lines { read_line }

test "the reason for avoiding something says where a hidden food is" {
  expect why_avoided(:butter, [:egg, :dairy]) == "Contains dairy"
  expect why_avoided(:breadcrumbs, [:egg, :dairy]) == "Often has dairy (milk powder)"
  expect why_avoided(:curd, [:egg, :dairy]) == "Often has egg and dairy (butter)"
}

test "a kept line goes without a warning only if all of it is known to be allowed" {
  expect warning(read_line("2 cups flour", ""), [:dairy]) is none
  doubtful = each("1 box Bisquick", "12 chicken nuggets", "2 cups potato, mashed with milk")
  expect warning(read_line(doubtful, ""), [:dairy]) is not none
}

test "a replaced line warns of anything else that goes with it" {
  expect warning(read_line("1 cup butter or margarine", ""), [:dairy]) is none
  expect warning(read_line("2 eggs and milk", ""), [:egg, :dairy])?.contains("also names milk")
    == true
  expect warning(read_line("butter and sugar, for the top", ""), [:dairy])
      ?.contains("also names sugar")
    == true
}

test "an ordinary line is replaced without a warning" {
  line = each(
    "2 large eggs, separated",
    "3 eggs at room temperature",
    "1 stick unsalted butter (very soft)",
    "1 cup heavy whipping cream",
    "1 (8 oz) package cream cheese",
    "1 cup 2% milk",
    "1 cup semi-sweet chocolate chips",
    "1 cup milk chocolate chips",
    "2 cups shredded sharp cheddar cheese",
    "more butter for the pan",
    "1 cup warm (110°F) milk",
    "1 cup milk (45 C)",
    "2 eggs (about 50 g each), beaten with a fork",
    "1/2 cup butter, cut into 1 oz pieces",
    "1/2 cup butter, 1/2-inch cubes",
    "1 cup butter, or 1 1/4 cups margarine",
  )

  expect warning(read_line(line, ""), [:egg, :dairy]) is none
}

test "an adjustment is put as more or less of something" {
  becomes = Item {
    line: 0,
    ingredient: :oat_milk,
    quantity: :measured(:quarter_cups(2, 0)),
    standing: :adjustable,
  }

  expect adjustment_words(Adjustment { at: 0, was: 90_000, becomes }, :cups)
    == "2 tbsp more oat milk"
  expect adjustment_words(Adjustment { at: 0, was: 180_000, becomes }, :metric)
    == "60 ml less oat milk"
}
