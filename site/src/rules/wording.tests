import ./balance { Item }
import ./helpers { avoidable_names, of_first_line }
import ./line_reader { read_line }
import ./recipe { read_recipe }
import ./tokens { tokenize }

test "the reason for avoiding something says where a hidden food is" {
  expect why_avoided(:butter, [:egg, :dairy]) == "Contains dairy"
  expect why_avoided(:breadcrumbs, [:egg, :dairy]) == "Often has dairy (milk powder)"
  expect why_avoided(:curd, [:egg, :dairy]) == "Often has egg and dairy (butter)"
}

test "a kept line goes without a warning only if all of it is known to be allowed" {
  expect warning(read_line("2 cups flour", ""), [:dairy]) is none
  doubtful = each("1 box Bisquick", "12 chicken nuggets", "2 cups potato, mashed with milk")
  expect warning(read_line(doubtful, ""), [:dairy]) is not none
}

test "a replaced line warns of anything else that goes with it" {
  expect warning(read_line("1 cup butter or margarine", ""), [:dairy]) is none
  expect warning(read_line("2 eggs and milk", ""), [:egg, :dairy])?.contains("also names milk")
    == true
  expect warning(read_line("butter and sugar, for the top", ""), [:dairy])
      ?.contains("also names sugar")
    == true
}

test "an ordinary line is replaced without a warning" {
  line = each(
    "2 large eggs, separated",
    "3 eggs at room temperature",
    "1 stick unsalted butter (very soft)",
    "1 cup heavy whipping cream",
    "1 (8 oz) package cream cheese",
    "1 cup 2% milk",
    "1 cup semi-sweet chocolate chips",
    "1 cup milk chocolate chips",
    "2 cups shredded sharp cheddar cheese",
    "more butter for the pan",
    "1 cup warm (110°F) milk",
    "1 cup milk (45 C)",
    "2 eggs (about 50 g each), beaten with a fork",
    "1/2 cup butter, cut into 1 oz pieces",
    "1/2 cup butter, 1/2-inch cubes",
    "1 cup butter, or 1 1/4 cups margarine",
  )

  expect warning(read_line(line, ""), [:egg, :dairy]) is none
}

test "an adjustment is put as more or less of something" {
  becomes = Item {
    line: 0,
    ingredient: :oat_milk,
    quantity: :measured(:quarter_cups(2, 0)),
    standing: :adjustable,
  }

  expect adjustment_words(Adjustment { at: 0, was: 90_000, becomes }, :cups)
    == "2 tbsp more oat milk"
  expect adjustment_words(Adjustment { at: 0, was: 180_000, becomes }, :metric)
    == "60 ml less oat milk"
}

// Between them these have each sort of place that a word can stand in.
const ordinary_lines: List<Text> = [
  "2 cups flour, sifted twice",
  "1 heaping cup (about 200 g) sugar, divided",
  "one and a half cups minus 1 tbsp rice, rinsed well; drained",
  "1 cup stock (240 ml), warmed through",
  "1 cup water (110°F)",
  "1 cup warm (40 to 45 degrees C) water",
  "2 (14-ounce) cans tomatoes, drained [juices reserved]",
  "2 cans (8 fl oz each) beans - drained, and rinsed",
  "Carrots, 200g/7oz, scrubbed and halved lengthwise",
  "Salt and pepper to taste",
  "Oil for deep-frying",
  "Parsley: a handful, to garnish (optional)",
  "2 tbsp oil, plus more for greasing the pan",
  "1 cup flour (spooned and leveled), plus extra for dusting",
  "2 tbsp sugar, for the topping",
  "3 bananas, mashed with a fork",
  "2 apples, cored and cut into 1/2-inch cubes or wedges",
  "1 lb shrimp, thawed if frozen, deveined and patted dry",
  "4 chicken thighs (bone-in, skin-on), at room temperature",
  "1 lemon, zested and juiced",
  "1 cup beans, soaked overnight, or as needed",
  "2 cups stock, preferably homemade (see note)",
]

fn warnings(list: Str) -> List<Text> {
  read_recipe(list).lines().filter_map(line => warning(line, [:egg, :dairy]))
}

test "everyday words for measuring, preparing and serving bring no warning" {
  line = each(ordinary_lines)
  expect warnings(line) == []
}

test "a word that isn't known is quoted, wherever it's put on a kept line" {
  line = each(ordinary_lines)
  for place in [0] + tokenize(line).map(token => token.end) {
    written = "{line[..place]} béchamel {line[place..]}"
    expect (written, warnings(written).any(text => text.contains("béchamel"))) == (written, true)
  }
}

const telling_words: List<Text> = [
  "battered", "breaded", "coated", "creamed", "creamy", "crumbed", "dipped", "dressed", "filled",
  "frosted", "glazed", "gratin", "marinated", "scalloped", "scrambled", "stuffed", "batter",
  "crust", "dip", "dough", "dressing", "filling", "frosting", "glaze", "gravy", "icing", "mix",
  "pâté", "rolls", "sauce", "spread", "topping", "dairy", "lactose", "coating", "crisps",
  "sprinkles", "tarts",
]

test "a word that may stand for egg or dairy isn't an everyday one" {
  word = each(telling_words)
  remark = each(", {word}", ", in a white {word}", " (or {word})", ", to serve with {word}")
  expect warnings("1 lb fish{remark}") == ["The table doesn't know “{word}”, so check its label."]
}

test "what would be a product in a line's name is one in a remark too" {
  name = each("peanut butter cups", "onion rings", "chicken strips", "nut bars")
  expect warnings("1 cup {name}").size == 1
  expect warnings("1 cup raisins (or {name})") == warnings("1 cup {name}")
}

test "a food in passing doesn't take the place of an unknown word" {
  expect warnings("2 cups potato, mashed with milk and Boursin") == [
    "This line also names milk. Leave that out, or give it a line of its own to have it replaced. The table doesn't know “Boursin”, so check its label.",
  ]
}

fn warning_if_corrected(line: Str, meant: Ingredient, avoided: [Food]) -> Text? {
  warning(read_recipe(line, of_first_line(line, some(meant))).lines()[0], avoided)
}

const safe_for_all = Ingredient.all.filter(one => one != :checked and is_allowed(one, Food.all))

// In the last few, the remark's food is the first that the page knows, or is inside the amount.
table Remarked | before: Str                  | after: Str {
  comma        | "2 cups potato, in "         | ""
  bracket      | "2 cups potato (or "         | ")"
  square       | "2 cups potato [or "         | "]"
  past_bracket | "2 cups potato (hot) in "    | ""
  joined       | "2 cups potato mashed with " | ""
  name_first   | "Potato (2 cups), in "       | ""
  restated     | "2 cups potato (500 g, in "  | ")"
  brand        | "2 cups Smash, "             | ""
  brand_with   | "2 cups Smash with "         | ""
  cut          | "2 fillets, "                | " on top"
  in_amount    | "2 cups (500 g, in "         | ") potato"
  leading      | "2 cups ("                   | ") potato"
}

test "no correction but a check hides an avoided food that a remark names" (name: u16, meant: u8) {
  (food, words) = avoidable_names[name % avoidable_names.size]
  for remark in Remarked.all {
    line = "{remark.before}{words}{remark.after}"
    said = warning_if_corrected(line, safe_for_all[meant % safe_for_all.size], Food.all)
    expect (line, said?.starts_with("This line also names {food.label}.")) == (line, some(true))
    expect warning_if_corrected(line, :checked, Food.all)
      == "Only you have checked this, so look again if your diet changes."
  }
}

test "a correction speaks for all of a line's name, whatever amount comes before it" (name: u16) {
  words = avoidable_names[name % avoidable_names.size].1
  for amount in [
    "1 cup",
    "1 cup (240 ml)",
    "two (8 oz) packages",
    "1 large box (about 3 oz)",
    "1 cup cold, plain",
    "1 cup warm (110°F)",
    "1,000 g Acme",
  ] {
    for line in ["{amount} {words}", "{amount} {words}-free rice, from Buxton"] {
      expect (line, warning_if_corrected(line, :rice, Food.all)) == (line, none)
    }
  }
}

test "a second use's purpose is a remark, though it's shown without her comma" {
  line = "2 cups egg-free pasta, plus {each("more", "1 cup")} to serve in cream"
  second = read_recipe(line, of_first_line(line, some(Ingredient.pasta))).lines()[1]
  expect second.is_corrected
  expect warning(second, [:egg, :dairy])?.starts_with("This line also names cream.") == true
}
