import test_tabs { BrowserTab, css }
import ../rules/helpers as rules { answers_for }
import ../rules/ingredients { Ingredient }
import ../rules/method { rewrite_method, step_words }
import ../rules/recipe { read_recipe }
import ../rules/rows { rows }
import ./helpers { at_cupboard, at_recipe, copied, own_only, steps, stirred_into_cake, warnings }

with test_tabs

// The butter holds 18 g of liquid and 92 g of fat, the eggs 76 g and 10 g, and the water 240 g.
// The 105 ml of oil holds 95 g of fat, and the flax eggs 90 g of liquid and 6 g of fat.
fn loaf() -> BrowserTab {
  tab = at_cupboard(
    "1 stick butter, melted\n2 eggs\n1 cup water\n2 cups flour",
    ["Baked until it rises", "Melted or stirred in", "Stirred or beaten in"],
    method: "Butter a tin.\nBeat the eggs into the butter.\nServe with cream.",
  )

  _ = own_only(tab, ["vegetable oil", "ground flaxseed", "baking powder"])
  tab.click("See the recipe")
  tab
}

test "the new recipe has measured replacements, and keeps the other lines as they were" {
  tab = loaf()
  expect tab.texts(css(".entry")) == [
    "½ cup minus 1 tbsp vegetable oil",
    "2 tbsp ground flaxseed",
    "¼ cup + 2 tbsp water",
    "1 tsp baking powder",
    "1 cup water",
    "2 cups flour",
  ]
  expect tab.texts(css(".was")) == ["was 1 stick butter, melted", "was 2 eggs"]
  expect tab.texts(css(".tally")) == [
    "Liquid Not adjusted Original 334 g New recipe 330 g",
    "Fat Not adjusted Original 102 g New recipe 101 g",
  ]
}

test "each job is shown as covered or lost, with the differences to expect" {
  tab = loaf()
  expect tab.is_visible("4 of 5 jobs covered")
  expect tab.texts(css(".job")) == [
    "Enriches vegetable oil",
    "Flavors lost",
    "Binds flax egg",
    "Lifts baking powder",
    "Moistens flax egg",
  ]
  expect tab.texts(css(".loss")) == [
    "Lost: the flavor from “1 stick butter, melted”. It will taste plainer. With dairy-free butter, you'd get it back.",
  ]
  expect tab.count(css(".differences li")) == 3
}

// Two eggs hold 76 g of liquid and half a cup of applesauce 107 g, so 2 tbsp of water has to go.
test "a liquid is cut back, and fat is added, when the replacement is wetter and leaner" {
  tab = at_cupboard("2 eggs\n1/2 cup warm water\n1 cup sugar", stirred_into_cake)
  _ = own_only(tab, ["applesauce", "vegetable oil"])
  tab.click("See the recipe")
  expect tab.texts(css(".is-adjusted"))
    == ["¼ cup + 2 tbsp warm water adjusted from 1/2 cup warm water"]
  expect tab.texts(css(".is-added"))
    == ["2¼ tsp vegetable oil added for balance Add it with the other wet ingredients."]
  expect tab.texts(css(".tally")) == [
    "Liquid 2 tbsp less water Original 196 g Swapped 227 g New recipe 197 g",
    "Fat 2¼ tsp vegetable oil added Original 10 g Swapped 0 g New recipe 10 g",
  ]
  expect tab.attribute(css(".is-liquid .bar:nth-of-type(1) .fill"), "style") == "width: 86%;"
}

test "a stricter diet takes a replacement out of a recipe that's already finished" {
  tab = at_cupboard("250 ml milk", ["Baked until it rises"])
  _ = own_only(tab, ["soy milk"])
  tab.click("See the recipe")
  expect tab.texts(css(".entry")) == ["250 ml soy milk"] and tab.count(css(".unfinished")) == 0
  tab.click("Your recipe")
  tab.click("Soy")
  tab.click("Your new recipe")
  expect tab.texts(css(".entry")) == ["225 ml water"]
  tab.click("Go on with the cupboard")
  expect tab.texts(css("h1")) == ["Do you have any oat milk?"]
}

test "what has no stand-in is left out, and what isn't known keeps its warning" {
  tab = at_cupboard("2 tbsp pesto\n1 sachet Sazón", ["Simmered, fried or roasted"])
  tab.click("No")
  tab.click("See the recipe")
  expect tab.texts(css(".ingredient")) == [
    "Leave it out was 2 tbsp pesto",
    "1 sachet Sazón This isn't in the ingredient table, so check its label.",
  ]
  expect tab.is_visible("0 of 1 job covered")
}

test "the method names the replacements" {
  expect loaf().texts(css(".method li")) == [
    "Grease a tin.",
    "Beat the flax egg into the vegetable oil.",
    "Serve with cream (leave this out).",
  ]
}

test "a staple that she has run out of isn't used, though the recipe has it" {
  tab = at_recipe(
    "1/2 cup butter\n1 tbsp oil",
    ["Baked until it rises", "Melted or stirred in"],
    [],
  )
  expect tab.texts(css(".is-replaced .entry")) == ["½ cup minus 1 tbsp vegetable oil"]
  tab.click("What you have")
  tab.click("I have vegetable oil")
  expect not own_only(tab, []).has("vegetable oil")
  tab.click("See the recipe")
  expect tab.texts(css(".is-left_out")) == ["Leave it out was 1/2 cup butter"]
}

test "pasta and cheese that were weighed come in grams, in a recipe that uses cups" {
  tab = at_recipe(
    "1 lb fettuccine\n1 cup peas\n1 cup carrots\n1 cup onion\n8 oz cheddar\n1 cup mozzarella",
    ["Simmered, fried or roasted", "Cooked until it melts", "Cooked until it melts"],
    ["dried pasta", "dairy-free cheese"],
    method: "Boil 1 lb fettuccine.",
  )

  expect tab.texts(css(".is-replaced .entry"))
    == ["455 g dried pasta", "225 g dairy-free cheese", "1 cup dairy-free cheese"]
  expect copied(tab).contains("- 455 g dried pasta (was 1 lb fettuccine)")
  expect steps(tab) == ["Boil 455 g dried pasta."]
}

const note = "Only foods that this page knows were checked in these steps."

test "a method ends with a note that isn't a step, on the screen, in the copy and in print" {
  tab = at_recipe("1 egg", stirred_into_cake, [], method: "Bake.\nServe with camembert.")
  expect steps(tab) == ["Bake.", "Serve with camembert."] and warnings(tab).is_empty()
  expect tab.texts(css(".method + .note")) == [note]
  expect copied(tab).contains("\n2. Serve with camembert.\n{note}\n")
  tab.set_printing(true)
  expect tab.is_visible(note)
}

test "with no method there's no note on steps" {
  tab = at_recipe("1 egg", stirred_into_cake, [], method: each("", " \n"))
  expect not tab.screen().contains(note) and not copied(tab).contains(note)
}

test "the copy has everything that's needed to cook from it" {
  tab = at_cupboard("1 egg\n1 box Bisquick", stirred_into_cake, method: "Add the egg.")
  _ = own_only(tab, ["ground flaxseed"])
  tab.click("See the recipe")
  tab.click("Copy as text")
  expect tab.copied() == """
    Untitled recipe
    Rewritten to avoid egg and dairy

    Ingredients
    - 1 tbsp ground flaxseed, and 3 tbsp water (was 1 egg)
      Stir the ground flaxseed into the water, and wait 10 minutes for it to gel.
    - 1 box Bisquick
      This isn't in the ingredient table, so check its label.

    Method
    1. Add the flax egg.
    Only foods that this page knows were checked in these steps.

    What to expect
    - Lost: the lift from “1 egg”. It will rise less, and be denser.
    - Flax leaves brown flecks and a faintly nutty taste.
    - The mixture is wetter than the original, so it may spread more and take longer to cook.
    """
}

// It has two parts, a second use, something with no stand-in, and two lines that get a warning.
const long_list = """
  2 eggs
  1/2 cup butter, plus more for the pan
  1/2 cup water
  1 cup sugar
  1 box Bisquick
  2 tbsp pesto
  Sauce:
  200 ml cream
  2 cups potato, mashed with milk
  """

const long_method =
  "Beat 1 egg with 2 tbsp butter.\nAdd the pesto and 100 ml cream.\nServe with custard."

// No claim says what a view draws, so this joins the screen to the values that are proved.
test "the screen has every row, job, loss and step of the rewrite" {
  owned = each(
    List<Ingredient>(),
    [:applesauce, :oil, :rice_milk],
    [:chia, :baking_soda, :vinegar, :olive_oil, :cashews],
    Ingredient.all.list(),
  )
  answers = [
    "Baked until it rises",
    "Stirred or beaten in",
    "Melted or stirred in",
    "Melted or stirred in",
    "Baked until it rises",
    "Stirred or beaten in",
  ]
  tab = at_cupboard(long_list, answers, method: long_method)
  asked = own_only(tab, owned.map(one => one.label))
  tab.click("See the recipe")

  recipe = read_recipe(long_list)
  stock = Map.of(Ingredient.all.filter(one => asked.has(one.label)), one => (one, owned.has(one)))
  cupboard = cupboard_for(recipe, [:egg, :dairy], stock)
  parts = rewrite(recipe, answers_for(recipe, :cake), cupboard)
  all_rows = parts.flat_map(done => rows(done, cupboard.avoided))
  shown = tab.texts(css(".ingredient"))
  expect shown.size == all_rows.size
  for at, row in all_rows {
    entries = row.entries.map(entry => "{entry.amount} {entry.name}").join(" ")
    expect shown[at].starts_with(
      if row.change == :left_out { "Leave it out" } else { entries.trim() }
    )
    expect ([row.was, row.warning else ""] + row.tips).all(words => shown[at].contains(words))
  }

  replaced = parts.flat_map(done => done.replacements.filter_map(replacement => replacement))
  jobs = replaced.flat_map(
    made => made.task.jobs.map(job => "{job.label} {made.plan.swap_for(job)?.name else "lost"}")
  )
  expect tab.texts(css(".job")) == jobs
  expect tab.is_visible(
    "{jobs.count(job => not job.ends_with(" lost"))} of {jobs.size} jobs covered"
  )
  expect tab.texts(css(".loss strong")) == losses(parts, cupboard).map(loss => loss.title())
  expect tab.texts(css(".differences li")) == differences(parts)
  expect steps(tab)
    == rewrite_method(long_method, parts, cupboard.avoided).map(step => step_words(step))
}
