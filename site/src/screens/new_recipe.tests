import test_tabs { BrowserTab, css, open_tab }
import ../rules/helpers as rules { answers_for }
import ../rules/ingredients { Ingredient }
import ../rules/method { rewrite_method, step_words }
import ../rules/recipe { read_recipe }
import ../rules/rows { rows }
import ./helpers {
  at_cupboard, at_editor, at_recipe, copied, correct, finish_interview, own_only, search_for, steps,
  stirred_into_cake, warnings,
}

with test_tabs

// The butter holds 18 g of liquid and 92 g of fat, the eggs 76 g and 10 g, and the water 240 g.
// The 105 ml of oil holds 95 g of fat, and the flax eggs 90 g of liquid and 6 g of fat.
fn loaf() -> BrowserTab {
  tab = at_cupboard(
    "1 stick butter, melted\n2 eggs\n1 cup water\n2 cups flour",
    ["Baked until it rises", "Melted or stirred in", "Stirred or beaten in"],
    method: "Butter a tin.\nBeat the eggs into the butter.\nServe with cream.",
  )

  _ = own_only(tab, ["vegetable oil", "ground flaxseed", "baking powder"])
  tab.click("See the recipe")
  tab
}

test "the new recipe has measured replacements, and keeps the other lines as they were" {
  tab = loaf()
  expect tab.texts(css(".entry")) == [
    "½ cup minus 1 tbsp vegetable oil",
    "2 tbsp ground flaxseed",
    "¼ cup + 2 tbsp water",
    "1 tsp baking powder",
    "1 cup water",
    "2 cups flour",
  ]
  expect tab.texts(css(".was")) == ["was 1 stick butter, melted", "was 2 eggs"]
  expect tab.texts(css(".tally")) == [
    "Liquid Not adjusted Original 334 g New recipe 330 g",
    "Fat Not adjusted Original 102 g New recipe 101 g",
  ]
}

test "each job is shown as covered or lost, with the differences to expect" {
  tab = loaf()
  expect tab.is_visible("4 of 5 jobs covered")
  expect tab.texts(css(".job")) == [
    "Enriches vegetable oil",
    "Flavors lost",
    "Binds flax egg",
    "Lifts baking powder",
    "Moistens flax egg",
  ]
  expect tab.texts(css(".loss")) == [
    "Lost: the flavor from “1 stick butter, melted”. It will taste plainer. With dairy-free butter, you'd get it back.",
  ]
  expect tab.count(css(".differences li")) == 3
}

// Two eggs hold 76 g of liquid and half a cup of applesauce 107 g, so 2 tbsp of water has to go.
test "a liquid is cut back, and fat is added, when the replacement is wetter and leaner" {
  tab = at_cupboard("2 eggs\n1/2 cup warm water\n1 cup sugar", stirred_into_cake)
  _ = own_only(tab, ["applesauce", "vegetable oil"])
  tab.click("See the recipe")
  expect tab.texts(css(".is-adjusted"))
    == ["¼ cup + 2 tbsp warm water adjusted from 1/2 cup warm water"]
  expect tab.texts(css(".is-added"))
    == ["2¼ tsp vegetable oil added for balance Add it with the other wet ingredients."]
  expect tab.texts(css(".tally")) == [
    "Liquid 2 tbsp less water Original 196 g Swapped 227 g New recipe 197 g",
    "Fat 2¼ tsp vegetable oil added Original 10 g Swapped 0 g New recipe 10 g",
  ]
  expect tab.attribute(css(".is-liquid .bar:nth-of-type(1) .fill"), "style") == "width: 86%;"
}

test "a stricter diet takes a replacement out of a recipe that's already finished" {
  tab = at_cupboard("250 ml milk", ["Baked until it rises"])
  _ = own_only(tab, ["soy milk"])
  tab.click("See the recipe")
  expect tab.texts(css(".entry")) == ["250 ml soy milk"] and tab.count(css(".unfinished")) == 0
  tab.click("Your recipe")
  tab.click("Soy")
  tab.click("Your new recipe")
  expect tab.texts(css(".entry")) == ["225 ml water"]
  tab.click("Go on with the cupboard")
  expect tab.texts(css("h1")) == ["Do you have any oat milk?"]
}

test "what has no stand-in is left out, and what isn't known keeps its warning" {
  tab = at_cupboard("2 tbsp pesto\n1 sachet Sazón", ["Simmered, fried or roasted"])
  tab.click("No")
  tab.click("See the recipe")
  expect tab.texts(css(".ingredient")) == [
    "Leave it out was 2 tbsp pesto",
    "1 sachet Sazón This isn't in the ingredient table, so check its label.",
  ]
  expect tab.is_visible("0 of 1 job covered")
}

test "the method names the replacements" {
  expect loaf().texts(css(".method li")) == [
    "Grease a tin.",
    "Beat the flax egg into the vegetable oil.",
    "Serve with cream (leave this out).",
  ]
}

test "the copy has everything that's needed to cook from it" {
  tab = at_cupboard("1 egg\n1 box Bisquick", stirred_into_cake, method: "Add the egg.")
  _ = own_only(tab, ["ground flaxseed"])
  tab.click("See the recipe")
  tab.click("Copy as text")
  expect tab.copied() == """
    Untitled recipe
    Rewritten to avoid egg and dairy

    Ingredients
    - 1 tbsp ground flaxseed, and 3 tbsp water (was 1 egg)
      Stir the ground flaxseed into the water, and wait 10 minutes for it to gel.
    - 1 box Bisquick
      This isn't in the ingredient table, so check its label.

    Method
    1. Add the flax egg.
    Only foods that this page knows were checked in these steps.

    What to expect
    - Lost: the lift from “1 egg”. It will rise less, and be denser.
    - Flax leaves brown flecks and a faintly nutty taste.
    - The mixture is wetter than the original, so it may spread more and take longer to cook.
    """
}

test "a glaze says what it's for, and stays out of the balance" {
  tab = at_cupboard("1 egg, to glaze\n1 cup water", ["Kneaded and left to rise", "Brushed on top"])
  _ = own_only(tab, ["soy milk"])
  tab.click("See the recipe")
  expect tab.texts(css(".entry")) == ["3 tbsp + 1 tsp soy milk", "1 cup water"]
  expect tab.texts(css(".tip")) == ["This is for brushing on top."]
    and tab.count(css(".tally")) == 0
}

test "a step that uses the whole of a line gives the list's amount" {
  tab = at_recipe(
    "4 eggs\n1 cup sugar\n2 cups flour\n1 tsp baking powder",
    stirred_into_cake,
    ["ripe banana"],
    method: "Add 4 eggs. Bake for 40 minutes.",
  )

  expect steps(tab) == ["Add 1 cup ripe banana. Bake for 40 minutes."]
}

test "steps that divide a line divide its replacement in the same way" {
  tab = at_recipe(
    "8 oz macaroni\n3 cups shredded cheddar",
    ["Simmered, fried or roasted", "Cooked until it melts"],
    ["nutritional yeast"],
    method: "Boil 8 oz macaroni.\nStir in 2 cups of the cheese.\nTop with the remaining 1 cup cheese.",
  )

  expect steps(tab) == [
    "Boil 8 oz macaroni.",
    "Stir in ⅔ cup of the nutritional yeast.",
    "Top with the remaining ⅓ cup nutritional yeast.",
  ]
}

test "a step follows a cut for balance, unless it asks for more than the line has" {
  tab = at_recipe(
    "2 eggs\n1/2 cup warm water\n1 cup sugar",
    stirred_into_cake,
    ["applesauce", "vegetable oil"],
    method: "Beat the eggs with 1/2 cup warm water.\nStand the tin in 4 cups water.",
  )

  expect steps(tab) == [
    "Beat the applesauce with ¼ cup + 2 tbsp warm water.",
    "Stand the tin in 4 cups water (check the list).",
  ]
}

test "a mixture says what it stands for, and a metric recipe's steps stay metric" {
  tab = at_recipe(
    "2 eggs\n200 g butter\n300 g flour",
    ["Baked flat or dense", "Stirred or beaten in", "Melted or stirred in"],
    ["ground flaxseed", "vegetable oil"],
    method: "Add 2 eggs.\nStir in 80 g butter.",
  )

  expect tab.texts(css(".entry")).has("185 ml vegetable oil")
  expect steps(tab) == ["Add the flax egg (in place of 2 eggs).", "Stir in 75 ml vegetable oil."]
}

test "a line's second use is asked about, and its job is lost if nothing does it" {
  tab = at_recipe(
    "2 cups flour\n1 tbsp baking powder\n3/4 cup milk, plus 2 tbsp for brushing",
    ["Rolled or patted, then baked", "Stirred or beaten in", "Brushed on top"],
    [],
  )

  expect tab.texts(css(".entry"))
    == ["2 cups flour", "1 tbsp baking powder", "⅔ cup water", "Leave it out"]
  expect tab.texts(css(".loss strong")) == [
    "Lost: the richness from “3/4 cup milk”.",
    "Lost: the browning from “2 tbsp milk for brushing”.",
  ]
  expect tab.is_visible("1 of 3 jobs covered")
}

test "more for the pan gets a replacement of its own" {
  tab = at_recipe(
    "2 cups flour\n1 cup sugar\n1/2 cup butter (plus more for the pan)",
    ["Baked until it rises", "Melted or stirred in", "Used to grease the pan"],
    ["vegetable oil"],
  )

  expect tab.texts(css(".ingredient"))[2..] == [
    "½ cup minus 1 tbsp vegetable oil was 1/2 cup butter",
    "vegetable oil, as needed was more butter for the pan This is for the pan.",
    "1 tbsp + 1 tsp water added for balance Add it with the other wet ingredients.",
  ]
  expect tab.texts(css(".job"))
    == ["Enriches vegetable oil", "Flavors lost", "Stops sticking vegetable oil"]
  expect tab.is_visible("2 of 3 jobs covered")
  tab.click("Copy as text")
  expect tab.copied()?.contains("- vegetable oil, as needed (was more butter for the pan)") == true
}

test "the first use of a kept line counts in the balance" {
  tab = at_cupboard(
    "2 eggs\n1/2 cup milk, plus more for brushing\n1 cup sugar\n2 cups flour",
    stirred_into_cake + ["Brushed on top"],
  )
  tab.click("Your recipe")
  tab.click("Dairy")
  tab.click("What you have")
  _ = own_only(tab, ["applesauce", "vegetable oil"])
  tab.click("See the recipe")
  expect tab.texts(css(".is-adjusted")) == ["⅓ cup milk adjusted from 1/2 cup milk"]
  expect tab.texts(css(".is-kept")) == ["more milk for brushing", "1 cup sugar", "2 cups flour"]
  expect tab.texts(css(".differences li")) == ["Applesauce makes it softer and a little sweeter."]
}

test "cream and butter are verbs on a card that leaves out the word the" {
  tab = at_recipe(
    "1 cup shortening\n1 cup sugar\n2 tbsp butter\n2 cups flour",
    ["Baked flat or dense", "Melted or stirred in"],
    ["vegetable oil"],
    method: "Cream shortening and sugar.\nButter 2 loaf pans.\nButter baking dish.\nServe with cream.",
  )

  expect steps(tab) == [
    "Beat shortening and sugar.",
    "Grease 2 loaf pans.",
    "Grease baking dish.",
    "Serve with cream (leave this out).",
  ]
}

// It has two parts, a second use, something with no stand-in, and two lines that get a warning.
const long_list = """
  2 eggs
  1/2 cup butter, plus more for the pan
  1/2 cup water
  1 cup sugar
  1 box Bisquick
  2 tbsp pesto
  Sauce:
  200 ml cream
  2 cups potato, mashed with milk
  """

const long_method =
  "Beat 1 egg with 2 tbsp butter.\nAdd the pesto and 100 ml cream.\nServe with custard."

// No claim says what a view draws, so this joins the screen to the values that are proved.
test "the screen has every row, job, loss and step of the rewrite" {
  owned = each(
    List<Ingredient>(),
    [:applesauce, :oil, :rice_milk],
    [:chia, :baking_soda, :vinegar, :olive_oil, :cashews],
    Ingredient.all.list(),
  )
  answers = [
    "Baked until it rises",
    "Stirred or beaten in",
    "Melted or stirred in",
    "Melted or stirred in",
    "Baked until it rises",
    "Stirred or beaten in",
  ]
  tab = at_cupboard(long_list, answers, method: long_method)
  asked = own_only(tab, owned.map(one => one.label))
  tab.click("See the recipe")

  recipe = read_recipe(long_list)
  stock = Map.of(Ingredient.all.filter(one => asked.has(one.label)), one => (one, owned.has(one)))
  cupboard = cupboard_for(recipe, [:egg, :dairy], stock)
  parts = rewrite(recipe, answers_for(recipe, :cake), cupboard)
  all_rows = parts.flat_map(done => rows(done, cupboard.avoided))
  shown = tab.texts(css(".ingredient"))
  expect shown.size == all_rows.size
  for at, row in all_rows {
    entries = row.entries.map(entry => "{entry.amount} {entry.name}").join(" ")
    expect shown[at].starts_with(
      if row.change == :left_out { "Leave it out" } else { entries.trim() }
    )
    expect ([row.was, row.warning else ""] + row.tips).all(words => shown[at].contains(words))
  }

  replaced = parts.flat_map(done => done.replacements.filter_map(replacement => replacement))
  jobs = replaced.flat_map(
    made => made.task.jobs.map(job => "{job.label} {made.plan.swap_for(job)?.name else "lost"}")
  )
  expect tab.texts(css(".job")) == jobs
  expect tab.is_visible(
    "{jobs.count(job => not job.ends_with(" lost"))} of {jobs.size} jobs covered"
  )
  expect tab.texts(css(".loss strong")) == losses(parts, cupboard).map(loss => loss.title())
  expect tab.texts(css(".differences li")) == differences(parts)
  expect steps(tab)
    == rewrite_method(long_method, parts, cupboard.avoided).map(step => step_words(step))
}

test "a staple that she has run out of isn't used, though the recipe has it" {
  tab = at_recipe(
    "1/2 cup butter\n1 tbsp oil",
    ["Baked until it rises", "Melted or stirred in"],
    [],
  )
  expect tab.texts(css(".is-replaced .entry")) == ["½ cup minus 1 tbsp vegetable oil"]
  tab.click("What you have")
  tab.click("I have vegetable oil")
  expect not own_only(tab, []).has("vegetable oil")
  tab.click("See the recipe")
  expect tab.texts(css(".is-left_out")) == ["Leave it out was 1/2 cup butter"]
}

test "a step's milk is her almond milk, and its amount follows the list" {
  tab = at_recipe(
    "2 eggs\n1 cup almond milk\n2 cups flour",
    stirred_into_cake,
    ["ground flaxseed"],
    method: "Whisk the eggs and milk.\nAdd 1 cup milk.\nAdd 1/2 cup of the milk.",
  )

  expect tab.texts(css(".is-adjusted .entry")) == ["1 cup minus 1 tbsp almond milk"]
  expect steps(tab) == [
    "Whisk the flax egg and almond milk.",
    "Add 1 cup minus 1 tbsp almond milk.",
    "Add ½ cup of the almond milk.",
  ]
}

test "a safe form is named as it is on her line, and butter is still a verb" {
  tab = at_recipe(
    "1 egg\n1/2 cup vegan butter, softened\n1 cup dairy-free chocolate chips\n2 cups flour",
    ["Baked flat or dense", "Stirred or beaten in"],
    ["ground flaxseed"],
    method: "Melt the butter.\nFold in the chocolate chips.\nButter the pan.",
  )

  expect steps(tab)
    == ["Melt the vegan butter.", "Fold in the dairy-free chocolate chips.", "Grease the pan."]
}

test "gluten-free flour is a form of flour, and coconut milk of milk" {
  tab = at_editor(
    "1 egg\n2 cups gluten-free flour\n1 can (400 ml) coconut milk",
    "Sift the flour.\nAdd the milk.",
  )

  tab.click("Gluten")
  finish_interview(tab, stirred_into_cake, ["ground flaxseed"])
  expect steps(tab) == ["Sift the gluten-free flour.", "Add the coconut milk."]
}

test "a corrected line gives its ingredient's name, and a food with no safe form is struck out" {
  tab = at_editor(
    "1 egg\n2 cups flour\n1 cup plant milk\n1 tsp cream of tartar\n1/2 cup shortening",
    "Add the milk.\nServe with cream, butter or buttermilk.",
  )

  correct(tab, "1 cup plant milk", :oat_milk)
  finish_interview(tab, stirred_into_cake, ["ground flaxseed"])
  expect steps(tab) == [
    "Add the oat milk.",
    "Serve with cream (leave this out), butter (leave this out) or buttermilk (leave this out).",
  ]
}

test "a step doesn't guess between two safe milks" {
  tab = at_recipe(
    "1 egg\n1 cup oat milk\n1 cup soy milk\n2 cups flour",
    stirred_into_cake,
    ["ground flaxseed"],
    method: "Add the milk.",
  )

  expect steps(tab) == ["Add the milk (check the list)."]
}

test "a line whose label she has checked keeps its words and its amount in a step" {
  tab = at_editor(
    "1 egg\n2 cups flour\n1/2 cup margarine\n1/4 cup butter\n1 cup chocolate chips",
    "Melt the margarine and butter.\nFold in 1 cup chocolate chips.",
  )

  correct(tab, "1/2 cup margarine", :checked)
  correct(tab, "1 cup chocolate chips", :checked)
  finish_interview(
    tab,
    ["Baked flat or dense", "Stirred or beaten in", "Melted or stirred in"],
    ["ground flaxseed", "vegetable oil"],
  )

  expect steps(tab) == [
    "Melt the margarine (the one you checked) and vegetable oil.",
    "Fold in 1 cup chocolate chips (the one you checked).",
  ]
}

test "a checked cheese is known by its variety, but plain cheese may be the replaced one" {
  tab = at_editor(
    "2 cups flour\n1 cup cheddar\n1/4 cup parmesan",
    "Add the cheddar and parmesan.\nTop with the cheese.",
  )

  correct(tab, "1 cup cheddar", :checked)
  finish_interview(tab, ["Baked until it rises"], ["nutritional yeast"])
  expect steps(tab) == [
    "Add the cheddar (the one you checked) and nutritional yeast.",
    "Top with the nutritional yeast.",
  ]
}

test "milk for brushing or glazing a cake is asked about, and is a glaze" {
  purpose = each("for brushing", "to glaze", "for glazing")
  tab = at_editor("2 cups flour\n1 tbsp baking powder\n3/4 cup milk, plus 2 tbsp {purpose}", "")
  tab.click("Start the interview")
  tab.click("Baked until it rises")
  expect tab.texts(css(".eyebrow")) == ["2 tbsp milk {purpose}"]
  tab.click("Brushed on top")
  tab.click("Open the cupboard")
  _ = own_only(tab, [])
  tab.click("See the recipe")
  expect tab.texts(css(".entry"))
    == ["2 cups flour", "1 tbsp baking powder", "⅔ cup water", "Leave it out"]
  lost: List<Text> = [
    "Lost: the richness from “3/4 cup milk”.",
    "Lost: the browning from “2 tbsp milk {purpose}”.",
  ]
  expect tab.texts(css(".loss strong")) == lost

  text = copied(tab)
  expect text.contains("- ⅔ cup water (was 3/4 cup milk)\n- Leave out: 2 tbsp milk {purpose}")
  expect lost.all(words => text.contains(words))
}

test "milk for the glaze isn't asked about, since that's often an icing" {
  tab = at_editor("2 cups flour\n1 tbsp baking powder\n3/4 cup milk\n2 tbsp milk for the glaze", "")
  tab.click("Start the interview")
  tab.click("Baked until it rises")
  expect tab.is_visible("Open the cupboard") and not tab.is_visible("Brushed on top")
}

test "a line that she has typed margarine for is replaced" {
  tab = at_editor("100 g Stork\n200 g flour", "")
  search_for(tab, "100 g Stork", "margarine")
  tab.press("enter")
  expect tab.texts(css(".line button")) == ["margarine", "flour"]
  expect tab.texts(css(".why")) == ["Often has dairy (whey)."]
  finish_interview(tab, ["Baked until it rises", "Melted or stirred in"], ["vegetable oil"])
  expect tab.texts(css(".is-replaced")) == ["90 ml vegetable oil was 100 g Stork"]
  text = copied(tab)
  expect text.contains("- 90 ml vegetable oil (was 100 g Stork)\n- 200 g flour\n")
  expect not text.contains("You've said") and not tab.screen().contains("You've said")
}

const said_soy_milk = "You've said that this is soy milk."

test "an adjusted line says what she has corrected it to" {
  tab = at_editor("2 eggs\n1 cup milk\n2 cups flour", "")
  correct(tab, "1 cup milk", :soy_milk)
  finish_interview(tab, stirred_into_cake, ["ground flaxseed"])
  expect tab.texts(css(".is-adjusted"))
    == ["1 cup minus 1 tbsp milk adjusted from 1 cup milk {said_soy_milk}"]
  expect tab.texts(css(".is-kept")) == ["2 cups flour"]
  expect copied(tab)
    .contains("- 1 cup minus 1 tbsp milk (was 1 cup milk)\n  {said_soy_milk}\n- 2 cups flour\n\n")
  tab.set_printing(true)
  expect tab.is_visible(said_soy_milk) and not tab.is_visible("Print")
}

test "both uses of a corrected line say so, and a checked line has only its own note" {
  tab = at_editor(
    "1 egg\n1 cup milk, plus more for brushing\n1 cup chocolate chips\n200 g flour",
    "",
  )

  correct(tab, "1 cup milk", :soy_milk)
  correct(tab, "1 cup chocolate chips", :checked)
  finish_interview(tab, stirred_into_cake, ["ground flaxseed"])
  only_you = "Only you have checked this, so look again if your diet changes."
  expect tab.texts(css(".is-kept")) == [
    "1 cup milk {said_soy_milk}",
    "more milk for brushing {said_soy_milk}",
    "1 cup chocolate chips {only_you}",
    "200 g flour",
  ]
  expect copied(tab).contains("""
    - 1 cup milk
      {said_soy_milk}
    - more milk for brushing
      {said_soy_milk}
    - 1 cup chocolate chips
      {only_you}
    - 200 g flour
    """)
}

const saved_with_correction = `{"avoided":["egg","dairy"],"stock":[],"next_id":2,"cards":[{"id":1,"title":"","ingredients":"1 cup milk","method":"","corrections":{"/1 cup milk/1":"soy_milk"},"answers":{"dishes":{},"handlings":{}}}]}`

test "a correction that was saved earlier gets its note" {
  tab = open_tab("/")
  tab.store(:local, "kitchen", saved_with_correction)
  tab.visit("/recipes/1/new")
  expect tab.texts(css(".ingredient")) == ["1 cup milk {said_soy_milk}"]
}

test "a line that's replaced says so if a word of its name isn't known" {
  tab = at_recipe("1 tsp cream of tarter\n1 cup sugar", stirred_into_cake, ["canned coconut milk"])
  doubt = "The table doesn't know “tarter”, so check that this line really is cream."
  expect tab.texts(css(".is-replaced .caution")) == [doubt] and copied(tab).contains(doubt)
}

test "a replaced line says so if it has an amount that the replacement leaves out" {
  tab = at_recipe("2 eggs (100 g) plus 1 yolk", stirred_into_cake, ["ground flaxseed"])
  expect tab.texts(css(".caution")) == [
    "The replacement doesn't count “1 yolk”. If that's more to go in, give it a line of its own.",
  ]
}

test "an adjusted line has one amount, and keeps its temperature" {
  (line, shown) = each(
    ("1 cup warm water (110°F)", "¾ cup + 2 tbsp warm water (110°F)"),
    ("1 cup water, 240 ml", "1 cup water, 240 ml"),
  )

  tab = at_recipe("4 eggs\n{line}", stirred_into_cake, ["ground flaxseed"])
  expect tab.texts(css(".entry")).last() == shown
}

test "cream that a cake is served with doesn't change the cake" {
  tab = at_recipe(
    "1/2 cup oil\n1 cup water\n2 cups flour\n1 cup cream, to serve",
    stirred_into_cake,
    ["canned coconut milk"],
  )

  expect tab.texts(css(".entry"))
    == ["1/2 cup oil", "1 cup water", "2 cups flour", "1 cup canned coconut milk"]
  expect tab.texts(css(".tip")) == ["This isn't part of the mixture. Shake the can well."]
  expect tab.count(css(".tally")) == 0
}

test "a step doesn't go on asking for a brand that she has said is margarine" {
  tab = at_editor("100 g Stork\n200 g flour", "Melt 100 g Stork.\nAdd the flour.")
  correct(tab, "100 g Stork", :margarine)
  finish_interview(tab, ["Baked until it rises", "Melted or stirred in"], ["vegetable oil"])
  expect steps(tab) == ["Melt 100 g Stork (check the list).", "Add the flour."]
}

fn doubt_about(words: Str) -> Text { "The table doesn't know “{words}”, so check its label." }

test "an unknown word in a remark gets a warning, and an ordinary remark doesn't" {
  list = """
    2 cups stock (contains dairy)
    2 cups broccoli, in béchamel
    2 chicken breasts, breaded
    1 cup raisins (or Smarties)
    1 onion, peeled and cut into rings
    2 cups flour, sifted twice
    1 can tomatoes, drained and rinsed
    1 carrot, scrubbed and halved lengthwise
    1 cup sugar, divided
    Salt, to taste
    Oil, for frying
    1 cup water (110°F)
    """
  tab = at_recipe("1 egg\n{list}", ["Cooked as an egg dish", "Cooked by itself"], [])
  expect tab.texts(css(".is-kept .entry")).join("\n") == list
  expect warnings(tab)
    == ["dairy", "béchamel", "breaded", "Smarties"].map(word => doubt_about(word))
}

test "a line with an unknown word in a remark is still adjusted" {
  tab = at_recipe("2 eggs\n1/2 cup water, from Buxton\n1 cup sugar", stirred_into_cake, [
    "applesauce", "vegetable oil",
  ])

  expect tab.texts(css(".is-adjusted .entry")) == ["¼ cup + 2 tbsp water, from Buxton"]
  expect warnings(tab) == [doubt_about("Buxton")]
}

const note = "Only foods that this page knows were checked in these steps."

test "a method ends with a note that isn't a step, on the screen, in the copy and in print" {
  tab = at_recipe("1 egg", stirred_into_cake, [], method: "Bake.\nServe with camembert.")
  expect steps(tab) == ["Bake.", "Serve with camembert."] and warnings(tab).is_empty()
  expect tab.texts(css(".method + .note")) == [note]
  expect copied(tab).contains("\n2. Serve with camembert.\n{note}\n")
  tab.set_printing(true)
  expect tab.is_visible(note)
}

test "with no method there's no note on steps" {
  tab = at_recipe("1 egg", stirred_into_cake, [], method: each("", " \n"))
  expect not tab.screen().contains(note) and not copied(tab).contains(note)
}

const names_milk =
  "This line also names milk. Leave that out, or give it a line of its own to have it replaced."

test "a correction keeps the warning on a food that a remark names, unless it's a check" {
  (mash, pasta) = ("2 cups potato, mashed with milk", "8 oz egg-free pasta")
  only_you = "Only you have checked this, so look again if your diet changes."
  cases: List<(Text, Ingredient, List<Text>)> = [
    (mash, :vegetables, ["You've said that this is vegetables.", names_milk]),
    (mash, :checked, [only_you]),
    (pasta, :pasta, ["You've said that this is dried pasta."]),
  ]

  (line, meant, notes) = each(cases)
  tab = at_editor(line, "")
  correct(tab, line, meant)
  tab.visit("/recipes/1/new")
  expect tab.texts(css(".ingredient small")) == notes
  expect copied(tab).ends_with("- {line}\n  {notes.join("\n  ")}")
}

test "fish sticks and coconut milk powder get a warning, and other sticks and powders don't" {
  list =
    "8 fish sticks\n8 crab sticks\n2 tbsp coconut milk powder\n2 carrot sticks\n2 tbsp cocoa powder"
  tab = at_editor(list, "")
  tab.visit("/recipes/1/new")
  expect tab.texts(css(".is-kept .entry")).join("\n") == list
  expect warnings(tab) == ["sticks", "sticks", "powder"].map(word => doubt_about(word))
}

test "an amount in brackets after a name is its share of the list's, or is marked as old" {
  tab = at_recipe(
    "8 oz macaroni\n3 cups shredded cheddar\n1 cup milk",
    ["Simmered, fried or roasted", "Cooked until it melts"],
    ["nutritional yeast", "soy milk"],
    method: "Add the cheese (2 cups).\nAdd the cheese (4 cups).\nAdd the milk (110°F).",
  )

  expect steps(tab) == [
    "Add the nutritional yeast (⅔ cup).",
    "Add the nutritional yeast (in place of 4 cups cheese).",
    "Add the soy milk (110°F).",
  ]
}

test "an amount in brackets follows a cut for balance" {
  tab = at_recipe(
    "2 eggs\n1/2 cup water, from Buxton\n1 cup sugar",
    stirred_into_cake,
    ["applesauce", "vegetable oil"],
    method: "Add the water (1/2 cup).",
  )

  expect steps(tab) == ["Add the water (¼ cup + 2 tbsp)."]
}

// The eggs and the cream are both stirred in.
fn custard(eggs: Str, cream: Str) -> BrowserTab {
  at_recipe(
    "{eggs}\n1 cup sugar\n1 cup {cream}",
    ["Cooked gently until it sets", "Stirred or beaten in", "Stirred or beaten in"],
    ["cornstarch", "vegetable oil", "soy milk"],
  )
}

test "eggs that are yolks only are replaced as yolks" {
  tab = custard("3 eggs, yolks only", "half-and-half")
  expect tab.texts(css(".is-replaced:first-child .entry"))
    == ["1 tbsp cornstarch", "2 tbsp water", "1½ tsp vegetable oil"]
  expect warnings(tab).is_empty()
}

test "the second half of half and half isn't a further amount" {
  expect warnings(custard("3 eggs, yolks only", each("half and half", "half & half"))).is_empty()
}

test "pasta and cheese that were weighed come in grams, in a recipe that uses cups" {
  tab = at_recipe(
    "1 lb fettuccine\n1 cup peas\n1 cup carrots\n1 cup onion\n8 oz cheddar\n1 cup mozzarella",
    ["Simmered, fried or roasted", "Cooked until it melts", "Cooked until it melts"],
    ["dried pasta", "dairy-free cheese"],
    method: "Boil 1 lb fettuccine.",
  )

  expect tab.texts(css(".is-replaced .entry"))
    == ["455 g dried pasta", "225 g dairy-free cheese", "1 cup dairy-free cheese"]
  expect copied(tab).contains("- 455 g dried pasta (was 1 lb fettuccine)")
  expect steps(tab) == ["Boil 455 g dried pasta."]
}

fn crust_steps(method: Str) -> List<Text> {
  answers: List<Str> = ["Not cooked at all", "Melted or stirred in"]
  steps(
    at_recipe(
      "1 cup graham crackers\n2 tbsp butter",
      answers,
      ["dairy-free butter"],
      method: method,
    )
  )
}

test "the cake isn't left out with the graham crackers" {
  expect crust_steps("Crush the graham crackers.\nChill the cake.")
    == ["Crush the graham crackers (leave this out).", "Chill the cake."]
}

test "a butter knife is no butter" {
  expect crust_steps("Butter pan.\nRun a butter knife around it.")
    == ["Grease pan.", "Run a butter knife around it."]
}
