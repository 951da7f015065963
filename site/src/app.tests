import test_tabs { css, open_tab }
import ./screens/helpers { at_editor, copied, own_only, search_for }

with test_tabs

test "the example in README.md runs as shown" {
  tab = at_editor(
    "2 cups flour\n1/2 cup sugar\n2 tsp baking powder\n1 egg\n1 cup milk\n1/2 cup butter",
    "Beat the egg with the butter and 1 cup milk.\nStir in the rest, and bake for 20 minutes.",
  )

  tab.type("Name", "Muffins")
  tab.click("Start the interview")
  for answer in ["Baked until it rises", "Stirred or beaten in", "Melted or stirred in"] {
    tab.click(answer)
  }

  tab.click("Open the cupboard")
  expect own_only(tab, ["ground flaxseed", "oat milk", "vegetable oil"])
    == ["ground flaxseed", "soy milk", "oat milk", "dairy-free butter", "vegetable oil"]
  tab.click("See the recipe")
  expect copied(tab) == """
    Muffins
    Rewritten to avoid egg and dairy

    Ingredients
    - 2 cups flour
    - 1/2 cup sugar
    - 2 tsp baking powder
    - 1 tbsp ground flaxseed, and 3 tbsp water, and ½ tsp baking powder (was 1 egg)
      Stir the ground flaxseed into the water, and wait 10 minutes for it to gel.
      Add the extra baking powder with the flour.
    - 1 cup oat milk (was 1 cup milk)
    - ½ cup minus 1 tbsp vegetable oil (was 1/2 cup butter)

    Method
    1. Beat the flax egg with the vegetable oil and 1 cup oat milk.
    2. Stir in the rest, and bake for 20 minutes.
    Only foods that this page knows were checked in these steps.

    What to expect
    - Lost: the flavor from “1/2 cup butter”. It will taste plainer.
    - Flax leaves brown flecks and a faintly nutty taste.
    - Baking powder lifts without an egg's strength, so the top may be flatter.
    - Oat milk is slightly sweeter than milk.
    - With oil it stays moist for longer, but browns less.
    """
}

test "a recipe and a diet are kept after a reload" {
  tab = open_tab("/")
  tab.click("Soy")
  tab.click("Dairy")
  tab.click("Enter a recipe")
  tab.type("Name", "Waffles")
  tab.type("Ingredients", "2 eggs")
  tab.reload()
  expect tab.value("Ingredients") == "2 eggs"
  expect tab.texts(css("label.on")) == ["Eggs", "Soy"]
  tab.click("What Can I Use Instead")
  expect tab.texts(css(".saved strong")) == ["Waffles"]
}

test "blank recipes and samples that are opened twice don't pile up" {
  tab = open_tab("/")
  for _ in 0..2 {
    tab.click("Enter a recipe")
    tab.back()
    tab.click(css(".sample", showing: "Birthday cake"))
    tab.back()
  }

  expect tab.texts(css(".saved strong")) == ["Birthday cake"]
}

test "a new recipe has none of the corrections of one that was emptied" {
  tab = at_editor("1 cup chocolate chips", "")
  search_for(tab, "1 cup chocolate chips", "checked")
  tab.press("enter")
  tab.type("Ingredients", "")
  tab.visit("/")
  tab.click("Enter a recipe")
  tab.type("Ingredients", "1 cup chocolate chips")
  expect tab.texts(css(".avoided .text")) == ["1 cup chocolate chips"]
}

test "a removed recipe can be brought back" {
  tab = open_tab("/")
  tab.click("Sunday meatballs")
  tab.back()
  tab.click("Remove Sunday meatballs")
  expect tab.count(css(".saved")) == 0
  tab.click("Undo")
  expect tab.texts(css(".saved strong")) == ["Sunday meatballs"]
}

test "a removed recipe comes back with its corrections, though its sample is open again" {
  tab = open_tab("/")
  tab.click("Birthday cake")
  search_for(tab, "3/4 cup milk", "soy milk")
  tab.press("enter")
  tab.back()
  tab.click("Remove Birthday cake")
  tab.click(css(".sample", showing: "Birthday cake"))
  tab.back()
  tab.click("Undo")
  tab.click(css(".saved:first-child a"))
  tab.click("Your recipe")
  expect tab.texts(css(".line button")).has("soy milk")
}

test "two tabs share the recipe box, and one can remove what the other is editing" {
  (first, second) = (open_tab("/"), open_tab("/"))
  first.click("Sunday meatballs")
  second.click("Birthday cake")
  first.type("Name", "Monday meatballs")
  second.back()
  expect second.texts(css(".saved strong")) == ["Birthday cake", "Monday meatballs"]
  second.click("Remove Monday meatballs")
  expect first.has_text(css("main"), "isn't in this browser's recipe box")
}

test "an unknown address leads home" {
  tab = open_tab("/nowhere")
  tab.click("Go to your recipes")
  expect tab.is_visible("Enter a recipe")
}

test "every screen fits a phone" {
  tab = open_tab("/")
  tab.resize(360, 740)
  for step in [
    "Aunt Morag's scones",
    "Start the interview",
    "Rolled or patted, then baked",
    "Rubbed or cut in cold",
    "Stirred or beaten in",
    "Brushed on top",
    "Open the cupboard",
    "Yes, I do",
    "Your new recipe",
    "Ingredient table",
  ] {
    expect not tab.overflows_horizontally(css("html"))
    tab.click(step)
  }

  expect not tab.overflows_horizontally(css("html"))
}

test "no amount of clicking about makes the page panic" {
  set_time_limit(120s)
  tab = open_tab("/")
  tab.click(each("Birthday cake", "Sunday meatballs"))
  tab.click("Start the interview")
  tab.run_random_steps(80)
}
