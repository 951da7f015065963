import test_tabs { BrowserTab, css, open_tab }

// Enters a recipe and says how it's cooked, which leads to the cupboard.
pub fn at_cupboard(ingredients: Str, answers: [Str], method: Str = "") -> BrowserTab {
  tab = open_tab("/")
  tab.click("Enter a recipe")
  tab.type("Ingredients", ingredients)
  tab.type("Method, if you'd like it rewritten too", method)
  tab.click("Start the interview")
  for answer in answers { tab.click(answer) }
  tab.click("Open the cupboard")
  tab
}

// Answers every question about the cupboard, and returns what was asked for.
pub fn own_only(tab: BrowserTab, owned: [Str]) -> List<Text> {
  var asked = List<Text>()
  while tab.is_visible("Yes, I do") {
    item = "{tab.texts(css("h1"))[0].trim_prefix("Do you have any ").trim_suffix("?")}"
    tab.click(if owned.has(item) { "Yes, I do" } else { "No" })
    asked.push(item)
  }

  asked
}

pub const stirred_into_cake: List<Str> = ["Baked until it rises", "Stirred or beaten in"]

// Goes through the whole interview, and ends on the new recipe.
pub fn at_recipe(ingredients: Str, answers: [Str], owned: [Str], method: Str = "") -> BrowserTab {
  tab = at_cupboard(ingredients, answers, method: method)
  _ = own_only(tab, owned)
  tab.click("See the recipe")
  tab
}
