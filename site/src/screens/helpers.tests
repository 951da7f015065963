import test_tabs { BrowserTab, css, open_tab }
import ../rules/ingredients { Ingredient }

// Enters a recipe, and stays in the editor.
pub fn at_editor(ingredients: Str, method: Str) -> BrowserTab {
  tab = open_tab("/")
  tab.click("Enter a recipe")
  tab.type("Ingredients", ingredients)
  tab.type("Method, if you'd like it rewritten too", method)
  tab
}

pub const search_field = "Search the ingredient table"

// Opens a line's correction box, and types in it.
pub fn search_for(tab: BrowserTab, line: Str, typed: Str) {
  tab.click("Change how “{line}” is read")
  tab.type(search_field, typed)
}

pub fn correct(tab: BrowserTab, line: Str, ingredient: Ingredient) {
  search_for(tab, line, ingredient.label)
  tab.click(css("[role=option]", text: ingredient.label))
}

fn say_how_cooked(tab: BrowserTab, answers: [Str]) {
  tab.click("Start the interview")
  for answer in answers { tab.click(answer) }
  tab.click("Open the cupboard")
}

// Enters a recipe and says how it's cooked, which leads to the cupboard.
pub fn at_cupboard(ingredients: Str, answers: [Str], method: Str = "") -> BrowserTab {
  tab = at_editor(ingredients, method)
  say_how_cooked(tab, answers)
  tab
}

// Answers every question about the cupboard, and returns what was asked for. A label goes by its
// line, in quotes.
pub fn own_only(tab: BrowserTab, owned: [Str]) -> List<Text> {
  var asked = List<Text>()
  while tab.is_visible("Yes, I do") {
    item = tab.texts(css(".eyebrow")).first()
      else "{tab.texts(css("h1"))[0].trim_prefix("Do you have any ").trim_suffix("?")}"
    tab.click(if owned.has(item) { "Yes, I do" } else { "No" })
    asked.push(item)
  }

  asked
}

pub const stirred_into_cake: List<Str> = ["Baked until it rises", "Stirred or beaten in"]

// Goes from the editor through the whole interview, and ends on the new recipe.
pub fn finish_interview(tab: BrowserTab, answers: [Str], owned: [Str]) {
  say_how_cooked(tab, answers)
  _ = own_only(tab, owned)
  tab.click("See the recipe")
}

pub fn at_recipe(ingredients: Str, answers: [Str], owned: [Str], method: Str = "") -> BrowserTab {
  tab = at_editor(ingredients, method)
  finish_interview(tab, answers, owned)
  tab
}

// The steps on the screen, which the copied text has to have too.
pub fn steps(tab: BrowserTab) -> List<Text> {
  shown = tab.texts(css(".method li"))
  tab.click("Copy as text")
  for at, step in shown {
    expect tab.copied()?.contains("\n{at + 1}. {step}\n") == true
  }

  shown
}

pub fn copied(tab: BrowserTab) -> Text {
  tab.click("Copy as text")
  tab.copied() else panic("nothing was copied")
}

// The new list on the screen, which the copied text has to have too.
pub fn entries(tab: BrowserTab) -> List<Text> {
  (shown, text) = (tab.texts(css(".entry")), copied(tab))
  for entry in shown {
    expect text.contains(if entry == "Leave it out" { "\n- Leave out: " } else { " {entry}" })
  }

  shown
}

// The warnings on the screen, which the copied text has to have too.
pub fn warnings(tab: BrowserTab) -> List<Text> {
  shown = tab.texts(css(".caution"))
  text = copied(tab)
  expect shown.all(words => text.contains("\n  {words}"))
  shown
}

pub fn prints_as_shown(tab: BrowserTab) -> Bool {
  recipe = css(".ingredient, .method li, .loss, .differences li")
  shown = tab.texts(recipe)
  tab.set_printing(true)
  printed = tab.texts(recipe)
  tab.set_printing(false)
  printed == shown
}
