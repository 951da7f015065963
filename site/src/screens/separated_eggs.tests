// Eggs that are separated, whose yolks and whites do different jobs.

import test_tabs { BrowserTab, css, open_tab }
import ./helpers { at_editor, copied, entries, own_only, prints_as_shown, steps }

with test_tabs

const filling = "1 cup sugar\n1 1/2 cups water\n1/2 cup lemon juice"
const method = "Stir in the yolks and cook until thick.\nBeat the whites until stiff."

fn lemon_pie(eggs: Str, owned: [Str]) -> BrowserTab {
  tab = at_editor("{filling}\n{eggs}", method)
  tab.click("Start the interview")
  tab.click("Cooked gently until it sets")
  expect tab.texts(css("h1")) == ["What do you do with the egg yolk?"]
  tab.click("Stirred or beaten in")
  expect tab.texts(css("h1")) == ["What do you do with the egg white?"]
  tab.click("Whipped until it holds peaks")
  tab.click("Open the cupboard")
  _ = own_only(tab, owned)
  tab.click("See the recipe")
  tab
}

test "the yolks and the whites each have their own question and replacement" {
  eggs = each("3 eggs, separated", "3 large eggs (separated)")
  tab = lemon_pie(eggs, ["cornstarch", "liquid from canned chickpeas", "vegetable oil"])
  expect entries(tab)[3..] == [
    "1 tbsp cornstarch",
    "2 tbsp water",
    "1 tbsp vegetable oil",
    "¼ cup + 2 tbsp liquid from canned chickpeas",
  ]
  expect steps(tab) == [
    "Stir in the cornstarch slurry and cook until thick.",
    "Beat the chickpea liquid until stiff.",
  ]
  expect tab.is_visible("3 of 3 jobs covered") and prints_as_shown(tab)
}

test "with nothing to whip, the whites are left out and their foam is lost" {
  tab = lemon_pie("3 eggs, separated", ["cornstarch", "vegetable oil"])
  expect entries(tab).last() == "Leave it out"
  lost = "Lost: the foam from “3 egg whites”."
  expect tab.texts(css(".loss strong")) == [lost] and copied(tab).contains(lost)
  expect steps(tab)[1] == "Beat the whites (leave this out) until stiff."
}

// This was saved when separated eggs were one line.
const saved_whole = `{"avoided":["egg","dairy"],"stock":[["soy_milk",true]],"next_id":2,"cards":[{"id":1,"title":"Pie","ingredients":"1 cup Carnation\n3 duck eggs, separated","method":"","corrections":{"/1 cup Carnation/1":"cream"#},"answers":{"dishes":{"":"custard"},"handlings":{"/1 cup Carnation/1":"stirred","/3 duck eggs, separated/1":"whipped"}},"labels":{}}]}`

fn reopened(eggs_are: Str?) -> BrowserTab {
  correction = if eggs_are is some(name) { ",\"/3 duck eggs, separated/1\":\"{name}\"" } else { "" }
  tab = open_tab("/")
  tab.store(:local, "kitchen", saved_whole.replace("#", correction))
  tab.visit("/recipes/1/cooking")
  tab
}

test "a recipe that was saved earlier asks again about its eggs, and nothing else" {
  is_corrected = each(false, true)
  tab = reopened(if is_corrected { "egg" } else { none })
  tab.click("Stirred or beaten in")
  tab.click("Whipped until it holds peaks")
  tab.click("Open the cupboard")
  tab.visit("/recipes/1/new")
  expect tab.texts(css(".was del")) == ["1 cup Carnation", "3 duck egg yolks", "3 duck egg whites"]
  expect copied(tab).contains("doesn't know “duck”") != is_corrected
}

test "eggs that she had corrected to something else stay that, until she undoes it" {
  tab = reopened("checked")
  tab.visit("/recipes/1/new")
  expect entries(tab).has("3 duck eggs, separated")
  tab.click("Your recipe")
  tab.click("Change how “3 duck eggs, separated” is read")
  tab.click("Undo my correction")
  expect tab.texts(css(".line button")) == ["cream", "egg yolk", "egg white"]
}
