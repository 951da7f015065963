// Eggs that are separated, whose yolks and whites do different jobs.

import test_tabs { BrowserTab, css }
import ./helpers { at_editor, copied, entries, own_only, prints_as_shown, steps }

with test_tabs

const filling = "1 cup sugar\n1 1/2 cups water\n1/2 cup lemon juice"
const method = "Stir in the yolks and cook until thick.\nBeat the whites until stiff."

fn lemon_pie(eggs: Str, owned: [Str]) -> BrowserTab {
  tab = at_editor("{filling}\n{eggs}", method)
  tab.click("Start the interview")
  tab.click("Cooked gently until it sets")
  expect tab.texts(css("h1")) == ["What do you do with the egg yolk?"]
  tab.click("Stirred or beaten in")
  expect tab.texts(css("h1")) == ["What do you do with the egg white?"]
  tab.click("Whipped until it holds peaks")
  tab.click("Open the cupboard")
  _ = own_only(tab, owned)
  tab.click("See the recipe")
  tab
}

test "the yolks and the whites each have their own question and replacement" {
  eggs = each("3 eggs, separated", "3 large eggs (separated)")
  tab = lemon_pie(eggs, ["cornstarch", "liquid from canned chickpeas", "vegetable oil"])
  expect entries(tab)[3..] == [
    "1 tbsp cornstarch",
    "2 tbsp water",
    "1 tbsp vegetable oil",
    "¼ cup + 2 tbsp liquid from canned chickpeas",
  ]
  expect steps(tab) == [
    "Stir in the cornstarch slurry and cook until thick.",
    "Beat the chickpea liquid until stiff.",
  ]
  expect tab.is_visible("3 of 3 jobs covered") and prints_as_shown(tab)
}

test "with nothing to whip, the whites are left out and their foam is lost" {
  tab = lemon_pie("3 eggs, separated", ["cornstarch", "vegetable oil"])
  expect entries(tab).last() == "Leave it out"
  lost = "Lost: the foam from “3 egg whites”."
  expect tab.texts(css(".loss strong")) == [lost] and copied(tab).contains(lost)
  expect steps(tab)[1] == "Beat the whites (leave this out) until stiff."
}
