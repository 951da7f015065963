// Sourdough starter, which is half wheat flour.

import test_tabs { css }
import ./helpers { at_editor, copied, entries, finish_interview, prints_as_shown, steps }

with test_tabs

const loaf = "2 cups flour\n1 cup sourdough starter\n1 cup water\n1 tsp yeast"
const method = "Mix the sourdough starter with the water.\nAdd the yeast."

test "if she avoids gluten, the starter is left out and its lift is lost" {
  tab = at_editor(loaf, method)
  tab.click("Gluten")
  finish_interview(tab, ["Kneaded and left to rise"], ["gluten-free flour blend"])
  expect entries(tab)
    == ["2 cups gluten-free flour blend", "Leave it out", "1 cup water", "1 tsp yeast"]
  lost = "Lost: the lift from “1 cup sourdough starter”. It will rise less, and be denser."
  expect tab.texts(css(".loss")) == [lost] and copied(tab).contains(lost)
  expect steps(tab)
    == ["Mix the sourdough starter (leave this out) with the water.", "Add the yeast."]
  expect prints_as_shown(tab)
}

test "for anyone else it stays, with no warning" {
  tab = at_editor(loaf, method)
  tab.visit("/recipes/1/new")
  expect tab.texts(css(".ingredient")).join("\n") == loaf and entries(tab).join("\n") == loaf
  expect steps(tab).join("\n") == method
}
