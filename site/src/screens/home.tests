import test_tabs { css, open_tab }
import ./helpers { at_cupboard, own_only }

with test_tabs

test "the examples follow the diet" {
  tab = open_tab("/")
  expect tab.texts(css(".example p")) == [
    "1 tbsp ground flaxseed, 3 tbsp water, ½ tsp baking powder",
    "1 tbsp cornstarch, 2 tbsp water, 1½ tsp vegetable oil",
    "3 tbsp + 1 tsp soy milk",
  ]
  tab.click("Soy")
  expect tab.texts(css(".example p"))[2] == "3 tbsp + 1 tsp oat milk"
}

test "a saved recipe opens where it was left" {
  tab = at_cupboard("1 cup milk", ["Baked until it rises"])
  tab.visit("/")
  expect tab.texts(css(".saved small")) == ["Next: what you have"]
  tab.click(css(".saved a"))
  _ = own_only(tab, ["soy milk"])
  tab.visit("/")
  expect tab.texts(css(".saved small")) == ["Ready to cook"]
  tab.click(css(".saved a"))
  expect tab.texts(css(".entry")) == ["1 cup soy milk"]
}
