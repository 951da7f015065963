import test_tabs { css, open_tab }

with test_tabs

test "avoided lines are marked as they're typed, and follow the diet" {
  tab = open_tab("/")
  tab.click("Enter a recipe")
  tab.type("Ingredients", "2 eggs\n1 cup peanut butter\n1/4 cup margarine\nmilk")
  expect tab.texts(css(".avoided .text")) == ["2 eggs", "1/4 cup margarine", "milk"]
  expect tab.texts(css(".why")) == [
    "Contains egg.",
    "Often has dairy (whey).",
    "Contains dairy. Give it a weight or a measure, and its replacement will have one too.",
  ]
  tab.click("Dairy")
  tab.click("Peanuts")
  expect tab.texts(css(".avoided .text")) == ["2 eggs", "1 cup peanut butter"]
}

test "a line that the table doesn't know is flagged, and can be corrected and put back" {
  tab = open_tab("/")
  tab.click("Enter a recipe")
  tab.type("Ingredients", "100 g Stork")
  expect tab.texts(css(".caution")) == ["This isn't in the ingredient table, so check its label."]
  tab.click("Change how “100 g Stork” is read")
  tab.type("Search the ingredient table", "oleo")
  expect tab.texts(css("[role=option]")) == ["margarine", "something whose label I've checked"]
  tab.press("enter")
  expect tab.texts(css(".why")) == ["Often has dairy (whey)."] and tab.count(css(".caution")) == 0
  tab.click("Change how “100 g Stork” is read")
  tab.click("Undo my correction")
  expect tab.count(css(".why")) == 0 and tab.count(css(".caution")) == 1
}
