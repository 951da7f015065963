import test_tabs { css, open_tab }
import ./helpers { at_cupboard }

with test_tabs

test "each part and each avoided line is asked about in turn, and its jobs are shown" {
  tab = open_tab("/")
  tab.click("Birthday cake")
  tab.click("Start the interview")
  tab.click("Baked until it rises")
  expect tab.texts(css("h1")) == ["What do you do with the butter?"] and tab.is_focused(css("h1"))
  tab.click("Beaten with sugar")
  tab.click("Stirred or beaten in")
  expect tab.texts(css(".eyebrow")) == ["For the frosting"]
  tab.click("Not cooked at all")
  tab.click("Beaten with sugar")
  expect tab.texts(css(".finding .chips"))
    == ["Enriches Lifts Flavors", "Binds Lifts Moistens", "Moistens Enriches", "Gives body Flavors"]
  expect tab.is_visible("Now we know what has to be replaced.")
}

test "changing an answer changes the jobs" {
  tab = open_tab("/")
  tab.click("Dairy")
  tab.click("Nana's buttermilk pancakes")
  tab.click("Start the interview")
  tab.click("Poured onto a hot pan")
  tab.click("Stirred or beaten in")
  expect tab.texts(css(".chips li")) == ["Binds", "Lifts", "Moistens"]
  tab.click("Change the answer “Poured onto a hot pan”")
  tab.click("Baked flat or dense")
  expect tab.texts(css(".chips li")) == ["Binds", "Moistens"]
  tab.click("Change the answer “Stirred or beaten in”")
  tab.click("Brushed on top")
  expect tab.texts(css(".chips li")) == ["Browns"]
}

test "there's no interview to start until there's an ingredient" {
  tab = open_tab("/")
  tab.click("Enter a recipe")
  expect not tab.is_visible("Start the interview")
  tab.type("Ingredients", "2 cups flour")
  tab.click("Start the interview")
  expect tab.is_visible("There's nothing to ask.")
}

test "a new recipe doesn't inherit the answers of one that was emptied" {
  tab = at_cupboard("1 cup milk", ["Baked until it rises"])
  tab.click("Your recipe")
  tab.type("Ingredients", "")
  tab.visit("/")
  tab.click("Enter a recipe")
  tab.type("Ingredients", "1 cup milk")
  tab.click("Start the interview")
  expect tab.texts(css("h1")) == ["How is it cooked?"]
}

const saved_with_no_handling = `{"avoided":["egg","dairy"],"stock":[],"next_id":2,"cards":[{"id":1,"title":"","ingredients":"2 tbsp milk for brushing","method":"","corrections":{},"answers":{"dishes":{"":"cake"},"handlings":{}}}]}`

test "a saved cake still opens, and she's asked about its milk for brushing" {
  tab = open_tab("/")
  tab.store(:local, "kitchen", saved_with_no_handling)
  tab.visit("/recipes/1/new")
  tab.click("Answer that first")
  expect tab.texts(css(".choice strong")) == ["Stirred or beaten in", "Brushed on top"]
  tab.click("Brushed on top")
  expect tab.texts(css(".chips li")) == ["Browns"]
  tab.click("Change the answer “Brushed on top”")
  tab.click("Stirred or beaten in")
  expect tab.texts(css(".chips li")) == ["Moistens", "Enriches"]
}
