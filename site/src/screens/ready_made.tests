// Ready-made things, from the first question to the copied text.

import test_tabs { BrowserTab, css, open_tab }
import ./helpers { at_cupboard, at_recipe, copied, own_only, steps }

with test_tabs

const note = "Use the one whose label shows no egg or dairy."
const simmered: List<Str> = ["Simmered, fried or roasted"]

fn french_toast() -> BrowserTab {
  at_cupboard("8 slices bread\n1 cup milk", ["Poured onto a hot pan"], method: "Dip the bread.")
}

// Ticks or unticks foods, and goes straight to the last screen.
fn change_diet(tab: BrowserTab, foods: [Str]) {
  tab.click("Your recipe")
  for food in foods { tab.click(food) }
  tab.click("Your new recipe")
}

fn first_row(tab: BrowserTab) -> Text { tab.texts(css(".ingredient"))[0] }

test "a yes about its label keeps the bread, on the screen, in the copy and in print" {
  tab = french_toast()
  expect tab.texts(css(".offer"))
    == ["“8 slices bread” Do you have this with no egg or dairy on its label?"]
  _ = own_only(tab, ["“8 slices bread”", "soy milk"])
  tab.click("See the recipe")
  tab.reload()
  expect first_row(tab) == "8 slices bread {note}" and tab.count(css(".loss, .unfinished")) == 0
  expect steps(tab) == ["Dip the bread (the one you checked)."]
  expect copied(tab).contains("\n- 8 slices bread\n  {note}\n- 1 cup soy milk")
  tab.click("Your recipe")
  expect tab.is_visible(note) and tab.texts(css(".avoided .text")) == ["1 cup milk"]
  tab.click("Your new recipe")
  tab.set_printing(true)
  expect tab.is_visible(note)
}

test "a label is asked about first, and afresh for each recipe" {
  _ = own_only(french_toast(), ["“8 slices bread”"])
  tab = at_cupboard("1 cup cream\n8 slices bread", simmered + ["Stirred or beaten in"])
  expect own_only(tab, [])[0] == "“8 slices bread”"
}

test "she can see her answer, change it, and take it back" {
  tab = french_toast()
  tab.click("Yes, I do")
  expect tab.texts(css(".label-answer p"))
    == ["“8 slices bread” Yes, I have this with no egg or dairy on its label."]
  tab.click("Ask again about “8 slices bread”")
  expect tab.count(css(".label-answer")) == 0
  expect own_only(tab, ["“8 slices bread”"])[0] == "“8 slices bread”"
  tab.click("Change to no for “8 slices bread”")
  expect tab.texts(css(".label-answer p"))
    == ["“8 slices bread” No, I don't have this with no egg or dairy on its label."]
  tab.click("See the recipe")
  expect first_row(tab) == "Leave it out was 8 slices bread"
  expect copied(tab).contains("\n- Leave out: 8 slices bread\n")
  tab.click("What you have")
  tab.click("Change to yes for “8 slices bread”")
  tab.click("See the recipe")
  expect first_row(tab) == "8 slices bread {note}"
}

test "a yes counts only while she avoids nothing that its question didn't name" {
  tab = french_toast()
  _ = own_only(tab, ["“8 slices bread”", "soy milk"])
  change_diet(tab, ["Peanuts"])
  expect first_row(tab) == "Leave it out was 8 slices bread"
  tab.click("Go on with the cupboard")
  expect tab.texts(css("h1")) == ["Do you have this with no egg, dairy or peanuts on its label?"]
  change_diet(tab, ["Peanuts"])
  expect first_row(tab) == "8 slices bread {note}"
  change_diet(tab, ["Eggs"])
  expect first_row(tab) == "8 slices bread Use the one whose label shows no dairy."
  change_diet(tab, ["Eggs", "Dairy"])
  expect first_row(tab) == "8 slices bread" and steps(tab) == ["Dip the bread."]
  tab.click("What you have")
  expect tab.is_visible("That's all the questions.") and tab.count(css(".label-answer")) == 0
}

test "a no stands when her diet changes" {
  tab = at_recipe("2 tbsp pesto", simmered, [])
  change_diet(tab, ["Peanuts"])
  expect first_row(tab) == "Leave it out was 2 tbsp pesto" and tab.count(css(".unfinished")) == 0
}

test "a yes in one tab names the diet that another has just changed" {
  tab = at_cupboard("2 tbsp pesto", simmered)
  open_tab("/").click("Soy")
  expect tab.texts(css("h1")) == ["Do you have this with no egg, dairy or soy on its label?"]
  tab.click("Yes, I do")
  tab.click("See the recipe")
  expect first_row(tab) == "2 tbsp pesto Use the one whose label shows no egg, dairy or soy."
}

test "a double click on Yes speaks for one label" {
  tab = at_cupboard("2 tbsp pesto\n1 bun", simmered)
  tab.double_click("Yes, I do")
  expect tab.texts(css(".eyebrow")) == ["“1 bun”"]
}

test "a vegan line is asked about too, a second use isn't, and a remark keeps its warning" {
  asked: List<Str> = [
    "“1 vegan pie crust”",
    "“4 slices bread, spread with butter”",
    "“1 cup croutons”",
  ]
  tab = at_cupboard(
    "1 vegan pie crust\n4 slices bread, spread with butter\n1 cup croutons, plus more for serving",
    simmered,
  )

  expect own_only(tab, asked) == asked.map(line => "{line}")
  tab.click("See the recipe")
  expect tab.texts(css(".ingredient")) == [
    "1 vegan pie crust {note}",
    "4 slices bread, spread with butter {note} This line also names butter. Leave that out, or give it a line of its own to have it replaced. The table doesn't know “spread”, so check its label.",
    "1 cup croutons {note}",
    "more croutons for serving {note}",
  ]
}

const saved_before_labels = `{"avoided":["egg","dairy"],"stock":[],"next_id":2,"cards":[{"id":1,"title":"Toast","ingredients":"2 slices bread","method":"","corrections":{},"answers":{"dishes":{"":"griddle"},"handlings":{}}}]}`

test "a recipe that was saved earlier opens, and has its label still to be asked about" {
  tab = open_tab("/")
  tab.store(:local, "kitchen", saved_before_labels)
  expect tab.texts(css(".saved a")) == ["Toast Next: what you have"]
  tab.visit("/recipes/1/new")
  expect first_row(tab) == "Leave it out was 2 slices bread"
  expect tab.is_visible("Go on with the cupboard")
}
