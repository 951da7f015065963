// Ready-made things, from the first question to the copied text.

import test_tabs { BrowserTab, css, open_tab }
import ../rules/ingredients { Ingredient }
import ./helpers { at_cupboard, at_editor, at_recipe, copied, finish_interview, own_only, steps }

with test_tabs

const note = "Use the one whose label shows no egg or dairy."
const simmered: List<Str> = ["Simmered, fried or roasted"]

fn french_toast() -> BrowserTab {
  at_cupboard("8 slices bread\n1 cup milk", ["Poured onto a hot pan"], method: "Dip the bread.")
}

// Ticks or unticks foods, and goes straight to the last screen.
fn change_diet(tab: BrowserTab, foods: [Str]) {
  tab.click("Your recipe")
  for food in foods { tab.click(food) }
  tab.click("Your new recipe")
}

// The losses on the screen, which the copied text has to have too.
fn lost(tab: BrowserTab) -> List<Text> {
  (shown, text) = (tab.texts(css(".loss")), copied(tab))
  expect shown.all(words => text.contains("\n- {words}"))
  shown
}

const missing = "A real part of the dish will be missing."
const with_label = "With one whose label shows no egg or dairy, you'd get it back."

fn first_row(tab: BrowserTab) -> Text { tab.texts(css(".ingredient"))[0] }

test "a yes about its label keeps the bread, on the screen, in the copy and in print" {
  tab = french_toast()
  expect tab.texts(css(".offer"))
    == ["“8 slices bread” Do you have this with no egg or dairy on its label?"]
  _ = own_only(tab, ["“8 slices bread”", "soy milk"])
  tab.click("See the recipe")
  tab.reload()
  expect first_row(tab) == "8 slices bread {note}" and tab.count(css(".loss, .unfinished")) == 0
  expect steps(tab) == ["Dip the bread (the one you checked)."]
  expect copied(tab).contains("\n- 8 slices bread\n  {note}\n- 1 cup soy milk")
  tab.click("Your recipe")
  expect tab.is_visible(note) and tab.texts(css(".avoided .text")) == ["1 cup milk"]
  tab.click("Your new recipe")
  tab.set_printing(true)
  expect tab.is_visible(note)
}

test "a label is asked about first, and afresh for each recipe" {
  _ = own_only(french_toast(), ["“8 slices bread”"])
  tab = at_cupboard("1 cup cream\n8 slices bread", simmered + ["Stirred or beaten in"])
  expect own_only(tab, [])[0] == "“8 slices bread”"
}

test "she can see her answer, change it, and take it back" {
  tab = french_toast()
  tab.click("Yes, I do")
  expect tab.texts(css(".label-answer p"))
    == ["“8 slices bread” Yes, I have this with no egg or dairy on its label."]
  tab.click("Ask again about “8 slices bread”")
  expect tab.count(css(".label-answer")) == 0
  expect own_only(tab, ["“8 slices bread”"])[0] == "“8 slices bread”"
  tab.click("Change to no for “8 slices bread”")
  expect tab.texts(css(".label-answer p"))
    == ["“8 slices bread” No, I don't have this with no egg or dairy on its label."]
  tab.click("See the recipe")
  expect first_row(tab) == "Leave it out was 8 slices bread"
  expect copied(tab).contains("\n- Leave out: 8 slices bread\n")
  expect tab.texts(css(".loss"))[0]
    == "Lost: the body from “8 slices bread”. {missing} {with_label}"
  tab.click("What you have")
  tab.click("Change to yes for “8 slices bread”")
  tab.click("See the recipe")
  expect first_row(tab) == "8 slices bread {note}"
}

test "a yes counts only while she avoids nothing that its question didn't name" {
  tab = french_toast()
  _ = own_only(tab, ["“8 slices bread”", "soy milk"])
  change_diet(tab, ["Peanuts"])
  expect first_row(tab) == "Leave it out was 8 slices bread"
  tab.click("Go on with the cupboard")
  expect tab.texts(css("h1")) == ["Do you have this with no egg, dairy or peanuts on its label?"]
  change_diet(tab, ["Peanuts"])
  expect first_row(tab) == "8 slices bread {note}"
  change_diet(tab, ["Eggs"])
  expect first_row(tab) == "8 slices bread Use the one whose label shows no dairy."
  change_diet(tab, ["Eggs", "Dairy"])
  expect first_row(tab) == "8 slices bread" and steps(tab) == ["Dip the bread."]
  tab.click("What you have")
  expect tab.is_visible("That's all the questions.") and tab.count(css(".label-answer")) == 0
}

test "a no stands when her diet changes" {
  tab = at_recipe("2 tbsp pesto", simmered, [])
  change_diet(tab, ["Peanuts"])
  expect first_row(tab) == "Leave it out was 2 tbsp pesto" and tab.count(css(".unfinished")) == 0
}

test "a yes in one tab names the diet that another has just changed" {
  tab = at_cupboard("2 tbsp pesto", simmered)
  open_tab("/").click("Soy")
  expect tab.texts(css("h1")) == ["Do you have this with no egg, dairy or soy on its label?"]
  tab.click("Yes, I do")
  tab.click("See the recipe")
  expect first_row(tab) == "2 tbsp pesto Use the one whose label shows no egg, dairy or soy."
}

test "a double click on Yes speaks for one label" {
  tab = at_cupboard("2 tbsp pesto\n1 bun", simmered)
  tab.double_click("Yes, I do")
  expect tab.texts(css(".eyebrow")) == ["“1 bun”"]
}

test "a vegan line is asked about too, a second use isn't, and a remark keeps its warning" {
  asked: List<Str> = [
    "“1 vegan pie crust”",
    "“4 slices bread, spread with butter”",
    "“1 cup croutons”",
  ]
  tab = at_cupboard(
    "1 vegan pie crust\n4 slices bread, spread with butter\n1 cup croutons, plus more for serving",
    simmered,
  )

  expect own_only(tab, asked) == asked.map(line => "{line}")
  tab.click("See the recipe")
  expect tab.texts(css(".ingredient")) == [
    "1 vegan pie crust {note}",
    "4 slices bread, spread with butter {note} This line also names butter. Leave that out, or give it a line of its own to have it replaced. The table doesn't know “spread”, so check its label.",
    "1 cup croutons {note}",
    "more croutons for serving {note}",
  ]
}

const saved_before_labels = `{"avoided":["egg","dairy"],"stock":[],"next_id":2,"cards":[{"id":1,"title":"Toast","ingredients":"2 slices bread","method":"","corrections":{},"answers":{"dishes":{"":"griddle"},"handlings":{}}}]}`

test "a recipe that was saved earlier opens, and has its label still to be asked about" {
  tab = open_tab("/")
  tab.store(:local, "kitchen", saved_before_labels)
  expect tab.texts(css(".saved a")) == ["Toast Next: what you have"]
  tab.visit("/recipes/1/new")
  expect first_row(tab) == "Leave it out was 2 slices bread"
  expect tab.is_visible("Go on with the cupboard")
}

// Each replaced row's ingredients, which the copied text has to have too.
fn made(tab: BrowserTab) -> List<Text> {
  text = copied(tab)
  var rows = List<Text>()
  for at in 1..=tab.count(css(".ingredient")) {
    entries = tab.texts(css(".is-replaced:nth-child({at}) .entry"))
    if entries.is_empty() { continue }
    expect text.contains("\n- {entries.join(", and ")} (was ")
    rows.push(entries.join(", "))
  }

  rows
}

const until_set: List<Str> = ["Cooked gently until it sets"]
const crust_directions = "For the homemade pie crust: Rub the cold dairy-free butter into the flour until it looks like crumbs."

test "a crust is made first, from the first flour and fat that she has" {
  tab = at_cupboard(
    "1 9-inch pie crust\n2 cups pumpkin",
    until_set,
    method: "Line the dish with the pie crust.\nDot with butter.",
  )

  tab.click("No")
  expect tab.texts(css(".lead"))
    == ["In place of “1 9-inch pie crust”, it would go into a homemade pie crust."]
  expect own_only(tab, ["flour", "dairy-free butter", "lard"]) == ["flour", "dairy-free butter"]
  tab.click("See the recipe")
  expect made(tab) == ["1¼ cups flour, ½ cup dairy-free butter, 3 tbsp water"]
  expect tab.count(css(".caution, .loss, .tally")) == 0 and tab.is_visible("1 of 1 job covered")
  expect tab.texts(css(".recipe h2")) == ["Make first", "Method"]
  expect steps(tab)
    == ["Line the dish with the homemade pie crust.", "Dot with butter (leave this out)."]
  expect tab.texts(css(".differences li"))
    == ["A homemade pie crust is crumblier than a bought one, and may shrink a little."]

  [first] = tab.texts(css(".preparation")) else panic("there's one batch")
  expect first.starts_with(crust_directions)
  expect copied(tab).contains("\n\nMake first\n- {first}\n\nMethod\n")
  tab.set_printing(true)
  expect tab.is_visible("Make first") and tab.is_visible(first)
}

test "a weight of shortcrust is metric, and is made first though there's no method" {
  tab = at_recipe("300 g shortcrust pastry", until_set, ["flour", "dairy-free butter", "lard"])
  expect made(tab) == ["155 g flour, 115 g dairy-free butter, 3 tbsp water"]
  expect tab.texts(css(".recipe h2")) == ["Make first"] and tab.count(css(".caution")) == 0
  expect copied(tab).contains("\n\nMake first\n- {crust_directions}")
}

// She avoids dairy, soy, gluten and coconut.
fn two_shells(owned: [Str]) -> BrowserTab {
  tab = at_cupboard("2 unbaked pie shells", ["Rolled or patted, then baked"])
  change_diet(tab, ["Eggs", "Soy", "Gluten", "Coconut"])
  tab.click("Go on with the cupboard")
  expect own_only(tab, owned) == ["“2 unbaked pie shells”", "gluten-free flour blend", "lard"]
  tab.click("See the recipe")
  tab
}

test "she's asked only for parts that she may eat" {
  expect made(two_shells(["gluten-free flour blend", "lard"]))
    == ["2½ cups gluten-free flour blend, ¾ cup lard, ¼ cup + 2 tbsp water"]
}

test "without one of its parts there's no batch" {
  tab = two_shells(["gluten-free flour blend"])
  expect first_row(tab) == "Leave it out was 2 unbaked pie shells"
  expect not tab.is_visible("Make first") and not copied(tab).contains("Make first")
  expect lost(tab)
    == ["Lost: the body from “2 unbaked pie shells”. {missing} With lard, you'd get it back."]
}

test "a can of soup is made, and nothing is added to balance it" {
  tab = at_recipe(
    "8 oz macaroni\n1 (10.5 oz) can cream of mushroom soup\n1/2 cup milk",
    simmered,
    ["soy milk", "vegetable oil", "cornstarch"],
    method: "Stir in the cream of mushroom soup.",
  )

  expect made(tab) == ["1 cup soy milk, 2 tbsp vegetable oil, 2 tbsp cornstarch", "½ cup soy milk"]
  expect tab.count(css(".is-added, .is-adjusted")) == 0
  expect steps(tab) == ["Stir in the homemade cream soup."]
}

test "two cans are two batches, and with no oil only their label is asked about" {
  line = "2 cans condensed cream of chicken soup"
  tab = at_recipe(line, simmered, ["soy milk", "vegetable oil", "cornstarch", "flour"])
  expect made(tab) == ["2 cups soy milk, ¼ cup vegetable oil, ¼ cup + 2 tbsp flour"]
  expect tab.count(css(".caution")) == 0

  tab.click("What you have")
  tab.click("Forget my answers")
  expect own_only(tab, ["soy milk"]) == ["soy milk", "vegetable oil"]
  tab.click("I have soy milk")
  expect own_only(at_cupboard(line, simmered), []) == ["“{line}”"]
}

// She avoids only eggs.
fn trifle(list: Str) -> BrowserTab {
  tab = at_editor(list, "Pour 1 cup custard over the ladyfingers.")
  tab.click("Dairy")
  finish_interview(tab, ["Not cooked at all"], ["milk", "cornstarch", "sugar", "“12 ladyfingers”"])
  tab
}

test "a custard is made with her own milk, beside a line that's kept for its label" {
  tab = trifle("2 cups custard\n12 ladyfingers")
  expect made(tab) == ["2 cups milk, ¼ cup cornstarch, ¼ cup sugar"]
  expect tab.texts(css(".is-kept")) == ["12 ladyfingers Use the one whose label shows no egg."]
  expect steps(tab) == [
    "Pour the homemade custard (in place of 1 cup custard) over the ladyfingers (the one you checked).",
  ]
}

test "custard with no amount is one batch, and she's told how much that makes" {
  tab = trifle("Custard, to serve")
  expect made(tab) == ["1 cup milk, 2 tbsp cornstarch, 2 tbsp sugar"]
  told = "This is one batch, which makes 1 cup."
  expect first_row(tab).ends_with(told) and copied(tab).contains("\n  {told}\n")
}

test "what can't be made is left out, and its loss says that a label would get it back" {
  tab = at_cupboard("1 sheet puff pastry\n1 cup pudding\n1/2 cup pesto", ["Not cooked at all"])
  expect own_only(tab, Ingredient.all.map(one => one.label))
    == ["“1 sheet puff pastry”", "“1 cup pudding”", "“1/2 cup pesto”"]
  tab.click("See the recipe")
  expect tab.count(css(".is-left_out")) == 3 and tab.count(css(".caution")) == 0
  expect lost(tab) == [
    "Lost: the body from “1 sheet puff pastry”, “1 cup pudding” and “1/2 cup pesto”. {missing} {with_label}",
  ]
  tab.set_printing(true)
  expect tab.has_text(css(".loss"), with_label)
}

test "shortcrust, all-butter puff pastry, potato soup and hazelnut spread are ready-made" {
  lines: List<Str> = [
    "300 g shortcrust",
    "320 g all-butter puff pastry",
    "1 can cream of potato soup",
    "120 g hazelnut spread",
  ]
  tab = at_cupboard(
    lines.join("\n"),
    simmered,
    method: "Fill the shortcrust with the cream of potato soup.\nAdd the hazelnut spread.",
  )

  asked = own_only(tab, ["soy milk", "flour", "dairy-free butter", "vegetable oil"])
  expect asked.filter(item => item.starts_with("“")) == lines.map(line => "“{line}”")
  tab.click("See the recipe")
  expect made(tab) == [
    "155 g flour, 115 g dairy-free butter, 3 tbsp water",
    "240 ml soy milk, 2 tbsp vegetable oil, 25 g flour",
  ]
  expect tab.texts(css(".preparation strong"))
    == ["For the homemade pie crust:", "For the homemade cream soup:"]
  expect tab.texts(css(".is-left_out del")) == ["{lines[1]}", "{lines[3]}"]
  expect tab.count(css(".caution")) == 0
  expect steps(tab) == [
    "Fill the homemade pie crust with the homemade cream soup.",
    "Add the hazelnut spread (leave this out).",
  ]
}
