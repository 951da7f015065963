// What the new recipe says of a line that she has corrected.

import test_tabs { css, open_tab }
import ../rules/ingredients { Ingredient }
import ./helpers { at_editor, copied, correct, finish_interview, search_for, stirred_into_cake }

with test_tabs

test "a line that she has typed margarine for is replaced" {
  tab = at_editor("100 g Stork\n200 g flour", "")
  search_for(tab, "100 g Stork", "margarine")
  tab.press("enter")
  expect tab.texts(css(".line button")) == ["margarine", "flour"]
  expect tab.texts(css(".why")) == ["Often has dairy (whey)."]
  finish_interview(tab, ["Baked until it rises", "Melted or stirred in"], ["vegetable oil"])
  expect tab.texts(css(".is-replaced")) == ["90 ml vegetable oil was 100 g Stork"]
  text = copied(tab)
  expect text.contains("- 90 ml vegetable oil (was 100 g Stork)\n- 200 g flour\n")
  expect not text.contains("You've said") and not tab.screen().contains("You've said")
}

const said_soy_milk = "You've said that this is soy milk."

test "an adjusted line says what she has corrected it to" {
  tab = at_editor("2 eggs\n1 cup milk\n2 cups flour", "")
  correct(tab, "1 cup milk", :soy_milk)
  finish_interview(tab, stirred_into_cake, ["ground flaxseed"])
  expect tab.texts(css(".is-adjusted"))
    == ["1 cup minus 1 tbsp milk adjusted from 1 cup milk {said_soy_milk}"]
  expect tab.texts(css(".is-kept")) == ["2 cups flour"]
  expect copied(tab)
    .contains("- 1 cup minus 1 tbsp milk (was 1 cup milk)\n  {said_soy_milk}\n- 2 cups flour\n\n")
  tab.set_printing(true)
  expect tab.is_visible(said_soy_milk) and not tab.is_visible("Print")
}

test "both uses of a corrected line say so, and a checked line has only its own note" {
  tab = at_editor(
    "1 egg\n1 cup milk, plus more for brushing\n1 cup chocolate chips\n200 g flour",
    "",
  )

  correct(tab, "1 cup milk", :soy_milk)
  correct(tab, "1 cup chocolate chips", :checked)
  finish_interview(tab, stirred_into_cake, ["ground flaxseed"])
  only_you = "Only you have checked this, so look again if your diet changes."
  expect tab.texts(css(".is-kept")) == [
    "1 cup milk {said_soy_milk}",
    "more milk for brushing {said_soy_milk}",
    "1 cup chocolate chips {only_you}",
    "200 g flour",
  ]
  expect copied(tab).contains("""
    - 1 cup milk
      {said_soy_milk}
    - more milk for brushing
      {said_soy_milk}
    - 1 cup chocolate chips
      {only_you}
    - 200 g flour
    """)
}

const saved_with_correction = `{"avoided":["egg","dairy"],"stock":[],"next_id":2,"cards":[{"id":1,"title":"","ingredients":"1 cup milk","method":"","corrections":{"/1 cup milk/1":"soy_milk"},"answers":{"dishes":{},"handlings":{}}}]}`

test "a correction that was saved earlier gets its note" {
  tab = open_tab("/")
  tab.store(:local, "kitchen", saved_with_correction)
  tab.visit("/recipes/1/new")
  expect tab.texts(css(".ingredient")) == ["1 cup milk {said_soy_milk}"]
}

const names_milk =
  "This line also names milk. Leave that out, or give it a line of its own to have it replaced."

test "a correction keeps the warning on a food that a remark names, unless it's a check" {
  (mash, pasta) = ("2 cups potato, mashed with milk", "8 oz egg-free pasta")
  only_you = "Only you have checked this, so look again if your diet changes."
  cases: List<(Text, Ingredient, List<Text>)> = [
    (mash, :vegetables, ["You've said that this is vegetables.", names_milk]),
    (mash, :checked, [only_you]),
    (pasta, :pasta, ["You've said that this is dried pasta."]),
  ]

  (line, meant, notes) = each(cases)
  tab = at_editor(line, "")
  correct(tab, line, meant)
  tab.visit("/recipes/1/new")
  expect tab.texts(css(".ingredient small")) == notes
  expect copied(tab).ends_with("- {line}\n  {notes.join("\n  ")}")
}
