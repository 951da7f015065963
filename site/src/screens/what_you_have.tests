import test_tabs { css }
import ./helpers { at_cupboard, own_only, stirred_into_cake }

with test_tabs

test "it asks one thing at a time, and combines what she has" {
  tab = at_cupboard("1 egg\n1 cup sugar", stirred_into_cake)
  expect tab.texts(css(".lead")) == ["In place of “1 egg”, it binds and moistens."]
  expect tab.texts(css(".job")) == ["Binds not yet", "Lifts not yet", "Moistens water"]
  tab.click("No")
  expect tab.is_focused("No")
  expect own_only(tab, ["chia seeds", "baking powder"]) == ["chia seeds", "baking powder"]
  expect tab.texts(css(".job")) == ["Binds chia egg", "Lifts baking powder", "Moistens chia egg"]
}

test "with a bare cupboard, the jobs end up lost" {
  tab = at_cupboard("1 egg", stirred_into_cake)
  asked = own_only(tab, [])
  expect not asked.has("plain yogurt") and not asked.has("ripe banana")
  expect tab.texts(css(".job")) == ["Binds lost", "Lifts lost", "Moistens water"]
}

test "answers can be taken back, latest first" {
  tab = at_cupboard("1 egg", stirred_into_cake)
  tab.click("No")
  tab.click("Yes, I do")
  tab.click("Ask again about chia seeds")
  expect tab.texts(css("h1")) == ["Do you have any chia seeds?"]
  tab.click("Ask again about ground flaxseed")
  expect tab.texts(css("h1")) == ["Do you have any ground flaxseed?"]
    and tab.count(css(".undo")) == 0
}

test "the cupboard is remembered, until something runs out or it's forgotten" {
  _ = own_only(at_cupboard("1 egg", stirred_into_cake), ["ground flaxseed", "baking powder"])
  tab = at_cupboard("1 large egg", stirred_into_cake)
  expect tab.is_visible("That's all the questions.")
  tab.click("I have ground flaxseed")
  expect tab.texts(css("h1")) == ["Do you have any chia seeds?"]
  expect tab.texts(css(".out")) == ["ground flaxseed"]
  tab.click("Forget my answers")
  expect tab.texts(css("h1")) == ["Do you have any ground flaxseed?"]
}

test "a line that's added later has to be asked about before the cupboard opens" {
  tab = at_cupboard("1 egg", stirred_into_cake)
  tab.click("Your recipe")
  tab.type("Ingredients", "1 egg\n1 stick butter")
  tab.click("What you have")
  tab.click("Answer that first")
  expect tab.texts(css("h1")) == ["What do you do with the butter?"]
}

test "a double click on Yes answers one question" {
  tab = at_cupboard("1 egg", stirred_into_cake)
  tab.double_click("Yes, I do")
  expect tab.texts(css("h1")) == ["Do you have any baking powder?"]
}

test "cooking spray isn't taken for a bottle of oil" {
  tab = at_cupboard("1 cup butter\ncooking spray", ["Baked until it rises", "Melted or stirred in"])
  expect own_only(tab, []).has("vegetable oil")
  expect tab.texts(css(".job")) == ["Enriches lost", "Flavors lost"]
}
