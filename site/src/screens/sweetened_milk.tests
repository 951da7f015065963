// Sweetened plant milk, from the tick box to the copied text.

import test_tabs { BrowserTab, css, open_tab }
import ./helpers { at_cupboard, at_recipe, copied, own_only, prints_as_shown, steps }

with test_tabs

const box = "My plant milk is sweetened"
const less_sugar = "There's less sugar, since your plant milk is sweetened."
const sweeter = "Your sweetened plant milk will make this a little sweeter."

const on_a_pan: List<Str> = ["Poured onto a hot pan"]
const until_set: List<Str> = ["Cooked gently until it sets"]
const until_risen: List<Str> = ["Baked until it rises"]

const pancakes = "1 1/2 cups flour\n1/4 cup sugar\n1 tbsp baking powder\n1 1/2 cups milk"

fn ticked(list: Str, answers: [Str], owned: [Str] = ["soy milk"], method: Str = "") -> BrowserTab {
  tab = at_cupboard(list, answers, method: method)
  if not tab.is_checked(box) { tab.click(box) }
  _ = own_only(tab, owned)
  tab.click("See the recipe")
  tab
}

// The rows that name sugar or honey, which the copied text has to have too.
fn sugars(tab: BrowserTab) -> List<Text> {
  shown = tab.texts(css(".is-kept, .is-adjusted"))
    .filter(row => row.contains("sugar") or row.contains("honey"))
  text = copied(tab)
  for row in shown {
    (now, was) = row.cut_text(" adjusted from ")
    expect text.contains(if was is some(line) { "\n- {now} (was {line})\n" } else { "\n- {now}\n" })
  }

  shown
}

// What's said of sweetened milk, on the screen and in the copy alike.
fn told(tab: BrowserTab) -> List<Text> {
  shown = tab.texts(css(".differences li")).filter(words => words == less_sugar or words == sweeter)
  expect copied(tab).lines().filter(line => line.contains("plant milk")).map(line => "{line}")
    == shown.map(words => "- {words}")
  shown
}

test "pancakes have less sugar in the list, the steps and the print, until she unticks the box" {
  tab = ticked(pancakes, on_a_pan, method: "Whisk the flour with 1/4 cup sugar.")
  tab.reload()
  expect tab.texts(css(".is-replaced .entry")) == ["1½ cups soy milk"]
  expect sugars(tab) == ["3 tbsp sugar adjusted from 1/4 cup sugar"] and told(tab) == [less_sugar]
  expect steps(tab) == ["Whisk the flour with 3 tbsp sugar."]
  expect sugars(at_recipe(pancakes, on_a_pan, [])) == sugars(tab)

  tab.set_printing(true)
  expect tab.is_visible("3 tbsp sugar") and tab.is_visible(less_sugar)
  expect tab.is_visible("Whisk the flour with 3 tbsp sugar.")
  tab.set_printing(false)

  tab.click("What you have")
  tab.click(box)
  tab.click("See the recipe")
  expect sugars(tab) == ["1/4 cup sugar"] and told(tab) == []
  expect steps(tab) == ["Whisk the flour with 1/4 cup sugar."]
}

test "the box starts unticked, changes no question, and outlasts “Forget my answers”" {
  tab = at_cupboard(pancakes, on_a_pan)
  expect not tab.is_checked(box)
  asked = own_only(tab, ["oat milk"])
  tab.click(box)
  tab.click("Forget my answers")
  expect tab.is_checked(box) and own_only(tab, ["oat milk"]) == asked
}

test "a tick in one tab reaches another's recipe, and loses none of its answers" {
  (first, second) = (at_cupboard(pancakes, on_a_pan), at_cupboard("1 cup milk", on_a_pan))
  first.click("Yes, I do")
  second.click(box)
  _ = own_only(first, [])
  first.click("See the recipe")
  expect sugars(first) == ["3 tbsp sugar adjusted from 1/4 cup sugar"]
}

test "only the largest line of sugar is cut" {
  tab = ticked(
    "1/2 cup rice\n3 cups milk\n1/4 cup sugar\n1/2 cup brown sugar\n3/4 cup honey",
    until_set,
  )
  expect sugars(tab) == [
    "1/4 cup sugar",
    "¼ cup + 2 tbsp brown sugar adjusted from 1/2 cup brown sugar",
    "3/4 cup honey",
  ]
}

test "a metric recipe's sugar is cut in grams" {
  tab = ticked("60 g rice\n600 ml milk\n100 g sugar", until_set, owned: ["oat milk"])
  expect tab.texts(css(".is-replaced .entry")) == ["600 ml oat milk"]
  expect sugars(tab) == ["80 g sugar adjusted from 100 g sugar"]
}

test "a topping keeps its sugar, though it has more than the batter" {
  tab = ticked(
    "Batter:\n2 cups flour\n1 1/2 cups milk\n1/4 cup sugar\nTopping:\n1/2 cup sugar\n1 tsp cinnamon",
    until_risen,
  )

  expect sugars(tab) == ["3 tbsp sugar adjusted from 1/4 cup sugar", "1/2 cup sugar"]
  expect told(tab) == [less_sugar]
}

test "her own milk and a glaze don't count" {
  tab = ticked(
    "2 cups flour\n1/2 cup sugar\n1 cup almond milk\n2 tbsp milk, for brushing",
    until_risen + ["Brushed on top"],
  )

  expect tab.texts(css(".is-replaced .entry")) == ["2 tbsp soy milk"]
  expect sugars(tab) == ["1/2 cup sugar"] and told(tab) == []
}

test "a batch doesn't count, and keeps its own sugar" {
  tab = ticked("2 cups custard\n1/4 cup sugar", ["Not cooked at all"], owned: [
    "soy milk", "cornstarch",
  ])
  expect tab.texts(css(".is-replaced .entry"))
    == ["2 cups soy milk", "¼ cup cornstarch", "¼ cup sugar"]
  expect sugars(tab) == ["1/4 cup sugar"] and told(tab) == []
}

test "where no sugar comes off, she's told that it will be sweeter" {
  cake = ticked("2 cups flour\n2 cups sugar\n1/2 cup milk", until_risen)
  expect sugars(cake) == ["2 cups sugar"] and told(cake) == [sweeter]
  expect told(ticked("2 lb potatoes\n1/2 cup milk", ["Simmered, fried or roasted"])) == [sweeter]
}

const saved_before_the_box = `{"avoided":["egg","dairy"],"stock":[["soy_milk",true]],"next_id":2,"cards":[{"id":1,"title":"Pudding","ingredients":"3 cups milk\n1/2 cup sugar","method":"","corrections":{},"answers":{"dishes":{"":"custard"},"handlings":{}},"labels":{}}]}`

test "a recipe that was saved earlier opens, with the box unticked" {
  tab = open_tab("/")
  tab.store(:local, "kitchen", saved_before_the_box)
  tab.visit("/recipes/1/new")
  expect tab.texts(css(".entry")) == ["3 cups soy milk", "1/2 cup sugar"] and told(tab) == []
  tab.click("What you have")
  expect not tab.is_checked(box)
}

test "a pound of powdered sugar is 3¾ cups" {
  list = "1 lb powdered sugar\n1/2 cup butter\n1/4 cup milk"
  answers: List<Str> = ["Not cooked at all", "Beaten with sugar"]
  tab = ticked(list, answers, owned: ["soy milk", "dairy-free butter"])
  expect sugars(tab) == ["3¾ cups powdered sugar adjusted from 1 lb powdered sugar"]
}

test "two cups of icing sugar are 240 g, in the list and the steps" {
  expect sugars(ticked("300 g flour\n2 cups icing sugar\n250 ml milk", until_risen))
    == ["235 g icing sugar adjusted from 2 cups icing sugar"]
  list = "2 cups flour\n240 g icing sugar\n3 cups milk"
  tab = ticked(list, until_risen, method: "Add 1 cup icing sugar.")
  expect sugars(tab) == ["1¾ cups + 2 tbsp icing sugar adjusted from 240 g icing sugar"]
  expect steps(tab) == ["Add 1 cup minus 1 tbsp icing sugar."] and prints_as_shown(tab)
}

test "the largest line of sugar is the heaviest" {
  list = "2 cups flour\n1 cup sugar\n1 1/2 cups powdered sugar\n1 1/2 cups milk"
  expect sugars(ticked(list, until_risen))
    == ["1 cup minus 1 tbsp sugar adjusted from 1 cup sugar", "1 1/2 cups powdered sugar"]
}

test "a step's icing sugar is no share of the batter's sugar" {
  step = "Dust with 2 tbsp icing sugar."
  tab = ticked("2 cups flour\n1 1/2 cups milk\n1/4 cup sugar", until_risen, method: step)
  expect sugars(tab) == ["3 tbsp sugar adjusted from 1/4 cup sugar"] and steps(tab) == [step]
}
