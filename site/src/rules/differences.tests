import ./helpers { Selection, answers_for, holding, rewritten }
import ./recipe { read_recipe }
import ./rewrite { rewrite }

test "an effect that two lines share is said once" {
  parts = rewritten("1 cup milk\nSauce:\n1 cup milk", :cake, holding([:oat_milk]))
  expect differences(parts) == ["Oat milk is slightly sweeter than milk."]
}

test "a balance that falls short is owned up to" {
  parts = rewritten("Dough:\n2 eggs\n2 cups flour", :cookies, holding([:silken_tofu]))
  expect differences(parts)[1..] == [
    "Dough: The mixture is wetter than the original, so it may spread more and take longer to cook.",
    "Dough: There's less fat than in the original, so it will be less tender, and won't keep as long.",
  ]
}

test "a batter with more than three eggs gets a caution" {
  eggs = each(3, 4)
  said = differences(rewritten("{eggs} eggs", :cake, holding([:flaxseed])))
  expect said.any(sentence => sentence.contains("small batch")) == (eggs == 4)
}

test "each lost job is listed with what would bring it back" {
  cupboard = holding([:oil, :flaxseed])
  parts = rewritten("1 cup butter\n1 egg\n1 tbsp ghee", :cake, cupboard)
  expect score(parts) == Score { jobs: 7, covered: 4 }
  expect losses(parts, cupboard) == [
    Loss { originals: ["1 cup butter", "1 tbsp ghee"], job: :flavor, remedy: [:plant_butter] },
    Loss { originals: ["1 egg"], job: :lift, remedy: [:egg_replacer] },
  ]
}

test "a ready-made line's loss names a batch's missing parts, or else a label" {
  cupboard = holding([:cornstarch, :rice_milk])
  list = "1 pie crust\n1 cup custard\n1 cup pesto\n1 tbsp whey\n1 sheet puff pastry"
  lost = losses(rewritten(list, :cake, cupboard), cupboard)
  expect lost.map(loss => (loss.originals.join(" / "), loss.remedy_words(cupboard.avoided))) == [
    ("1 pie crust", "With flour and dairy-free butter, you'd get it back."),
    ("1 cup custard", "With sugar, you'd get it back."),
    (
      "1 cup pesto / 1 sheet puff pastry",
      "With one whose label shows no egg or dairy, you'd get it back.",
    ),
    ("1 tbsp whey", ""),
  ]
}

test "buying what a batch's loss names does get it made" (owns: Selection, others: List<Food>) {
  (owned, avoided) = (owns.list(), others + [:dairy])
  for line in ["1 pie crust", "1 cup custard", "1 can cream of celery soup"] {
    before = holding(owned, avoided: avoided)
    bought = losses(rewritten(line, :cake, before), before).flat_map(loss => loss.remedy)
    after = holding(owned + bought, avoided: avoided)
    expect losses(rewritten(line, :cake, after), after).is_empty()
    expect not bought.any(one => owned.has(one))
  }
}

test "each part has its say on sweetened milk, and neither sentence comes twice" {
  recipe = read_recipe(
    "A:\n1 cup milk\nB:\n3 cups milk\n1 cup sugar\nC:\n2 cups milk\nD:\n3 cups milk\n1 cup sugar"
  )
  is_milk_sweetened = each(true, false)
  parts = rewrite(
    recipe,
    answers_for(recipe, :cake),
    holding([:oat_milk, :oil]),
    is_milk_sweetened: is_milk_sweetened,
  )
  said: List<Text> = [
    "Oat milk is slightly sweeter than milk.",
    "Your sweetened plant milk will make this a little sweeter.",
    "There's less sugar, since your plant milk is sweetened.",
  ]

  expect differences(parts) == said[..if is_milk_sweetened { 3 } else { 1 }]
}
