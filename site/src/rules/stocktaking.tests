import ./cooking { Dish, Handling }
import ./helpers { Selection, answers_for, holding }
import ./jobs { Role }
import ./mentions { names_of }
import ./recipe { read_recipe }

// Answers every question truthfully, and returns what was asked with the cupboard that it ends on.
fn interview(
  recipe: Recipe,
  answers: Answers,
  start: Cupboard,
  owned: [Ingredient],
) -> (List<Ingredient>, Cupboard) {
  var cupboard = copy start, asked = List<Ingredient>()
  while next_question(recipe, answers, cupboard) is some(question) {
    asked.push(question.ingredient)
    cupboard.stock[question.ingredient] = owned.has(question.ingredient)
  }

  (asked, cupboard)
}

fn asked(text: Str, owned: [Ingredient], known: [Ingredient] = []) -> List<Ingredient> {
  recipe = read_recipe(text)
  start = cupboard_for(recipe, [:egg, :dairy], holding(known).stock)
  interview(recipe, answers_for(recipe, :cake), start, owned).0
}

test "it stops asking once every job is covered" {
  expect asked("1 egg", [:flaxseed, :baking_powder, :chia]) == [:flaxseed, :baking_powder]
}

test "a no leads to the next best thing" {
  expect asked("1 egg", [:chia, :baking_soda, :vinegar])
    == [:flaxseed, :chia, :baking_powder, :baking_soda, :vinegar]
}

test "it doesn't ask about the recipe's own staples, or look past something that will do" {
  expect asked("1 egg\n1 tsp baking powder", [:flaxseed]) == [:flaxseed]
  expect asked("1 cup milk", [], known: [:oat_milk]).is_empty()
}

test "it asks about oil when only the balance needs it" {
  recipe = read_recipe("4 eggs")
  question = next_question(recipe, answers_for(recipe, :cookies), holding([:flaxseed]))
  expect question == Question { ingredient: :oil, purpose: :balance }
}

test "it says what to buy for a lost job, if anything allowed would do it" {
  meringue = Task { role: :egg_foam, jobs: [:foam], reason: "" }
  expect would_restore(:foam, meringue, holding([])) == [:aquafaba]
  expect would_restore(:foam, meringue, holding([], avoided: [:egg, :pulses])).is_empty()
  cake = Task { role: :egg_in_batter, jobs: [:bind, :lift], reason: "" }
  expect would_restore(:lift, cake, holding([], avoided: [:egg, :pulses])) == [:egg_replacer]
  expect would_restore(:bind, cake, holding([])) == [:flaxseed]
}

const stock_lines: List<Text> = [
  "2 eggs", "3 egg yolks", "1 egg white", "1/2 cup butter", "30 g margarine", "1 cup milk",
  "1 tsp milk", "1 cup buttermilk", "200 ml cream", "1 cup sour cream", "8 oz cream cheese",
  "1 cup cheddar", "1/4 cup mayonnaise", "1 cup breadcrumbs", "1 can (14 oz) condensed milk",
  "2 cups flour", "1 cup sugar", "1 tsp baking soda", "1 tbsp oil", "2 tbsp water", "Topping:",
]

data Kitchen {
  picks: List<u8>,
  dish: Dish,
  butter: Handling,
  also_avoided: List<Food>,
  owns: Selection,
}

// Runs the whole interview, and returns what she's given and what she'd get by listing all she
// owns.
fn outcomes(kitchen: Kitchen) -> (List<RewrittenPart>, List<RewrittenPart>) {
  recipe = read_recipe(
    kitchen.picks.first_items(5).map(pick => stock_lines[pick % stock_lines.size]).join("\n")
  )
  answers = answers_for(recipe, kitchen.dish, butter: kitchen.butter)
  avoided: List<Food> = [:egg, :dairy] + kitchen.also_avoided.first_items(2).list()
  owned = kitchen.owns.list()
  (_, cupboard) = interview(recipe, answers, holding([], avoided: avoided), owned)
  (rewrite(recipe, answers, cupboard), rewrite(recipe, answers, holding(owned, avoided: avoided)))
}

fn lost_counts(parts: [RewrittenPart]) -> List<Int> {
  parts.flat_map(done => done.replacements.map(replacement => replacement?.plan.lost.size else 0))
}

test "the interview loses no more jobs than a list of the whole cupboard would" (kitchen: Kitchen) {
  (given, best) = outcomes(kitchen)
  expect lost_counts(given) == lost_counts(best)
}

test "a replaced line becomes exactly its swaps' portions, and none is cut by much over half" (
  kitchen: Kitchen,
) {
  for done in outcomes(kitchen).0 {
    for at, replacement in done.replacements {
      portions = (replacement else continue).plan.swaps.flat_map(swap => swap.portions)
      items = done.items.filter(item => item.line == some(at))
      expect items.map(item => item.ingredient) == portions.map(portion => portion.ingredient)
    }

    adjustments = done.tallies.filter_map(tally => tally.adjustment)
    expect adjustments.all(change => change.becomes.volume() * 5 >= change.was * 2)
  }
}

test "peanut oil in a recipe isn't taken to mean that she has vegetable oil" {
  expect cupboard_for(read_recipe("1 tbsp oil"), [:peanuts], Map()).has(:oil)
  expect not cupboard_for(read_recipe("1 tbsp peanut oil"), [:peanuts], Map()).has(:oil)
}

// Written out by hand, so that a name that's added to the table has to be thought about.
const staple_names: List<Text> = [
  "milk",
  "sweet milk",
  "skim milk",
  "skimmed milk",
  "nonfat milk",
  "fat free milk",
  "vinegar",
  "vegetable oil",
  "oil",
  "canola",
  "rapeseed oil",
  "sunflower oil",
  "olive oil",
  "flour",
  "all purpose flour",
  "bread flour",
  "cake flour",
  "pastry flour",
  "wheat flour",
  "cornstarch",
  "cornflour",
  "corn starch",
  "sugar",
  "powdered sugar",
  "icing sugar",
  "confectioners sugar",
  "baking soda",
  "bicarbonate of soda",
  "bicarbonate",
  "bicarb",
  "soda",
  "baking powder",
  "self-rising flour",
  "self raising flour",
  "gluten-free flour blend",
  "gluten free flour",
  "soy milk",
  "soya milk",
  "soymilk",
  "oat milk",
  "almond milk",
  "rice milk",
]

test "she's only taken to have a staple under a name that does mean it" {
  assumed = Ingredient.all.flat_map(names_of)
    .filter(name => not cupboard_for(read_recipe("1 tbsp {name}"), [], Map()).stock.is_empty())
  expect assumed == staple_names
}

test "her no stands, even for a staple that the recipe has" {
  stock = Map.of([Ingredient.oil], oil => (oil, false))
  cupboard = cupboard_for(read_recipe("1 tbsp oil\n1 tsp baking powder\n2 bananas"), [], stock)
  expect cupboard.stock.map((one, has_it) => (one, has_it))
    == [(:oil, false), (:baking_powder, true)]
}

test "buying what it names does get a lost job back" (
  role: Role,
  left_out: List<Job>,
  owns: Selection,
) {
  doable = swaps_for(Task { role, jobs: [], reason: "" }).flat_map(swap => swap.jobs)
  task = Task {
    role,
    jobs: Job.all.filter(job => doable.has(job) and not left_out.has(job)),
    reason: "",
  }

  owned = owns.list()
  for job in choose(task.jobs, swaps_for(task), holding(owned)).lost {
    bought = would_restore(job, task, holding(owned))
    expect bought.is_empty()
      or choose(task.jobs, swaps_for(task), holding(owned + bought)).covers(job)
  }
}

test "an unknown word in a remark changes no amount and no question" (kitchen: Kitchen) {
  lines = kitchen.picks.first_items(5).map(pick => stock_lines[pick % stock_lines.size])
  owned = kitchen.owns.list()
  results = ["", ", from Buxton"].map(remark => {
    text = lines.map(line => if line.ends_with(":") { line } else { line + remark }).join("\n")
    recipe = read_recipe(text)
    answers = answers_for(recipe, kitchen.dish, butter: kitchen.butter)
    (questions, cupboard) =
      interview(recipe, answers, cupboard_for(recipe, [:egg, :dairy], Map()), owned)
    (questions, rewrite(recipe, answers, cupboard).map(done => done.items))
  })

  expect results[0] == results[1]
}
