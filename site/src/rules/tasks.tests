import ./recipe { read_recipe }

// The task of the first line in a list.
fn first_task(text: Str, dish: Dish, handling: Handling) -> Task {
  part = read_recipe(text).parts[0]
  var answers = Answers {}
  answers.dishes[""] = dish
  answers.handlings[part.lines[0].key] = handling
  task_of(part.lines[0], part, answers) else panic("a question is unanswered")
}

test "the same egg does different jobs in different dishes" {
  expect first_task("2 eggs", :cake, :stirred).jobs == [:bind, :lift, :moisten]
  expect first_task("2 eggs", :patties, :stirred).jobs == [:bind, :moisten]
  expect first_task("2 eggs", :custard, :stirred).jobs == [:set, :enrich]
  expect first_task("2 eggs", :eggs, :stirred).jobs == [:set, :flavor]
  expect first_task("2 eggs", :bread, :brushed).jobs == [:brown]
  expect first_task("2 egg whites", :airy, :whipped).jobs == [:foam]
  expect first_task("2 egg yolks", :cake, :stirred).jobs == [:bind, :moisten, :enrich]
}

test "an egg lifts a pancake, but not a crêpe" {
  expect first_task("1 egg\n1 tsp baking powder", :griddle, :stirred).jobs.has(:lift)
  expect not first_task("1 egg\n1 cup flour", :griddle, :stirred).jobs.has(:lift)
}

test "buttermilk lifts only if there's soda to set off" {
  expect first_task("buttermilk\nbaking soda", :cake, :stirred).jobs == [:moisten, :sour, :lift]
  expect first_task("buttermilk\nbaking powder", :cake, :stirred).jobs == [:moisten, :sour]
}

test "what butter does depends on how it goes in" {
  expect first_task("butter", :cake, :creamed).jobs == [:enrich, :lift, :flavor]
  expect first_task("butter", :uncooked, :creamed).jobs == [:body, :flavor]
  expect first_task("butter", :cake, :melted).jobs == [:enrich, :flavor]
  expect first_task("butter", :pastry, :rubbed).jobs == [:flake, :enrich, :flavor]
  expect first_task("butter", :cake, :greasing).jobs == [:grease]
}

test "fruit suits a sweet batter, but not a savory one or a sweetened meatball" {
  expect first_task("1 egg\nsugar", :cake, :stirred).suits_fruit
  expect not first_task("1 egg\nsalt", :cake, :stirred).suits_fruit
  expect not first_task("1 egg\nsugar", :patties, :stirred).suits_fruit
}

test "everything has a job, and no job twice" (
  ingredient: Ingredient,
  handling: Handling,
  dish: Dish,
) {
  jobs = work_out(ingredient, handling, dish, Part { heading: "", lines: [] }).jobs
  expect not jobs.is_empty() and Set.of(jobs).size == jobs.size
}

// Worked out from what each does in a kitchen. A job that's missing here would never be listed as
// lost.
test "each kind of dairy, and each mixture that has a stand-in, has its own jobs" {
  cases: List<(Text, Dish, Handling, List<Job>)> = [
    ("milk", :cake, :stirred, [:moisten, :enrich]),
    ("skim milk", :cake, :stirred, [:moisten]),
    ("milk", :patties, :dipped, [:bind]),
    ("cream", :simmered, :stirred, [:moisten, :enrich]),
    ("cream", :uncooked, :whipped, [:foam, :enrich]),
    ("yogurt", :cake, :stirred, [:moisten, :sour]),
    ("sour cream", :cake, :stirred, [:moisten, :sour, :enrich]),
    ("yogurt", :uncooked, :stirred, [:body, :sour]),
    ("sour cream", :simmered, :topping, [:body, :sour]),
    ("mayonnaise", :uncooked, :stirred, [:body, :sour]),
    ("cream cheese", :custard, :stirred, [:body, :enrich, :sour]),
    ("cheddar", :simmered, :heated, [:melt, :flavor]),
    ("cheddar", :simmered, :topping, [:flavor]),
    ("parmesan", :simmered, :stirred, [:flavor]),
    ("condensed milk", :custard, :stirred, [:body, :sweeten]),
    ("chocolate", :cookies, :stirred, [:flavor, :body]),
    ("self-rising flour", :cake, :stirred, [:body, :lift]),
    ("sourdough starter", :bread, :stirred, [:lift]),
    ("butter", :simmered, :frying, [:grease, :flavor]),
    ("butter", :simmered, :topping, [:enrich, :flavor]),
    ("butter", :uncooked, :melted, [:bind, :enrich, :flavor]),
    ("shortening", :pastry, :rubbed, [:flake, :enrich]),
    ("egg", :bread, :stirred, [:moisten, :enrich]),
    ("egg", :cookies, :stirred, [:bind, :moisten]),
    ("egg", :uncooked, :stirred, [:blend, :enrich]),
    ("egg", :simmered, :whole, [:body, :flavor]),
    ("egg whites", :cake, :whipped, [:foam, :bind, :lift, :moisten]),
    ("egg whites", :custard, :stirred, [:set]),
  ]

  for (text, dish, handling, jobs) in cases {
    expect (text, dish, first_task(text, dish, handling).jobs) == (text, dish, jobs)
  }
}
