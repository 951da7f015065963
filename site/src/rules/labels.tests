import ./helpers { answers_for, holding, new_method, of_first_line }
import ./ingredients { Ingredient }
import ./mentions { names_of }
import ./mixtures { is_allowed }
import ./ready_made { is_ready_made }
import ./recipe { Recipe, read_recipe }
import ./rewrite { rewrite }
import ./rewritten_parts { RewrittenPart }
import ./rows { Row, rows }

const usual: List<Food> = [:egg, :dairy]

// She has said yes to the first line's label, when the question named these foods.
fn with_yes(list: Str, named: List<Food> = usual, first_is: Ingredient? = none) -> Recipe {
  read_recipe(list, of_first_line(list, first_is), of_first_line(list, some(Label.yes(named))))
}

fn cake_of(recipe: Recipe, avoided: List<Food>) -> List<RewrittenPart> {
  rewrite(recipe, answers_for(recipe, :cake), holding([], avoided: avoided))
}

fn rows_of(recipe: Recipe, avoided: List<Food> = usual) -> List<Row> {
  rows(cake_of(recipe, avoided)[0], avoided)
}

test "a yes keeps just a ready-made line, and only while it names all that she avoids" (
  ingredient: Ingredient,
  was_named: [Bool; Food.all.size],
  changed: List<Food>,
) {
  named = Food.all.filter(food => was_named[Int(food)])
  avoided = Food.all.filter(food => named.has(food) != changed.first_items(2).has(food))
  for thing in Ingredient.all.filter(is_ready_made) + [ingredient] {
    row = rows_of(with_yes("1 cup Acme", named: named, first_is: thing), avoided: avoided)[0]
    counts = is_ready_made(thing) and avoided.all(food => named.has(food))
    expect (row.change == :kept) == (is_allowed(thing, avoided) or counts)
    expect (row.label_note is not none) == (counts and not is_allowed(thing, avoided))
  }
}

test "under any of its names, such a line is kept word for word, with only the note" {
  for name in names_of(each(Ingredient.all.filter(is_ready_made))) {
    // A comma ends a name on a line.
    if name.has(',') { continue }
    row = rows_of(
      with_yes("2 cups Acme {name}", named: Food.all.list()),
      avoided: Food.all.list(),
    )[0]
    expect (row.entries[0].words(), row.warning) == ("2 cups Acme {name}", none)
    expect row.label_note
      == "Use the one whose label shows no egg, dairy, soy, gluten, tree nuts, peanuts, coconut or peas or beans."
  }
}

test "a yes quiets unknown words in the name, and no other warning" {
  (line, warns): (Str, Str?) = each(
    ("4 slices Hovis bread", none),
    ("12 saltine crackers", none),
    ("4 slices Hovis bread, in béchamel", some("The table doesn't know “béchamel”")),
    ("4 slices Hovis bread with Boursin", some("The table doesn't know “Boursin”")),
    ("4 slices bread, spread with butter", some("This line also names butter.")),
    ("4 slices bread, topped with croutons", some("This line also names bread.")),
    ("8 oz cheese tortellini", some("This line also names cheese.")),
  )

  row = rows_of(with_yes(line))[0]
  expect row.label_note is not none
  expect if warns is some(words) {
    row.warning?.starts_with(words) == true
  } else {
    row.warning is none
  }
}

test "a yes quiets nothing on a line that she may eat anyway" {
  row = rows_of(with_yes("4 slices Hovis bread"), avoided: [:egg])[0]
  expect row.label_note is none and row.warning?.contains("Hovis") == true
}

test "a second use shares the answer, unless it names another food" {
  (line, is_shared) = each(
    ("1 cup croutons, plus more for serving", true),
    ("1 cup croutons (plus 2 tbsp for the top), plus extra to serve", true),
    ("1 cup custard, plus 2 tbsp for the pastry", true),
    ("1 cup pesto, plus 2 tbsp pesto to serve", true),
    ("1 cup pesto, plus 2 tbsp Sacla pesto to serve", false),
    ("1 cup pesto, plus 2 tbsp custard to serve", false),
    ("12 ladyfingers, plus extra wafers for the top", false),
    ("12 cookies and 3 cookies for the top", false),
    ("1 cup pesto\n1 cup pesto", false),
  )

  shown = rows_of(with_yes(line))
  expect shown.size > 1 and shown[0].change == :kept
  expect shown[1..].all(row => row.change == if is_shared { :kept } else { :left_out })
}

test "steps treat it as a checked line" (first: u8, second: u8) {
  names = Ingredient.all.filter(is_ready_made).flat_map(names_of).filter(name => not name.has(','))
  (name, other) = (names[first % names.size], names[second % names.size])
  (list, method) = ("1 cup {name}\n2 cups {other}", "Add 1 cup {name}.\nServe with {other}.")
  all = Food.all.list()
  (said_yes, checked) = (with_yes(list, named: all), with_yes(list, first_is: :checked))
  expect new_method(method, cake_of(said_yes, all), all)
    == new_method(method, cake_of(checked, all), all)
}
