// The ingredient table, for a cook or her dietitian to check the page's facts against.

import fields
import extra/data_table
import ../parts/diet { DietPicker }
import ../parts/layout { Layout }
import ../rules/foods { Food }
import ../rules/ingredients { Ingredient }
import ../rules/mentions { names_of }
import ../rules/mixtures { contains, is_allowed, parts }
import ../saved

pub data Entry { name: Text, other_names: Text, made_of: Text, contains: Text, verdict: Text }

pub Entry is fields.Fields

fn entry_for(ingredient: Ingredient, avoided: [Food]) -> Entry {
  Entry {
    name: ingredient.label,
    other_names: names_of(ingredient)[1..].join(", "),
    made_of: parts(ingredient).map(part => "{part.label}").join(", "),
    contains: Food.all
      .filter(food => contains(ingredient, food))
      .map(food => "{food.noun}")
      .join(", "),
    verdict: if is_allowed(ingredient, avoided) { "Allowed" } else { "Avoid" },
  }
}

view IngredientTable() at "/ingredients" in Layout {
  live entries = Ingredient.all
    .filter(each_one => each_one != :checked)
    .map(each_one => entry_for(each_one, saved.avoided))
  live columns = [
    data_table.column("name", "Ingredient", also_shows: ["other_names"]),
    data_table.column("made_of", "Often made of", sortable: false),
    data_table.column("contains", "Contains"),
    data_table.column("verdict", "For you", filter: true),
  ]
  live table = data_table.table(@entries, entry => entry.name, @columns, default_sort: "name")

  <title>"Ingredient table"</title>
  <section>
    <h1>"The ingredient table"</h1>
    <p class="lead">
      "Every replacement is checked against this. Where brands differ, a mixture lists what any of "
      "the common ones might have, but only the label can tell you about yours."
    </p>
    <DietPicker/>
    <div class="sheet-of-paper">
      <div class="row">
        <data_table.Search table={@table}/>
        <data_table.Filter table={@table} field="verdict"/>
      </div>
      <data_table.Table table={@table} label="Ingredients">
        view cell(entry, field) {
          match field {
            "name" => <div><strong>{entry.name}</strong><small>{entry.other_names}</small></div>
            "verdict" => <span class="badge" class.danger={entry.verdict == "Avoid"}>
              {entry.verdict}
            </span>
            else => <span class="words">{@table.cell_text(entry, field)}</span>
          }
        }
      </data_table.Table>
      <data_table.Footer table={@table}/>
    </div>
  </section>
}
