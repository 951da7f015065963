// The home page's example, in which one egg is replaced in three ways. It runs the real rules, so
// it follows the diet too.

import ../rules/cooking { Answers, Dish, Handling }
import ../rules/cupboard { Cupboard }
import ../rules/foods { Food }
import ../rules/recipe { read_recipe }
import ../rules/rewrite { rewrite }
import ../rules/rewritten_parts { RewrittenPart }
import ../rules/rows { rows }
import ../saved
import ./jar { Jar }
import ./job_chips { JobChips }

table Example | place: Str         | dish: Dish | handling: Handling {
  cake        | "in a cake"        | :cake      | :stirred
  custard     | "in a custard"     | :custard   | :stirred
  pie         | "brushed on a pie" | :pastry    | :brushed
}

fn worked_out(example: Example, avoided: List<Food>) -> RewrittenPart {
  recipe = read_recipe("1 egg")
  var answers = Answers {}
  answers.dishes[""] = example.dish
  answers.handlings[recipe.lines()[0].key] = example.handling
  rewrite(recipe, answers, Cupboard {
    avoided: avoided + [:egg],
    stock: Map(),
    is_hopeful: true,
  })[0]
}

pub view Showcase() {
  <figure>
    for example in Example.all {
      done = worked_out(example, saved.avoided)
      replacement = done.replacements[0] else continue
      <div class="example">
        <h2>"An egg " <em>{example.place}</em></h2>
        <JobChips jobs={replacement.task.jobs}/>
        <p>{rows(done, [])[0].entries.map(entry => entry.words()).join(", ")}</p>
        <div class="jars">
          for at, item in done.items if item.ingredient != :water key at {
            <Jar ingredient={item.ingredient}/>
          }
        </div>
      </div>
    }
    <figcaption>"The same egg does different jobs, so there's no one swap for it."</figcaption>
  </figure>
}
