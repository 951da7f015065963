import calls { CallError }
import ./parts/layout { Layout }
import ./screens/editor
import ./screens/home
import ./screens/how_cooked
import ./screens/ingredient_table
import ./screens/new_recipe
import ./screens/what_you_have

view NotFound(_: CallError) at else in Layout {
  <title>"Not found"</title>
  <p class="empty">"There's no such page. " <a href="/">"Go to your recipes"</a></p>
}
