// Draws an ingredient in the sort of container that it comes in.

import ../rules/ingredients { Ingredient }

type Container = jar | bottle | carton | tub | can | banana

pub view Jar(ingredient: Ingredient) {
  live color = color_of(ingredient)

  <svg viewBox="0 0 80 100" aria-hidden="true">
    match container_of(ingredient) {
      :jar => {
        <rect class="glass" x="14" y="30" width="52" height="68" rx="10"/>
        <path class="contents" fill={@color} d="M18 52q11-7 22-3t22-2v40q0 7-7 7H25q-7 0-7-7z"/>
        <rect class="lid" x="18" y="19" width="44" height="11" rx="3"/>
        <Label/>
      }
      :bottle => {
        <path
          class="glass"
          d="M33 12h14v16q0 5 5 10t7 14v38q0 8-8 8H29q-8 0-8-8V52q2-9 7-14t5-10z"
        />
        <path class="contents" fill={@color} d="M26 50h28l1 4v35q0 5-5 5H30q-5 0-5-5V54z"/>
        <rect class="lid" x="31" y="3" width="18" height="10" rx="2"/>
        <Label/>
      }
      :carton => {
        <path class="card" d="M27 8h26v8l9 15v67H18V31l9-15z"/>
        <path fill={@color} d="M18 50q11-7 22 0t22 0v48H18z"/>
        <path fill="none" d="M18 31h44M27 16h26"/>
        <Label/>
      }
      :tub => {
        <path fill={@color} d="M10 54h60l-5 39q-1 5-6 5H21q-5 0-6-5z"/>
        <rect class="lid" x="6" y="45" width="68" height="10" rx="3"/>
        <Label/>
      }
      :can => {
        <rect fill={@color} x="16" y="42" width="48" height="52"/>
        <rect class="tin" x="13" y="36" width="54" height="7" rx="3"/>
        <rect class="tin" x="13" y="91" width="54" height="7" rx="3"/>
        <Label/>
      }
      :banana => {
        <path fill={@color} d="M64 40l6 1-1 10q11 22-8 38T6 88q-2-4 2-6 25 2 39-8t15-23z"/>
        <path fill="none" d="M16 88q42 6 49-28"/>
      }
    }
  </svg>
}

view Label() {
  <rect class="card" x="29" y="64" width="22" height="17" rx="3"/>
  <path fill="none" d="M34 70h12M34 75h7"/>
}

fn container_of(ingredient: Ingredient) -> Container {
  match ingredient {
    :banana => :banana
    :aquafaba | :chickpeas | :coconut_milk | :coconut_cream => :can
    :lemon_juice | :vinegar | :soy_sauce | :oil | :olive_oil => :bottle
    :silken_tofu | :firm_tofu | :shortening | :lard => :tub
    _ if ingredient.kind is :milk | :buttermilk => :carton
    _ if ingredient.kind is :butter | :yogurt | :soft_cheese | :cheese => :tub
    else => :jar
  }
}

table color_of(ingredient: Ingredient) -> Literal {
  :flaxseed or :soy_sauce or :plant_chocolate => "#96602f"
  :chia       => "#55504e"
  :black_salt => "#c39a9a"
  :olive_oil  => "#a5a63a"
  :soy_milk or :soy_yogurt or :silken_tofu or :firm_tofu => "#a9c98d"
  :milk or :rice_milk or :yogurt or :coconut_milk or :coconut_cream or :coconut_yogurt => "#9cc5dc"
  :oil or :banana or :lemon_juice or :plant_butter or :butter or :plant_cheese or :cornmeal => "#f2cb4e"
  :aquafaba or :chickpeas or :chickpea_flour or :nutritional_yeast or :applesauce or :pasta => "#e5b96b"
  :oats or :oat_milk or :almond_milk or :cashews or :panko or :vinegar => "#d9bc90"
  _           => "#f1e6cf"
}
