// The ready-made things that can be made at home.

import ./ingredients { Ingredient }

pub table Batch | label: Str            | original: Ingredient {
  pie_crust     | "homemade pie crust"  | :pastry
  cream_soup    | "homemade cream soup" | :cream_soup
  custard       | "homemade custard"    | :custard
}
