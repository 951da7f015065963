// The ingredient table. Everything that the page knows about an ingredient starts here, and
// mixtures.stet says what the mixtures are made of.

import json { Json }
import ./foods { Food }

// Ingredients of one kind do the same sort of work in a recipe.
pub type Kind =
  | egg
  | butter
  | milk
  | buttermilk
  | cream
  | yogurt
  | soft_cheese
  | cheese
  | hard_cheese
  | condensed_milk
  | mayonnaise
  | chocolate
  | pasta
  | flour
  | crumbs
  | oil
  | solid_fat
  | liquid
  | sweetener
  | leavening
  | other

pub type Percent = Int where 0 <= it <= 100
pub type Grams = Int where 10 <= it <= 400

// `food` is what an ingredient is in itself, apart from anything that's mixed into it. `cup` is the
// weight of a 240 ml cup. `liquid` and `fat` are by weight, and are zero for things that keep
// theirs to themselves, such as flour, meat and vegetables.
pub table Ingredient | label: Str | kind: Kind | food: Food? | cup: Grams | liquid: Percent
    | fat: Percent {
  // Eggs
  egg                 | "egg"                                | :egg            | :egg       | 240 | 76  | 10
  egg_yolk            | "egg yolk"                           | :egg            | :egg       | 240 | 52  | 27
  egg_white           | "egg white"                          | :egg            | :egg       | 240 | 88  | 0

  // Dairy
  milk                | "milk"                               | :milk           | :dairy     | 244 | 88  | 3
  skim_milk           | "skim milk"                          | :milk           | :dairy     | 245 | 91  | 0
  evaporated_milk     | "evaporated milk"                    | :cream          | :dairy     | 252 | 74  | 8
  half_and_half       | "half-and-half"                      | :cream          | :dairy     | 242 | 81  | 12
  cream               | "cream"                              | :cream          | :dairy     | 238 | 58  | 36
  buttermilk          | "buttermilk"                         | :buttermilk     | :dairy     | 245 | 90  | 1
  butter              | "butter"                             | :butter         | :dairy     | 227 | 16  | 81
  ghee                | "ghee"                               | :butter         | :dairy     | 205 | 0   | 100
  yogurt              | "plain yogurt"                       | :yogurt         | :dairy     | 245 | 86  | 3
  sour_cream          | "sour cream"                         | :yogurt         | :dairy     | 230 | 73  | 19
  cream_cheese        | "cream cheese"                       | :soft_cheese    | :dairy     | 232 | 53  | 34
  ricotta             | "ricotta or cottage cheese"          | :soft_cheese    | :dairy     | 246 | 73  | 10
  cheese              | "cheese"                             | :cheese         | :dairy     | 113 | 0   | 33
  parmesan            | "parmesan"                           | :hard_cheese    | :dairy     | 100 | 0   | 28
  milk_powder         | "milk powder"                        | :other          | :dairy     | 120 | 0   | 0
  whey                | "whey"                               | :other          | :dairy     | 120 | 0   | 0
  casein              | "casein"                             | :other          | :dairy     | 120 | 0   | 0

  // Liquids
  water               | "water"                              | :liquid         | none       | 240 | 100 | 0
  stock               | "stock"                              | :liquid         | none       | 240 | 97  | 0
  juice               | "fruit juice"                        | :liquid         | none       | 248 | 88  | 0
  coffee              | "coffee or tea"                      | :liquid         | none       | 240 | 99  | 0
  wine                | "wine or spirits"                    | :other          | none       | 236 | 86  | 0
  lemon_juice         | "lemon juice"                        | :other          | none       | 244 | 92  | 0
  vinegar             | "vinegar"                            | :other          | none       | 240 | 94  | 0

  // Fats
  oil                 | "vegetable oil"                      | :oil            | none       | 218 | 0   | 100
  olive_oil           | "olive oil"                          | :oil            | none       | 216 | 0   | 100
  coconut_oil         | "coconut oil"                        | :solid_fat      | :coconut   | 218 | 0   | 100
  lard                | "lard"                               | :solid_fat      | none       | 205 | 0   | 100

  // Grains and starches
  flour               | "flour"                              | :flour          | :gluten    | 125 | 0   | 0
  wheat               | "wheat, barley or rye"               | :other          | :gluten    | 170 | 0   | 0
  // Oats are usually milled beside wheat, so the table takes the careful view of them.
  oats                | "rolled oats"                        | :other          | :gluten    | 90  | 0   | 0
  rice                | "rice"                               | :other          | none       | 185 | 0   | 0
  cornmeal            | "cornmeal"                           | :other          | none       | 150 | 0   | 0
  cornstarch          | "cornstarch"                         | :other          | none       | 128 | 0   | 0
  starch              | "potato or tapioca starch"           | :other          | none       | 150 | 0   | 0

  // Nuts, seeds and beans
  nuts                | "nuts"                               | :other          | :tree_nuts | 120 | 0   | 0
  cashews             | "raw cashews"                        | :other          | :tree_nuts | 135 | 0   | 44
  peanuts             | "peanuts"                            | :other          | :peanuts   | 146 | 0   | 0
  coconut             | "coconut"                            | :other          | :coconut   | 85  | 0   | 0
  soybeans            | "soybeans"                           | :other          | :soy       | 170 | 0   | 0
  chickpeas           | "chickpeas"                          | :other          | :pulses    | 164 | 0   | 0
  beans               | "peas, beans or lentils"             | :other          | :pulses    | 170 | 0   | 0
  flaxseed            | "ground flaxseed"                    | :other          | none       | 112 | 0   | 42
  chia                | "chia seeds"                         | :other          | none       | 170 | 0   | 31
  seeds               | "seeds"                              | :other          | none       | 140 | 0   | 0

  // The baking shelf
  sugar               | "sugar"                              | :sweetener      | none       | 200 | 0   | 0
  powdered_sugar      | "powdered sugar"                     | :sweetener      | none       | 120 | 0   | 0
  syrup               | "syrup or honey"                     | :sweetener      | none       | 330 | 22  | 0
  baking_soda         | "baking soda"                        | :leavening      | none       | 220 | 0   | 0
  yeast               | "yeast"                              | :leavening      | none       | 150 | 0   | 0
  cream_of_tartar     | "cream of tartar"                    | :other          | none       | 144 | 0   | 0
  cocoa               | "cocoa"                              | :other          | none       | 86  | 0   | 0
  vanilla             | "vanilla"                            | :other          | none       | 208 | 0   | 0
  gelatin             | "gelatin"                            | :other          | none       | 150 | 0   | 0
  salt                | "salt"                               | :other          | none       | 288 | 0   | 0
  black_salt          | "black salt"                         | :other          | none       | 288 | 0   | 0
  seasoning           | "herbs or spices"                    | :other          | none       | 110 | 0   | 0
  mustard             | "mustard"                            | :other          | none       | 250 | 0   | 0
  nutritional_yeast   | "nutritional yeast"                  | :other          | none       | 60  | 0   | 0

  // Fresh food
  banana              | "ripe banana"                        | :other          | none       | 225 | 75  | 0
  applesauce          | "applesauce"                         | :other          | none       | 244 | 88  | 0
  pumpkin             | "pumpkin purée"                      | :other          | none       | 245 | 90  | 0
  fruit               | "fruit"                              | :other          | none       | 150 | 0   | 0
  vegetables          | "vegetables"                         | :other          | none       | 150 | 0   | 0
  meat                | "meat or fish"                       | :other          | none       | 225 | 0   | 0

  // Mixtures
  baking_powder       | "baking powder"                      | :leavening      | none       | 220 | 0   | 0
  sourdough_starter   | "sourdough starter"                  | :leavening      | none       | 240 | 0   | 0
  self_rising_flour   | "self-rising flour"                  | :flour          | none       | 125 | 0   | 0
  gluten_free_flour   | "gluten-free flour blend"            | :flour          | none       | 140 | 0   | 0
  chickpea_flour      | "chickpea flour"                     | :other          | none       | 92  | 0   | 0
  aquafaba            | "liquid from canned chickpeas"       | :other          | none       | 240 | 95  | 0
  egg_replacer        | "egg replacer powder"                | :other          | none       | 130 | 0   | 0
  soy_milk            | "soy milk"                           | :milk           | none       | 243 | 91  | 2
  oat_milk            | "oat milk"                           | :milk           | none       | 243 | 90  | 2
  almond_milk         | "almond milk"                        | :milk           | none       | 243 | 97  | 1
  rice_milk           | "rice milk"                          | :milk           | none       | 243 | 89  | 1
  coconut_milk        | "canned coconut milk"                | :cream          | none       | 226 | 73  | 21
  coconut_cream       | "coconut cream"                      | :cream          | none       | 240 | 54  | 35
  silken_tofu         | "silken tofu"                        | :other          | none       | 248 | 89  | 3
  firm_tofu           | "firm tofu"                          | :other          | none       | 250 | 0   | 5
  soy_yogurt          | "soy yogurt"                         | :yogurt         | none       | 245 | 87  | 2
  coconut_yogurt      | "coconut yogurt"                     | :yogurt         | none       | 245 | 82  | 8
  shortening          | "vegetable shortening"               | :solid_fat      | none       | 205 | 0   | 100
  plant_butter        | "dairy-free butter"                  | :butter         | none       | 227 | 19  | 79
  margarine           | "margarine"                          | :butter         | none       | 227 | 17  | 80
  plant_cheese        | "dairy-free cheese"                  | :cheese         | none       | 113 | 0   | 22
  plant_cream_cheese  | "dairy-free cream cheese"            | :soft_cheese    | none       | 232 | 60  | 25
  creamer             | "non-dairy creamer"                  | :cream          | none       | 240 | 77  | 10
  condensed_milk      | "condensed milk"                     | :condensed_milk | none       | 306 | 27  | 9
  malted_milk         | "malted milk"                        | :other          | :dairy     | 120 | 0   | 0
  mayonnaise          | "mayonnaise"                         | :mayonnaise     | none       | 220 | 20  | 75
  egg_free_mayonnaise | "egg-free mayonnaise"                | :mayonnaise     | none       | 220 | 28  | 65
  creamy_dressing     | "creamy dressing"                    | :mayonnaise     | none       | 240 | 45  | 45
  plant_chocolate     | "dairy-free chocolate"               | :chocolate      | none       | 170 | 0   | 0
  chocolate           | "chocolate"                          | :chocolate      | none       | 170 | 0   | 0
  hazelnut_spread     | "chocolate hazelnut spread"          | :other          | none       | 296 | 0   | 0
  caramel             | "caramel or toffee"                  | :other          | none       | 300 | 0   | 0
  custard             | "custard"                            | :other          | none       | 200 | 0   | 0
  ice_cream           | "ice cream"                          | :other          | none       | 140 | 0   | 0
  curd                | "lemon curd"                         | :other          | none       | 300 | 0   | 0
  pasta               | "dried pasta"                        | :pasta          | none       | 100 | 0   | 0
  rice_noodles        | "rice noodles"                       | :pasta          | none       | 100 | 0   | 0
  egg_pasta           | "egg pasta"                          | :pasta          | none       | 100 | 0   | 0
  filled_pasta        | "filled pasta"                       | :other          | none       | 110 | 0   | 0
  bread               | "bread"                              | :other          | none       | 45  | 0   | 0
  breadcrumbs         | "breadcrumbs"                        | :crumbs         | none       | 108 | 0   | 0
  panko               | "plain panko"                        | :crumbs         | none       | 60  | 0   | 0
  rich_baking         | "cookies, cake or brioche"           | :other          | none       | 100 | 0   | 0
  pastry              | "ready-made pastry"                  | :other          | none       | 230 | 0   | 0
  cream_soup          | "canned cream soup"                  | :other          | none       | 250 | 0   | 0
  pesto               | "pesto"                              | :other          | none       | 250 | 0   | 0
  soy_sauce           | "soy sauce"                          | :other          | none       | 255 | 0   | 0
  worcestershire      | "Worcestershire sauce"               | :other          | none       | 275 | 0   | 0
  ketchup             | "ketchup"                            | :other          | none       | 272 | 0   | 0

  // This stands for a product that the table lacks, once the cook has read its label.
  checked             | "something whose label I've checked" | :other          | none       | 200 | 0   | 0
}

pub Ingredient is Json

// Powdered sugar has a row of its own for its weight, and is otherwise sugar.
pub fn Ingredient.is_sugar(self) -> Bool { self is :sugar | :powdered_sugar }
