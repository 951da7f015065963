// The first half of the interview: how each part is cooked, and how each avoided thing goes in.

import json { Json }
import ./avoided_lines { needs_replacing }
import ./foods { Food }
import ./ingredients { Kind }
import ./lines { Line }
import ./recipe { Part, Recipe }

pub table Dish | label: Str                      | examples: Str {
  cake         | "Baked until it rises"          | "Cakes, muffins, banana bread"
  cookies      | "Baked flat or dense"           | "Cookies, brownies, bars"
  pastry       | "Rolled or patted, then baked"  | "Pie crust, scones, biscuits"
  bread        | "Kneaded and left to rise"      | "Rolls, buns, brioche"
  griddle      | "Poured onto a hot pan"         | "Pancakes, waffles, crêpes"
  patties      | "Shaped or coated by hand"      | "Meatballs, fritters, cutlets"
  simmered     | "Simmered, fried or roasted"    | "Soups, sauces, mash, casseroles"
  custard      | "Cooked gently until it sets"   | "Custard, pudding, pumpkin pie"
  eggs         | "Cooked as an egg dish"         | "Quiche, omelet, scramble"
  airy         | "Whipped until it's mostly air" | "Meringue, mousse"
  uncooked     | "Not cooked at all"             | "Frosting, dressing, dips"
}

pub table Handling | label: Str                     | examples: Str {
  stirred          | "Stirred or beaten in"         | "Mixed with everything else"
  whipped          | "Whipped until it holds peaks" | "Usually folded in afterward"
  brushed          | "Brushed on top"               | "A glaze, before it goes in the oven"
  dipped           | "Used as a dip"                | "Before crumbing or frying"
  whole            | "Cooked by itself"             | "Boiled, poached or fried"
  creamed          | "Beaten with sugar"            | "Until it's pale and fluffy"
  melted           | "Melted or stirred in"         | "Into a batter, a dough or a sauce"
  rubbed           | "Rubbed or cut in cold"        | "Until it looks like crumbs"
  frying           | "Heated in the pan"            | "To fry or soften something"
  greasing         | "Used to grease the pan"       | "Only to stop things sticking"
  topping          | "Added at the end"             | "Spread, spooned or sprinkled on"
  heated           | "Cooked until it melts"        | "In the dish or on top of it"
}

pub Dish is Json
pub Handling is Json

// Dishes are filed under their part's heading, and handlings under their line's key.
pub data Answers is Json { dishes: Map<Text, Dish> = Map(), handlings: Map<Text, Handling> = Map() }

pub table handlings(kind: Kind, dish: Dish) -> List<Handling> {
  claim not result.is_empty()

  :egg                  | _                 => [:stirred, :whipped, :brushed, :dipped, :whole]
  :butter or :solid_fat | _                 => [:creamed, :melted, :rubbed, :frying, :greasing, :topping]
  :milk or :buttermilk  | :pastry or :bread => [:stirred, :brushed]
  :milk or :buttermilk  | :patties          => [:stirred, :dipped]
  :cream                | :pastry or :bread => [:stirred, :whipped, :brushed]
  :cream                | _                 => [:stirred, :whipped]
  :yogurt               | _                 => [:stirred, :topping]
  :cheese               | _                 => [:heated, :topping]
  _                     | _                 => [:stirred]
}

fn choices_for(line: Line, kind: Kind, dish: Dish) -> List<Handling> {
  usual = handlings(kind, dish)
  may_be_glaze = line.is_for_brushing and kind is :milk | :buttermilk | :cream
  if may_be_glaze and not usual.has(:brushed) { usual + [:brushed] } else { usual }
}

pub fn Answers.dish(self, part: Part) -> Dish? { @dishes.get(part.heading) }

// Nobody is asked a question that has one answer. An answer is dropped once it stops being one of
// the choices, as when the cook changes her mind about the dish.
pub fn Answers.handling(self, line: Line, dish: Dish) -> Handling? {
  choices = choices_for(line, try line.ingredient?.kind, dish)
  if choices.size == 1 { return choices[0] }
  given = try @handlings.get(line.key)
  if choices.has(given) { given } else { none }
}

// The same, but only where the cook had a choice.
pub fn Answers.chosen_handling(self, line: Line, part: Part) -> Handling? {
  dish = try @dish(part)
  if choices_for(line, try line.ingredient?.kind, dish).size > 1 {
    @handling(line, dish)
  } else {
    none
  }
}

pub spec fn Answers.settle(self, line: Line, part: Part) -> Bool {
  @dish(part) is some(dish) and @handling(line, dish) is not none
}

pub type Question = dish(heading: Text) | handling(line: Line, choices: List<Handling>)

pub fn next_question(recipe: Recipe, avoided: [Food], answers: Answers) -> Question? {
  // The questions stop just when every avoided line has the answers that its jobs depend on.
  claim (result is none) == every part in recipe.parts {
    every line in part.lines {
      not needs_replacing(line, avoided) or answers.settle(line, part)
    }
  }

  for part in recipe.parts {
    for line in part.lines {
      ingredient = line.ingredient else continue
      if not needs_replacing(line, avoided) { continue }
      dish = answers.dish(part) else return :dish(part.heading)
      if answers.handling(line, dish) is none {
        return :handling(line, choices_for(line, ingredient.kind, dish))
      }
    }
  }

  none
}
