// The ready-made things that can be made at home.

import ./ingredients { Ingredient }
import ./measures { Units, cup, nearest, tablespoon }
import ./swaps { Portion, Swap, per_cup }

pub table Batch | label: Str            | original: Ingredient {
  pie_crust     | "homemade pie crust"  | :pastry
  cream_soup    | "homemade cream soup" | :cream_soup
  custard       | "homemade custard"    | :custard
}

// A batch takes one portion from each of these lists, which come best first.
pub data Choices { first: List<Portion>, second: List<Portion>, third: List<Portion> }

pub fn Batch.choices(self) -> Choices {
  milks = [Ingredient.milk, :soy_milk, :oat_milk, :almond_milk, :rice_milk].map(
    milk => per_cup(milk, cup)
  )
  match self {
    :pie_crust => Choices {
      first: [per_cup(:flour, cup * 5 / 4), per_cup(:gluten_free_flour, cup * 5 / 4)],
      second: [
        per_cup(:butter, cup / 2),
        per_cup(:plant_butter, cup / 2),
        per_cup(:coconut_oil, 6 * tablespoon),
        per_cup(:shortening, 6 * tablespoon),
        per_cup(:lard, 6 * tablespoon),
      ],
      third: [per_cup(:water, 3 * tablespoon)],
    }
    :cream_soup => Choices {
      first: milks,
      second: [per_cup(:oil, 2 * tablespoon)],
      third: [per_cup(:flour, 3 * tablespoon), per_cup(:cornstarch, 2 * tablespoon)],
    }
    :custard => Choices {
      first: milks,
      second: [per_cup(:cornstarch, 2 * tablespoon)],
      third: [per_cup(:sugar, 2 * tablespoon)],
    }
  }
}

// Each way to make it is a swap, and those with earlier choices come first.
pub fn Batch.swaps(self) -> List<Swap> {
  claim every swap in result { swap.rank == :main and takes_one_of_each(swap, @choices()) }

  choices = @choices()
  var swaps = List<Swap>()
  for first in choices.first {
    for second in choices.second {
      for third in choices.third {
        swaps.push(Swap {
          name: @label,
          rank: :main,
          jobs: [:body],
          portions: [first, second, third],
          how: "These are for the {@label}.",
          effect: effect(self),
          is_batch: true,
          directions: directions(self, [first, second, third]),
        })
      }
    }
  }

  swaps
}

spec fn takes_one_of_each(swap: Swap, choices: Choices) -> Bool {
  [first, second, third] = swap.portions else return false
  choices.first.has(first) and choices.second.has(second) and choices.third.has(third)
}

fn directions(batch: Batch, portions: [Portion; 3]) -> Text {
  [first, second, third] =
    portions.map(portion => portion.ingredient.label) else panic("a batch has three parts")
  sentences: List<Text> = match batch {
    :pie_crust => [
      "Rub the cold {second} into the {first} until it looks like crumbs.",
      "Stir in the {third}, press the dough together, and chill it for 30 minutes.",
      "Roll it out, and if the recipe needs it baked, prick it and give it 15 minutes at 400°F (200°C).",
    ]
    :cream_soup => [
      "Whisk the {third} into the cold {first} until it's smooth, and add the {second}.",
      "Simmer it for about 5 minutes, stirring, until it's thick.",
      "Use it as you would the soup from the can.",
    ]
    :custard => [
      "Whisk the {second} and {third} into the cold {first} until it's smooth.",
      "Bring it to a simmer, stirring, and cook it for 2 minutes.",
      "If the recipe needs it cold, cover it and chill it.",
    ]
  }

  sentences.join(" ")
}

table effect(batch: Batch) -> Str {
  :pie_crust  => "A homemade pie crust is crumblier than a bought one, and may shrink a little."
  :cream_soup => "Homemade cream soup is plainer and much less salty, with no mushroom, chicken, celery or potato."
  :custard    => "Homemade custard has no egg, so it's paler and less rich."
}

// For a line that doesn't say how much it needs.
pub fn Batch.yield_words(self, units: Units) -> Text {
  makes = match self {
    :pie_crust => "one crust, or about 300 g"
    :cream_soup => "one can, or about 300 g"
    :custard => nearest(cup, :milk, units).words()
  }

  "This is one batch, which makes {makes}."
}
