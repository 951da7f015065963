// Takes some sugar off for the sweetened plant milk that the page mixes in.

import ./balance { Adjustment, Item }
import ./measures { Units, Volume, cup, is_rounded_from, nearest, teaspoon }

// What sweetened milk does to a part. It's as usual if none goes in.
pub type Sweetness = as_usual | sweeter | less_sugar(Adjustment)

const sugar_per_cup = 2 * teaspoon

// Thirds are read to three places, which makes "2/3 cup" 80 µl more than ⅔ cup.
const reading_error = 100

// `brought_in` has those of a part's items that stand in for her lines.
pub fn sweetness_of(items: [Item], brought_in: [Item], units: Units) -> Sweetness {
  spec counted = brought_in.filter(is_mixed_in_plant_milk)
  claim (result == :as_usual) == counted.is_empty()
  claim if result is :less_sugar(cut) {
    is_of_heaviest_sugar(cut, items) and makes_up_for(cut, counted.sum(milk => milk.microliters()))
  }

  milks = brought_in.filter(is_mixed_in_plant_milk)
  if milks.is_empty() { return :as_usual }
  excess = milks.sum(milk => milk.volume()) * sugar_per_cup / cup
  :less_sugar(cut_sugar(items, excess, units) else return :sweeter)
}

// It changes only the amount of the heaviest line of sugar that may be adjusted, or the first of
// equals.
pub spec fn is_of_heaviest_sugar(cut: Adjustment, items: [Item]) -> Bool {
  at = cut.at else return false
  at < items.size
    and is_her_sugar(items[at])
    and cut.was == items[at].microliters()
    and cut.becomes == Item { ..items[at], quantity: cut.becomes.quantity }
    and cut.becomes.quantity is :measured(_)
    and every other, item in items {
      not is_her_sugar(item)
        or weight(item) < weight(items[at])
        or (weight(item) == weight(items[at]) and other >= at)
    }
}

// This is in 240ths of a milligram.
spec fn weight(item: Item) -> Int { item.microliters() * item.ingredient.cup }

spec fn is_her_sugar(item: Item) -> Bool {
  item.ingredient.is_sugar() and item.standing == :adjustable and item.quantity is :as_written(_)
}

// A cup is 48 teaspoons, so two of them are a 24th. There's always less, and always some left.
pub spec fn makes_up_for(cut: Adjustment, milk: Int) -> Bool {
  left = cut.becomes.microliters()
  milk > 0 and 0 < left < cut.was and is_rounded_from(left, max(cut.was - milk / 24, cut.was / 2))
}

pub fn is_mixed_in_plant_milk(item: Item) -> Bool {
  item.ingredient is :soy_milk | :oat_milk | :almond_milk | :rice_milk
    and item.standing != :set_aside
}

// Like any cut, it stops at half. This is none if it would leave no less.
fn cut_sugar(items: [Item], excess: Volume, units: Units) -> Adjustment? {
  at = try items.find_max_by(item => spare_sugar(item) * item.ingredient.cup)
  (sugar, was) = (items[at].ingredient, spare_sugar(items[at]))
  if was == 0 or excess == 0 { return none }
  measure = nearest(max(was - excess, was / 2), sugar, units)
  if measure.volume(sugar) >= was - reading_error { return none }
  Adjustment { at, was, becomes: Item { ..items[at], quantity: :measured(measure) } }
}

// This is 0 for anything but a line of sugar that may be adjusted.
fn spare_sugar(item: Item) -> Volume {
  :as_written(volume) = item.quantity else return 0
  if item.ingredient.is_sugar() and item.standing == :adjustable { volume } else { 0 }
}
