// Brings a mixture's liquid and fat back to where they were before the swaps.

import ./cupboard { Cupboard }
import ./ingredients { Ingredient }
import ./measures { Measure, Units, Volume, is_rounded_from, milligrams_in, nearest, volume_of }

// `filler` is what's added when the recipe has nothing that can be increased.
pub table Substance | label: Str | filler: Ingredient {
  liquid            | "Liquid"   | :water
  fat               | "Fat"      | :oil
}

// The page leaves the cook's own amounts as she wrote them, and gives all of its own as measures.
pub type Quantity = as_written(Volume) | measured(Measure) | as_needed

// Something that's set aside, such as a glaze, isn't counted. Something fixed is counted but left
// alone, as the water in a flax egg has to be.
pub type Standing = set_aside | fixed | adjustable

// `line` is the position of the line that an item comes from, and none if it was added for balance.
pub data Item { line: Size?, ingredient: Ingredient, quantity: Quantity, standing: Standing }

pub spec fn Item.microliters(self) -> Int {
  match @quantity {
    :as_written(volume) => volume
    :measured(measure) => measure.microliters(@ingredient)
    :as_needed => 0
  }
}

pub fn Item.volume(self) -> Volume {
  claim result == @microliters()

  match @quantity {
    :as_written(volume) => volume
    :measured(measure) => measure.volume(@ingredient)
    :as_needed => 0
  }
}

// This and the other amounts of a substance are in milligrams.
pub fn Item.amount_of(self, substance: Substance) -> Volume {
  if @standing == :set_aside { return 0 }
  milligrams_in(@volume(), @ingredient) * percent(@ingredient, substance) / 100
}

pub fn total(items: [Item], substance: Substance) -> Int {
  items.sum(item => item.amount_of(substance))
}

// A difference of under a teaspoon, or of a few parts in a hundred, doesn't show in the dish.
pub fn is_noticeable(gap: Int, target: Int) -> Bool {
  gap.abs() >= 4_000 and gap.abs() * 30 >= target
}

// Changes the item at a position, or adds one if `at` is none.
pub data Adjustment { at: Size?, was: Volume, becomes: Item }

// Finds one change that brings a substance closer to its target, if any is worth making.
pub fn find_adjustment(
  items: [Item],
  substance: Substance,
  target: Int,
  cupboard: Cupboard,
  units: Units,
) -> Adjustment? {
  spec gap = target - total(items, substance)
  claim if result is some(found) {
    found.is_safe_for(items, cupboard) and found.is_modest(substance)
  }

  // It never leaves the mixture further from its target than it was.
  claim if result is some(found) { (gap - found.gain(items, substance)).abs() < gap.abs() }

  shortfall = target - total(items, substance)
  if not is_noticeable(shortfall, target) { return none }
  proposed = if lever_for(items, substance, shortfall) is some(at) {
    resized(items, at, substance, shortfall, units)
  } else if shortfall > 0 and cupboard.can_use(substance.filler) {
    topped_up(substance, shortfall, units)
  } else {
    return none
  }

  // Rounding to a measure can undo a small change, or overshoot it.
  if (shortfall - proposed.gain(items, substance)).abs() < shortfall.abs() {
    proposed
  } else {
    none
  }
}

// What's adjusted stays the same ingredient, and something of it is always left. What's added is
// something that the cook may use.
pub spec fn Adjustment.is_safe_for(self, items: [Item], cupboard: Cupboard) -> Bool {
  if @becomes.quantity is not :measured(_) or @becomes.microliters() <= 0 { return false }
  at = @at else return @becomes.line is none and cupboard.can_use(@becomes.ingredient)
  at < items.size
    and items[at].standing == :adjustable
    and @was == items[at].microliters()
    and @becomes == Item { ..items[at], quantity: @becomes.quantity }
}

// All that's added is water or oil. All that's changed is a source of the substance that had an
// amount, and a cut stops at half, before it's rounded.
pub spec fn Adjustment.is_modest(self, substance: Substance) -> Bool {
  if @at is none {
    return @becomes.ingredient == substance.filler and @becomes.standing == :fixed
  }

  is_source(@becomes.ingredient, substance) and @was > 0 and @keeps_half()
}

pub spec fn Adjustment.keeps_half(self) -> Bool {
  @becomes.microliters() >= @was / 2 or is_rounded_from(@becomes.microliters(), @was / 2)
}

fn Adjustment.gain(self, items: [Item], substance: Substance) -> Int {
  @becomes.amount_of(substance) - if @at is some(at) { items[at].amount_of(substance) } else { 0 }
}

// The largest source of a substance is the one that a change shows least in. It isn't increased by
// more than half, unless it's plain water or oil.
fn lever_for(items: [Item], substance: Substance, shortfall: Int) -> Size? {
  claim if result is some(at) { at < items.size and is_lever(items[at], substance) }

  at = try items.find_max_by(item => if is_lever(item, substance) {
    item.amount_of(substance)
  } else {
    -1
  })

  item = items[at]
  is_big_enough = item.ingredient == substance.filler or shortfall * 2 <= item.amount_of(substance)
  if is_lever(item, substance) and is_big_enough { at } else { none }
}

fn is_lever(item: Item, substance: Substance) -> Bool {
  is_source(item.ingredient, substance)
    and item.standing == :adjustable
    and item.amount_of(substance) > 0
}

// A liquid has to be lean, or changing it would upset the fat, which is balanced first.
fn is_source(ingredient: Ingredient, substance: Substance) -> Bool {
  match substance {
    :liquid => ingredient.kind is :liquid | :milk | :buttermilk
    :fat => ingredient.kind is :oil | :solid_fat | :butter
  }
}

// A cut stops at half, since the item has a job of its own to do.
fn resized(
  items: [Item],
  at: Size,
  substance: Substance,
  shortfall: Int,
  units: Units,
) -> Adjustment {
  (item, was) = (items[at], items[at].volume())
  change = volume_holding(shortfall.abs(), item.ingredient, substance)
  wanted = if shortfall > 0 { was + change } else { max(was - change, was / 2) }
  Adjustment {
    at,
    was,
    becomes: Item { ..item, quantity: :measured(nearest(wanted, item.ingredient, units)) },
  }
}

fn topped_up(substance: Substance, shortfall: Volume, units: Units) -> Adjustment {
  ingredient = substance.filler
  measure = nearest(volume_holding(shortfall, ingredient, substance), ingredient, units)
  Adjustment {
    at: none,
    was: 0,
    becomes: Item { line: none, ingredient, quantity: :measured(measure), standing: :fixed },
  }
}

fn volume_holding(amount: Volume, ingredient: Ingredient, substance: Substance) -> Volume {
  volume_of(amount * 100 / percent(ingredient, substance), ingredient)
}

fn percent(ingredient: Ingredient, substance: Substance) -> Int {
  if substance == :liquid { ingredient.liquid } else { ingredient.fat }
}
