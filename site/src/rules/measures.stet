// Amounts that can be measured in a kitchen. The page works in microliters, and everything that it
// tells the cook to measure is a Measure, which has no way to say 0.37 cups, or nothing, or less.

import ./ingredients { Ingredient }

pub const teaspoon = 5_000
pub const tablespoon = 15_000
pub const cup = 240_000

pub type Volume = Int where it >= 0

// A recipe uses one of the first two. `Line.units_for` says which things come in grams even so.
pub type Units = cups | metric | grams

pub type Positive = Int where it >= 1
type QuarterTeaspoons = Int where 1 <= it <= 11
type UpToTwo = Int where 0 <= it <= 2
type OneToThree = Int where 1 <= it <= 3
type OddTablespoons = Int where -1 <= it <= 2
type MultipleOfFive = Int where it >= 5 and it % 5 == 0

pub type Measure =
  | eighth_teaspoon
  | teaspoons(quarters: QuarterTeaspoons)
  | tablespoons(count: OneToThree, and_teaspoons: UpToTwo)
  | quarter_cups(count: Positive, and_tablespoons: OddTablespoons)
  | third_cups(count: Positive)
  | milliliters(MultipleOfFive)
  | grams(MultipleOfFive)

// What a measure comes to in a kitchen. Claims use this, since a spec function can't overflow.
pub spec fn Measure.microliters(self, ingredient: Ingredient) -> Int {
  match self {
    :eighth_teaspoon => 625
    :teaspoons(quarters) => quarters * 1_250
    :tablespoons(count, teaspoons) => count * 15_000 + teaspoons * 5_000
    :quarter_cups(count, tablespoons) => count * 60_000 + tablespoons * 15_000
    :third_cups(count) => count * 80_000
    :milliliters(count) => count * 1_000
    :grams(count) => count * 240_000 / ingredient.cup
  }
}

pub fn Measure.volume(self, ingredient: Ingredient) -> Volume {
  claim result > 0 and result == @microliters(ingredient)

  match self {
    :eighth_teaspoon => teaspoon / 8
    :teaspoons(quarters) => quarters * (teaspoon / 4)
    :tablespoons(count, teaspoons) => count * tablespoon + teaspoons * teaspoon
    :quarter_cups(count, tablespoons) => count * (cup / 4) + tablespoons * tablespoon
    :third_cups(count) => count * (cup / 3)
    :milliliters(count) => count * 1000
    :grams(count) => volume_of(count * 1000, ingredient)
  }
}

pub fn volume_of(milligrams: Volume, ingredient: Ingredient) -> Volume {
  milligrams * 240 / ingredient.cup
}

pub fn milligrams_in(volume: Volume, ingredient: Ingredient) -> Volume {
  volume * ingredient.cup / 240
}

// Rounding moves an amount by at most ⅛ tsp or a fifth, whichever is more.
pub spec fn is_rounded_from(volume: Int, exact: Int) -> Bool {
  error = (volume - exact).abs()
  error <= teaspoon / 8 or error * 5 <= exact
}

// Rounds a volume to something that can be measured. Metric cooks use spoons for small amounts too.
pub fn nearest(volume: Volume, ingredient: Ingredient, units: Units) -> Measure {
  claim is_rounded_from(result.microliters(ingredient), volume)

  // Under 12.5 g, the nearest 5 g may be too far off.
  claim if units == :grams and volume * ingredient.cup >= 12_500 * 240 { result is :grams(_) }

  if units == :cups { return by_spoon_or_cup(volume) }
  milligrams = milligrams_in(volume, ingredient)
  if units == :grams {
    weight = Measure.grams(max(to_five(milligrams), 5))
    is_close = (weight.volume(ingredient) - volume).abs() * 5 <= volume
    return if is_close { weight } else { by_spoon_or_cup(volume) }
  }

  if is_poured(ingredient) {
    return if volume < 50_000 { by_spoon_or_cup(volume) } else { :milliliters(to_five(volume)) }
  }

  if milligrams < 20_000 { by_spoon_or_cup(volume) } else { :grams(to_five(milligrams)) }
}

// The share of a measure that `part` is of `whole`.
pub fn Measure.share(
  self,
  part: Volume,
  whole: Volume,
  ingredient: Ingredient,
  units: Units,
) -> Measure {
  require 0 < part <= whole
  spec exact = @microliters(ingredient) * part / whole
  claim if part == whole { result == self }
  claim is_rounded_from(result.microliters(ingredient), exact)

  // Rounding never asks for more than there is.
  claim result.microliters(ingredient) <= @microliters(ingredient)

  if part == whole { return self }
  measure = nearest(Int(i128(@volume(ingredient)) * part / whole), ingredient, units)
  if measure.volume(ingredient) <= @volume(ingredient) { measure } else { self }
}

fn by_spoon_or_cup(volume: Volume) -> Measure {
  if volume < teaspoon * 3 / 16 { return :eighth_teaspoon }
  quarters = rounded(volume, teaspoon / 4)
  if quarters < 12 { return :teaspoons(quarters) }
  teaspoons = rounded(volume, teaspoon)
  if teaspoons < 12 { return :tablespoons(teaspoons / 3, teaspoons % 3) }

  // A third of a cup is one scoop, so it's preferred whenever it's within a teaspoon.
  thirds = rounded(volume, cup / 3)
  if thirds % 3 != 0 and (thirds * (cup / 3) - volume).abs() < teaspoon {
    return :third_cups(thirds)
  }

  tablespoons = rounded(volume, tablespoon)
  quarter_cups = (tablespoons + 1) / 4
  :quarter_cups(quarter_cups, tablespoons - quarter_cups * 4)
}

fn rounded(amount: Volume, step: Positive) -> Int { (amount + step / 2) / step }

fn to_five(thousandths: Volume) -> Int { rounded(thousandths, 5000) * 5 }

fn is_poured(ingredient: Ingredient) -> Bool {
  ingredient.kind is :milk | :buttermilk | :cream | :liquid | :oil or ingredient.liquid > 90
}

pub fn Measure.words(self) -> Text {
  match self {
    :eighth_teaspoon => "⅛ tsp"
    :teaspoons(quarters) => "{in_quarters(quarters)} tsp"
    :tablespoons(count, 0) => "{count} tbsp"
    :tablespoons(count, teaspoons) => "{count} tbsp + {teaspoons} tsp"
    :quarter_cups(count, tablespoons) => {
      cups = "{in_quarters(count)} {if count > 4 { "cups" } else { "cup" }}"
      match tablespoons {
        -1 => "{cups} minus 1 tbsp"
        0 => cups
        else => "{cups} + {tablespoons} tbsp"
      }
    }
    :third_cups(count) => {
      "{mixed_number(count, ["", "⅓", "⅔"])} {if count > 3 { "cups" } else { "cup" }}"
    }
    :milliliters(count) => "{count} ml"
    :grams(count) => "{count} g"
  }
}

fn in_quarters(count: Positive) -> Text { mixed_number(count, ["", "¼", "½", "¾"]) }

fn mixed_number(count: Positive, fractions: [Str]) -> Text {
  (whole, fraction) = (count / fractions.size, fractions[count % fractions.size])
  if whole == 0 { "{fraction}" } else { "{whole}{fraction}" }
}
