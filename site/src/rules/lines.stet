// What the page knows of one line of an ingredient list. line_reader.stet reads it from her words.

import ./amounts { Amount }
import ./batch_lines { Need }
import ./ingredients { Ingredient }
import ./labels { Label }
import ./measures { Units, Volume, cup }
import ./ready_made { is_ready_made }

pub data Line {
  // The cook's answers about a line are filed under its key.
  key: Text,
  // So is her correction, except that a first use's is filed under the whole of what she wrote.
  correction_key: Text,
  // And so is her answer about its label, which a second use shares with the first.
  label_key: Text,
  text: Text,
  // This is the text without its amount.
  name: Text,
  amount: Amount?,
  // This is more that's measured, as "2 tbsp" is in "1 cup milk plus 2 tbsp".
  further_amount: Text?,
  ingredient: Ingredient?,
  // This is what she'd have to make in its place, if it can be made.
  need: Need?,
  // These are named too, as the milk is in "mashed potato, made with milk".
  others: List<Ingredient>,
  // These are what the thing comes with, so neither a correction nor a label speaks for them.
  accompaniments: List<Ingredient>,
  // These are in its name, so they might change what it is, as "nuggets" does in "chicken nuggets".
  unknown_words: List<Text>,
  // These stand anywhere else, as in "broccoli, in béchamel". All that they bring is a warning.
  unknown_in_remarks: List<Text>,
  // It's an oil but no cooking oil, as "orange oil" is.
  is_other_oil: Bool,
  // It's for greasing, frying or serving, so it isn't part of the mixture.
  is_on_the_side: Bool,
  is_for_brushing: Bool,
  is_for_serving: Bool,
  is_corrected: Bool = false,
  label: Label? = none,
}

// This is 0 if the line has no usable amount.
pub spec fn Line.microliters(self) -> Int {
  (some(amount), some(ingredient)) = (@amount, @ingredient) else return 0
  amount.microliters(ingredient)
}

pub fn Line.volume(self) -> Volume? {
  claim (result else 0) == @microliters() and result != some(0)

  (try @amount).volume(try @ingredient)
}

// What a swap's portions are in proportion to. With no usable amount, she makes one batch.
pub spec fn Line.microliters_to_replace(self) -> Int {
  if @need is some(need) { need.size else cup } else { @microliters() }
}

pub fn Line.volume_to_replace(self) -> Volume? {
  claim (result else 0) == @microliters_to_replace() and result != some(0)

  if @need is some(need) { need.size else cup } else { @volume() }
}

// Nobody can measure noodles by the cup, so what stands in for a weight of them is weighed.
pub fn Line.units_for(self, stand_in: Ingredient, usual: Units) -> Units {
  is_weighed = stand_in.kind == :pasta or stand_in is :plant_cheese | :plant_chocolate
  if is_weighed and @amount?.dimension == :weight { :grams } else { usual }
}

pub fn Line.is_ready_made(self) -> Bool {
  @ingredient is some(ingredient) and is_ready_made(ingredient)
}

pub fn Line.is_understood(self) -> Bool { @ingredient is not none and @unknown_words.is_empty() }
